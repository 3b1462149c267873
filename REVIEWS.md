# Reviews

## 2027-01-09, at 1599fdd
**No bug found.**

### What I tried, on the built server
- About 125,000 random steps of rework, named repairs, withdrawals, referrals, approvals and catalog edits, with kills between. The units, rankings, reports and paged queues all agreed with a model that I wrote for the review.
- Odd JSON, money, names, passwords and cursors. Strangers, dismissed people, old tokens and repeated idempotency keys.
- Claims, repairs, withdrawals and approvals sent at once, a kill during six repairers' work, and a second server on the same data. Nothing that was acknowledged was lost or charged twice.
- Data from the build at a9fc882, which kept its stages, suggestions and report. The README's examples.
- The largest catalog with 40-byte codes, 3,000 open units, and a history of 10,101 events, in which no result took over 40 ms.

### Gaps for the owner to decide
I saw each of these. The documents allow them all, so none counts as a bug. They use this catalog: `clean` (4) treats `blurry` and invalidates `focus` (5), and `belt` (10) treats `stalls` and invalidates `motor` (8). Unless it says otherwise, the unit arrives with `blurry`, and with every other test passed.

**A unit can ship without a test that it should have had.**
1. A second repair for the same symptom can't be recorded. A repairer cleans the lens and tightens the belt in one sitting. `clean` ends their claim, so `belt` for `blurry` and a referral both get 409 `not_claimed`, and a new claim gets `wrong_stage`. The unit ships once `focus` passes, on its old `motor` pass. This is the unrecorded work that naming a symptom was meant to end, and Limits in README.md doesn't mention it.
2. Nor can a remedy that's done again after it failed. `belt` for `blurry` fails, with `motor` passed. A second `belt` for `blurry` gets 409 `not_suggested`. If the work has been done anyway, the unit ships after `clean` with no new `motor` run. This is the open question in NOTES.md.
3. Withdrawing a repair that was really done does the same. After `belt` for `blurry` is withdrawn, `clean` and a `focus` pass ship the unit. README.md warns of this.

**A unit can ship with a fault that someone saw.** The owner has already accepted these three.

4. A unit arrives with only `focus` due. Its tester reports `blurry`, and then notices `stalls`. That report and a referral both get 409 `not_claimed`. It ships after `clean` and a `focus` pass.
5. Retiring `focus` makes the unit `ready_to_ship` at once, with no repair, and its `faults` are empty.
6. A unit is referred for a scratch, answered, and referred again for smoke. A second answer that was meant for the scratch ends the new referral, and the unit ships.

**Work is held up, or money is wasted.**

7. A symptom can't be named once the catalog has run out. After `clean` fails, the unit is in the `scrap` queue, and a repairer's claim gets 409 `wrong_stage`, even after an approval. So the repairer who knows that it's the belt can neither record that nor refer the unit with a note.
8. With `blurry`, `stalls` and a budget of 20, `belt` is accepted, and the unit is then `over_budget` with 10 spent. The whole job was always going to cost 27. The owner has accepted this.
9. A `PUT` that changes a retired remedy's price, and leaves out `is_retired`, has it suggested again with no warning.
10. A queue can be slow within the stated limits, but only on an unlikely catalog. With 3,000 units, and 500 remedies that each treat all their symptoms and invalidate 100 tests, an empty queue took 16 to 21 s. With 10 random symptoms and 10 tests a remedy it took 0.2 s. A claim wasn't held up meanwhile.

One harmless departure from the order of refusals in NOTES.md: a withdrawal whose path isn't spelled as a serial number, such as `/units/a1/withdraw`, gets 404 before a tester's 403.

## 2027-01-09, at 9680457
**No bug found.** This review looked where the one above didn't.

### What I tried, on the built server
- Upgrades from five earlier builds, in turn and directly, with about 30,000 random writes and kills between. No upgrade changed a unit, a history, a report or a queue.
- 200,000 shipped units. The report's totals were exact, reads took a few milliseconds, and a restart took 1.6 s. A unit with all 1,000 symptoms listed was claimed in 0.6 s.
- Memory and the data file filled up. Writes got 507, the admin could still dismiss someone, and nothing that was acknowledged was lost.
- Each data file cut short, emptied, damaged and removed. The folder reached through a link, and moved or replaced while in use.
- Up to 200 readers of a queue at once, and paging while its units were scrapped and the server was killed.
- Idempotency keys on the account routes, restarts with other admin settings, Chinese names and passwords, Unicode blanks, and odd methods, paths and encodings.

### Gaps for the owner to decide
I saw each of these, and none counts as a bug. They use the catalog above, with `lens` (60), which treats `blurry`, and `align` (15), which treats `doubled`. Both symptoms belong to `focus`.

**A unit can ship without a test that it should have had.**

11. One engineer's edit can undo another's. A unit gets `clean`, and an engineer then adds `motor` to what that invalidates, so `motor` is due. A second engineer changes the price, from a copy that they read earlier. That `PUT` gets 204, even with a stale `If-Match`, and the unit ships on its old `motor` pass. No route shows that the catalog was changed.
12. A remedy that's retired while it's being fitted can't be recorded. A repairer claims a unit and is offered `tube`, which invalidates `power`. It's retired, and the repair gets 409 `not_suggested`, with or without a symptom. The unit ships after `clean`, with no new `power` run.

**Money is wasted or miscounted.**

13. One symptom can hide another, and excuse a remedy. After `lens`, the retest shows only `doubled`. After `align`, it shows `blurry` again. `focus` has never passed, yet the report calls the lens `fixed`, and a second one is suggested and accepted.
14. Work that's entered again is charged at today's price. To correct an arrival, an engineer withdraws a real `lens` too. Its price has since gone from 60 to 90, so the unit and the report now show 90.

**A slip can't be put right.**

15. Scrapping the wrong serial number is final, and is accepted for a unit that needs a 4-yuan repair, is on someone's bench, and has a blank note. No route lists scrapped or shipped units.
16. Shipping ignores its body, though the routes that take one refuse an unknown field. `{"symptoms": ["blurry"], "note": "smoke!"}` sent to `ship` instead of `results` ships the unit, and neither is kept.

**Running it.**

17. An admin can't be removed. A restart with a new `ADMIN_PASSWORD` keeps the old password. One with a new `ADMIN_NAME` adds a second admin, who gets 404 for dismissing the first or resetting their password. The first can still hire an engineer. README.md says only that the account is made at the first start.
18. `/healthz` says `ok` while nothing can be saved, as when the disk is full or the data folder has gone.
19. Every unit stays in memory for good, at about 2 KB each. At the memory limit, repairs and scrapping get 507, and no route frees any room. Limits in README.md doesn't mention this.
20. A copy of the data that's cut short may start without its latest work. After a clean stop, the server refuses it. After a kill, half of the journal started with 43 of 100 repairs, and the log spoke only of 118 torn bytes. When an earlier copy was put in place of a running server's data, one more write got 201 before the 503s began, and the restarted server lacked it. README.md doesn't say how to take or restore a backup.
21. Many benches that poll a queue slow each other. With 3,000 units that had been through up to three rounds of repair, in a large catalog, an empty queue took 0.6 s alone, and 16 s for 100 callers at once. Of 200 callers, 23 were refused or timed out. Claims weren't held up.

Two harmless departures from what README.md says of a retry under the same key: `POST /login` makes a second session, and `POST /password` gets 401, since the first try ended its session.
