# Reviews

## 2027-01-09, at 1599fdd
**No bug found.**

### What I tried, on the built server
- About 125,000 random steps of rework, named repairs, withdrawals, referrals, approvals and catalog edits, with kills between. The units, rankings, reports and paged queues all agreed with a model that I wrote for the review.
- Odd JSON, money, names, passwords and cursors. Strangers, dismissed people, old tokens and repeated idempotency keys.
- Claims, repairs, withdrawals and approvals sent at once, a kill during six repairers' work, and a second server on the same data. Nothing that was acknowledged was lost or charged twice.
- Data from the build at a9fc882, which kept its stages, suggestions and report. The README's examples.
- The largest catalog with 40-byte codes, 3,000 open units, and a history of 10,101 events, in which no result took over 40 ms.

### Gaps for the owner to decide
I saw each of these. The documents allow them all, so none counts as a bug. They use this catalog: `clean` (4) treats `blurry` and invalidates `focus` (5), and `belt` (10) treats `stalls` and invalidates `motor` (8). Unless it says otherwise, the unit arrives with `blurry`, and with every other test passed.

**A unit can ship without a test that it should have had.**
1. A second repair for the same symptom can't be recorded. A repairer cleans the lens and tightens the belt in one sitting. `clean` ends their claim, so `belt` for `blurry` and a referral both get 409 `not_claimed`, and a new claim gets `wrong_stage`. The unit ships once `focus` passes, on its old `motor` pass. This is the unrecorded work that naming a symptom was meant to end, and Limits in README.md doesn't mention it.
2. Nor can a remedy that's done again after it failed. `belt` for `blurry` fails, with `motor` passed. A second `belt` for `blurry` gets 409 `not_suggested`. If the work has been done anyway, the unit ships after `clean` with no new `motor` run. This is the open question in NOTES.md.
3. Withdrawing a repair that was really done does the same. After `belt` for `blurry` is withdrawn, `clean` and a `focus` pass ship the unit. README.md warns of this.

**A unit can ship with a fault that someone saw.** The owner has already accepted these three.

4. A unit arrives with only `focus` due. Its tester reports `blurry`, and then notices `stalls`. That report and a referral both get 409 `not_claimed`. It ships after `clean` and a `focus` pass.
5. Retiring `focus` makes the unit `ready_to_ship` at once, with no repair, and its `faults` are empty.
6. A unit is referred for a scratch, answered, and referred again for smoke. A second answer that was meant for the scratch ends the new referral, and the unit ships.

**Work is held up, or money is wasted.**

7. A symptom can't be named once the catalog has run out. After `clean` fails, the unit is in the `scrap` queue, and a repairer's claim gets 409 `wrong_stage`, even after an approval. So the repairer who knows that it's the belt can neither record that nor refer the unit with a note.
8. With `blurry`, `stalls` and a budget of 20, `belt` is accepted, and the unit is then `over_budget` with 10 spent. The whole job was always going to cost 27. The owner has accepted this.
9. A `PUT` that changes a retired remedy's price, and leaves out `is_retired`, has it suggested again with no warning.
10. A queue can be slow within the stated limits, but only on an unlikely catalog. With 3,000 units, and 500 remedies that each treat all their symptoms and invalidate 100 tests, an empty queue took 16 to 21 s. With 10 random symptoms and 10 tests a remedy it took 0.2 s. A claim wasn't held up meanwhile.

One harmless departure from the order of refusals in NOTES.md: a withdrawal whose path isn't spelled as a serial number, such as `/units/a1/withdraw`, gets 404 before a tester's 403.
