# Notes

## Rules that must always hold
1. **Shipping.** A unit ships only when each required test has passed since the last repair that affects it, and hasn't failed since. That holds however many repairs one symptom gets, and a repair always affects the test of a symptom that it names. Taking a test off a remedy never excuses a unit that was repaired while the remedy invalidated it.
2. **Retests.** A test that has passed isn't asked for again unless a repair affects it.
3. **Failed remedies.** A remedy that has failed on a unit's symptom is never suggested or accepted for that symptom again, even if the repairer names the symptom. It's never ruled out for a symptom that it hasn't failed on, and only a withdrawal undoes a failure. README.md says what counts as one, under "How a repair is judged".
4. **Limits.** No unit costs more than its budget, or gets more repairs than its limit, so none circles forever. It gets both limits from its model at each arrival. Only an engineer can change them, by an approval that's kept in its history, or scrap the unit.
5. **One bench.** A unit is at one bench at a time, and only the person who claimed it records work on it.
6. **History.** Nothing ever leaves a unit's history, and an entry never changes except to be marked as withdrawn. Shipping and scrapping are final, and neither a withdrawal nor a second arrival undoes them.
7. **Referrals.** A referred unit is never claimed, worked on or shipped until an engineer has expressly answered its referral. Neither a withdrawal nor a second arrival ends one.
8. **Withdrawals.** Only an engineer withdraws an entry, and it then counts for nothing. No unit ships on a withdrawn pass, a withdrawn repair doesn't count toward the limit, and no remedy is credited, blamed or ruled out by a withdrawn entry.
9. **Catalogs.** Only an engineer changes a catalog, so naming a symptom never does. Nothing in it is deleted, and a symptom stays with its test. No remedy is suggested for a symptom that the catalog doesn't say it treats.
10. **Mistaken requests.** An edit with a stale `If-Match`, or a shipment with unexpected fields, changes nothing.
11. **The admin.** The admin can dismiss anyone or change their role, however many units they hold, and nobody else can. Once a new admin is added, no earlier one can do anything, and the service is never left without an admin.

## Other rules
These are the rules that neither SPEC.md nor README.md gives.

**Tests**
- A new test is owed by every unit that isn't shipped, scrapped or `withdrawn`. A model with no required tests takes no units.
- A pass is accepted only for a test that's due, so a failed test can't be rerun until it passes. It takes a repair first. For "no fault found", an engineer can add a free remedy.
- The tester who holds a unit may report a symptom even for a test that has passed.

**Editing what a remedy invalidates**
- While a remedy invalidates a required test, every unshipped unit that had the remedy has to pass that test after the repair, however long ago the repair was.
- Once the test is taken off, it's still owed by the units that were repaired while the remedy invalidated it.
- Once it's taken off, a unit that was repaired before it was added no longer owes it on that repair's account, and can ship without it. But a repair always affects the tests of the symptoms that it was used on, whatever its remedy invalidates.

**Editing a catalog**
- A `PUT` of a test or a remedy that leaves out `is_retired` brings it back into use.
- A model's `ETag` goes by what `GET /models/:model` shows. So a `PUT` that changes nothing keeps it, and an older one matches again once every edit since has been put back.
- `If-Match` may list several tags, or be `*`, which matches any model that exists. A weak, unquoted or empty one matches nothing. Without it, other conditional headers are ignored.
- A `PUT` is refused with 400 for a body that can't be read, then 403, 404, 412, and last for what the catalog lacks or can't take. A `PUT` that would create a model gets 412 if it has any `If-Match`.

**Recording a repair**
- A repair is refused with `not_claimed` first, then `wrong_stage`, `unknown_remedy`, `unknown_symptom`, `not_listed`, `not_suggested` and last `needs_approval`. A `remedy` or a `symptom` that isn't spelled as a code gets a plain 400 before any of those.
- At `needs_tests`, a repairer's claim or repair gets `wrong_stage` if the unit has no outstanding symptom, as when its test was retired after they claimed it.
- Only the named symptom is checked for a double entry. A remedy that's pending on one symptom may be recorded for another, and is charged again.
- A repair keeps the symptoms that it was recorded with, whatever its remedy treats later, and the history doesn't say which of them was named.

**Verdicts and rankings**
- A test that was due for a while, but wasn't run then, excuses no remedy.
- A run that shows only other symptoms clears a symptom, but isn't a pass. So the retest that follows excuses the remedy.
- Whether a pass still counts goes by the catalog at the time that the results are recorded, and no later edit changes a verdict. Results that an older build stored don't say which passes still counted, so in those, any repair since the symptom was cleared excuses the remedy.
- Suggestions with the same expected cost are ranked by chance, highest first, and then by code. Both figures are compared as they're shown, rounded to the fen and to four places.
- A remedy's spending in the report leaves out tests. Its totals include its uses on symptoms that it no longer treats.

**Money and limits**
- Tests count against the budget. A factory that doesn't want that can price its tests at 0. Spending exactly the budget needs no approval.
- A suggestion that's over the budget is marked `needs_approval`. If a cheaper one fits, the unit stays in the `repair` queue, and the repairer may refer it to ask for the dearer one.
- An approval is for a unit, and not for one particular remedy. It may raise or lower a limit, but not below what has been used.
- An approval is refused with `wrong_stage` if the unit is shipped, scrapped or `withdrawn`, then with `not_referred` if it answers a referral that isn't there, and last with `already_used`.
- An approval that an older build stored ends any referral, and the history shows its `answers_referral` as true if it did.
- An engineer may scrap any unit that isn't shipped, scrapped or `withdrawn`, whether or not it's hopeless.
- Receiving a serial number again gets `already_received`, unless its arrival has been withdrawn. So no worker can reset a unit's budget or history, and a shipped unit can't come back.

**Withdrawals**
- After a withdrawal, a unit's tests and suggestions go by today's catalog, and not that of the entry's day. But a repair that still stands also affects the tests that its remedy invalidated when it was recorded. One that's withdrawn and entered again counts as a new repair, so the unit no longer owes a test that was taken off the remedy in between.
- A withdrawal is refused with 403 first, then 400, 404, `wrong_stage` and `not_latest`. But a path that isn't spelled as a serial number, such as `/units/a1/withdraw`, gets 404 before any of those.
- A `withdrawn` unit still shows the model, `received_at` and limits that it last had. Results, repairs, shipping and referrals get `not_claimed`, as for a shipped unit.
- A second arrival is checked and answered as a first one is, and shows in the history as a `tested` event.

**People and claims**
- The admin has no role on the floor. Giving a role to someone who was dismissed lets them back in.
- A claim doesn't expire. It ends when its holder's work leaves the unit waiting for another bench or for the engineers, when it's released, shipped or scrapped, when one of its entries is withdrawn, or when its holder's role changes.
- A body that shipping, claiming or releasing doesn't accept gets 400 before any 403, 404 or 409, unless the path isn't spelled as a serial number. Their `{}` may have blanks in or around it, and any content type.
- An earlier admin's login gets 403 `shut_out`, and nobody can be hired under their name. If an older build left several admins, they all stay until another is added.

**Sizes**
- A serial number is up to 40 capital letters, digits or hyphens. A code is the same in lower case. A person's name is up to 64 bytes, any other name up to 300, and a note up to 2,000. A password has at least 8 characters.
- A model has up to 100 tests, 1,000 symptoms and 500 remedies. A tester's results or a remedy can name up to 50 symptoms, and a list may not name anything twice.
- A price is up to ¥1,000,000, a budget up to ¥1,000,000,000, and a repair limit up to 100. An `entry` that doesn't fit a signed 64-bit integer gets 400.
