# Notes

## Rules that must always hold
1. **Shipping.** A unit ships only when each required test has passed since the last repair that affects it, and hasn't failed since. That holds however many repairs one symptom gets, and a repair always affects the test of a symptom that it names.
2. **Retests.** A test that has passed isn't asked for again unless a repair affects it.
3. **Failed remedies.** A remedy that has failed on a unit's symptom is never suggested or accepted for that symptom again, even if the repairer names the symptom. It's never ruled out for a symptom that it hasn't failed on, and only a withdrawal undoes a failure. README.md says what counts as one, under "How a repair is judged".
4. **Limits.** No unit costs more than its budget, or gets more repairs than its limit, so none circles forever. It gets both limits from its model at each arrival. Only an engineer can change them, by an approval that's kept in its history, or scrap the unit.
5. **One bench.** A unit is at one bench at a time, and only the person who claimed it records work on it.
6. **History.** Nothing ever leaves a unit's history, and an entry never changes except to be marked as withdrawn. Shipping and scrapping are final, and neither a withdrawal nor a second arrival undoes them.
7. **Referrals.** A referred unit is never claimed, worked on or shipped until an engineer has expressly answered its referral. Neither a withdrawal nor a second arrival ends one.
8. **Withdrawals.** Only an engineer withdraws an entry, and it then counts for nothing. No unit ships on a withdrawn pass, a withdrawn repair doesn't count toward the limit, and no remedy is credited, blamed or ruled out by a withdrawn entry.
9. **Catalogs.** Only an engineer changes a catalog, so naming a symptom never does. Nothing in it is deleted, and a symptom stays with its test. No remedy is suggested for a symptom that the catalog doesn't say it treats.
10. **Mistaken requests.** An edit with a stale `If-Match`, or a shipment with unexpected fields, changes nothing.
11. **The admin.** The admin can dismiss anyone or change their role, however many units they hold, and nobody else can. Once a new admin is added, no earlier one can do anything, and the service is never left without an admin.

## Other rules
**Tests**
- Every test in a model's catalog is required until it's retired. A new test is owed by all unshipped units.
- A model with no required tests takes no units.
- A `PUT` replaces the whole test or remedy, so one that leaves out `is_retired` brings it back into use.
- Each symptom belongs to one test, for good, and reporting it fails that test. A tester who sees something that the catalog lacks refers the unit to an engineer.
- A pass is accepted only for a test that's due, so a failed test can't be rerun until it passes. It takes a repair first. For "no fault found", an engineer can add a free remedy.
- The tester who holds a unit may report a symptom even for a test that has passed.
- A unit with a failed test goes to repair before its other due tests are run.

**Editing a catalog**
- A model's `ETag` goes by what `GET /models/:model` shows. So a `PUT` that changes nothing keeps it, and an older one matches again once every edit since has been put back.
- `If-Match` may list several tags, or be `*`, which matches any model that exists. A weak, unquoted or empty one matches nothing. Without it, other conditional headers are ignored.
- A `PUT` is refused with 400 for a body that can't be read, then 403, 404, 412, and last for what the catalog lacks or can't take. A `PUT` that would create a model gets 412 if it has any `If-Match`.

**Repairs**
- A reported symptom is outstanding until its test is next run, even if a repair has made that test due. It isn't outstanding while its test is retired.
- A unit's listed faults, and each suggestion's symptoms, retests and cost, go by the tests that stand as failed. Only a suggested remedy can be recorded, unless the repairer names a symptom.
- A repairer who names an outstanding symptom may record any remedy that isn't retired, hasn't failed on it and isn't pending on it. That repair needs the claim, and the stage `needs_repair` or `needs_tests`. It's charged, counted, judged and withdrawn like any other.
- At `needs_tests`, a repairer's claim or repair gets `wrong_stage` if the unit has no outstanding symptom, as when its test was retired after they claimed it. So does a repair that names no symptom.
- Only the named symptom is checked for a double entry. A remedy that's pending on one symptom may be recorded for another, and is charged again.
- A repair is refused for the claim first, then the stage, `unknown_remedy`, `unknown_symptom`, `not_listed`, `not_suggested` and last `needs_approval`, for the budget or the repair limit. A `symptom` that isn't spelled as a code gets a plain 400 before any of those, as a `remedy` does.
- A repair is used on the symptom that it names, if any, and on every outstanding symptom that its remedy treats at that moment and hasn't failed on. No other is ever held against it. It keeps the symptoms that it was recorded with, and the history doesn't say which of them was named.
- A repair always repeats the tests of the symptoms that it's used on, even if the catalog doesn't list them.
- A test that's added to what a remedy invalidates is repeated on every unshipped unit that had the remedy. A test that's taken off is still owed by the units that were repaired while it was listed.
- A remedy that cleared a symptom is excused once that test has been run again while it was due, and is suggested again if the symptom shows then or later. A test that was due for a while, but wasn't run then, excuses nothing.
- A run that shows only other symptoms clears a symptom, but isn't a pass. So the retest that follows excuses the remedy.
- Whether a pass still counts goes by the catalog as it stands when the results are recorded, and no later edit changes a verdict. Results that an older build stored don't say which passes still counted, so in those, any repair since the symptom was cleared excuses the remedy.
- Suggestions are ranked by cost divided by chance of success, lowest first, then by chance, then by code. The cost includes the tests that the repair adds. The chance is (fixed + 1) / (fixed + failed + 2), over that model's units with those symptoms. Both figures are compared as they're shown, rounded to the fen and to four places.
- The report counts a repair once for each symptom that it was used on, and its spending leaves out tests. A remedy's totals include symptoms that the catalog doesn't say it treats. Once an engineer adds such a symptom, its earlier uses count in that symptom's line and in the rankings. A repair stays `pending` until that symptom's test is run.

**Money and limits**
- A unit gets its model's budget and repair limit when it's received. Later changes to the model's don't reach it.
- Tests count against the budget. A factory that doesn't want that can price its tests at 0.
- Work is charged at the catalog's price when it's recorded. The final test's results, and a symptom for a test that wasn't due, are free.
- A repair has to fit the budget together with every test that would then be due. Spending exactly the budget needs no approval.
- A unit is `over_budget` if one of its symptoms has no affordable remedy, or if nothing is failing and its due tests don't fit. If only a dearer remedy is over the budget, it's marked `needs_approval`, and the repairer may refer the unit to ask for it.
- An approval sets a new budget or repair limit for one unit, and isn't for one particular remedy. It may raise or lower a limit, but not below what has been used.
- An approval that's refused changes nothing. An answer to a referral gets `wrong_stage` if the unit is shipped, scrapped or `withdrawn`, then `not_referred` if it isn't referred, and only then `already_used`.
- An approval that an older build stored ended any referral, which stays ended. The history shows its `answers_referral` as true if it did, and false otherwise.
- A unit is hopeless when one of its symptoms has no remedy left, or it still fails after as many repairs as its limit allows. It waits for an engineer, who may scrap it, raise its limit or add a remedy. An engineer may also scrap any other unit that isn't shipped, scrapped or `withdrawn`.
- A serial number is received once, unless an engineer withdraws its arrival, so that no worker can reset a unit's budget or history. A shipped unit can't come back.

**Withdrawals**
- Only results and repairs can be withdrawn, and only the latest that still stands. A withdrawal can't be undone.
- It refunds what the entry cost when it was recorded. The unit, the report, the rankings and the verdicts are then as if the entry had never been recorded, by today's catalog. Approved limits and referrals stay as they were.
- A withdrawal is refused with 403 first, then 400, 404, `wrong_stage` and `not_latest`. But a path that isn't spelled as a serial number, such as `/units/a1/withdraw`, gets 404 before any of those.
- A unit whose arrival is withdrawn is at the stage `withdrawn`, even if it was referred. It still shows the model, `received_at` and limits that it last had. Results, repairs, shipping and referrals get `not_claimed`, as for a shipped unit.
- A second arrival is checked and answered as a first one is, and shows in the history as a `tested` event. A referral that was never answered is then in force again.

**People**
- Each person has one role, and everyone who's signed in may read all units, catalogs and reports. The admin has no role on the floor.
- A claim doesn't expire. It ends when its holder's work leaves the unit waiting for another bench or for the engineers, when it's released, shipped or scrapped, when one of its entries is withdrawn, or when its holder's role changes.
- A body that shipping, claiming or releasing doesn't accept gets 400 before any 403, 404 or 409. Their `{}` may have blanks in or around it, and any content type.
- An earlier admin's login gets 403 `shut_out`, and nobody can be hired under their name. If an older build left several admins, they all stay until another is added.
- Giving a role to someone who was dismissed lets them back in.

**Sizes**
- A serial number is up to 40 capital letters, digits or hyphens. A code is the same in lower case. A person's name is up to 64 bytes, any other name up to 300, and a note up to 2,000. A password has at least 8 characters.
- A model has up to 100 tests, 1,000 symptoms and 500 remedies, and none is ever deleted. A report or a remedy names up to 50 symptoms, and a list may not name anything twice.
- A price is up to ¥1,000,000, a budget up to ¥1,000,000,000, and a repair limit up to 100. An `entry` that doesn't fit a signed 64-bit integer gets 400.
