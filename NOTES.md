# Notes

## Open questions
The spec is a short brief. These are the choices that its owner is likeliest to want changed.
- **Does a correction to a remedy reach repairs that are already done?** It does where that's safer. A test that's added to what a remedy invalidates is repeated on every unshipped unit that had the remedy. A test that's taken off is still owed by the units that were repaired while it was listed.
- **When has a remedy failed?** When the symptom shows at the next run of its test, or comes back before any other repair. If it cleared the symptom and a later repair brought that back, it's suggested again.
- **Do tests count against the repair budget?** Yes. A factory that doesn't want that can price its tests at 0.
- **What does an engineer approve?** A new budget or repair limit for one unit, and not one particular remedy.
- **When is a unit hopeless?** When one of its symptoms has no remedy left, or it still fails after as many repairs as its limit allows.
- **Can a shipped unit come back?** No. A serial number is received once, so that nobody can reset a unit's budget or history. Customer returns would need a rule of their own.

## Rules that must always hold
1. A unit ships only when each required test has passed since the last repair that affects it, and hasn't failed since.
2. A test that has passed isn't asked for again unless a repair affects it.
3. A remedy that has failed on a unit's symptom is never suggested or accepted for that symptom again.
4. No unit costs more than its budget, and only an engineer can change that budget.
5. No unit circles forever: it gets no more repairs than its limit, and only an engineer can change that limit or scrap it.
6. A unit is at one bench at a time, and only the person who claimed it records work on it.
7. A unit's history is never lost or rewritten, and shipping and scrapping are final.
