# Repair, Retest or Scrap

This is an HTTP service that runs a factory's rework queue, for laser engravers that fail their final test. Testers report a unit's symptoms, and repairers get a list of remedies, ranked by past success and cost. After a repair, only the tests that it disturbs are repeated. The service counts what each unit has cost, and hands one that's over its budget, or hopeless, to an engineer, so that nothing circles between the benches for days.

## Running it
Build the server and start it:

    stet build
    ADMIN_NAME=admin ADMIN_PASSWORD='change this password' tmp/main

It listens on 127.0.0.1:8080 and keeps its data in data/. `HOST`, `PORT` and `DATA` change those. The admin's account is made at the first start.

Then run this in another shell. It hires three people, describes a model of engraver, and takes one unit from a failed focus check to shipping:

```sh
send() { curl -s -w '\n' -X "$2" "127.0.0.1:8080$3" -H "Authorization: Bearer $1" --json "${4:-}"; }
log_in() {
  curl -s 127.0.0.1:8080/login --json "{\"name\": \"$1\", \"password\": \"change this password\"}" |
    sed 's/.*"token":"\([^"]*\)".*/\1/'
}

admin=$(log_in admin)
send $admin POST /people '{"name": "tao", "password": "change this password", "role": "tester"}'
send $admin POST /people '{"name": "ren", "password": "change this password", "role": "repairer"}'
send $admin POST /people '{"name": "en", "password": "change this password", "role": "engineer"}'
tester=$(log_in tao) repairer=$(log_in ren) engineer=$(log_in en)

send $engineer PUT /models/e40 '{"name": "E40 engraver", "budget": 500, "max_repairs": 4}'
send $engineer PUT /models/e40/tests/focus '{"name": "Focus check", "cost": 5}'
send $engineer PUT /models/e40/tests/motor '{"name": "Motor test", "cost": 8}'
send $engineer PUT /models/e40/symptoms/blurry '{"name": "Blurry lines", "test": "focus"}'
send $engineer PUT /models/e40/remedies/lens \
  '{"name": "Replace the lens", "cost": 60, "treats": ["blurry"], "invalidates": ["focus"]}'

send $tester POST /units '{"serial": "A1", "model": "e40", "passed": ["motor"], "symptoms": ["blurry"]}'
send $repairer POST /units/A1/claim                         # suggests the lens
send $repairer POST /units/A1/repairs '{"remedy": "lens"}'  # only the focus check is due
send $tester POST /units/A1/claim
send $tester POST /units/A1/results '{"passed": ["focus"]}'
send $tester POST /units/A1/ship
send $engineer GET /models/e40/report
```

The unit ships having cost 65 yuan, for the lens and one focus check. The report then shows that the lens has fixed one blur.

## How a unit moves
The admin makes everyone's accounts, and gives each person the role of tester, repairer or engineer.

Engineers keep a *catalog* for each model of engraver. It lists the model's tests, the symptoms that each test can show, and the remedies. Each remedy *treats* some symptoms, and *invalidates* the tests that it disturbs. A test or a remedy that's no longer wanted is *retired*, and every test is *required* until then. The catalog also has the prices, and the budget and repair limit that each unit starts with.

A tester receives a unit with what's known from its final test. Reporting a symptom fails its test. A required test is *due* if it has never been run, or if a repair since its last run *affects* it. A repair affects the tests of the symptoms that it was used on, those that its remedy invalidated when it was recorded, and those that its remedy invalidates now. The unit's `faults` list the symptoms of the failed tests that aren't due, and remedies are suggested for those *listed* faults.

A unit's `stage` says what it's waiting for, and which queue it's in. It's at the first of these that fits:

| Stage | When | Queue |
|-|-|-|
| `shipped` or `scrapped` | A tester has shipped it, or an engineer has scrapped it. | none |
| `withdrawn` | An engineer has withdrawn its arrival as a mistake. | none |
| `referred` | A worker has asked for an engineer's decision, and nobody has answered. | `approval` |
| `no_remedy_left` | Every remedy for one of its listed faults is retired or has failed on it, or there never was one. | `scrap` |
| `too_many_repairs` | It has a listed fault, and has had as many repairs as its limit allows. | `scrap` |
| `over_budget` | One of its listed faults has no remedy that fits the budget, with the tests that would then be due. Or it has no listed fault, and its due tests don't fit. | `approval` |
| `needs_repair` | It has a listed fault. | `repair` |
| `needs_tests` | A test is due. | `testing` |
| `ready_to_ship` | Every required test has passed. | `shipping` |

A tester or a repairer *claims* a unit before working on it, and nobody else can work on it while they hold it. They can *refer* it to the engineers with a note, as when they see a symptom that the catalog lacks.

Engineers look after the `approval` and `scrap` queues. They can scrap a unit, approve a new budget or repair limit for it, or add a remedy to the catalog. A referral lasts until they scrap the unit, or send an approval whose `answers_referral` is true.

## How a repair is judged
A symptom is *outstanding* from when it's reported until its test is next run, unless that test is retired. So it's still outstanding once a repair has made its test due, and taken it off the unit's `faults`.

A repair is a *use* of its remedy on every outstanding symptom that the remedy treats and hasn't failed on, and on the symptom that the repairer names, if any. So the history may list more symptoms for it than its suggestion did. Each use has one of three outcomes:

- It's `pending` until the symptom's test is next run.
- It has `failed` if that run shows the symptom. It has also failed if that run is a pass, and the symptom is reported again while the pass still counts, whatever other repairs came between.
- Otherwise it's `fixed`. Once the test has been run again while due, it stays fixed, and the remedy can be suggested again if the symptom shows.

If several repairs were used on a symptom before one run of its test, nobody can tell which worked, so they all get that run's result. A remedy that has failed on a unit's symptom isn't suggested or accepted for it again.

The report counts each remedy's uses. Suggestions are ranked by their *expected cost*, lowest first, which is the cost divided by the chance of success. The cost includes the tests that the repair adds. The chance is (fixed + 1) / (fixed + failed + 2), counting the remedy's uses on those symptoms in all of that model's units.

## Routes
Bodies are JSON, and a field marked ? is optional. Money is in yuan, to two places. An error has a code in `error`, and a `message`. Lists of people, models and queued units take `limit`, from 1 to 200, and `from`, which is the previous page's `next`.

| Who | Route | Body, or what it returns |
|-|-|-|
| Anyone | `POST /login` | `name`, `password`. Returns a bearer `token` |
| | `GET /healthz` | |
| Signed in | `POST /logout` | |
| | `POST /password` | `old_password`, `new_password` |
| | `GET /models`, `GET /models/:model` | The catalog. One model's comes with an `ETag` |
| | `GET /models/:model/report` | Each remedy's success rate, spending and cost per fix |
| | `GET /queues/:queue` | The units in that queue, oldest first |
| | `GET /units/:serial` | Its stage, spending, due tests, symptoms and ranked `suggestions` |
| | `GET /units/:serial/history` | Who did what, when, and what it cost. Each event has a `number`, from 1, and `is_withdrawn` |
| Tester | `POST /units` | `serial`, `model`, and from its final test `passed`?, `symptoms`?, `note`? |
| | `POST /units/:serial/results` | `passed`?, `symptoms`?, `note`? |
| | `POST /units/:serial/ship` | |
| Repairer | `POST /units/:serial/repairs` | `remedy`, `symptom`?, `note`? |
| Either of those | `POST /units/:serial/claim` | Needed before results, repairs, shipping or a referral |
| | `POST /units/:serial/refer` | `note`. Hands the unit to the engineers |
| Holder or engineer | `DELETE /units/:serial/claim` | |
| Engineer | `POST /units/:serial/approve` | `budget`?, `max_repairs`?, `answers_referral`?, `note`? |
| | `POST /units/:serial/scrap` | `note` |
| | `POST /units/:serial/withdraw` | `entry`, which is an event's `number`, and a `note` that isn't blank |
| | `PUT /models/:model` | `name`, `budget`, `max_repairs` |
| | `PUT /models/:model/tests/:code` | `name`, `cost`, `is_retired`? |
| | `PUT /models/:model/symptoms/:code` | `name`, `test` |
| | `PUT /models/:model/remedies/:code` | `name`, `cost`, `treats`, `invalidates`, `is_retired`? |
| Admin | `GET /people`, `POST /people` | `name`, `password`, `role` |
| | `PUT /people/:id/role`, `PUT /people/:id/password` | `role`, or `password` |
| | `DELETE /people/:id` | Dismisses them |

Every write to a unit returns the unit as it now is. In every reply and queue, its `referral` is `{"by": NAME, "note": TEXT}` while its stage is `referred`, and null otherwise. An approval changes only the limits that it gives. Its `answers_referral` is false if it's left out, and the history shows it on every approval.

Shipping, claiming and releasing take no body, an empty one or `{}`. Any other gets 400 and changes nothing, so symptoms that are sent there by mistake can't ship a unit.

A write that's retried within a day under the same `Idempotency-Key` header is done once. The retry gets the first reply, or 409 `already_done` if that wasn't kept. Sessions are an exception. A login that's retried under the same key makes a second session, and a password change or a logout gets 401, since its first try ended the session.

## Less common jobs
These examples carry on from the first one, in the same shell.

### A cause that the catalog hasn't foreseen
A repairer who names one of the unit's outstanding symptoms may record a remedy that isn't suggested for it. Here a slack belt is behind the blurry lines:

```sh
send $engineer PUT /models/e40/symptoms/stalls '{"name": "Gantry stalls", "test": "motor"}'
send $engineer PUT /models/e40/remedies/belt \
  '{"name": "Tension the belt", "cost": 10, "treats": ["stalls"], "invalidates": ["motor"]}'
send $tester POST /units '{"serial": "A2", "model": "e40", "passed": ["motor"], "symptoms": ["blurry"]}'
send $repairer POST /units/A2/claim
send $repairer POST /units/A2/repairs '{"remedy": "belt"}'                       # 409 not_suggested
send $repairer POST /units/A2/repairs '{"remedy": "belt", "symptom": "blurry"}'  # both tests are due
```

The named symptom's test is repeated, along with those that the remedy invalidates, and they all have to fit the budget. A symptom that the model lacks gets 400 `unknown_symptom`, and one that isn't outstanding on the unit gets 409 `not_listed`. A remedy that's retired, or has already failed on that symptom on this unit, still gets 409 `not_suggested`.

The catalog doesn't change. The use counts in the belt's totals in the report, but the belt has no line for `blurry`, and isn't suggested for it, until an engineer adds that to what it `treats`. Its earlier uses then count in both.

### Two repairs for one symptom
A repair that leaves a unit at `needs_tests` ends the claim. To enter another, a repairer claims the unit again and names the symptom. Here the mirrors were aligned as well as the belt being tensioned:

```sh
send $engineer PUT /models/e40/remedies/align \
  '{"name": "Align the mirrors", "cost": 15, "treats": ["blurry"], "invalidates": ["focus", "motor"]}'
send $repairer POST /units/A2/claim
send $repairer POST /units/A2/repairs '{"remedy": "align"}'                       # 409 wrong_stage
send $repairer POST /units/A2/repairs '{"remedy": "belt", "symptom": "blurry"}'   # 409 not_suggested
send $repairer POST /units/A2/repairs '{"remedy": "align", "symptom": "blurry"}'  # 25 spent
```

That works for as long as the unit has an outstanding symptom, and it stays in the `testing` queue meanwhile. A remedy that's already pending on the named symptom is refused, so a double entry isn't charged twice. A repair that would exceed the budget or the repair limit gets 409 `needs_approval`.

### Putting a slip right
An engineer can withdraw results or a repair that were entered by mistake. Here the lens is entered on a unit that really had its mirrors aligned, which disturbs the motor too:

```sh
send $tester POST /units '{"serial": "A3", "model": "e40", "passed": ["motor"], "symptoms": ["blurry"]}'
send $repairer POST /units/A3/claim
send $repairer POST /units/A3/repairs '{"remedy": "lens"}'   # the slip

send $engineer GET /units/A3/history                         # shows that its number is 2
send $engineer POST /units/A3/withdraw '{"entry": 2, "note": "It was aligned. No lens was fitted."}'
send $repairer POST /units/A3/claim
send $repairer POST /units/A3/repairs '{"remedy": "align"}'  # 15 spent, and both tests are due
```

**A withdrawal says that the work never happened.** A repair that was really done has to stay, or be entered again. Otherwise the unit can ship without the tests that it disturbed. A withdrawal can't be undone.

Only the latest results or repair that still stands can be withdrawn, and any other entry gets 409 `not_latest`. To go further back, the engineer withdraws one at a time, and the workers enter again what really happened. The unit, the report and the rankings are then as if the entry had never been recorded. Any claim ends, and approved limits and referrals stay. The history keeps the entry, with `is_withdrawn` true, and gains a `withdrawn` event whose `cost` is minus the entry's.

For a wrong model, withdraw the results that the unit was received with. It's then at the stage `withdrawn`, and can't be claimed, approved or scrapped. A tester may receive its serial number again by `POST /units`, under any model, whose present limits it takes. Its history goes on, and a referral that was never answered is in force again.

### Editing a catalog that others edit too
A `PUT` replaces the whole test or remedy, so one that's made from an older copy can undo another engineer's edit. `GET /models/:model` sends an `ETag`, which changes when that model's settings or catalog do, and survives a restart. Send it, with its quotes, as `If-Match` on a `PUT` of the model or of one of its tests, symptoms or remedies. If it no longer matches, the `PUT` gets 412 `stale_copy` and changes nothing, so read the catalog again and redo the edit. A `PUT` without that header isn't checked.

### Replacing the admin
Restart the server with an `ADMIN_NAME` that no admin or worker has ever had, and that person's `ADMIN_PASSWORD`. That start adds them, shuts out every earlier admin for good, and ends those admins' sessions. Workers keep their accounts, sessions and claims.

**A new `ADMIN_PASSWORD` alone changes nothing.** An admin changes their own password by `POST /password`. A start that adds nobody, as with a name that's been used or a password that's too short, shuts out nobody and serves as usual, so log in as the new admin to be sure.

The old admin may know the passwords that they gave to workers. If they can't be trusted, have the new one go through `GET /people`, dismiss anyone who shouldn't be there, and reset the others' passwords.

## Limits
- A tester has to send all the symptoms from a run together, since the first report sends the unit on, and can't be added to. To correct it, an engineer has to withdraw it.
- Retiring a test waives it, even for units that failed it, and even if it's the model's last.
- The budget and the repair limit are checked one repair at a time, and not for all of a unit's symptoms before work starts.
- A symptom can be named only at the stages `needs_repair` and `needs_tests`. A unit with a symptom for which the catalog has no remedy left, or no affordable one, still waits for an engineer.
- A second repair has to be entered before its symptom's test is run again, and nothing holds a tester back between the two entries.
- A second repair that gets `needs_approval` leaves the unit in the `testing` queue, so a repairer who has already done it should refer the unit.
- A failed or retired remedy can't be recorded, so a repairer who has fitted one should refer the unit.
- A symptom that another one hides at the retest counts as cleared.
- Work that's entered again is charged at today's price.
- A claim outlasts a catalog edit that sends the unit to another bench, since its holder still has the unit.
- An answer ends whichever referral is waiting. If a unit is answered and referred again while a second engineer is still looking at the first note, their answer ends the new referral unread.
- The admin is trusted with everyone's passwords, and so could sign in as anyone.
- The queues are meant for up to 3,000 units in rework with a few symptoms each, since listing one may read them all.
- Shipped and scrapped units stay in memory.
- `/healthz` doesn't show whether writes can be saved.
- A copy of the data that's cut short may start without its latest work.

## What's proved, and what isn't
Here a pass, a failure or a repair means one that was recorded and hasn't been withdrawn.

**These rules are proved for every route,** including any that's added later:
- A unit ships only if each required test has passed, with no failure and no repair that affects it since.
- A repair is recorded as invalidating the tests that the catalog then lists for its remedy, those of the symptoms that it's recorded against, and no others. It affects them for good, so taking a test off a remedy never excuses a unit that was repaired while the remedy invalidated it.
- A repair is charged the catalog's price, and so is each required test that's run, unless its last pass still counted. A withdrawal refunds just what its entry cost. Everything else is free, including the results that a unit arrives with.
- A unit's spending is the cost of its work that hasn't been withdrawn. That's never over its budget, and it never has more repairs than its limit.
- A unit gets its model's budget and repair limit at each arrival. After that, they change only to what an approval in its history says.
- A unit is claimed, tested, repaired or shipped only at a stage that allows it. After its arrival, a pass is recorded only for a due test.
- A repair is recorded only if its remedy isn't retired, and it fits the budget with all the tests that are then due. It has to be for a listed fault that the remedy treats, at `needs_repair`, or else be recorded against an outstanding symptom that the remedy isn't already pending on. A symptom that the remedy has failed on doesn't count, and the repair is never recorded against it.
- A remedy has failed if its symptom's test passes after it, and the symptom is then reported again while that pass still counts. It isn't blamed if a later repair has since made that test due. Only a withdrawal undoes a failure.
- People claim a unit only for themselves, and never from someone else. They have to be in the role that it's waiting for, except that a repairer may claim one that needs tests and has an outstanding symptom. Only a tester receives it, and then only its holder records work on it, in the right role and in their own name. Only an engineer approves it, scraps it or withdraws an entry.
- A referral ends the claim on a unit, which then isn't claimed, tested, repaired or shipped until an engineer's approval says that it answers the referral. Meanwhile its arrival may be withdrawn, and it may be received again, but it stays referred.
- Only the latest results or repair that still stands is withdrawn, and that ends any claim. The unit's passes, due tests, symptoms and failed remedies are then as if that entry had never been recorded.
- A unit whose arrival is withdrawn isn't claimed, approved or scrapped. No other unit is received again or changes its model.
- A dismissal or a change of role ends that person's claims for good.
- No unit is removed, or changes once it's shipped or scrapped. Nothing leaves its history or changes there, except that an entry may be marked as withdrawn. A change writes at most one unit.
- Only an engineer changes a catalog. No model, test, symptom or remedy is deleted, and a symptom stays with its test. Only the admin changes someone's role.

Many of these are also checked on every write, which saves nothing if a check fails. They're about each change, so they don't vouch for what an older build saved.

**These are proved of the functions that the routes call:**
- A required test is due exactly when it has never been run, or a repair has affected it since. Otherwise its last result counts, whether it passed or failed. A unit's listed faults are exactly the symptoms that were reported at the last run of each failed test.
- A unit is at just the stage that the table above gives it, so it's sent for approval or scrapping when the table says so, and only then.
- A unit that needs tests has one that's due, and one that needs repair has a remedy that would be accepted. A claim, result, repair, shipment, referral, approval, scrapping or withdrawal that the rules allow isn't refused by these functions.
- An approval is refused if it answers a referral that isn't there. A repair, an approval or a withdrawal that's refused leaves the unit as it was.
- Results are recorded as they were given, with each symptom under its own test.
- A repair that names no symptom is accepted only if its remedy is suggested. One that names a symptom is accepted only if that's outstanding, and its remedy isn't pending on it. That symptom's test is then due, and the unit isn't ready to ship until it has passed or been retired.
- A repair is recorded against exactly the symptom that it names, if any, and the outstanding symptoms that its remedy treats and hasn't failed on. If one of them shows at the next run of its test, the remedy has failed on it.
- A repair doesn't change which symptoms are outstanding. If it sends the unit to the testers, a repairer may claim it again.
- A repair makes due just the tests that it invalidates.
- A unit is shown with the right stage, spending, budget, due tests and faults. It shows a referral, with its note, exactly when its stage is `referred`.
- Unless it's shipped, scrapped or withdrawn, a unit's suggestions have every remedy that isn't retired and treats a listed fault that it hasn't failed on. No remedy is suggested for a symptom that it has failed on, or that the catalog doesn't say it treats. Each suggestion's symptoms, retests, cost and need for approval are right.
- A suggestion's chance and expected cost are worked out from its `record` by the formula above, and the lowest expected cost comes first.

The proofs don't rule out a call that crashes or never ends. They take the store and the server library on trust, and stop before a reply is written as JSON.

**These are only tested:**
- Each route passes on what it was sent, lets the right people in, gives each refusal the right error, and replies with the right unit.
- The counts of `fixed`, `failed` and `pending` uses are right, in the report and in a suggestion's `record`. The proofs say only whether a remedy has failed on one unit's symptom, and not what each use counts as. So the ranking rests on figures that are only tested.
- Tied suggestions are in the right order, and the rest of the report, the queues and a unit's history are shown correctly.
- A claim ends in the other ways that NOTES.md gives, and a unit shows the right holder, referrer, count of repairs and repair limit.
- The largest catalog, a very long history, withdrawing all of a unit's work, and the dismissal of someone who holds thousands of units fit the server's limits.
- An edit with a stale `If-Match` is refused, and an `ETag` changes just when its catalog does.
- A write to a unit is refused if its body has anything that the route doesn't read.
- A new admin shuts out every earlier one, and no start takes away the last.
- Signing in and passwords work, and the data survives crashes and races.

One test runs random rework, withdrawals and catalog edits on a unit and on a paper tag, which shares none of its code. Another does so for many units through the server, and compares the replies, rankings, queues and reports.

## Working on it
`stet prove --thorough` checks the proofs, and `stet test --thorough --scripts` runs the tests. NOTES.md lists the rules that must always hold, and the finer ones that this page leaves out. AGENTS.md says what to know before changing the code.

Start reading at src/unit.stet, which decides where a unit goes next. src/guarantees.stet and src/routing.stet state the rules apart from that code, and src/state.stet applies them to every change.
