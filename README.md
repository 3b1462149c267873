# Repair, Retest or Scrap

An HTTP service for a factory's rework queue. Testers report a failed unit's symptoms, repairers get remedies ranked by past success and cost, and only the tests that a repair disturbs are repeated. A unit that's over its budget, or hopeless, goes to an engineer. NOTES.md has the rules in detail.

## Running it

    stet build
    ADMIN_NAME=admin ADMIN_PASSWORD='change this password' tmp/main

It listens on 127.0.0.1:8080 and keeps its data in data/. `HOST`, `PORT` and `DATA` change those. The admin's account is made at the first start.

This takes one engraver from a failed focus check to shipping:

```sh
send() { curl -s -w '\n' -X "$2" "127.0.0.1:8080$3" -H "Authorization: Bearer $1" --json "${4:-}"; }
log_in() {
  curl -s 127.0.0.1:8080/login --json "{\"name\": \"$1\", \"password\": \"change this password\"}" |
    sed 's/.*"token":"\([^"]*\)".*/\1/'
}

admin=$(log_in admin)
send $admin POST /people '{"name": "tao", "password": "change this password", "role": "tester"}'
send $admin POST /people '{"name": "ren", "password": "change this password", "role": "repairer"}'
send $admin POST /people '{"name": "en", "password": "change this password", "role": "engineer"}'
tester=$(log_in tao) repairer=$(log_in ren) engineer=$(log_in en)

send $engineer PUT /models/e40 '{"name": "E40 engraver", "budget": 500, "max_repairs": 4}'
send $engineer PUT /models/e40/tests/focus '{"name": "Focus check", "cost": 5}'
send $engineer PUT /models/e40/tests/motor '{"name": "Motor test", "cost": 8}'
send $engineer PUT /models/e40/symptoms/blurry '{"name": "Blurry lines", "test": "focus"}'
send $engineer PUT /models/e40/remedies/lens \
  '{"name": "Replace the lens", "cost": 60, "treats": ["blurry"], "invalidates": ["focus"]}'

send $tester POST /units '{"serial": "A1", "model": "e40", "passed": ["motor"], "symptoms": ["blurry"]}'
send $repairer POST /units/A1/claim                         # suggests the lens
send $repairer POST /units/A1/repairs '{"remedy": "lens"}'  # only the focus check is due
send $tester POST /units/A1/claim
send $tester POST /units/A1/results '{"passed": ["focus"]}'
send $tester POST /units/A1/ship
send $engineer GET /models/e40/report
```

## Routes
Bodies are JSON, and a field marked ? is optional. Money is in yuan, to two places. An error has a code in `error`, and a `message`. A write that's retried under the same `Idempotency-Key` header is done once. Lists of people, models and queued units take `limit`, and `from`, which is the previous page's `next`.

| Who | Route | Body, or what it returns |
|-|-|-|
| Anyone | `POST /login` | `name`, `password`. Returns a bearer `token` |
| | `GET /healthz` | |
| Signed in | `POST /logout` | |
| | `POST /password` | `old_password`, `new_password` |
| | `GET /models`, `GET /models/:model` | The catalog |
| | `GET /models/:model/report` | Each remedy's success rate, spending and cost per fix |
| | `GET /queues/:queue` | The units in that queue, oldest first |
| | `GET /units/:serial` | Its stage, spending, due tests, symptoms and ranked `suggestions` |
| | `GET /units/:serial/history` | Who did what, when, and what it cost |
| Tester | `POST /units` | `serial`, `model`, and from its final test `passed`?, `symptoms`?, `note`? |
| | `POST /units/:serial/results` | `passed`?, `symptoms`?, `note`? |
| | `POST /units/:serial/ship` | |
| Repairer | `POST /units/:serial/repairs` | `remedy`, `note`? |
| Either of those | `POST /units/:serial/claim` | Needed before results, repairs, shipping or a referral |
| | `POST /units/:serial/refer` | `note`. Hands the unit to the engineers |
| Holder or engineer | `DELETE /units/:serial/claim` | |
| Engineer | `POST /units/:serial/approve` | `budget`?, `max_repairs`?, `note`? |
| | `POST /units/:serial/scrap` | `note` |
| | `PUT /models/:model` | `name`, `budget`, `max_repairs` |
| | `PUT /models/:model/tests/:code` | `name`, `cost`, `is_retired`? |
| | `PUT /models/:model/symptoms/:code` | `name`, `test` |
| | `PUT /models/:model/remedies/:code` | `name`, `cost`, `treats`, `invalidates`, `is_retired`? |
| Admin | `GET /people`, `POST /people` | `name`, `password`, `role` |
| | `PUT /people/:id/role`, `PUT /people/:id/password` | `role`, or `password` |
| | `DELETE /people/:id` | Dismisses them |

Every write to a unit returns the unit as it now stands. Its `stage` says which queue it's in:

| Queue | Stage |
|-|-|
| `testing` | `needs_tests` |
| `repair` | `needs_repair` |
| `shipping` | `ready_to_ship` |
| `approval` | `over_budget`, or `referred` by a worker |
| `scrap` | `no_remedy_left` or `too_many_repairs` |
| none | `shipped` or `scrapped` |

## How a repair is judged
A symptom is *outstanding* from when it's reported until its test is next run, unless that test is retired. A repair is a use of its remedy on every outstanding symptom that the remedy treats and hasn't failed on. So the history may list more symptoms for it than its suggestion did, which leaves out those whose test is already due. Each use is `pending` until that test is run, and is then `fixed` or `failed`.

If several repairs were used on a symptom before one run of its test, nobody can tell which worked. They all get that run's result, in the report and in later rankings.

## What's proved, and what isn't
**Proved:**
- No route ships a unit unless each required test has passed, with no failure and no repair that affects it since. An open unit that no worker has referred counts as ready exactly when that's so.
- A test whose pass still stands is never among those that are due.
- A new repair is recorded against exactly the outstanding symptoms that its remedy treats and hasn't failed on.
- If one of those symptoms shows at the next run of its test, the remedy has failed on it for good.
- The remedies that are worked out for a unit never include one for a symptom that it has failed on there, and no such repair is accepted.
- For each of a unit's listed faults, they include every remedy that treats it, isn't retired and hasn't failed on it.
- The costs in a unit's history never add up to more than its budget, and it never has more repairs than its limit.
- No route removes a unit, rewrites its history, or changes it once it's shipped or scrapped.
- Only an engineer changes a catalog, and only the admin changes someone's role.

**Checked on every write,** which saves nothing if the check fails: only an engineer changes a unit's limits or scraps it, nobody takes over another person's claim, and only a unit's holder records work on it, in the right role and in their own name.

**Only tested:** that work is recorded as it was sent, with the catalog's prices and invalidated tests of that moment, that a symptom stays with its test, that a unit's listed faults are those of its failed tests, that a suggested remedy is accepted, the ranking and the replies that show it, the report, when a unit is sent for approval or scrapping, signing in, and surviving crashes and races.

Start reading at src/unit.stet, which decides where a unit goes next. src/guarantees.stet states the rules apart from that code, and src/state.stet applies them to every change.
