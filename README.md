# Voltage Verification Log

An HTTP service on Postgres that logs the evidence that a conductor was proved dead. A test meter
posts a proving test on a known live source, then an absence-of-voltage reading, then another test.
The reading is `provisional` until the second test passes, and then `accepted`. If its window closes
first it's `failed`, and the site's supervisor is mailed. Safety managers download each site's log
as CSV. NOTES.md has the open questions and the finer rules.

## Running it
`stet release` builds it into out/. It needs Postgres 14 or later, and creates its own tables. Any
number of copies can share a database.

| Setting | |
|-|-|
| `DATABASE_URL` | The Postgres database |
| `ADMIN_EMAIL`, `ADMIN_PASSWORD` | The first account, which invites the others |
| `SMTP`, `MAIL_FROM` | The mail relay's HOST:PORT, and the sender's address |
| `SMTP_LOGIN` | user:password@HOST, if the relay needs a login |
| `HOST`, `PORT`, `HOSTS` | Where it listens (127.0.0.1:8080), and the names that it answers to |

To try it on a development database, with mail printed to the log:

    ADMIN_EMAIL=admin@example.com ADMIN_PASSWORD='a long secret' SMTP=log MAIL_FROM=log@example.com stet run

Then, in another shell, set up a site and prove a conductor dead:

    api=http://127.0.0.1:8080
    field() { python3 -c "import json, sys; print(json.load(sys.stdin)['$1'])"; }
    token=$(curl -s $api/login --json '{"email": "admin@example.com", "password": "a long secret"}' | field token)
    manager() { curl -s -H "Authorization: Bearer $token" "$@"; }

    site=$api/sites/$(manager $api/sites --json '{"name": "Depot", "supervisor_email": "sue@example.com", "window_minutes": 5}' | field id)
    source_id=$(manager $site/sources --json '{"name": "Proving unit", "nominal_volts": 230, "tolerance_volts": 23}' | field id)
    meter_id=$(manager $site/meters --json '{"name": "SN 4471"}' | field id)
    key=$(manager $site/meters/$meter_id/key --json '{"password": "a long secret"}' | field key)

    meter() { curl -s -H "Authorization: Bearer $key" -H "Idempotency-Key: $1" "$site/$2" --json "$3"; }
    meter 1 proving-tests "{\"source_id\": $source_id, \"measured_volts\": 231.5}"
    meter 2 readings '{"conductor": "Feeder 4, L1", "measured_volts": 0.2}'
    meter 3 proving-tests "{\"source_id\": $source_id, \"measured_volts\": 230.9}"
    manager $site/log.csv

## Routes
Send a session's token or a meter's key as a bearer token. SITE stands for `/sites/:site`, and
another site's path gets 404. Lists take `limit` and `after`, and return `items` and `next`. A
voltage has up to three decimal places, and a window is 1 to 1,440 minutes.

| Route | Who | Body or query |
|-|-|-|
| `POST SITE/proving-tests` | meter | `source_id`, `measured_volts` |
| `POST SITE/readings` | meter | `conductor`, `measured_volts` |
| `GET SITE/readings`, `GET SITE/readings/:id` | meter, manager | `?status=`, for the list, which is newest first |
| `GET SITE/sources` | meter, manager | |
| `GET SITE/log.csv` | manager | |
| `POST /sites`, `GET /sites` | any account | `name`, `supervisor_email`, `window_minutes`, and optionally `max_dead_volts` |
| `GET SITE`, `PATCH SITE` | manager | any of `name`, `supervisor_email`, `window_minutes` |
| `POST SITE/sources`, `DELETE SITE/sources/:id` | manager | `name`, `nominal_volts`, `tolerance_volts`. Deleting retires it |
| `POST SITE/meters`, `GET SITE/meters` | manager | `name` |
| `POST SITE/meters/:id/key`, `DELETE SITE/meters/:id/key` | manager | The manager's `password`, to post. The key is shown once, and ends the last one |
| `GET SITE/managers`, `PUT SITE/managers/:id`, `DELETE SITE/managers/:id` | manager | The id is in the reply to that person's login |
| `POST /accounts` | admin | `email`, which is mailed a code |
| `POST /accounts/:id/disable`, `POST /accounts/:id/enable` | admin | |
| `POST /login` | anyone | `email`, `password` |
| `POST /forgot` | anyone | `email`, which is mailed a code |
| `POST /password` | anyone | `code`, `password` |
| `POST /logout` | any account | |
| `GET /healthz` | anyone | |

**A meter has to send a new `Idempotency-Key` with each measurement,** such as a UUID, and the same
one with a retry, which for a day gets the first reply again. It should wait for each reply before it
posts the next, since entries are timed and ordered as they arrive.

A failed reading's `reason` is `no_test_before`, `no_test_after` or `voltage_present`.

## What's proved, and what isn't
**Proved,** of the functions that decide (src/voltage.stet, src/verdict.stet and src/settling.stet):
- A proving test passes exactly when it's within the tolerance of the nominal voltage. On a source
  that passes the check for new sources, a voltage that counts as dead never passes.
- A reading is judged accepted exactly when it shows no voltage above the site's limit, and the two
  tests that were found for it passed, are the same meter's, and lie on either side of it within the
  window. One test never stands for both.
- Otherwise it's judged provisional until its window closes, and failed from then on, or at once if
  it shows a voltage. No test that's taken after a failure can get it judged accepted.
- The step that saves a failed verdict also queues the supervisor's mail.

**Checked by the database on every write:** a test's result agrees with its source, an accepted
reading showed no voltage and has both of its tests, a verdict never changes, and no measurement is
rewritten or deleted.

**Only tested:** finding a reading's tests and saving its verdict, failing it on time, delivering the
mail, keeping sites apart, recording a retry once, accounts, and the CSV file. The tests include a
model of the spec, crashes and outages, and two copies of the server racing each other.
