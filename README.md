# Voltage Verification Log

Before anyone touches a conductor, an electrician has to prove that it's dead. They test their meter
on a source that's known to be live, measure the conductor, and test the meter again. This HTTP
service logs those steps as evidence, judges them, and keeps them in Postgres for audits.

Each check of the meter is a *proving test*, which passes if it's within the source's tolerance. The
measurement of the conductor is a *reading*. Each *site* sets a limit, above which a reading shows a
voltage, and a *window*, which is how many minutes a test may be from its reading. A reading is
`provisional` at first. It's `accepted` if it shows no voltage, and its meter's nearest test on each
side passed within the window. Otherwise it's `failed`, and mail goes to the site's *supervisor*.

An *isolation* gives one verdict for a whole circuit, from the readings on each of its conductors,
which are its *points*. A site's *managers* set it up and download its log, and an *admin* invites
the managers.

## Trying it
You need Stet, Postgres 14 or later, Python 3 and curl 7.82 or later. This starts the server on a
development database, and prints its mail:

    ADMIN_EMAIL=admin@example.com ADMIN_PASSWORD='a long secret' SMTP=log MAIL_FROM=log@example.com stet run

Once it says that it's ready, use another shell to set up a site with a source and a meter:

    api=http://127.0.0.1:8080
    field() { python3 -c "import json, sys; print(json.load(sys.stdin)['$1'])"; }
    token=$(curl -s $api/login --json '{"email": "admin@example.com", "password": "a long secret"}' | field token)
    manager() { curl -s -w '\n' -H "Authorization: Bearer $token" "$@"; }

    site=$api/sites/$(manager $api/sites --json '{"name": "Depot", "supervisor_email": "sue@example.com", "window_minutes": 5}' | field id)
    source_id=$(manager $site/sources --json '{"name": "Proving unit", "nominal_volts": 230, "tolerance_volts": 23}' | field id)
    meter_id=$(manager $site/meters --json '{"name": "SN 4471"}' | field id)
    key=$(manager $site/meters/$meter_id/key --json '{"password": "a long secret"}' | field key)

Then prove a conductor dead. The log has the two tests, and between them an `accepted` reading:

    uuid() { python3 -c "import uuid; print(uuid.uuid4())"; }
    meter() { curl -s -w '\n' -H "Authorization: Bearer $key" -H "Idempotency-Key: $(uuid)" "$site/$1" --json "$2"; }
    meter proving-tests "{\"source_id\": $source_id, \"measured_volts\": 231.5}"
    meter readings '{"conductor": "Feeder 4, L1", "measured_volts": 0.2}'
    meter proving-tests "{\"source_id\": $source_id, \"measured_volts\": 230.9}"
    manager $site/log.csv

Within the next five minutes, that last test can also begin an isolation, which ends up `dead`:

    id=$(manager $site/isolations --json '{"circuit": "Feeder 4", "points": ["L1-E", "L2-E"], "minutes": 60}' | field id)
    meter readings "{\"conductor\": \"L1-E\", \"measured_volts\": 0.2, \"isolation_id\": $id}"
    meter readings "{\"conductor\": \"L2-E\", \"measured_volts\": 0.1, \"isolation_id\": $id}"
    meter proving-tests "{\"source_id\": $source_id, \"measured_volts\": 230.4}"
    manager $site/isolations/$id

## Verdicts
A reading that fails is still logged, and gets 201. Its `reason` is the first of these that applies.

| `reason` | Why it failed | When |
|-|-|-|
| `voltage_present` | It's above the site's limit | As it arrives |
| `no_test_before` | The meter has no test within the window before it | As it arrives |
| `test_failed_before` | The latest such test failed | As it arrives |
| `test_failed_after` | The next test was within the window, and failed | With that test |
| `no_test_after` | The meter has no test within the window after it | As the window closes |

A reading from any meter *counts* for the isolation that it names, unless that's already closed. Its
conductor has to match a point's name exactly to be on that point.

| An isolation's `status` | When, taking the first that applies |
|-|-|
| `closed` | Its `ends_at` has passed, or a manager has closed it. That's for good |
| `live` | A reading that counts showed a voltage, even one on no point |
| `dead` | Each point's latest reading that counts is accepted |
| `unproved` | Otherwise, as when a point of a dead one is being checked again |

Once an isolation has been `dead`, each reading that counts and shows a voltage sends a mail whose
subject begins "STOP WORK". If one runs out of time while it's `unproved`, the supervisor is mailed
the points that were then unproved.

## If you program a meter
- **Post each measurement as it's taken, and wait for the reply before the next.** Entries are timed
  and ordered as they arrive.
- **Send a new `Idempotency-Key` with each measurement,** such as a UUID, and the same one with a
  retry. Don't count from 1, since a meter that starts again would reuse its keys, and a new
  measurement could be taken for a retry. For a day, a retry gets the first entry back, and a
  different measurement gets 409 `key_reused`. A later retry gets 409 `already_done`.
- **If a post gets 400 or 409 `key_reused`, correct it and post it again at once.** A refused post
  isn't logged, whatever it measured. It spoils no reading, nobody is mailed, and no isolation
  becomes `live`.
- **If a reading gets 404 for its `isolation_id`, post it again at once,** with the right id or with
  none. It wasn't logged either.
- **Test a meter long before it has 70,000 provisional readings.** That's about as many as a failed
  test could settle in a request's 30 seconds, on four cores. Past that the test gets 503 and isn't
  logged, so it spoils nothing.

## If you run a site
- **When a manager leaves, replace each meter's key that they have seen.** Removing them doesn't end
  those keys, and with one they could still read the site's readings and post as that meter.
- **Give each source its true voltage and tolerance.** It's refused if a voltage that counts as dead
  would pass on it. A source can't be edited, so to correct one, retire it and add another.

The log is a CSV file with a row for each test, each reading and each status of an isolation. To
download March 2027 in UTC, end the period at the first moment of April:

    manager "$site/log.csv?from=2027-03-01T00:00:00Z&to=2027-04-01T00:00:00Z"

An entry is in the period if its `taken_at` is at or after `from`, and before `to`. **A period that
cuts through a job also has the rows from outside it that its own rest on,** so if you join two
files, drop repeated ids. A log of 2.3 million entries takes about 15 seconds to download. A period
of more than about ten million times out, so ask for shorter ones or for the whole log.

| Rows | Their columns |
|-|-|
| All | `id`, `taken_at`, `kind`, `result`, `site_id`, and `site`, its name as the download began |
| `proving_test` | `meter`, `measured_volts`, `source`, `nominal_volts`, `tolerance_volts` |
| `reading` | `meter`, `measured_volts`, `conductor`, `max_dead_volts`, `window_minutes`, `test_before_id`, `test_after_id`, `reason`, `decided_at`, `supervisor_told_at`, `supervisor_email` |
| `isolation` | `isolation_id`, `circuit`, `permit`, and `points`, one to a line |

A reading that names an isolation also has its `isolation_id`, `circuit` and `permit`. It counted
unless it follows the `closed` row, which may be in an earlier period's file. Text that a spreadsheet
would run as a formula or change as a number gets an apostrophe, so `-Q1` is written `'-Q1`.

## If you run the server
`stet release` builds the server into out/. It creates its own tables, and any number of copies can
share a database. After you restore that or upgrade Postgres, run `analyze`, or a long log can take
minutes to download.

| Setting | What it gives |
|-|-|
| `DATABASE_URL` | The Postgres database |
| `ADMIN_EMAIL`, `ADMIN_PASSWORD` | An admin, who is only added if the address is new |
| `SMTP`, `MAIL_FROM` | The mail relay's HOST:PORT, and the sender's address |
| `SMTP_LOGIN` | user:password@HOST, if the relay needs a login |
| `HOST`, `PORT`, `HOSTS` | Where it listens (127.0.0.1:8080), and the names that it answers to |

**To upgrade from a build without isolations, stop all of its copies first.** One that's still
running leaves an isolation's status behind, and never mails "STOP WORK". It won't start again.

To replace an admin:
1. If they're a site's only manager, have them add another. The new admin has no other way in.
2. Restart the server with an `ADMIN_EMAIL` that has no account yet, and a new `ADMIN_PASSWORD`.
3. Log in as that admin, and disable the old one. Their id is in a site's list of managers, or the
   database has it: `select id, name from st_member where role > 0`.
4. **Replace each meter's key that they have seen,** since those still work.

## Routes
Send a session's token or a meter's key as a bearer token. SITE stands for `/sites/:site`, and
another site's path gets 404. Lists take `limit` and `after`, and return `items` and `next`. NOTES.md
has the limits on values, and the finer rules.

| Route | Who | Body or query |
|-|-|-|
| `POST SITE/proving-tests` | meter | `source_id`, `measured_volts` |
| `POST SITE/readings` | meter | `conductor`, `measured_volts`, and optionally `isolation_id` |
| `GET SITE/readings`, `GET SITE/readings/:id` | meter, manager | `?status=`, for the list, which is newest first |
| `POST SITE/isolations` | manager | `circuit`, `points`, `minutes`, and optionally `permit` |
| `POST SITE/isolations/:id/close` | manager | |
| `GET SITE/isolations`, `GET SITE/isolations/:id` | meter, manager | `?status=`, for the list, which is newest first |
| `GET SITE/sources` | meter, manager | |
| `GET SITE/log.csv` | manager | Optionally `?from=` and `?to=` |
| `POST /sites`, `GET /sites` | any account | `name`, `supervisor_email`, `window_minutes`, and optionally the limit, `max_dead_volts` |
| `GET SITE`, `PATCH SITE` | manager | Any of `name`, `supervisor_email`, `window_minutes` |
| `POST SITE/sources`, `DELETE SITE/sources/:id` | manager | `name`, `nominal_volts`, `tolerance_volts`. Deleting retires it |
| `POST SITE/meters`, `GET SITE/meters` | manager | `name` |
| `POST SITE/meters/:id/key`, `DELETE SITE/meters/:id/key` | manager | The manager's `password`, to post. The key is shown once, and ends the last one |
| `GET SITE/managers`, `PUT SITE/managers/:id`, `DELETE SITE/managers/:id` | manager | The id is in the reply to that person's login |
| `POST /accounts` | admin | `email`, which is mailed a code |
| `POST /accounts/:id/disable`, `POST /accounts/:id/enable` | admin | The id is a manager's, or an earlier admin's |
| `POST /login` | anyone | `email`, `password` |
| `POST /forgot` | anyone | `email`, which is mailed a code |
| `POST /password` | anyone | `code`, `password` |
| `POST /logout` | any account | |
| `GET /healthz` | anyone | |

## What's proved, and what's only tested
`stet prove` checks the proofs, and `stet test --scripts` runs the tests. A proof can't see what a
SQL statement does. So each one starts from the rows that were found, and ends at what's sent to be
saved.

**These are proved:**
- A test passes exactly when it's within its source's tolerance, and rounding a voltage never changes
  a verdict. Reading the number from its text is only tested.
- Given the two tests that were found for it, a reading gets the verdict and the reason that are
  described above. One test never stands for both.
- What's sent to be saved has the meter's own voltage, as rounded. Every verdict is sent to be saved,
  and the supervisor's mail is asked for exactly when that's a failure.
- Once a reading has failed, no test that's timed later gets it accepted. For `test_failed_after`
  that's left to the database, which won't change a verdict.
- Given the points and any voltage that were found for it, an open isolation gets the status that's
  described above. It doesn't run out before `ends_at`, and the mail about that is asked for exactly
  if it was `unproved`.
- A download keeps a fetched entry exactly if it was found to be saved in time, and is in the period
  or was found as its evidence. Finding those is only tested, so it isn't proved that a file is
  complete. Two periods that meet share no moment and lose none.
- A request only asks for the records of its caller's site, and a meter only adds entries as itself.
  That trusts the server library to identify the caller, find their site and add it to each statement.
  It doesn't cover `GET /sites`, the background jobs, a retry's stored reply, or which meter's key is
  replaced or revoked.

**The database checks these,** whichever program writes to it:
- A test's result agrees with its source, on which no dead voltage could pass.
- An accepted reading shows no voltage, and has a pass on each side within the window. No failed test
  lies between those, unless an older build or another program added the reading. A failed reading's
  reason is true, though for "no test" it's enough that none passed.
- An isolation's status agrees with the log, and unless it's `closed`, with its readings.
- No measurement, verdict or site's limit changes, and no closed isolation opens again. No entry,
  isolation, source or meter is deleted, and no meter is renamed or moved.

**Everything else is only tested,** including these:
- The queries find the right rows, such as a reading's nearest tests and an isolation's points, and a
  reading counts exactly when it should. Plain models of readings, isolations and periods are
  compared with the server.
- The locks hold when meters race, including across two copies of the built server.
- Readings fail and isolations close on time, and the right mail is delivered, through crashes and
  outages.
- A retry is recognized and logged once, however it's written, and spoils no reading.
- A download has each of its entries once, with their evidence, even while meters are posting.
- No reply depends on what another site measured.
- Accounts, admins and the limits on input work as described.
