# Voltage Verification Log

An HTTP service on Postgres that logs the evidence that a conductor was proved dead. A test meter
posts a proving test on a known live source, then an absence-of-voltage reading, then another test.
The reading is `provisional` until the second test passes, and then `accepted`. It's `failed`, and
the site's supervisor is mailed, if the meter's nearest test on either side of it fails or isn't
within the window. An isolation gives one verdict for a whole circuit, from the readings on all of
its points. Safety managers download each site's log, or one period of it, as CSV. NOTES.md has the
finer rules.

## Running it
`stet release` builds it into out/. It needs Postgres 14 or later, and creates its own tables. Any
number of copies can share a database. After you restore that or upgrade Postgres, run `analyze`, or
a long log can take minutes to download instead of seconds.

To upgrade from a build without isolations, stop all of its copies first. One that's still running
goes by its old rules: it leaves an isolation's status behind, and never mails "STOP WORK". It won't
start again.

| Setting | |
|-|-|
| `DATABASE_URL` | The Postgres database |
| `ADMIN_EMAIL`, `ADMIN_PASSWORD` | An admin, who invites the others. They're only added if the address is new |
| `SMTP`, `MAIL_FROM` | The mail relay's HOST:PORT, and the sender's address |
| `SMTP_LOGIN` | user:password@HOST, if the relay needs a login |
| `HOST`, `PORT`, `HOSTS` | Where it listens (127.0.0.1:8080), and the names that it answers to |

To try it on a development database, with mail printed to the log:

    ADMIN_EMAIL=admin@example.com ADMIN_PASSWORD='a long secret' SMTP=log MAIL_FROM=log@example.com stet run

Then, in another shell, set up a site and prove a conductor dead:

    api=http://127.0.0.1:8080
    field() { python3 -c "import json, sys; print(json.load(sys.stdin)['$1'])"; }
    token=$(curl -s $api/login --json '{"email": "admin@example.com", "password": "a long secret"}' | field token)
    manager() { curl -s -H "Authorization: Bearer $token" "$@"; }

    site=$api/sites/$(manager $api/sites --json '{"name": "Depot", "supervisor_email": "sue@example.com", "window_minutes": 5}' | field id)
    source_id=$(manager $site/sources --json '{"name": "Proving unit", "nominal_volts": 230, "tolerance_volts": 23}' | field id)
    meter_id=$(manager $site/meters --json '{"name": "SN 4471"}' | field id)
    key=$(manager $site/meters/$meter_id/key --json '{"password": "a long secret"}' | field key)

    uuid() { python3 -c "import uuid; print(uuid.uuid4())"; }
    meter() { curl -s -H "Authorization: Bearer $key" -H "Idempotency-Key: $1" "$site/$2" --json "$3"; }
    meter "$(uuid)" proving-tests "{\"source_id\": $source_id, \"measured_volts\": 231.5}"
    meter "$(uuid)" readings '{"conductor": "Feeder 4, L1", "measured_volts": 0.2}'
    meter "$(uuid)" proving-tests "{\"source_id\": $source_id, \"measured_volts\": 230.9}"

Or prove a whole circuit dead, and download the log:

    id=$(manager $site/isolations --json '{"circuit": "Feeder 4", "points": ["L1-E", "L2-E"], "minutes": 60}' | field id)
    meter "$(uuid)" readings "{\"conductor\": \"L1-E\", \"measured_volts\": 0.2, \"isolation_id\": $id}"
    meter "$(uuid)" readings "{\"conductor\": \"L2-E\", \"measured_volts\": 0.1, \"isolation_id\": $id}"
    meter "$(uuid)" proving-tests "{\"source_id\": $source_id, \"measured_volts\": 230.4}"
    manager $site/isolations/$id
    manager $site/log.csv

To download one month, such as March 2027 in UTC, end it at the first moment of the next:

    manager "$site/log.csv?from=2027-03-01T00:00:00Z&to=2027-04-01T00:00:00Z" -o march.csv

## Routes
Send a session's token or a meter's key as a bearer token. SITE stands for `/sites/:site`, and
another site's path gets 404. Lists take `limit` and `after`, and return `items` and `next`. A
window is 1 to 1,440 minutes. A voltage is at most 2,000,000 V in either polarity, and one that a
manager states has up to three decimal places. A body of over 65,536 bytes gets 413 and logs nothing,
except that a new isolation's may have twice that.

A meter's `measured_volts` may have any number of places, and an exponent. It's judged as it was
sent. It's logged and shown to three places, with a reading rounded away from zero, and a test away
from its source's nominal voltage, so the log agrees with the verdict.

| Route | Who | Body or query |
|-|-|-|
| `POST SITE/proving-tests` | meter | `source_id`, `measured_volts` |
| `POST SITE/readings` | meter | `conductor`, `measured_volts`, and optionally `isolation_id` |
| `GET SITE/readings`, `GET SITE/readings/:id` | meter, manager | `?status=`, for the list, which is newest first |
| `POST SITE/isolations` | manager | `circuit`, `points` (1 to 50 different names), `minutes` (1 to 1,440), and optionally `permit` |
| `POST SITE/isolations/:id/close` | manager | |
| `GET SITE/isolations`, `GET SITE/isolations/:id` | meter, manager | `?status=`, for the list, which is newest first |
| `GET SITE/sources` | meter, manager | |
| `GET SITE/log.csv` | manager | `?from=` and `?to=`, for one period. Either can be left out |
| `POST /sites`, `GET /sites` | any account | `name`, `supervisor_email`, `window_minutes`, and optionally `max_dead_volts` |
| `GET SITE`, `PATCH SITE` | manager | any of `name`, `supervisor_email`, `window_minutes` |
| `POST SITE/sources`, `DELETE SITE/sources/:id` | manager | `name`, `nominal_volts`, `tolerance_volts`. Deleting retires it |
| `POST SITE/meters`, `GET SITE/meters` | manager | `name` |
| `POST SITE/meters/:id/key`, `DELETE SITE/meters/:id/key` | manager | The manager's `password`, to post. The key is shown once, and ends the last one |
| `GET SITE/managers`, `PUT SITE/managers/:id`, `DELETE SITE/managers/:id` | manager | The id is in the reply to that person's login |
| `POST /accounts` | admin | `email`, which is mailed a code |
| `POST /accounts/:id/disable`, `POST /accounts/:id/enable` | admin | The id is a manager's, or an earlier admin's |
| `POST /login` | anyone | `email`, `password` |
| `POST /forgot` | anyone | `email`, which is mailed a code |
| `POST /password` | anyone | `code`, `password` |
| `POST /logout` | any account | |
| `GET /healthz` | anyone | |

**A meter has to send a new `Idempotency-Key` with each measurement,** such as a UUID, and the same
one with a retry. Don't count from 1, since a meter that starts again would reuse its keys. A retry
is never logged again, even if the meter has been given a new key. For a day it gets the first entry
back, and later it gets 409 `already_done`. A meter should wait for each reply before it posts the
next, since entries are timed and ordered as they arrive.

Two posts are the same measurement, however their JSON is written, if they would be logged with the
same voltage, and the same source, or the same conductor and isolation. A different one gets 409
`key_reused`, and isn't logged, if its `Idempotency-Key` was used in the last day.

**A post that gets 400 isn't logged, whatever it measured,** so a meter has to correct it and post it
again at once. Until then it spoils no reading, nobody is mailed and no isolation becomes `live`.

**If a reading gets 404 for its `isolation_id`, post it again at once,** with the right id or with
none. It wasn't logged, whatever it measured, so nobody was mailed and no isolation became `live`.

**When a manager leaves, replace each meter's key that they have seen.** Removing them doesn't end
those keys, and with a copy of one they could still read the site's readings and post as that meter.

**One test can settle about 70,000 of its meter's waiting readings,** in the 30 seconds that a
request has. That was measured on four cores, with Postgres on the same machine, for a test that
fails. One that passes can settle about 90,000. Past that the test gets 503 and isn't logged, so
even a failed one spoils nothing. Test a meter long before it has that many.

| A failed reading's `reason` | Why | When it fails |
|-|-|-|
| `voltage_present` | It's above the site's limit. This comes before the others | As it arrives |
| `no_test_before` | The meter has no test within the window before it | As it arrives |
| `test_failed_before` | The latest such test, `test_before_id`, failed | As it arrives |
| `test_failed_after` | The next test, `test_after_id`, was within the window and failed | With that test |
| `no_test_after` | The meter has no test within the window after it | As the window closes |

Each row of the CSV has `site_id`, as it's written in the site's path, and `site`, its name when the
download began. The CSV puts an apostrophe before text that a spreadsheet would run as a formula or
change as a number, so the conductor `-Q1` is written `'-Q1`.

## Replacing an admin
1. If the old admin is a site's only manager, have them add another before they leave. The new admin
   has no other way into that site.
2. Restart the server with an `ADMIN_EMAIL` that has no account yet, and a new `ADMIN_PASSWORD`.
3. Log in as that admin, and `POST /accounts/:id/disable` for the old one. Their id is in
   `GET SITE/managers`, or the database has it: `select id, name from st_member where role > 0`.
4. Replace each meter's key that they have seen, since those still work.

An admin can disable and enable any who was added earlier. Trying it on themselves or on a later one
gets 403 `outranked`. A restart never enables an admin, or changes their rank or password.

A start warns that "no working admin has the admin's name" if `ADMIN_EMAIL` is a disabled admin's or
a manager's, and goes on serving. An enabled admin's address gets no warning, whatever their rank.

## Downloading a period
An entry of any kind is in the period if its `taken_at` is at or after `from`, and before `to`. Each
is a time such as `2027-03-01T00:00:00Z`, with up to six decimal places. It may have an offset such
as `+01:00` in place of the `Z`, and a URL writes that as `%2B01:00`. Anything else gets 400, which
names the `field`, and so does a `to` that isn't later than `from`.

**If a period begins or ends in the middle of a job, its file has a few rows from outside it.** They
are the readings that its `dead` rows rest on, and the tests that its readings name, so the file is
evidence on its own. Their `taken_at` tells them apart. If you join two files, drop repeated ids.

In a log of 2.3 million entries, a month of 62,000 took under 2 seconds, and the whole log about 15.
It makes no difference when any site took up isolations. slow/download.py times that.
Finding a period's rows takes about 2 seconds for each million, and has 30 seconds. So for more than
about ten million entries, ask for several periods or for the whole log.

## Isolations
A reading *counts* for the isolation that it names, whichever meter took it, unless that's already
closed. It's on a point if its conductor is exactly that name. One that's late or on no point is
still logged and judged, but an `isolation_id` that isn't the site's gets 404 and logs nothing. Each
point shows the `reading_id` and `status` of its latest reading that counts, or nulls.

| An isolation's `status` | When, taking the first that applies |
|-|-|
| `closed` | `ends_at` has passed, or a manager has closed it. That's for good |
| `live` | A reading that counts showed a voltage, even one on no point |
| `dead` | Each point's latest reading is accepted |
| `unproved` | Otherwise, as when a point of a dead one is being checked again |

A failed reading's mail gives its isolation's circuit and permit. The subject begins "STOP WORK" if
the reading counts and shows a voltage, and the isolation has ever been `dead`. If one runs out of
time while it's `unproved`, the supervisor gets a mail with the points that were then unproved.

The log has an `isolation` row for the opening and for each change, whose `result` is the new status.
The last four columns are `isolation_id`, `circuit`, `permit` and `points`, one to a line. A reading
that names an isolation fills the first three, and it counted unless it follows the `closed` row.
That row may be in an earlier period's file.

## What's proved, and what isn't
A proof can see which values a statement is given and what's done with its rows, but not what the
statement does. So each one stops at the SQL, where the database's checks and the tests take over.

**Proved, of the functions that decide** (src/measured.stet, src/voltage.stet and src/verdict.stet):
- Rounding never changes whether a reading shows a voltage, or whether a test passes. That starts
  from the two millivolts that the number was found to lie between. Finding them is only tested.
- A proving test passes exactly when it's within the tolerance of the nominal voltage. On a source
  that passes the check for new sources, a voltage that counts as dead never passes.
- A reading is judged accepted exactly when it shows no voltage above its limit, and the two tests
  that were found for it passed, are the same meter's, and lie on either side of it within the
  window. One test never stands for both.
- It's judged failed at once if it shows a voltage, which comes before every other reason, or if the
  test before it is missing or failed, or the one after it failed within the window. With no second
  test in time, it's provisional until its window closes, and failed from then on. Each reason is
  given exactly when it's the first that applies.
- Whatever the clock said, a reading is never judged accepted by a failed test, nor left waiting by
  one that its meter took later.
- Once a reading is judged failed, no later test can get it judged accepted. That isn't proved for
  `test_failed_after`, which stays failed because the database won't change a verdict.

**Proved, of what's saved** (src/proving_tests.stet, src/readings.stet and src/settling.stet):
- A test is saved with the voltage that the meter sent, as rounded for the source that was looked up,
  and as passed exactly if that fits that source. A reading is saved with the voltage that was sent,
  as rounded, and with the limit and the window of the site that was looked up.
- A reading is judged as it was saved, by the saved test that it names as its first, and by the test
  that has just been saved. Each new test is tried on every waiting reading that was found for its
  meter, and isn't timed until those have been fetched.
- Every verdict is sent to be saved. It accepts a reading only if that's dead and both of those tests
  passed within the window. It fails one only for a true reason, and names a second test only if
  that accepted or spoiled it.
- The supervisor's mail is asked for exactly when the verdict is a failure.

These don't show that a query finds the right rows or locks them, that the tests that were found are
the nearest, or that a verdict is written to its row as it was sent.

**Proved, of isolations** (src/circuit.stet and src/isolating.stet, and the two routes for meters):
- One that isn't closed is judged `live` exactly if a voltage was found for it, and `dead` exactly if
  none was and each point that was found shows an accepted reading. With no points, it's never `dead`.
- The status to show is `closed` once `ends_at` has passed, and until then it's the saved one. That
  the routes show it is only tested.
- A post asks to lock the isolation that its reading names, or that its meter's waiting readings
  count for. Each that's found to be open is judged again after the post's verdicts.
- The new status is sent to be saved exactly if it's a change. Any other change can only close it.
- An isolation doesn't run out before `ends_at`. When it does, its `closed` row is given that time.
  The mail is asked for exactly if it was `unproved`, with the points that weren't accepted.

It's only tested that every open isolation is found to be open, and that a post is timed after they
are locked and before they end. So it isn't proved that a reading counts exactly when it should.
Finding the points, their latest readings and any voltage is only tested too. The database checks
both which readings count and what's found for them.

**Proved, of a period** (src/period.stet and src/audit.stet):
- A period is only open at an end that was left out, and it ends later than it begins. Two that meet
  share no moment and lose none, though their files can share rows of evidence.
- A fetched entry that's found to have been saved in time is kept exactly if it was taken in the
  period, or was found as its evidence.
- It's kept as it was fetched, except that a reading is shown as provisional if its second test is
  found to have been saved too late for the file.

Reading the two times, fetching the entries, telling which were saved in time, finding the evidence
and writing the file are only tested. So it isn't proved that a file is complete.

**Proved, of keeping sites apart** (src/main.stet and src/access.stet):
- A request only asks for the settings, managers, sources, meters, tests, readings and isolations of
  the caller's own site. That's the one that was found for their key or membership, or that they've
  just added. A key is refused unless its site is the one in the path.
- A test or a reading is only added for the meter that was let in during the same transaction.

That trusts the server library to identify the caller, to find their site, and to add it to each
statement. It doesn't cover the list in `GET /sites`, the background jobs, a retry's stored reply, or
which meter's key is replaced or revoked.

**Checked by the database,** whichever route, job or other program writes:

| When | What |
|-|-|
| A source is added | A voltage that counts as dead at its site is outside its tolerance |
| A test is added | Its result agrees with its source. That source and its meter are its site's |
| A reading is added | It's provisional, and has its site's limit. Its meter, its tests and its isolation are its site's. It counts for that exactly if it isn't closed, and never after `ends_at` |
| Either is added | No other of its kind from that meter has the same fingerprint, which the server makes from the `Idempotency-Key` and the measurement |
| A reading is accepted | It showed no voltage, and names a passing test of its meter on each side, within the window. The meter has no failed test between those, unless the reading is an older build's or another program's |
| A reading is failed | Its reason is true, by all of the meter's tests that are saved by then. For `no_test_before` and `no_test_after`, it's enough that none passed |
| An isolation or a row about it is added, its status changes, or a reading that names it is added | Its status is the last one in the log. Unless that's `closed`, it's true by all of the readings that are saved by then |
| A row is changed | No verdict, measurement, site's limit or reading's isolation changes. An isolation keeps its circuit, permit, points, times and rows in the log, and a closed one stays closed. A source can only be retired or put back, and a meter can only change its key |
| A row is deleted | It isn't an entry in the log, an isolation, a source or a meter |

**Only tested:**
- That the queries find a reading's nearest tests and the source that was named, and that a valid
  request is accepted. A plain model of the spec is compared with each reading, each mail and the
  downloaded log, over two sites with different limits and changing windows.
- That the locks hold: a meter's posts take turns, and the job never fails a reading whose second
  test is logged in time.
- Failing a reading on time, and queueing and delivering the mail, through crashes and outages.
- What the mail says, and that a reading which was waiting at the upgrade gets a verdict.
- That a retry is logged once, however it's written, through crashes, outages, new keys and long
  waits, and that neither a retry nor a refused post spoils a reading.
- That no reply or refusal depends on what another site measured. The gaps in ids do show how many
  entries other sites have.
- That a downloaded log has each entry once, and every test that its readings name, even while
  meters are posting. Only the step that leaves out a second test past the file's end is proved.
- That an isolation's status is right however meters race, and through crashes and outages. A plain
  model of the ticket is compared with its status, its points, its rows and its mail.
- When a subject begins "STOP WORK", what `?status=` lists, and closing an isolation on time.
- That each `dead` row in a download has its accepted readings in the same file.
- That a period's file has each of its entries once, and just the evidence that they need, even
  while meters are posting. A plain model cuts the whole log, and is compared with each file.
- That a download reads only a few rows for each entry, whichever kind its site went without.
- Accounts, which admin outranks which, and that a disabled one can do nothing.
- Which starts warn about the admin, and that each new admin outranks the earlier ones, even when
  several copies start together.
- That each field of a body that takes a number says so, if it's sent a boolean, a list or an object.
- That a body over the limit gets 413 on every route.
- Two copies of the built server racing each other.
