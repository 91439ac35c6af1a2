# Reviews

## 2027-01-07, at d379baf
One bug, which is about speed. No wrong verdict, lost entry or leak between sites was seen.

### Bug: a download takes minutes if its site began to use isolations later than another
- **Input.** Two sites, North and South, take turns at 708,000 jobs, one every 2 minutes from
  2024-01-01. A job is a pass, three accepted readings and a pass. With an isolation, it also has the
  rows `unproved`, `dead` and `closed`. All of North's jobs have one, and South's do from halfway
  through. The rows were loaded by SQL into a new database on Postgres 15, followed by
  `vacuum analyze`. Each site's manager then gets `log.csv`, with nothing else running.
- **Right answer.** About 25 seconds for South's whole log, which README.md gives for 2.3 million
  entries, and no longer than North's, which is larger.
- **What it did.** The files had the right number of rows, but South's took nearly two minutes. In
  its months without isolations, twice the period takes three times as long.

  | Download | Entries | Seconds |
  |-|-|-|
  | North, whole log | 2,832,000 | 27 |
  | **South, whole log** | 2,301,000 | **109, and 115 on a second try** |
  | North, all of 2024 | 1,054,080 | 15 |
  | **South, all of 2024** | 658,800 | **54, and 52 on a second try** |
  | South, the first half of 2024 | 327,600 | 17 |
  | South, a year from July 2025, with isolations | 1,051,200 | 14 |
  | South, March 2024 | 55,800 | 1.5 |

### For the owner to decide
These follow README.md or NOTES.md, so they aren't bugs, but each could hurt someone. The owner has
already ruled on parts of 1, and on 3 to 6.
1. **A circuit can stay `dead` after a meter has seen 230 V on it.** It did when that reading had a
   fourth decimal place (400), a tab in its conductor (400), a reused `Idempotency-Key` (409) or an
   unknown `isolation_id` (404). None of those is logged or mailed, and README.md only says to post
   again after the 404. It also stayed `dead` when the reading named no isolation, or another one
   with the same circuit and point.
2. **A failed test that's refused spoils nothing.** After a pass and a reading, the meter sent
   0.0001 V for the live source (400), and 0 V for a retired one (409). Its next pass accepted the
   reading. A meter that doesn't round its numbers would meet this, and the first case in 1.
3. **"STOP WORK" waits behind its site's other mail.** Behind 1,000 mails from another meter, on a
   relay that took a second for each, it came after 80 seconds. Another site's mail didn't wait.
4. **A removed manager's copy of a meter's key still works.** It posted a pass, a reading and a pass.
5. **The last manager can leave a site to a disabled account,** and then nobody can download its log.
6. **A meter with too many waiting readings can't log a test.** With 60,000, a failed test took
   12 seconds. With 130,000, a failed test and a pass each got 503.
7. **A misspelled `from` or `to` is ignored.** `?form=…` and `?From=…` got 200 and the whole log,
   though an empty `from=` gets 400. No document mentions this one.

### What was tried
- Six meters racing on two servers, one of which was killed six times, with retries and with
  isolations opening, closing and running out. In 20,000 entries none was lost or doubled, each
  reading had the right verdict, and there was one mail for each failure.
- 2,400 periods of that log, most taken during the race and the rest cut at an entry's own
  microsecond, with random offsets. Each had its entries once, their evidence, and nothing else.
- Times from the year 0 to 9999, impossible dates and offsets, voltages at the limit, and names that
  look like formulas, numbers or mail headers.
- A stranger, the admin, and another site's manager and key. Keys replaced by another manager, a
  removed manager's retry, and 150 meters at one site.
- A server that was down as a window and two isolations ended, or was stopped during a download,
  and a relay that refused or put off one site's mail.
- 1,100 of the largest isolations, downloaded and listed by eight callers at once.
- Not tried: setting the database's clock back, a retry after a day, or an upgrade from an old build.

## 2027-01-07, at 769b378
A second review of the same code, which looked where the first didn't. It found one small bug, about
retries. The slow download above hasn't been fixed.

### Bug: a retry is refused if its JSON is written differently
- **Input.** A meter posts `{"source_id":1,"measured_volts":230}` to `SITE/proving-tests` with
  `Idempotency-Key: k1`, which logs entry 1. At once it posts
  `{"measured_volts":230,"source_id":1}` with the same key, as a meter might that rebuilds a retry
  from its saved values.
- **Right answer.** 201 with entry 1. NOTES.md says that the same key with the same measurement is a
  retry, and README.md that for a day a retry "gets the first entry back".
- **What it did.** 409 `key_reused`, "this key was already used for a different request". So did
  added spaces, or `230.0` for `230`. So did a reading with its fields in another order, `0.200` for
  `0.2`, or an added `"isolation_id":null`. The test's retry still got 409 once the meter's key was
  replaced, but got 201 with entry 1 once that was revoked and another was issued.
- **The harm.** The refusal loses and doubles nothing. But it's the same reply as for a new
  measurement that wasn't logged, so a meter may send it again under a new key. When the test was
  sent that way after a reading, the one real test stood for both, and the reading was accepted.

### For the owner to decide
These aren't bugs, but each could hurt someone. No document mentions 2 to 4.
1. **A meter that starts its keys again within a day can lose a measurement, and still get 201.** It
   failed (key 1), passed (2), read an isolation's only point (3), failed with the same 0 V (1 again)
   and passed (4). The second failure was taken for a retry, and the isolation became `dead`.
   README.md forbids reusing a key, but its own example counts from 1.
2. **An admin who has left can't be disabled.** Starting with a new `ADMIN_PASSWORD` leaves the old
   password in force. A new `ADMIN_EMAIL` adds a second admin, who gets 403 `outranked` for
   disabling the first. The first could still invite people, and disable a site's only manager.
3. **Mail stays late after the relay is back.** After an outage of 5½ minutes, five mails about 230 V
   waited 3 minutes more. A new "STOP WORK" went at once.
4. **`GET /healthz` says `ok` while the database is unreachable,** though a test and a download get
   503. It still did after 35 seconds.

### What was tried
- Upgrades from five earlier builds, back to the first, with readings and mail waiting and with
  retries across the upgrade. Each reading got a verdict that NOTES.md allows, and each failure a mail.
- The database's clock jumping back and forward among 3,500 posts, and 200 periods of that log. Also
  a retry after 25 hours. A proxy swapped the clock's functions in the SQL, and the library's stored
  replies were expired by hand.
- The database's connections cut 188 times among 15,000 posts, with none lost or doubled. A dump and
  a restore, a copy of the server frozen while it held an isolation, and a relay that hung on one
  site's mail.
- Two managers replacing and revoking keys and closing isolations while meters posted. An isolation
  was fetched 19,000 times as it changed, and its status always agreed with its points.
- Downloads cut short by the database, a killed server or the manager's removal. Each gave curl an
  error, as the first two also did over HTTP/1.0.
- Lists, posts and downloads beside 3 million entries, for a dormant, a busy and a new site. One test
  for 1,500 isolations, and 17,000 windows that closed while the server was down.
- Odd numbers, repeated and unknown fields, odd paths, paging by the longest names, points such as
  `.`, `NULL` and `{a,b}`, invitations, password resets and disabled accounts.
- Not tried: a relay with TLS or a login, a connection pooler, or any Postgres but 15.
