# Notes

## Open questions
None.

## Rules that must always hold
1. A proving test passes only if the voltage that the meter sent is within the source's tolerance of
   its nominal value. One that shows a live source as dead never passes.
2. A reading is accepted when, and only when, the voltage that the meter sent isn't above its site's
   limit, and its meter's nearest test on each side passed and is within the window. Neither rounding
   nor another reading on its conductor changes that. The one exception is rule 3.
3. A reading whose window has closed without both tests is marked failed. A reading that has failed,
   for any reason, is never later accepted, even if the database's clock is set back.
4. The site's supervisor is told of every reading that fails.
5. A key or a manager of one site can never post, read or change another site's records, including
   its isolations and any download of its log.
6. Nothing in the log is lost, rewritten or recorded twice, however a retry is written.
7. An isolation is `dead` when, and only when, it isn't closed, no reading that counts for it showed
   a voltage, and each point's latest reading is accepted. That holds however meters race, and even
   if the server was down when its time ran out.
8. A downloaded file, of the whole log or of a period, has every test that its readings name, passed
   or failed, and an accepted reading for each point of each of its `dead` rows.
9. Every entry that was taken in a download's period, and saved before the download began, is in the
   file exactly once.
10. A disabled admin can do nothing until a later admin enables them. A restart never enables an
    admin, or changes their rank or password. A new admin outranks all earlier ones, even if two
    copies start together.
11. A start says that no working admin has its address only if that's true.

## Other rules
### Values
- A window, and an isolation's time, are each 1 to 1,440 minutes. An isolation has 1 to 50 points.
- A site's `max_dead_volts` is 0 to 50, and 3 unless it's created with another. It applies in either
  polarity.
- A voltage is at most 2,000,000 V in either polarity. One that a manager states has up to three
  decimal places.
- A meter's voltage may have any number of places, and an exponent. It's logged to three places, with
  a reading rounded away from zero and a test away from its source's nominal voltage.
- A meter's voltage may be in quotes, if what's between them is a JSON number. One that's a boolean,
  a list or an object gets 400, whose `error` begins "measured_volts: must be a number".
- A body of over 65,536 bytes gets 413, except that a new isolation's may have twice that.

### Tests and readings
- A meter can't give a time of its own. That stops backdating, but records that are saved up and
  posted together look bracketed when they weren't.
- Both edges of a window count, and so do both edges of a tolerance.
- One pair of tests can bracket any number of readings, and one test can end a bracket and begin the
  next. The two tests needn't use the same source.
- A reading keeps the window that its site had when it was taken.
- `test_before_id` names the meter's latest test within the window before the reading, passed or
  failed. `test_after_id` names the test that accepted the reading or gave it `test_failed_after`.
  Each is otherwise null.
- A meter's tests are ordered as they were logged. If the clock is set back, so that one is timed on
  the wrong side of a reading, a pass is left out, but a failed test still spoils the reading.
- A reading that an older build left provisional is only spoiled by a failed test that's posted
  after the upgrade that made such tests count.
- A test still counts after its source is retired, or its meter's key is revoked. A new test on a
  retired source gets 409, and isn't logged.

### Retries
- Two posts are the same measurement if they would be logged with the same voltage, and the same
  source, or the same conductor and isolation. A retry is still known after its meter is given a new
  key.
- A retried reading is shown as it is now, and not as it was in the first reply, if the retry is
  written differently or the meter's key was revoked in between.
- Revoking a meter's key frees its `Idempotency-Key`s for different measurements. Replacing it
  doesn't.
- An entry that was logged before the server kept fingerprints is only recognized for a day, and
  until its meter's key is revoked. A retry of one that's written differently gets 409 `key_reused`.

### Isolations
- Points are compared exactly, so "L1-E" and "L1-e" can both be points of one isolation.
- A reading or a test that's timed at exactly `ends_at` is in time.
- When time runs out, the `closed` row is logged within about a second, or when the server is next
  running, and before any reading that was too late to count. Its `taken_at` is `ends_at`, which
  decides its period. The isolation then stays closed, even if the clock is set back.
- Closing an isolation after `ends_at` changes nothing, so the supervisor is still mailed if it was
  `unproved`.
- Each point shows the `reading_id` and the present `status` of its latest reading that counts, or
  nulls. So even a closed isolation's can go from provisional to accepted or failed.
- The row for a change of status has the `taken_at` of the reading or the test that caused it.

### Mail
- A supervisor is an address, and needs no account. Their mail is tried until the relay takes it,
  every 15 minutes if the relay refuses it, and goes to the address that the site has at that try.
  After a crash it can arrive twice.
- A meter that's stuck can send the supervisor a mail for each reading, and "STOP WORK" doesn't go
  ahead of the mail that's waiting. It keeps that subject if its isolation is closed meanwhile.
- A failed reading's mail gives any isolation's circuit and permit. If a failed test was the reason,
  it says so, and gives that test's source and what it measured.

### Downloads
- A download ends at the last entry that was saved before it began, so a reading that a test accepts
  or spoils meanwhile can still be provisional in that file. A change of an isolation's status that
  was still being saved may be left out, though the file has the reading or the test that caused it.
- From other times, a period's file has each point's latest reading before one of its `dead` rows,
  each test that one of its readings names, and nothing else.
- `from` and `to` have up to six decimal places, and end in `Z` or an offset such as `+01:00`, which
  a URL writes as `%2B01:00`. Anything else gets 400, which names the `field`. So does an empty
  value, a leap second, or a `to` that isn't later than `from`.

### Sites and accounts
- Sites are never deleted. Entries, meters, sources and isolations are each numbered across all of
  them, so a gap in a site's ids shows how many the others have added, and nothing more.
- A site's last manager can't be removed, but can be disabled. Nobody then reaches its log until an
  admin enables them again. An account that's disabled, or only invited, counts as a manager, so the
  last one who can sign in may leave the site to it.
- An admin sees only the sites that they manage, and the accounts that they invited keep working
  after they're disabled.
- The `role` in the reply to a login is an admin's rank, and ranks may skip numbers. Admins from
  before there were ranks are equals. One who tries to disable or enable themselves, an equal or a
  later admin gets 403 `outranked`.
- If `ADMIN_EMAIL` is a disabled admin's or a manager's, a start warns that "no working admin has the
  admin's name", and goes on serving.
- If the database fails as a later admin is being added, the server may start without them, and logs
  "the admin can't be added". The next start adds them.
