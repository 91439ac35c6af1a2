# Notes

## Open questions
None.

## Rules that must always hold
1. A proving test passes only if the measured voltage is within the source's tolerance of its
   nominal value.
2. A reading is accepted when, and only when, it shows no voltage above its site's limit, and its
   meter's nearest test on each side passed and is within the window. The one exception is rule 4:
   if the database's clock is set back after a reading has failed, a test that's then timed inside
   its window doesn't change that.
3. A reading that shows a voltage above its site's limit is never accepted, and a test that shows a
   live source as dead never passes. Each reading is judged alone, whatever others on its conductor
   showed.
4. A reading whose window has closed without both tests is marked failed. A reading that has failed,
   for any reason, is never later accepted.
5. The site's supervisor is told of every reading that fails.
6. A key or a manager of one site can never post or read another site's records, nor read or change
   its isolations. No period's download ever shows another site's entries.
7. Nothing in the log is lost, recorded twice, or rewritten.
8. Every test that a downloaded reading names, passed or failed, is in the same file.
9. An isolation is `dead` when, and only when, it isn't closed, no reading that counts for it showed
   a voltage, and each point's latest reading is accepted. That holds however meters race, and even
   if the server was down when its time ran out.
10. In a downloaded log, each `dead` row has an accepted reading for each of its points in the same
    file.
11. Every entry that was taken in a download's period, and saved before the download began, is in
    the file exactly once.
12. Rounding never changes a verdict: no voltage above the limit is accepted, and no test outside its
    tolerance passes.
13. A retry is never logged again, however it's written.
14. A disabled admin can do nothing until a later admin enables them.
15. A start says that no working admin has its address only if that's true.
16. A restart never enables an admin, or changes their rank or password. A new admin outranks all
    earlier ones, even if two copies start together.

## Other rules
- A record is timed when it arrives, and a meter can't give a time of its own. That stops
  backdating, but records that are saved up and posted together look bracketed when they weren't.
- A reading fails as it arrives if it shows a voltage (`voltage_present`, which comes before every
  other reason), if its meter has no test within the window before it (`no_test_before`), or if the
  latest such test failed (`test_failed_before`). It's logged, and gets 201.
- A failed test at once fails each of its meter's provisional readings whose window is still open
  (`test_failed_after`). One whose window had closed gets `no_test_after`. It changes no verdict
  that has been given, and a refused post or a retry spoils nothing.
- `test_before_id` names the meter's latest test within the window before the reading, passed or
  failed. `test_after_id` names the test that accepted the reading or gave it `test_failed_after`.
  Each is otherwise null.
- A meter's tests are ordered as they were logged. If the clock is set back, so that one is timed on
  the wrong side of a reading, a pass is left out, but a failed test still spoils the reading.
- The mail for `test_failed_before` or `test_failed_after` says that the meter failed a proving
  test, and gives that test's source and what it measured.
- Verdicts from before failed tests counted stay as they are. A reading that was provisional at that
  upgrade is only spoiled by a failed test that's posted after the upgrade.
- A conductor is only a name that the meter sends. After pass, 0 V, 230 V, pass on one conductor,
  the 0 V reading is accepted, and the supervisor is told of the other.
- A meter's posts aren't limited, so one that's stuck can send the supervisor a mail for each
  reading.
- A meter's voltage may be in quotes, if what's between them is a JSON number. One that's a boolean,
  a list or an object gets 400, whose `error` begins "measured_volts: must be a number".
- Both edges of a window count, and so do both edges of a tolerance.
- One pair of tests can bracket any number of readings, and one test can end a bracket and begin the
  next. The two tests needn't use the same source.
- A retried reading is shown as it is now, and not as it was in the first reply, if the retry is
  written differently or the meter's key was revoked in between.
- Revoking a meter's key frees its `Idempotency-Key`s for different measurements. Replacing it
  doesn't.
- An entry that was logged before the server kept fingerprints is only recognized for a day, and
  until its meter's key is revoked. A retry of one that's written differently gets 409 `key_reused`.
- A reading keeps the window that its site had when it was taken.
- A site's `max_dead_volts` is 0 to 50, and 3 unless it's created with another. It applies in either
  polarity, and can't be changed.
- A site's managers state each source's nominal voltage and tolerance, and a meter can't. A source
  is refused if a voltage that counts as dead would be within its tolerance.
- A source can't be edited. A test on a retired one gets 409 and isn't recorded, but earlier tests
  on it still count.
- Sites, meters and log entries are never deleted, and a meter can't be renamed or moved.
- A meter's key keeps working after the manager who made it has left. Revoking it doesn't withdraw
  the meter's earlier tests.
- Any account can add a site. An admin sees only the sites that they manage, like anyone else.
- Admins from before they had ranks are equals, so none can disable another. The `role` in the reply
  to a login is an admin's rank, and ranks may skip numbers.
- An `ADMIN_EMAIL` that a manager already has doesn't make them an admin.
- If the database fails as a later admin is being added, the server may start without them, and logs
  "the admin can't be added". The next start adds them.
- The accounts that an admin invited keep working after that admin is disabled.
- A site's last manager can't be removed, but can be disabled. Nobody then reaches its log until an
  admin enables them again. An account that's disabled, or only invited, counts as a manager, so the
  last one who can sign in may leave the site to it.
- A supervisor is an address, and needs no account. Their mail is tried until the relay takes it,
  every 15 minutes if the relay refuses it, and goes to the address that the site has at that try.
  After a crash it can arrive twice.
- A download ends at the last entry that was saved before it began, so a reading that a test accepts
  or spoils during a download can still be provisional in that file. A change of an isolation's
  status that was still being saved may be left out, though the file has the reading or the test
  that caused it.
- Rules 8 and 10 hold for a period's file too. From other times it has each point's latest reading
  before one of its `dead` rows, each test that one of its readings names, and nothing else.
- An empty `from` or `to` gets 400, and doesn't leave that end open. So does a time in a form that
  the ticket doesn't give, such as a seventh decimal place, a small `z`, `+0100` or a leap second.
- An isolation that ran out of time has its `closed` row in the period that has its `ends_at`,
  however late that row was logged.
- Two of a download's columns are filled on every row: `site_id`, as it's written in the site's
  path, and `site`, its name when the download began.
- Entries, meters, sources and isolations are each numbered across all sites. So the gaps in one
  site's ids show how many the others have added, though not which site did or what they hold.
- A reading with an unknown `isolation_id` gets 404 and isn't logged, even if it shows a voltage. A
  201 would let the electrician think that the isolation had been marked `live`.
- An isolation's points are compared exactly, so "L1-E" and "L1-e" can both be points of one.
- A reading or a test that's timed at exactly `ends_at` is in time.
- An isolation shows as `closed` as soon as `ends_at` has passed. Its `closed` row is logged within
  about a second, or when the server is next running, and it then stays closed even if the clock is
  set back. That row comes before every reading that was too late to count.
- A manager who closes an isolation after `ends_at` changes nothing: its time ran out, and the
  supervisor is mailed if it was `unproved`.
- A closed isolation's points still show each reading's present status, so one that was provisional
  can become accepted or failed. The mail lists the points that were unproved at `ends_at`.
- The row for a change of status has the `taken_at` of the reading or the test that caused it.
- "STOP WORK" begins the subject for every reading that counts and shows a voltage once its
  isolation has been `dead`, and not just for the first. That holds even if it's closed before the
  mail goes. The mail doesn't go ahead of others that are waiting for the site's supervisor.
