# Notes

## Open questions
1. **Whose clock times a record?** The spec says that meters post readings as they are taken, so a
   record is timed when it arrives, and a meter can't give a time of its own. That stops backdating.
   But a meter that saved its records and posted them together would look bracketed when it wasn't.
2. **What counts as "absence"?** The spec gives no limit, and without one a reading of 230 V would
   be accepted as dead. Each site has a `max_dead_volts`, 3 V unless it's created with another. A
   reading above that fails as it arrives, and the supervisor is told.
3. **Who states the tolerance?** A meter that stated its own could pass any test. So a site's
   managers register each live source, with its nominal voltage and its tolerance.
4. **Should a failed proving test spoil a reading?** As the spec is worded it doesn't: pass,
   reading, fail, pass within the window is accepted. So is pass, fail, reading, pass, where the
   meter's last test before the reading showed the live source as dead. The failed test is in the
   log.
5. **Should a reading with no test before it fail at once?** It can never be accepted. As the spec
   is worded, it's provisional until its window closes. Its `test_before_id` is null meanwhile.
6. **Should a live reading spoil a dead one on the same conductor?** The spec judges each reading
   alone, and a conductor is only a name that the meter sends. So after pass, 0 V, 230 V, pass, the
   0 V reading is accepted. The 230 V one fails, and the supervisor is told of it.
7. **Should a test still count once its key is revoked or its source retired?** It does. So a test
   that was posted with a stolen key, or on a source that turned out to be faulty, can still be a
   reading's first. The alternative is that the meter has to be tested again.
8. **Should a manager's keys end when they leave?** They don't, so that meters keep working. But a
   manager who kept a copy of one can still read the site's readings and post as that meter, and the
   list of meters doesn't say who made each key.
9. **Should a meter's posts be limited?** The spec gives no limit, so there's none. A meter that's
   stuck can send the supervisor a mail for each reading. And one test can only accept about 100,000
   waiting readings in the 30 seconds that a request has. Past that it gets 503, and isn't logged.
10. **Should a downloaded log say which site it's from?** Neither the file nor its name does, so an
    auditor who is handed several can't tell. The alternative is a column for the site.

## Rules that must always hold
1. A proving test passes only if the measured voltage is within the source's tolerance of its
   nominal value.
2. A reading is accepted when, and only when, it shows no voltage above its site's limit, and the
   same meter passed a proving test no more than the window before it, and another no more than the
   window after it. The one exception is rule 4: if the database's clock is set back after a reading
   has failed, a test that's then timed inside its window doesn't change that.
3. A reading that shows a voltage above its site's limit is never accepted, and a test that shows a
   live source as dead never passes. Each reading is judged alone, whatever others on its conductor
   showed.
4. A reading whose window has closed without both tests is marked failed, and is never later
   accepted.
5. The site's supervisor is told of every reading that fails.
6. A key or a manager of one site can never post or read another site's records.
7. Nothing in the log is lost, recorded twice, or rewritten.
8. Every test that a downloaded reading names is in the same file.

## Other rules
- Both edges of a window count, and so do both edges of a tolerance.
- One pair of tests can bracket any number of readings, and one test can end a bracket and begin the
  next. The two tests needn't use the same source.
- A reading names the latest passing test before it, and the first one after it.
- A post is a retry if its meter has sent the same `Idempotency-Key` with the same measurement. If
  the meter's key was revoked in between, a retried reading is shown as it is now, and not as it was
  in the first reply. An entry that was logged before the server kept fingerprints is only
  recognized for a day, and until its meter's key is revoked.
- A reading keeps the window that its site had when it was taken.
- A site's `max_dead_volts` is 0 to 50, applies in either polarity, and can't be changed.
- A source is refused if a voltage that counts as dead would be within its tolerance.
- A source can't be edited. A test on a retired one gets 409 and isn't recorded, but earlier tests
  on it still count.
- Sites, meters and log entries are never deleted, and a meter can't be renamed or moved.
- A meter's key keeps working after the manager who made it has left. Revoking it doesn't withdraw
  the meter's earlier tests.
- Any account can add a site. The admin sees only the sites that they manage, like anyone else.
- A site's last manager can't be removed, but can be disabled. Nobody then reaches its log until the
  admin enables them again. An account that's disabled, or only invited, counts as a manager, so the
  last one who can sign in may leave the site to it.
- A supervisor is an address, and needs no account. Their mail is tried until the relay takes it,
  every 15 minutes if the relay refuses it, and goes to the address that the site has at that try.
  After a crash it can arrive twice.
- A download has every entry that was saved before it began. It ends at the last of those, so a
  reading that's accepted during a download can still be provisional in that file.
- Entries, meters and sources are each numbered across all sites. So the gaps in one site's ids show
  how many the others have added, though not which site did or what they hold.
