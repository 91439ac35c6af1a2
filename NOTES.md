# Notes

## Open questions
1. **Whose clock times a record?** The spec says that meters post readings as they are taken, so a
   record is timed when it arrives, and a meter can't give a time of its own. That stops backdating.
   But a meter that saved its records and posted them together would look bracketed when it wasn't.
2. **What counts as "absence"?** The spec gives no limit, and without one a reading of 230 V would
   be accepted as dead. Each site has a `max_dead_volts`, 3 V unless it's created with another. A
   reading above that fails as it arrives, and the supervisor is told.
3. **Who states the tolerance?** A meter that stated its own could pass any test. So a site's
   managers register each live source, with its nominal voltage and its tolerance.
4. **Should a failed proving test spoil a reading?** As the spec is worded it doesn't: pass,
   reading, fail, pass within the window is accepted. The failed test is in the log.
5. **Should a reading with no test before it fail at once?** It can never be accepted. As the spec
   is worded, it's provisional until its window closes. Its `test_before_id` is null meanwhile.

## Rules that must always hold
1. A proving test passes only if the measured voltage is within the source's tolerance of its
   nominal value.
2. A reading is accepted when, and only when, the same meter passed a proving test no more than the
   window before it, and another no more than the window after it.
3. A conductor that showed a voltage is never accepted as dead, and a meter that showed a live
   source as dead never passes.
4. A reading whose window has closed without both tests is marked failed, and is never later
   accepted.
5. The site's supervisor is told of every reading that fails.
6. A key or a manager of one site can never post or read another site's records.
7. Nothing in the log is lost, recorded twice, or rewritten.
