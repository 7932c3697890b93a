# Reviews

## 2027-01-08, at 9f39822
One bug, which needs both a very large survey and little memory. I found none on the example survey,
or on one with 876 quotas for 146 districts.

### Bug: with wide groups and little memory, an admitted caller can't be completed
**Input.** Start the server on empty data, with `STET_MEMORY=160M` and the survey of test/load.py's
`QUESTIONS` and `WIDE_QUOTAS`, which is within README.md's limits. After two seconds, a caller gives
the first answer to each question, and gets `HELD`. An interviewer sends `READY` and `DONE`.

**The right answer.** `DONE` gets `OK`, or else the caller should have got `BYE down`. README.md
says that as memory fills, "new callers get `BYE down`, which leaves room to complete the active
interviews".

**What it did.** The interviewer's connection was reset with no reply, and the caller went back to
`WAITING`. The same happened to three more interviewers, and to the caller's own `QUIT`. Left alone,
such an interview expires uncounted. Later callers answered all 20 questions and were cut off with
no `BYE`. The log says "task stopped: Memory".

More memory puts it off. With one call at a time and larger targets, callers were first cut off
after 12 completions at 168M, and a `DONE` after 86 at 176M. At 192M, 4 of 40 callers who finished
the screening together were cut off. At 128M the server starts, but cuts every caller off. Nobody in
these runs got `BYE down`. 40 calls at once worked at 256M and above, where I didn't fill the
register.

### For the owner to decide
README.md or NOTES.md names most of these. I saw each one, and each could hurt somebody.
- **A refused correction can leave a record that's known to be wrong.** On the example,
  `CORRECT age=under-18` gets `ERR full`, and `DONE` then counts the child as 18-29. It's up to the
  interviewer to `CANCEL`, and nothing shows a coordinator that the record is in doubt.
- **Behind the TLS proxy that README.md suggests, nobody is limited.** From a local address, one
  script took all 150 of Gulu's places in under a second, and tried about 10,000 codes a second.
  With 1,000 interviews active, that would find somebody's code in about a day.
- **A stopped server erases nothing.** After `NOTE`, `QUIT` and a clean stop, the note is still in
  the data files, and in a simulation it was there three days later. It goes after the next start.
  So "within a day" doesn't hold for the last calls before a weekend or the survey's end.
- **A caller who stays on the line for 30 minutes without being served gets `BYE expired`.** Their
  `SAY` doesn't help, though redialing would.
- **An interviewer who walks away but stays connected lets one caller keep their places.** By
  resuming for a moment every nine minutes, one held them for 15 hours on a 40-minute life.
- **A mistyped `DAY`, `LANG` or `BY` filter looks like no results.** `SAMPLE DAY=2027-1-8`,
  `COUNT LANG=EN` and `COUNT BY=Ivy` find nothing, where a mistyped answer gets `ERR bad-answer`.
- **A disk that hangs can stop speech too.** With one sync held for 320 seconds, the whole server
  stopped answering after about a minute. Once the disk was back, the interviewer whose `CORRECT`
  had been waiting got `OK` and then `BYE idle`. The next one was shown the corrected answers, so I
  didn't see the stale ones that NOTES.md warns of.

### What else I tried, and found right
- 8,400 random steps against a separate model, on 12 random sets of overlapping quotas: calls,
  corrections, notes, resuming, strikes, restores, 82 kills, the order of service, and all four
  lists.
- Odd text and numbers in commands, half a line, mistakes in the survey and the tokens, and a caller
  who floods a slow interviewer. The five-minute hand-on and the longest life, on the real clock.
- 1,000 admissions and 200 completions at once. A 32M server on the example's questions, filled
  until `BYE down`, which restarted and completed its 100 held interviews.
- Failed syncs and writes, a restart on a full disk, two servers on one folder, a linked folder, and
  data that's damaged or missing a file. A file cut short is refused after a clean stop. After a
  kill it opens without the later records, and only the log says so.
- Erasing a note across restarts, kills and a torn write, in simulations.
- `NEEDED` on 20,000 combinations. It takes 1 to 6 seconds with 10,000 answers to one question, and
  about 20 with the widest groups.
