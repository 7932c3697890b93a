# Reviews

## 2027-01-08, at 9f39822
One bug, which needs both a very large survey and little memory. I found none on the example survey,
or on one with 876 quotas for 146 districts.

### Bug: with wide groups and little memory, an admitted caller can't be completed
**Input.** Start the server on empty data, with `STET_MEMORY=160M` and the survey of test/load.py's
`QUESTIONS` and `WIDE_QUOTAS`, which is within README.md's limits. After two seconds, a caller gives
the first answer to each question, and gets `HELD`. An interviewer sends `READY` and `DONE`.

**The right answer.** `DONE` gets `OK`, or else the caller should have got `BYE down`. README.md
says that as memory fills, "new callers get `BYE down`, which leaves room to complete the active
interviews".

**What it did.** The interviewer's connection was reset with no reply, and the caller went back to
`WAITING`. The same happened to three more interviewers, and to the caller's own `QUIT`. Left alone,
such an interview expires uncounted. Later callers answered all 20 questions and were cut off with
no `BYE`. The log says "task stopped: Memory".

More memory puts it off. With one call at a time and larger targets, callers were first cut off
after 12 completions at 168M, and a `DONE` after 86 at 176M. At 192M, 4 of 40 callers who finished
the screening together were cut off. At 128M the server starts, but cuts every caller off. Nobody in
these runs got `BYE down`. 40 calls at once worked at 256M and above, where I didn't fill the
register.

### For the owner to decide
README.md or NOTES.md names most of these. I saw each one, and each could hurt somebody.
- **A refused correction can leave a record that's known to be wrong.** On the example,
  `CORRECT age=under-18` gets `ERR full`, and `DONE` then counts the child as 18-29. It's up to the
  interviewer to `CANCEL`, and nothing shows a coordinator that the record is in doubt.
- **Behind the TLS proxy that README.md suggests, nobody is limited.** From a local address, one
  script took all 150 of Gulu's places in under a second, and tried about 10,000 codes a second.
  With 1,000 interviews active, that would find somebody's code in about a day.
- **A stopped server erases nothing.** After `NOTE`, `QUIT` and a clean stop, the note is still in
  the data files, and in a simulation it was there three days later. It goes after the next start.
  So "within a day" doesn't hold for the last calls before a weekend or the survey's end.
- **A caller who stays on the line for 30 minutes without being served gets `BYE expired`.** Their
  `SAY` doesn't help, though redialing would.
- **An interviewer who walks away but stays connected lets one caller keep their places.** By
  resuming for a moment every nine minutes, one held them for 15 hours on a 40-minute life.
- **A mistyped `DAY`, `LANG` or `BY` filter looks like no results.** `SAMPLE DAY=2027-1-8`,
  `COUNT LANG=EN` and `COUNT BY=Ivy` find nothing, where a mistyped answer gets `ERR bad-answer`.
- **A disk that hangs can stop speech too.** With one sync held for 320 seconds, the whole server
  stopped answering after about a minute. Once the disk was back, the interviewer whose `CORRECT`
  had been waiting got `OK` and then `BYE idle`. The next one was shown the corrected answers, so I
  didn't see the stale ones that NOTES.md warns of.

### What else I tried, and found right
- 8,400 random steps against a separate model, on 12 random sets of overlapping quotas: calls,
  corrections, notes, resuming, strikes, restores, 82 kills, the order of service, and all four
  lists.
- Odd text and numbers in commands, half a line, mistakes in the survey and the tokens, and a caller
  who floods a slow interviewer. The five-minute hand-on and the longest life, on the real clock.
- 1,000 admissions and 200 completions at once. A 32M server on the example's questions, filled
  until `BYE down`, which restarted and completed its 100 held interviews.
- Failed syncs and writes, a restart on a full disk, two servers on one folder, a linked folder, and
  data that's damaged or missing a file. A file cut short is refused after a clean stop. After a
  kill it opens without the later records, and only the log says so.
- Erasing a note across restarts, kills and a torn write, in simulations.
- `NEEDED` on 20,000 combinations. It takes 1 to 6 seconds with 10,000 answers to one question, and
  about 20 with the widest groups.

## 2027-01-08, at a35cd6f
A second look at the same code, where the first didn't go. Two more bugs.

### Bug: a clean restart can expire an interview that's under way
**Input.** Start the server on the example survey with `hold_minutes` and `max_minutes` both 1. A
caller answers 18-29, female, gulu, rural, and is connected to an interviewer. Both `SAY` something
every 21 seconds. After 63 seconds the interviewer sends `NOTE at question 7`, and both stay on the
line. Stop the server with SIGTERM and start it again. The caller sends `RESUME` with their code.

To see it every time, have any other client be behind in reading at the stop. One with a 1 KB receive
buffer that sends `CALL en` and 100 lines of `ANSWER x`, and reads nothing, is enough.

**The right answer.** `HELD`, with the places and the note kept. NOTES.md says that age never ends an
interview while an interviewer is on it (rule 10), and that after a restart every active interview
gets its whole life again. The interviewer never left, and both sides were told `BYE restarting`,
which is no outcome. A restart is also the only way to change a target or a token.

**What it did.** `BYE bad-code`. I had three such interviews at a time, and Gulu went from `active=3`
to `active=0` with none completed, so all three were lost and nobody was told.

| The stop | Runs that lost the interviews |
|-|-|
| SIGTERM | 5 of 100 |
| SIGTERM, with a caller or a coordinator behind in reading | 40 of 40 |
| The same, before the interviews had had their longest life | 0 of 20 |
| SIGKILL | 0 of 20 |

The default life is two hours from admission, which includes the wait for an interviewer.

### Bug: with a nearly full register, a finely split `COUNT` gets no answer
**Input.** Start with `STET_MEMORY=64M`, on the example survey with 146 districts and just its five
adult age and area quotas, each with a target of 1,000,000. Have 16 interviewers complete random
adults in both languages until `BYE down`, which took 58,591. A coordinator sends
`COUNT district age sex area BY LANG DAY`.

**The right answer.** Its 35,224 lines, or at least an `ERR`. README.md says that a request gets a
reply, and gives no limit on a `COUNT`.

**What it did.** The connection was reset with no reply, on all 12 tries. Eleven were after a
restart, when callers were being admitted again. The log says "task stopped: Memory". Nothing is
lost: calls went on, `SAMPLE` and coarser counts worked, and so did this one at 72M.

### For the owner to decide
- **One trial call fixes the quotas for good,** even if it ends in `QUIT` and leaves nothing. The way
  out is a new data folder, which README.md doesn't say.
- **An answer that's added later can't be put in a group.** With `under-12` added to the example's
  ages, such a caller gets `HELD`. Adding it to `children` as well stops the server from starting.
- **Callers in the screening can keep interviewers out.** With a hard limit of 1,024 open files the
  server takes 704 connections, fewer than the 1,000 interviews in README.md. Once local callers had
  them all, an interviewer got `BYE busy`. Only the log names the limit.
- **An interviewer's token with a space in it is accepted at startup, but can never sign in.** A
  coordinator's works.

### What else I tried, and found right
- 1,000 active interviews, a restart, and then the other 999 expiring at once after one `DONE`: on 876
  quotas, on 1,000, and on the widest groups. On those, `QUOTAS`, `READY`, `NOTE` and `DONE` each
  took 0.8 to 1.6 seconds.
- The data folder removed, moved or replaced while in use, which confirms nothing until it's put
  back. A copy made while the server ran. Going between this build and the last one without records,
  in both directions, with a corrected interview.
- In simulations, erasing a note after the clock jumps by a year either way, and a stop while a
  `DONE` is being saved.
- Clients that close or half-close straight after `DONE`, `QUIT` or a list, a `STRIKE` with no line
  ending, 1,000 lines of speech at once, and a line that takes over a minute.
- Speech and tokens that look like HTTP, joined emoji and other scripts, empty tokens and names, and
  a survey with a repeated key, a misspelled key or a byte order mark.
- 2,999 strikes on a register that had just filled 32M, and on one that had filled 64M.
