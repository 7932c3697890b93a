# Notes

## Open questions
None.

## Rules that must always hold
1. **Quotas.** Completed and active interviews together never exceed any quota.
2. **Places.** A caller, or a restored interview, takes a place in all their quotas or in none, and
   a caller isn't turned away as unneeded while all of them have room. An interview that expires, is
   abandoned or is struck gives back exactly what it held, once. A completed one counts once in each
   of those quotas.
3. **Records.** Each completion leaves one record, saved together with it, and no other ending
   leaves any. The record has the answers as last corrected. It stays and keeps its facts, and its
   number is never reused. Each quota's completed count equals its group's counted records, plus its
   completions from before there were records.
4. **Corrections.** Only the answers that a correction names change, and one that's refused changes
   none.
5. **Calls.** A caller is connected only to an interviewer who speaks their language, the scarcest
   group goes first, and what's said reaches only the other person on that call.
6. **Expiry.** Activity that the server has accepted puts off expiry for inactivity by all of
   `hold_minutes`. Age never ends an interview early, or while an interviewer is on it. Otherwise,
   while the server runs, nothing that a caller does keeps their places beyond the longest life.
7. **Crashes and stops.** A code that has been given out survives a crash, as does a confirmed
   completion, correction, strike or restore, and the counts still agree with the records. A stop
   loses no confirmed change and ends no interview, however long it takes: one that's still going
   when it begins is active after the restart, unless a `DONE`, `CANCEL` or `QUIT` for it was saved.
   A restart never loses a count, or changes who belongs to a quota once a caller has been admitted.
8. **Who may do what.** Only interviewers can complete an interview, and only the one who is on it
   can correct it. Only coordinators can see the counts, or see, strike or restore a record.
9. **Privacy.** No interviewer ever sees, and no record holds, a caller's network address or the
   code that resumes their interview. After a clean stop, the data files hold nothing of an ended
   interview but its record and counts, and so no code or note.
10. **Memory.** Within the limits that README.md gives, short memory never keeps an admitted caller
    from being completed, or leaves a request unanswered.

## Other rules

### Screening
- A caller takes their turn by their scarcest group, and their other groups don't break a tie.
- A person can answer twice, since callers are anonymous.
- Places are held from the last screening answer, even if no interviewer is signed in. A quota
  that's full only of held places still turns callers away, though those places may come back.

### Waiting for an interviewer
- If an interviewer disconnects, or keeps a caller waiting for five minutes, the caller goes back in
  line, unless the interview has had its longest life. That interviewer can't then complete the
  interview, unless they're given it again.
- That wait begins when the caller is connected, speaks or resumes, and only the interviewer's
  speech, note or correction ends it. It's paused while the caller is off the line, and redialing
  doesn't restart it. If `hold_minutes` is under 5, a caller who waits in silence expires first.

### Ending an interview
- Inactivity expires an interview at any age, whether its caller has dropped, is still waiting or
  has gone quiet.
- Activity is being admitted, connected or resumed, either side's speech or leaving, a note and a
  correction. Speech that reaches nobody doesn't count. Nor does a refused correction, unless it fit
  when it came, and then couldn't be saved or lost its place to a change that was saved first.
- An interview is over as soon as it's found to be idle, or has had its longest life and has no
  interviewer, though it keeps its places and nobody is told until that's on disk. Meanwhile
  `RESUME` gets `BYE bad-code`, speech gets `ERR alone`, and `NOTE`, `CORRECT`, `DONE`, `CANCEL` and
  `QUIT` get `ERR no-interview`. An earlier `DONE` still counts. If the server stops before the
  expiry is on disk, the interview is active again at the restart.
- A caller whose interviewer leaves an interview that's over gets `WAITING`, unless it has had its
  longest life. They get no other interviewer either way.
- While a `DONE`, `CANCEL` or `QUIT` is being saved, the interview goes on, since the save may fail.
  A caller who resumes then gets `HELD`, followed by the outcome.
- After a restart, every active interview gets its whole idle time again. Callers have to resume and
  interviewers have to sign in again. A caller whose language has left the survey can resume, but
  nobody can serve them.

### Corrections and records
- The places that a correction leaves are free at once, so correcting it back can be refused.
- A correction is checked against who is on the interview when it comes. If the disk then stalls for
  so long that the caller is handed on, it still counts, though the next interviewer was shown the
  old answers.
- `SAMPLE`, `COUNT` and `CORRECT` take only today's questions and answers, so naming one that has
  left the survey gets `ERR bad-answer`. Interviews and records keep such an answer, `SAMPLE` still
  shows it, and `COUNT` still gives it its own line.
- A record's date is the day on which its `DONE` was saved. In its interviewer's name, any kind of
  space or control character becomes `_`, so two names that differ only there count as one.
- A record's number is given in digits alone, and leading zeros don't matter. `RESTORE` with
  anything after the number gets `ERR no-record`. A restore forgets the strike's reason.
- A struck interview holds no place, so a target can be lowered to where it can't be restored.

### Connections
- A client that's silent for five minutes is disconnected, unless it's an admitted caller or a
  signed-in interviewer. So is any client whose line is over 4,000 bytes, or takes over a minute to
  arrive. The screening has no other time limit, since that would cut off slow callers.
- A command that's unknown, isn't for that kind of client, or has words after it where it takes
  none, closes the connection.
- An interviewer who is 100 notices behind gets only the latest `DROPPED` or `RESUMED`.
- Speech that's on its way when a connection drops is lost.
- Bytes that aren't UTF-8 are read as the replacement character, so the rest of a line gets through.
- An Internet address that sends 30 wrong codes or tokens is slowed to one try every two seconds.
