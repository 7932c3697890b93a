# Notes

## Open questions
None.

## Rules that must always hold
1. Completed and active interviews together never exceed any quota.
2. A caller takes a place in all their quotas or in none, and isn't turned away as unneeded while
   all of them have room.
3. An interview that expires or is abandoned gives back exactly what it held. A completed one counts
   once in each of those quotas.
4. Interviewers never see the caller's network address, or the code that resumes the interview.
5. A caller is connected only to an interviewer who speaks their language, the scarcest group goes
   first, and what's said reaches only the other person on that call.
6. A code that has been given out, and a completion that has been confirmed, survive a crash.
7. Only interviewers can complete an interview, and only coordinators can see the counts.
8. Activity that the server has accepted puts off expiry for inactivity by all of `hold_minutes`.
9. While the server runs, nothing that a caller does keeps their places beyond the longest life,
   unless an interviewer is on the interview.
10. Age never ends an interview early, or while an interviewer is on it.
11. A restart never changes who belongs to a quota once a caller has been admitted, and never loses
    a count.
12. Each quota's completed count equals its group's counted records, plus its completions from
    before there were records, even after a crash.
13. A strike gives back exactly the places that the interview had, once. A restore takes all of them
    or none, and never exceeds a quota. Either survives a crash once it has been confirmed.
14. Only coordinators can see, strike or restore a record, and none holds a caller's address or
    code.
15. Each completion leaves one record, saved together with it, and no other ending leaves any. A
    record stays and keeps its facts, and its number is never reused.
16. A confirmed correction survives a crash, and a record has its interview's answers as last
    corrected.
17. Only the interviewer who is on an interview can correct it, and only the answers that they name
    change. A correction that's refused changes none.
18. Stopping the server never ends an interview or loses a confirmed change. An interview that's
    still going when a stop begins is active after the restart, however long the stop takes, unless
    a `DONE`, `CANCEL` or `QUIT` for it was saved.
19. After a clean stop, the data files hold nothing of an ended interview but its record and counts,
    and so no code or note.
20. Within the limits that README.md gives, short memory never keeps an admitted caller from being
    completed, or leaves a request unanswered.

## Other rules
- The scarcest group is the one with the smallest share of its target completed, and a caller counts
  as their scarcest group. Ties go to the earlier caller, whatever their other groups.
- Calls are text. The interviewer records the survey's answers, and the relay keeps none of them.
- Inactivity expires an interview at any age, whether its caller has dropped, is still waiting or
  has gone quiet.
- Interviewers may see an interview's running number, and so how many callers have been admitted.
- A person can answer twice, since callers are anonymous.
- A caller who is in no quota is turned away as unneeded. So is one whose quota is full only of held
  places, though those may come back.
- The screening has no time limit, since that would cut off slow callers. A line still has to come
  every five minutes.
- Places are held from the last screening answer, even if no interviewer is signed in.
- Activity is being admitted, connected or resumed, either side's speech or leaving, a note and a
  correction. Speech that reaches nobody doesn't count. Nor does a refused correction, unless it fit
  when it came, and then couldn't be saved or lost its place to a change that was saved first.
- An interview is over as soon as it's found to be idle, or has had its longest life and has no
  interviewer, though it keeps its places and nobody is told until that's on disk. Meanwhile
  `RESUME` gets `BYE bad-code`, speech gets `ERR alone`, and `NOTE`, `CORRECT`, `DONE`, `CANCEL` and
  `QUIT` get `ERR no-interview`. An earlier `DONE` still counts.
  If the server stops before the expiry is on disk, the interview is active again at the restart.
- While a `DONE`, `CANCEL` or `QUIT` is being saved, the interview goes on, since the save may fail.
  A caller who resumes then gets `HELD`, followed by the outcome.
- After a restart, every active interview gets its whole idle time and its whole life again. Callers
  have to resume and interviewers have to sign in again. A caller whose language has left the survey
  can resume, but nobody can serve them.
- A resumed caller goes back to their interviewer if that one hasn't moved on. Otherwise they wait
  like any caller, and keep their original turn among equals.
- A new caller goes to the interviewer who has been ready the longest, of those who speak their
  language.
- If an interviewer disconnects, or keeps a caller waiting for five minutes, the caller goes back in
  line, unless the interview has had its longest life. That interviewer can't then complete the
  interview, unless they're given it again.
- That wait begins when the caller is connected, speaks or resumes, and only the interviewer's
  speech, note or correction ends it. It's paused while the caller is off the line, and redialing
  doesn't restart it. If `hold_minutes` is under 5, a caller who waits in silence expires first.
- An interviewer who is 100 notices behind gets only the latest `DROPPED` or `RESUMED`.
- A client that's silent for five minutes is disconnected, unless it's an admitted caller or a
  signed-in interviewer. So is any client whose line is over 4,000 bytes, or takes over a minute to
  arrive.
- Speech isn't saved, so a line that's on its way when a connection drops is lost. An interview's
  code and note are deleted when it ends, as are its language and screening answers unless it was
  completed.
- A correction needs a free place only in the quotas that it joins, and gets `ERR full` if one has
  none, since rule 1 outranks a true answer. The places that it leaves are free at once, so
  correcting it back can be refused.
- A correction that would leave the caller in no quota gets `ERR unneeded`, since their interview
  would count toward nothing.
- A correction is checked against who is on the interview when it comes. If the disk then stalls for
  so long that the caller is handed on, it still counts, though the next interviewer was shown the
  old answers.
- `SAMPLE`, `COUNT` and `CORRECT` take only today's questions and answers, so naming one that has
  left the survey gets `ERR bad-answer`. Interviews and records keep such an answer, `SAMPLE` still
  shows it, and `COUNT` still gives it its own line.
- A record's date is the day on which its `DONE` was saved. In its interviewer's name, any kind of
  space or control character becomes `_`, so two names that differ only there count as one.
- A record's number is given in digits alone, and leading zeros don't matter. `RESTORE` with anything
  after the number gets `ERR no-record`. A restore forgets the strike's reason.
- A struck interview holds no place, so a target can be lowered to where it can't be restored.
- A command that's unknown, or isn't for that kind of client, closes the connection.
- Bytes that aren't UTF-8 are read as the replacement character, so the rest of a line gets through.
- An Internet address that sends 30 wrong codes or tokens is slowed to one try every two seconds.
