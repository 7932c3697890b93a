# Notes

## Open questions
- **What is "scarcest"?** Here it's the group with the smallest share of its target completed, and
  not the one with the fewest places left. A caller counts as their scarcest group.
- **Is a call voice or text?** Here it's lines of text over TCP. A phone or SMS gateway can be a
  client. The interviewer records the survey's answers, and the relay keeps none of them.
- **When does an interview expire?** Here it's after a time without activity that the survey sets,
  whether the caller has dropped, is still waiting, or has gone quiet.

## Rules that must always hold
1. Completed and active interviews together never exceed any quota.
2. A caller takes a place in all their quotas or in none, and isn't turned away as unneeded while
   all of them have room.
3. An interview that expires or is abandoned gives back exactly what it held. A completed one counts
   once in each of those quotas.
4. Interviewers never see the caller's network address, or the code that resumes the interview.
5. A caller is connected only to an interviewer who speaks their language, the scarcest group goes
   first, and what's said reaches only the other person on that call.
6. A code that has been given out, and a completion that has been confirmed, survive a crash.
7. Only interviewers can complete an interview, and only coordinators can see the counts.
