# Interview Quota Gate

This server helps an anonymous call-in survey reach a balanced sample. You set quotas for the groups
that you need, such as 220 rural women and 300 people under thirty, and the groups may overlap.
Three kinds of people then connect to it:

- **Callers** are the volunteers. Each answers a few screening questions. If all their quotas have
  room, the server holds a place for them in each, and otherwise it turns them away.
- **Interviewers** are each given one caller at a time, in a language that they speak. Callers from
  the scarcest group go first, which is the one with the smallest share of its target completed.
- **Coordinators** see which interviews are complete, and which kinds of caller are still needed.

Calls are lines of text over TCP, so a client can be `nc`, an app or a phone gateway. The
interviewer asks the survey's own questions and writes down the answers, since the server keeps none
of those.

## Trying it
Build the server, and start it on the example survey. It logs a few lines, including a warning that
it has no data yet, and is ready when it prints `listening on 127.0.0.1:7000`.

    stet build
    export INTERVIEWERS=ivy:change-me-interviewer COORDINATORS=cora:change-me-coordinator
    tmp/main --listen 127.0.0.1:7000 --survey survey.example.json --data tmp/trial

Open a new terminal for each person as they come up, and run `nc 127.0.0.1 7000` in it. Below, the
first word says whose terminal it is, and you type what follows `>`. Your code and date will differ.

The caller answers the screening questions, and gets a code with which to resume if she's cut off.

    caller        HELLO en,lg
    caller      > CALL en
    caller        ASK age under-18,18-29,30-49,50+ How old are you?
    caller      > ANSWER 18-29
    caller        ASK sex female,male Are you a woman or a man?
    caller      > ANSWER female
    caller        ASK district gulu,mbale,wakiso Which district do you live in?
    caller      > ANSWER gulu
    caller        ASK area rural,urban Do you live in a village or a town?
    caller      > ANSWER rural
    caller        HELD 482019377561
    caller        WAITING

An interviewer signs in, takes the call and completes the interview.

    interviewer   HELLO en,lg
    interviewer > INTERVIEWER change-me-interviewer en,lg
    interviewer   OK
    interviewer > READY
    interviewer   OK
    interviewer   INTERVIEW 1 en age=18-29 sex=female district=gulu area=rural
    caller        CONNECTED
    interviewer > SAY Is there soap at home today?
    interviewer   OK
    caller        SAID Is there soap at home today?
    caller      > SAY Yes, there is.
    caller        OK
    interviewer   SAID Yes, there is.
    interviewer > DONE
    interviewer   OK
    interviewer   ENDED completed
    caller        BYE completed

A coordinator sees that interview's record, what's left of each quota, and how many more young women
from Gulu would fit.

    coordinator   HELLO en,lg
    coordinator > COORDINATOR change-me-coordinator
    coordinator   OK
    coordinator > SAMPLE
    coordinator   OK 1
    coordinator   1 counted 2027-01-08 ivy en age=18-29 sex=female district=gulu area=rural
    coordinator > QUOTAS
    coordinator   OK 9
    coordinator   children target=0 completed=0 active=0 free=0
    coordinator   under-thirty target=300 completed=1 active=0 free=299
    coordinator   thirty-and-over target=300 completed=0 active=0 free=300
    coordinator   rural-women target=220 completed=1 active=0 free=219
    coordinator   rural-men target=220 completed=0 active=0 free=220
    coordinator   urban target=160 completed=0 active=0 free=160
    coordinator   gulu target=150 completed=1 active=0 free=149
    coordinator   mbale target=150 completed=0 active=0 free=150
    coordinator   wakiso target=300 completed=0 active=0 free=300
    coordinator > NEEDED age=18-29 sex=female district=gulu
    coordinator   OK 2
    coordinator   149 age=18-29 sex=female district=gulu area=urban
    coordinator   149 age=18-29 sex=female district=gulu area=rural

The urban ones come first, since no urban interview has been completed. Stop the server with Ctrl-C.

## Running a real survey
1. Write the survey file, as the next section describes. Settle its quotas and every answer that
   belongs in their groups now, since only the targets can change later.
2. Give each interviewer and coordinator a token, made from 16 random bytes, as
   `openssl rand -hex 16` does. `INTERVIEWERS` and `COORDINATORS` are each a comma-separated list of
   `name:token`. An interviewer's name goes on the record of each interview that they complete.
   **An interviewer's token can't have a space.** The server would start, but they could never sign
   in.
3. Start the server with **a new data folder.** One trial call that's admitted fixes the quotas in
   its folder for good, even if the caller then withdraws.
4. On a network that you don't trust, put a TLS proxy or a VPN in front, since the server has no
   TLS. A proxy has to limit each caller's calls and guesses itself (see Limits).
5. Follow the survey with `QUOTAS` and `NEEDED`. To change a target or a token, restart the server
   on the same folder. Callers then resume by their codes, and interviewers sign in again.
6. After the last call, wait until `QUOTAS` shows that no interview is active. Then stop the server
   with Ctrl-C or SIGTERM, which erases the codes and notes.

## The survey file
[survey.example.json](survey.example.json) shows the form. Each question has its answers and a
prompt in every language. Each quota has a `target` and a `group`, which lists the answers that
belong for each question that matters. An empty group is everybody, and a target of 0 shuts a group
out. `hold_minutes` (30 by default) is how long an interview lasts without activity.

`max_minutes` is an interview's longest life, counted from admission or from the server's last
start, and no activity extends it. It's four times `hold_minutes` by default, and can be a whole
number from `hold_minutes` to 172,800. An interview that's this old goes on while its interviewer
stays, even if the caller drops and resumes. It expires as soon as it has no interviewer.

The file is read at startup. Once a caller has been admitted, a quota's target can still change, but
not to below its completed and active interviews, and the quotas and their groups can't. Their
order doesn't matter, and nor does the order of a group's questions or answers.

You can add an answer to a question later, but **it can't join a group.** If you add `under-12` to
the example's ages, such a caller is admitted through their other quotas. If you also add it to the
group of `children`, the server refuses to start.

## The protocol
The server sends `HELLO` with its languages, and the client's first line says who it is. A request
gets `OK` or `ERR word` unless it's shown with another reply. Notices can come between replies.
`BYE word` comes last, and the server then closes the connection.

| A caller sends | |
|-|-|
| `CALL language` | Starts the screening. Each question comes as `ASK name answer,answer,… prompt` |
| `ANSWER answer` | Gets the next question. After the last, it gets `HELD code` or `BYE unneeded` |
| `RESUME code` | In place of `CALL`, goes back to an interrupted interview. It gets `HELD code` |
| `SAY text` | Speaks to the interviewer |
| `QUIT` | Withdraws, and gives the places back. Just hanging up keeps them until they expire |

A caller's notices are `WAITING`, `CONNECTED`, `SAID text`, and `BYE outcome`. An outcome is
`completed`, `canceled`, `withdrawn` or `expired`.

| An interviewer sends | |
|-|-|
| `INTERVIEWER token language,…` | Signs in. To sign out, close the connection |
| `READY` | Asks for one caller, and leaves an interview whose caller has dropped |
| `SAY text` | Speaks to the caller |
| `NOTE text` | Saves how far the interview has got, for whoever takes it over |
| `CORRECT question=answer …` | Changes those screening answers, even if the caller has dropped |
| `DONE` | Completes the interview, even if the caller has dropped |
| `CANCEL` | Ends it without counting it |

An interviewer's notices are `INTERVIEW number language question=answer …`, followed by `NOTE text`
if it has one, and `SAID text`, `DROPPED`, `RESUMED` and `ENDED outcome`.

A correction gets `OK` once it's on disk, and nobody else is told. The interview's places, turn and
record then go by the new answers. The answers keep their order, and questions that the caller was
never asked go last. Anything but one or more pairs, each with a different question of today's
survey and one of its answers, gets `ERR bad-answer`. If the quotas can't take the new answers, it
gets `ERR full` or `ERR unneeded`, and the interview goes on with the answers and places that it
had. `CANCEL` then keeps it out of the sample.

| A coordinator sends | |
|-|-|
| `COORDINATOR token` | Signs in |
| `QUOTAS` | Gets `OK n` and n lines such as `gulu target=150 completed=1 active=0 free=149` |
| `NEEDED [question=answer …]` | Gets `OK n` and the n combinations that are still needed, scarcest first, such as `149 age=18-29 sex=female district=gulu area=rural`. The number is how many such callers would fit. Combinations share quotas, so the numbers don't add up |
| `SAMPLE [filter …]` | Gets `OK n` and the n matching records, lowest number first, such as `1 counted 2027-01-07 ivy en age=18-29 sex=female district=gulu area=rural`. A struck one has `struck:reason` in place of `counted` |
| `COUNT [field or filter …]` | Counts the matching records that aren't struck, split by the bare fields in the order asked. Gets `OK n` and a line for each combination that occurs, such as `57 sex=female area=urban`, in byte order of what follows the number. With no bare field, the one line is the total |
| `STRIKE number reason` | Stops counting an interview, and frees its places at once. The record stays. The reason is 1 to 32 of `a-z`, `0-9`, `-`, `+` and `_`, and striking again changes only that |
| `RESTORE number` | Counts a struck interview again, if all its quotas have room. It does nothing to a counted one |

`NEEDED` shows only the combinations that have the answers given. It ignores a pair that's repeated.
Two answers to one question get `ERR bad-answer`, as does anything but a question and its answer.

In `SAMPLE` and `COUNT`, a field is a question's name, `BY` (the interviewer), `LANG` or `DAY`. A
filter is `field=value`, and a record has to match them all. A question that a record lacks is
counted as `?`, and matches no filter. Each answer shows one moment, however slowly it's read. An
unknown or repeated field gets `ERR bad-answer`, and so does a filter with any value but these:
- A question takes one of its answers.
- `DAY` takes a real date, written as YYYY-MM-DD.
- `LANG` takes a language of today's survey, or of any record, even a struck one.
- `BY` takes the name of one of today's interviewers, as a record would show it, or the name on any
  record, even a struck one.

| After `ERR` or `BYE` | |
|-|-|
| `bad-command`, `bad-language`, `bad-answer`, `bad-code`, `bad-token`, `bad-text`, `too-long` | The line isn't acceptable |
| `alone`, `no-interview` | There's nobody to speak to, or no interview to act on, as when it has just expired |
| `no-record` | That isn't the number of a record |
| `full` | A quota that the restored or corrected interview would join has no free place, so nothing changed |
| `unneeded` | After `CORRECT`, the new answers are in no quota, so nothing changed. After the screening, the caller is in no quota, or in a full one |
| `backlog` | The other side isn't reading, so this wasn't passed on |
| `busy` | Try later. After `READY`, it means that your caller is still on the line |
| `down` | The change couldn't be confirmed on disk, or there's no memory for a new caller. Try again |
| `no-memory` | There's too little memory for this `NEEDED`, `SAMPLE` or `COUNT` just now. Add a filter, split by fewer fields, try later, or restart with more |
| `replaced` | Another connection has resumed this interview |
| `idle`, `restarting` | You were silent for too long, or the server is stopping |

## What's kept about a caller
A completed interview leaves one record, which is kept for good, even if it's struck. It has the
interview's number, language and screening answers, the UTC date, and the name on the token of the
interviewer who sent `DONE`, with `_` for any space. It has no code, address, note or time of day.
An interview that ends in any other way leaves nothing.

While an interview is active, its number, language, screening answers, code and note are saved. Once
it ends, what doesn't go into a record leaves the data files within a day, or at a clean stop
(SIGTERM or Ctrl-C) if that comes first. Addresses and speech are never saved.

- **A crash, a kill or a power failure erases nothing.** The codes, notes, languages and answers of
  interviews that ended in the day before it can stay in the files until the next start. With a lot
  of data, they go a minute or two after that start.
- The same goes for a stop whose erasing fails, as on a full disk. The server then logs that
  "ended interviews couldn't be erased", and exits with 1.
- **Active interviews stay saved while the server is off,** however long that is, with their codes
  and notes. So after a survey's last call, stop it only once `QUOTAS` shows that none is active.

Data from before there were records still opens. Its completions stay in `QUOTAS`, but can't be
listed, counted by `COUNT` or struck. Once there's a record, an older build won't open the data.

## What's proved, and what's only tested
A rule that's **proved** has been checked by the compiler for every input. One that's **only
tested** has held in the cases that the tests try. The proofs take Stet's store and its other
libraries on trust.

### Around every command
The proofs cover the steps behind the commands, and not what surrounds those steps.

**Only tested**
- The survey file and each client's lines are read and checked correctly, so that a step gets the
  answers, languages, code or speech that the client sent.
- Each command or hang-up runs the right step. For example, `DONE` counts an interview and `CANCEL`
  doesn't.
- Each answer is worded and sent correctly.
- Idle connections are closed, and the limits on each address and on memory are kept.

### Quotas
**Proved**
- Completed and active interviews together never exceed any quota.
- A caller is admitted exactly when they're in some quota, all their quotas have room, and fewer
  than 1,000 interviews are active, unless the save fails or memory is short. They then take one
  place in each of those quotas and in no other, and are saved with their language, their answers
  and the next number. A caller whom these rules turn away changes nothing.
- An interview ends at most once. It then gives back exactly what it held, or if it was completed,
  counts once in each of those quotas.
- A note changes nothing but one interview's note.
- A correction changes just the named answers of one interview, which gives up its old places and
  takes its new ones at once. The quotas refuse it, and nothing changes, exactly when it would put
  one over its target or leave the caller in none.
- Once a caller has been admitted, changing the survey file loses no active interview or completed
  count, and moves nobody into or out of a quota. A group is never refused for its order.
- A combination's number in `NEEDED` is the free places in its tightest quota, and is above 0
  exactly when its quotas would take such a caller.

**Only tested**
- A note goes on the sender's own interview.
- Corrected answers keep their order.
- `NEEDED` lists all the needed combinations, in order, and `QUOTAS` shows the right numbers.

### Records
**Proved**
- Each quota's completed count stays in step with its group's counted records. They differ only by
  its completions from before there were records.
- A completion is saved together with one record, which has the interview's number, language and
  answers. No other ending leaves a record.
- A record is never removed, and nothing in it changes but whether it's struck, and why.
- A strike takes one from the completed count of each of that interview's quotas, unless it's
  already struck. A restore puts them all back, unless it's already counted. The quotas refuse a
  restore, and nothing changes, exactly when the record is struck and one of them is full. Neither
  command touches another quota, another record or an active interview.

**Only tested**
- A record has the right date.
- `SAMPLE` and `COUNT` show the right records and numbers.

### Saving
**Proved**
- `DONE`, `CANCEL`, `QUIT`, `CORRECT`, `STRIKE` and `RESTORE` get `OK` only after the store has
  confirmed the change.
- `DONE`, `CANCEL` and `QUIT` end only the sender's own interview, and both sides are given the
  outcome that was saved. But if a save is cut short, as it can be when memory runs out, they may
  later be told `expired`, whatever was saved.

**Only tested**
- A confirmed change survives a crash or a power failure.
- A clean stop keeps the active interviews, and erases the codes and notes of ended ones.

### Calls
**Proved**
- A call has at most one caller and one interviewer, and nobody is given an interview in a language
  that they don't speak.
- An interviewer who becomes ready gets a caller if any is waiting in their languages: the one in
  the scarcest group, and of equals the one who was admitted first.
- A caller who needs an interviewer, and whose interview isn't over, gets the first in the line of
  ready interviewers who speaks their language. One who resumes gets their own back, if that one is
  still there.
- Speech that's accepted is queued once for the other person on the call, and for nobody else.

**Only tested**
- The line of interviewers has everyone who is ready, longest first, and no caller waits while one
  of those could serve them.
- A caller whose interviewer is silent is handed on.
- An interviewer who isn't reading falls only so far behind.

### Expiry and resuming
**Proved**
- The check for expiry picks exactly the interviews that have been inactive for the time allowed,
  and those that have had their longest life and have no interviewer. After that, nobody can join
  one, speak on it or revive it while the server runs.
- Once an interview's longest life has begun, nothing extends or shortens it while the server runs.
  When it's up and there's no interviewer, the interview can't be resumed or given to one.
- Joining an interview, being connected and accepted speech each count as activity.
- A caller joins only the interview that they've just started or whose code they gave, and only if
  it's still going.

**Only tested**
- Those two times are the survey's, and a life begins promptly at admission or a restart.
- The check runs every second until a stop begins, and saves what it picks.
- The other kinds of activity, which NOTES.md lists, put off an expiry too.

**Neither proved nor tested**
- Codes are hard to guess.

### Privacy and access
**Proved**
- Only the listener and three functions in src/doorway.stet, which limit abuse, can read a network
  address. Those three can't send it or hand it to the rest of the server.
- A signed-in interviewer is sent only fixed lines, speech, and an interview's number, language,
  answers and note. Those four aren't made from the caller's code, though a caller can say it.
- Only a connection that has given an interviewer's token can become one, or complete, cancel,
  correct or add a note to an interview. It can correct only the one that it's on when the server
  reads the line.
- Only a connection that has given a coordinator's token can use `QUOTAS`, `NEEDED`, `SAMPLE`,
  `COUNT`, `STRIKE` or `RESTORE`. An interview's number does show how many callers have been
  admitted, and `BYE unneeded` or `ERR full` may show that a quota is full.
- A new record holds no code, note or address. Besides the language and answers, its only text comes
  from the name on the interviewer's token.

**Only tested**
- Those three functions don't log an address.
- A record has `_` for each space in its interviewer's name.

### Checked while the server runs
These aren't proved, but are checked each time that they matter.
- The survey file's quotas have different names, and the longest life is above 0.
- An interviewer has a language, and only an interviewer is made ready.
- The clock never goes back.
- A new record's number is unused, a strike or a restore finds its record, and a strike takes no
  count below 0.

## Limits
**An ordinary survey needs 128 MB of memory and a limit of 4,096 open files.** On a survey the size
of the example, that's enough for 10,000 completed interviews and 1,000 at once, which is the most
that can be active. With the example's 600 completed, 32 MB is enough for about 200 at once.

The server uses the memory that `STET_MEMORY` gives, as in `STET_MEMORY=128M`, or else the
container's or the machine's. `STET_MEMORY` can't be under `16M`, or the server won't start.

### Connections
A hard limit of 1,024 open files (`ulimit -Hn`) allows only 704 connections, and 4,096 allows about
3,000. Each caller, interviewer and coordinator takes one. Once they're all taken, even by callers
in the screening, an interviewer can get `BYE busy`.

Speech can be 2,000 bytes, and a note can be 200.

### The disk
Speech goes on while the disk is full or slow, but **a disk that hangs stops speech too.** After
about a minute, the whole server can stop answering until the disk is back.

After a clean stop, the server refuses a data file that has been cut short. But **after a kill, such
a file opens without its later records,** and only the log says so.

### The size of a survey
A survey can have 20 questions, 20,000 combinations of answers and 1,000 quotas, whose groups can
list 200,000 answers in all. 1,000 interviews can be active. Each saved change writes all the quotas
and active interviews. With 1,000 of each, that takes about a tenth of a second, or about a second
with the widest groups (slow/full-line.sh).

The number of records is limited only by memory. 100,000 take about 70 MB on the example's
questions, or 370 MB on the longest 20. With that many on the example's, changes are as quick as
with a few, and `SAMPLE` or `COUNT` takes about a tenth of a second while calls go on
(slow/full-register.sh). A coordinator who reads none of an answer for a minute is disconnected.

### Working out the memory
**A new caller gets `BYE down` unless the data, and room to complete the active interviews, fit in
70% of the memory.** That room is 8 MB, plus 400 bytes for each quota and each answer that a group
lists, plus 41 KB for each active interview and 1,200 bytes for each of its answers. Changes that
wouldn't fit in it together wait their turn (slow/any-memory.sh).

`NEEDED`, `SAMPLE` and `COUNT` get only memory that those interviews don't need. Each is answered in
full or gets `ERR no-memory`, and the connection stays open (slow/full-lists.sh).

To start at all, the server needs 12 MB, plus 1 KB for each quota and each answer that a group
lists, which is 209 MB for the widest survey. Where that sum is under 16 MB, `STET_MEMORY` still has
to be at least `16M`. With less than the sum, or with too little for the data that it has saved and
its active interviews, it says that "the survey needs more memory" and exits with 2.

The room allows for a caller and an interviewer on every active interview, and about 200 other
connections. A client who is behind on speech counts as ten. If more than that fill the memory,
callers get `BYE down` during the screening, and a change can get `ERR down` until they've gone.

### Abuse
One Internet address can start 120 calls an hour (`--calls-per-hour`), and is slowed if it keeps
guessing codes or tokens. Local and private addresses aren't limited, so a proxy or a gateway there
has to do that itself.

With the defaults, a script at one Internet address can keep about **240** interviews going by
making new calls: 120 an hour, for two hours each. Each holds a place in all its quotas, so that's
enough to fill the example's 150 for Gulu. The number is `--calls-per-hour` times the longest life
in hours, rounded up. To lower it, lower `--calls-per-hour` or `max_minutes`, or `hold_minutes` if
`max_minutes` isn't set. A life under an hour frees the places sooner, but an hour's calls can still
come at once.

That isn't a ceiling. A script that stalls its calls in the screening and then finishes them
together can hold more for one life, up to the 1,000 that can be active. A restart renews every life
and every address's calls. And an interview lasts past its life while an interviewer is on it.

## The code
- **sample** and **quotas** have the quota rules, **outcomes** has the ways that an interview can
  end, and **records** has what's kept of a completed one. **state** saves the sample and the
  records in step. **memory** keeps room for the saves, and gives the lists what's left.
- **switchboard** has who is waiting and talking, **priority** says who is next, **needs** works out
  the combinations, and **query** filters and counts the records. None of them waits or touches the
  network.
- **talk** greets a connection and hands it to **callers**, **interviewers** or **coordinators**.
  **relay** joins the first two to the switchboard and the saved sample, and runs the expiry.
  **lists** makes and sends a coordinator's lists, and **doorway** limits each address.
- **survey**, **wire**, **pairs**, **words** and **codes** read and check what comes in.

AGENTS.md says where the tests are.
