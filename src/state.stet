// What's saved on disk, and the changes to it. Each returns only once it's safely there.
import error
import tasks
import time { Date }
import server/config
import server/rules
import server/saved_state
import server/store
import ./codes { Code }
import ./memory
import ./outcomes { OutcomeWithName }
import ./quotas { Answers, Quota }
import ./records { Record, Register }
import ./sample { Conflict, Refusal, Sample }
import ./words { Name, Note }

// The sample is one value and not a set of tables, so that its rules can be claims about its type.
// The register is a table, so that a change copies and writes only the record that it touches.
pub type State {
  pub readonly sample: Sample = Sample.new(),
  pub readonly register: Register = store.Table(),
}

pub State is store.Tables

pub State is saved_state.Stored {
  // These are proved of every change, and never run.
  fn rules(before: State, after: State, edit _tx: saved_state.Tx) {
    proved require counts_follow_records(before, after)
    proved require keeps_records(before, after)
  }
}

// **Each quota's completed count moves by just as much as its group's counted records.** So the two
// always differ by its completions from before there were records.
spec fn counts_follow_records(before: State, after: State) -> Bool {
  every was in before.sample.tallies {
    every now in after.sample.tallies {
      if now.quota.name == was.quota.name {
        after.register.sum_change(before.register, record => record.places_in(was.quota))
          == now.completed - was.completed
      }
    }
  }
}

// **No record is lost or replaced,** and only whether it's struck can change.
spec fn keeps_records(before: State, after: State) -> Bool {
  every number: Int {
    if before.register.row(number) is some(was) {
      after.register.row(number) is some(now) and now.has_facts_of(was)
    }
  }
}

pub const database = saved_state.Database<State>.new()

// The memory to keep free for the saved sample.
pub fn reserve() -> memory.Reserve { memory.reserve_for(database.state().sample) }

// ## Saving

// A change couldn't be confirmed. It may still turn out to have been saved.
pub data Down {}

// Which changes give way when the memory or the disk is nearly full.
type Urgency =
  // The register only grows. New calls stop first, so that those under way can be completed.
  | new_call
  // A note or a correction can make the sample larger, and its interview can go on without it. So
  // the store may refuse it, and keep its last room for the changes below.
  | can_wait
  // An ending frees places or keeps finished work. A strike or a restore changes just one record,
  // and has to work after the register has filled the memory for good.
  | even_when_full

// Makes a change in its turn, and returns its result once it's on disk. `apply` is given the time.
fn save<T: Copy + Owned, E: Copy + Owned>(
  urgency: Urgency,
  apply: fn(edit State, Moment) -> T fails E,
) -> T fails E | Down {
  // If memory runs out, just the isolated task is stopped, and the client still gets a reply.
  saved = memory.save_in_turn(
    reserve,
    () => tasks.isolated(() => commit(urgency, apply)),
  ) catch tasks.StopReport(report) {
    fail log_failure(report)
  }

  saved else fail Down {}
}

fn commit<T: Copy + Owned, E: Copy + Owned>(
  urgency: Urgency,
  apply: fn(edit State, Moment) -> T fails E,
) -> T fails E | Down {
  if urgency is :new_call and not memory.has_room_for_caller(reserve()) {
    Log.line("can't admit a caller: memory is nearly full")
    fail Down {}
  }

  database.change(rules.no_caller(), (state, tx) => {
    if urgency is :even_when_full { tx.allow_when_full() }
    apply(edit state, tx.now)
  }) catch error.Error(e) {
    fail log_failure(e)
  }
}

fn log_failure(failure: any Shown) -> Down {
  Log.line("can't save a change: {failure}")
  Down {}
}

// ## The changes

// This comes before any client, so it takes no turn, and a failure stops the start.
pub fn revise(revised: [Quota]) {
  database.change(
    rules.no_caller(),
    (state, _) => state.sample.revise(revised),
  ) catch Conflict(conflict) {
    fail config.exit_error(2, match conflict {
      :groups_changed => "callers have been admitted, so only the quotas' targets can change"
      :below_taken(name) => "the target of {name} is below its completed and active interviews"
    })
  }
}

// Holds a caller's places, and returns the code of their interview.
pub fn admit(language: Name, answers: Answers) -> Code {
  // What's saved is what the caller gave, under the code that they get.
  claim if succeeds { saved_state.Database.change returned _ }
  claim if succeeds {
    any Sample.admit(_, code, spoken, given) returned _ {
      code == result and spoken == language and identical(given, answers)
    }
  }

  save(:new_call, (state, _) => {
    var code = codes.random()
    while state.sample.active.has(code) { code = codes.random() }
    state.sample.admit(code, language, answers)
    code
  })
}

// Returns false if the interview has ended.
pub fn set_note(code: Code, note: Note) -> Bool {
  save(:can_wait, (state, _) => state.sample.set_note(code, note))
}

// Returns false if the interview has ended.
pub fn correct(code: Code, corrections: Answers) -> Bool {
  claim if succeeds {
    saved_state.Database.change returned _ and Sample.correct returned result
  }

  save(:can_wait, (state, _) => state.sample.correct(code, corrections))
}

// Ends these interviews, and returns the ones that hadn't ended already.
pub fn end(ending: [Code], outcome: OutcomeWithName) -> List<Code> {
  claim if succeeds {
    saved_state.Database.change returned _
      and end_each(ending: ending, outcome: outcome) returned result
  }

  save(:even_when_full, (state, now) => end_each(edit state, ending, outcome, time.date(now)))
}

fn end_each(
  edit state: State,
  ending: [Code],
  outcome: OutcomeWithName,
  today: Date,
) -> List<Code> {
  claim before Sample.end(_, code, saved) { ending.has(code) and saved == outcome.without_name() }
  claim before State.end(_, _, given, day) { given == outcome and day == today }
  claim every code: Code {
    result.has(code) == (ending.has(code) and (old state).sample.active.has(code))
      and state.sample.active.has(code)
        == (not ending.has(code) and (old state).sample.active.has(code))
  }

  var ended = List<Code>()
  for code in ending {
    if state.end(code, outcome, today) { ended.push(code) }
  }

  ended
}

// Returns false if the interview had ended already.
fn State.end(edit self, code: Code, outcome: OutcomeWithName, today: Date) -> Bool {
  // **A completion leaves one record, and no other ending leaves any.**
  claim if outcome is :completed_by(name) and (old @sample).active.get(code) is some(ended) {
    @register.differs_only_at(old @register, ended.number)
      and identical(@register.row(ended.number), some(Record.new(ended, name, today)))
  } else {
    identical(@register, old @register)
  }

  claim counts_follow_records(old self, self) and keeps_records(old self, self)

  if outcome is :completed_by(interviewer) and @sample.active.get(code) is some(interview) {
    @register.insert(interview.number, Record.new(interview, interviewer, today))
  }

  @sample.end(code, outcome.without_name())
}

// `number` has to be a record's.
pub fn strike(number: Int, reason: Name) {
  claim if succeeds {
    saved_state.Database.change returned _
      and State.strike(number: number, reason: reason) returned _
  }

  save(:even_when_full, (state, _) => state.strike(number, reason))
}

fn State.strike(edit self, number: Int, reason: Name) {
  // **A strike gives back exactly the places that the interview had, once.**
  claim (old @register).row(number) is some(was)
    and @sample.is_recounted(old @sample, was.answers, if was.struck_for is none { -1 } else { 0 })
  claim @register.differs_only_at(old @register, number)
  claim @register.row(number) is some(now) and now.struck_for == reason

  record = @register.get(number) else panic("a record is never removed")
  if record.is_counted() { @sample.strike(record.answers) }
  @register.put(number, record.with_strike(reason))
}

// `number` has to be a record's.
pub fn restore(number: Int) {
  claim if succeeds {
    saved_state.Database.change returned _ and State.restore(number: number) returned _
  }

  save(:even_when_full, (state, _) => state.restore(number))
}

fn State.restore(edit self, number: Int) fails Refusal {
  // **A restore takes all of those places or none,** and is refused only if a quota is full.
  claim (old @register).row(number) is some(was)
    and fails == (was.struck_for is not none and (old @sample).is_full_for(was.answers))
    and if fails or was.struck_for is none {
      identical(self, old self)
    } else {
      @sample.is_recounted(old @sample, was.answers, 1)
    }

  claim if fails { fails :full }
  claim @register.differs_only_at(old @register, number)
  claim if succeeds {
    @register.row(number) is some(now) and now.struck_for is none
  }

  record = @register.get(number) else panic("a record is never removed")
  if record.is_counted() { return }
  @sample.restore(record.answers)
  @register.put(number, record.with_strike(none))
}

// Rewrites the data files, which until then still hold the codes and notes of ended interviews.
pub fn erase_ended() {
  database.erase_removed_data() catch e {
    fail config.exit_error(1, "ended interviews couldn't be erased from the data files: {e}")
  }
}
