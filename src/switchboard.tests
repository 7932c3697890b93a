// Random days at the call center. After every step, the switchboard has to be in order.
import sim
import ./quotas { quota }
import ./sample { sample_of }

const hold = 10m

type Step =
  | call
  | resume
  | sign_in
  | hang_up
  | ready
  | say
  | note
  | finish
  | pass_time
  | start_expiry
  | miss_sweep

type Center {
  sample: Sample,
  board: Switchboard,
  longest_life: Duration,
  // The number of the interview that each interviewer was last told to start, until it ends.
  assigned: Map<ClientId, Int> = Map(),
  // When each interview, by its number, was admitted.
  admitted: Map<Int, MonotonicTime> = Map(),
  // When each one was last resumed or had speech accepted.
  accepted: Map<Int, MonotonicTime> = Map(),
  // The numbers of the interviews that a sweep has picked, or that have outlived their time.
  over: Set<Int> = Set(),
  // For each interviewer who owes an answer, how long their caller has been on the line without it.
  unanswered: Map<ClientId, Duration> = Map(),
}

fn open_center(longest_life: Duration = 40m) -> Center {
  sample = sample_of([quota("women", 7, [("sex", ["f"])]), quota("men", 4, [("sex", ["m"])])])
  Center { sample, board: Switchboard.new(longest_life), longest_life }
}

fn any_of<T: Copy + Owned>(items: [T]) -> T? {
  if items.is_empty() { none } else { sim.one_of(items) }
}

fn Center.interviewers(self) -> List<ClientId> {
  @board.clients.keys_where((_, client) => not client.languages.is_empty())
}

fn Center.take_step(edit self, step: Step) {
  match step {
    :call => {
      code = Code(@sample.admitted)
      language: Name = if Sim.below(2) == 0 { "en" } else { "lg" }
      sex: Name = if Sim.below(2) == 0 { "f" } else { "m" }
      @sample.admit(code, language, Map.of_pairs([("sex", sex)])) catch _ { return }
      @admitted[@sample.admitted] = @board.now
      @resume(code)
    }
    :resume => @resume(any_of(@sample.active.keys()) else return)
    :sign_in => {
      choices: List<List<Name>> = [["en"], ["lg"], ["en", "lg"]]
      _ = @board.add_interviewer(sim.one_of(choices))
    }
    :hang_up => {
      client = any_of(@board.clients.keys()) else return
      @board.remove_client(@sample, client)
      @unassign(client)
    }
    :ready => @make_ready(any_of(@interviewers()) else return)
    :say => @say(any_of(@board.clients.keys()) else return)
    :note => {
      interviewer = any_of(@interviewers()) else return
      if @board.record_activity(interviewer) is not none { @unanswered.swap_remove(interviewer) }
    }
    :finish => {
      code = @board.record_activity(any_of(@board.clients.keys()) else return) else return
      @end(code, sim.one_of(Outcome.all))
    }
    :pass_time => for code in @sweep_later() { @end(code, :expired) }
    :start_expiry => _ = @sweep_later()  // Other steps come before this one is saved.
    :miss_sweep => @pass_time()          // A slow save holds up the next sweep.
  }
}

fn Center.pass_time(edit self) {
  elapsed = 1m * Sim.below(7)
  @board.now += elapsed
  @note_outlived()
  @check_patience(elapsed)
}

// An interview is over from the moment that it has had its longest life and has no interviewer.
fn Center.note_outlived(edit self) {
  for number, time in @admitted {
    if @board.now - time >= @longest_life and not @assigned.values().has(number) {
      @over.add(number)
    }
  }
}

fn Center.unassign(edit self, interviewer: ClientId) {
  @assigned.swap_remove(interviewer)
  @note_outlived()
}

fn Center.sweep_later(edit self) -> List<Code> {
  @pass_time()
  due = @board.sweep(@sample, hold)
  for code, interview in @sample.active {
    expect due.has(code) or not @over.has(interview.number)
    if due.has(code) {
      expect @over.has(interview.number) or @board.now - @accepted[interview.number] >= hold
      @over.add(interview.number)
    }
  }

  due
}

// An interviewer is dismissed exactly when they've kept their caller waiting for five minutes.
fn Center.check_patience(edit self, elapsed: Duration) {
  var overdue = Set<ClientId>()
  for interviewer in @interviewers() {
    has_caller = @board.partner_of(interviewer) is not none
    if has_caller and @unanswered.get(interviewer) is some(waited) {
      if waited + elapsed >= 5m { overdue.add(interviewer) }
      @unanswered[interviewer] = waited + elapsed
    }
  }

  @board.dismiss_unresponsive(@sample)
  expect Set.of(@board.clients.keys_where((_, client) => client.outbox.has(:unresponsive)))
    == overdue
  for interviewer in overdue {
    expect @assigned.has(interviewer)
    @unassign(interviewer)
  }
}

fn Center.resume(edit self, code: Code) {
  number = @sample.active[code].number
  is_seated = @board.add_caller(@sample, code) is not none
  expect is_seated == not @over.has(number)
  if is_seated { @accepted[number] = @board.now }
}

fn Center.end(edit self, code: Code, outcome: Outcome) {
  expect @sample.end(code, outcome)
  @board.end_call(code, outcome)
}

fn Center.waiting_for(self, interviewer: ClientId) -> List<Interview> {
  languages = @board.clients.at(interviewer).languages
  @board.calls
    .keys_where((_, call) => call.caller is not none and call.interviewer is none)
    .map(code => @sample.active[code])
    .filter(interview => languages.has(interview.language) and not @over.has(interview.number))
}

// The share of a group that's completed, in 28ths.
fn Center.share(self, interview: Interview) -> Int {
  if interview.answers["sex"] == "f" {
    4 * @sample.tallies[0].completed
  } else {
    7 * @sample.tallies[1].completed
  }
}

fn Center.make_ready(edit self, interviewer: ClientId) {
  waiting = @waiting_for(interviewer)
  @board.make_ready(@sample, interviewer) catch _ { return }
  @unassign(interviewer)
  first = waiting.min_by(interview => (@share(interview), interview.number))
  expect @board.clients.at(interviewer).outbox
    == if first is some(due) { [:interview(due)] } else { [] }
}

// Which interview a client is in, going by the code that they gave or the notice that they got.
fn Center.interview_of(self, client: ClientId) -> Int? {
  if @interviewers().has(client) { return @assigned.get(client) }
  @sample.active[try @board.clients.at(client).call].number
}

fn Center.say(edit self, speaker: ClientId) {
  number = @interview_of(speaker)
  is_live = number is some(going) and not @over.has(going)
  others = @board.clients.keys()
    .filter(client => client != speaker and is_live and @interview_of(client) == number)
  @board.say(speaker, "hello") catch obstacle { expect obstacle is :alone and others.is_empty() }
  if number is some(going) and not others.is_empty() { @accepted[going] = @board.now }
  if not others.is_empty() { @unanswered.swap_remove(speaker) }
  expect others.size <= 1
  expect @board.clients.keys_where((_, client) => not client.outbox.is_empty()) == others
}

fn Center.deliver_notices(edit self) {
  woken = @board.take_notified()
  for client in @board.clients.keys() {
    for notice in @board.take_notices(client) {
      expect woken.has(client)
      match notice {
        :interview(interview) => {
          expect @board.clients.at(client).languages.has(interview.language)
          expect not @assigned.has(client) and not @over.has(interview.number)
          @assigned[client] = interview.number
          @unanswered[client] = 0s
        }
        :ended(_) => expect @assigned.swap_remove(client) is not none
        :said(_) | :resumed => if @assigned.has(client) and not @unanswered.has(client) {
          @unanswered[client] = 0s
        }
        :waiting | :connected => if @interview_of(client) is some(number) and @over.has(number) {
          expect @board.now - @admitted[number] < @longest_life  // It's only idle.
        }
        :over(_) | :replaced | :dropped | :unresponsive => {}
      }
    }
  }
}

fn Center.check(self) {
  // Every active interview can expire, and nobody waits while somebody who could serve them is
  // free.
  expect Set.of(@board.calls.keys()) == Set.of(@sample.active.keys())
  for interviewer in @board.ready.keys() {
    expect @waiting_for(interviewer).is_empty() and not @assigned.has(interviewer)
  }

  // Clients and calls agree about who is on which.
  for code in @board.calls.keys() {
    call = @board.calls.at(code)
    sides = [call.caller, call.interviewer].filter_map(side => side)
    expect Set.of(sides) == Set.of(@board.clients.keys_where((_, client) => client.call == code))
  }
}

test "callers are served in their language and in turn, and speech reaches only the other side" {
  simulate(() => {
    var center = open_center(sim.one_of([hold, 15m, 40m, forever]))
    for _ in 0..150 {
      center.take_step(sim.one_of(Step.all))
      center.deliver_notices()
      center.check()
    }
  })
}

type CallerStep = resume | hang_up | say

test "whatever a caller does, an interviewer who isn't reading falls only so far behind" {
  simulate(() => {
    var center = open_center()
    center.sample.admit(Code(1), "en", Map.of_pairs([("sex", "f")]))
    interviewer = center.board.add_interviewer(["en"])
    center.board.make_ready(center.sample, interviewer)

    var caller = center.board.add_caller(center.sample, Code(1)), spoken = 0
    for _ in 0..300 {
      match (sim.one_of(CallerStep.all), caller) {
        (:resume, _) => caller = center.board.add_caller(center.sample, Code(1))
        (:hang_up, some(client)) => {
          center.board.remove_client(center.sample, client)
          caller = none
        }
        (:say, some(client)) => {
          center.board.say(client, "hello") catch _ { continue }
          spoken += 1
        }
        (:hang_up | :say, none) => {}
      }

      // They miss no speech, and end up knowing whether the caller is there.
      notices = center.board.clients.at(interviewer).outbox
      expect notices.size <= 101
      expect notices.count(notice => notice is :said(_)) == spoken
      expect (notices.last() is some(:dropped)) == (caller is none)
    }
  })
}

test "a call that has outlived its interview is never connected, and is cleared away" {
  var center = open_center()
  center.sample.admit(Code(1), "en", Map.of_pairs([("sex", "f")]))
  caller = center.board.add_caller(center.sample, Code(1)) else panic("not seated")
  expect center.sample.end(Code(1), :withdrawn)

  interviewer = center.board.add_interviewer(["en"])
  center.board.make_ready(center.sample, interviewer)
  expect not center.board.has_notices(interviewer)

  center.board.now += hold
  for _ in 0..2 { expect center.board.sweep(center.sample, hold).is_empty() }
  expect center.board.take_notices(caller) == [:waiting, :over(:expired)]
}

test "a caller isn't seated if their interview has ended since their code was checked" {
  var center = open_center()
  center.sample.admit(Code(1), "en", Map.of_pairs([("sex", "f")]))
  _ = center.board.add_caller(center.sample, Code(1))
  center.end(Code(1), each(Outcome.all))

  expect center.board.add_caller(center.sample, Code(1)) is none
  expect center.board.calls.is_empty()
}

test "a sweep that comes between a slow completion and its notices doesn't call it an expiry" {
  var center = open_center()
  center.sample.admit(Code(1), "en", Map.of_pairs([("sex", "f")]))
  caller = center.board.add_caller(center.sample, Code(1)) else panic("not seated")
  center.board.now += hold
  expect center.sample.end(Code(1), :completed)

  expect center.board.sweep(center.sample, hold).is_empty()
  center.board.end_call(Code(1), :completed)
  expect center.board.take_notices(caller) == [:waiting, :over(:completed)]
}
