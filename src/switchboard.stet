// Who is connected, who is waiting and who is talking to whom. None of this is saved, so a slow
// disk doesn't hold up a conversation, and nothing here can change a quota.
//
// A client is known only by a counter, so there's no network address here to give away.
import shared_state { KeyQueue, Table, Visitor }
import ./codes { Code }
import ./outcomes { Outcome }
import ./priority { can_serve, turn }
import ./sample { Interview, Sample }
import ./words { Name, Speech }

// How many notices a client can fall behind before speech to it is refused.
const max_backlog = 100

// How long an interviewer can leave a caller without an answer.
const patience = 5m

pub type ClientId = distinct Int

// Something that a client is told without having asked.
pub type Notice =
  // To either side:
  | said(Speech)
  // To a caller:
  | waiting
  | connected
  | over(Outcome)
  | replaced
  // To an interviewer:
  | interview(Interview)
  | dropped
  | resumed
  | ended(Outcome)
  | unresponsive

// Why the switchboard can't do what a client asks just now. The client is told the case's name.
pub type Obstacle = alone | backlog | busy

// `languages` is empty for a caller.
data Client { languages: List<Name> = [], call: Code? = none, outbox: List<Notice> = [] }

fn Client.is_caller(self) -> Bool { @languages.is_empty() }

spec fn Client.may_get(self, notice: Notice) -> Bool {
  if notice is :interview(interview) { @languages.has(interview.language) } else { true }
}

// A caller's wait for their interviewer to answer. It's paused while the caller is off the line, so
// dropping and resuming neither adds to it nor starts it again.
type Wait = answered | since(MonotonicTime) | paused(Duration)

fn Wait.running(self, now: MonotonicTime) -> Wait {
  match self {
    :answered => :since(now)
    :since(_) => self
    :paused(waited) => :since(now - waited)
  }
}

fn Wait.stopped(self, now: MonotonicTime) -> Wait {
  if self is :since(start) { :paused(now - start) } else { self }
}

// The two sides of an active interview.
data Call {
  caller: ClientId? = none,
  interviewer: ClientId? = none,
  last_active: MonotonicTime,
  life_ends: MonotonicTime,  // From this time, the call lasts only while its interviewer stays.
  wait: Wait = :answered,    // This only matters while the call has an interviewer.
  // Saving an expiry takes time, and can't be called off. So from when a sweep sets this, the call
  // takes no more activity, though its sides aren't told until the expiry is on disk.
  is_expiring: Bool = false,
}

fn Call.new(now: MonotonicTime, longest_life: Duration) -> Call {
  Call { last_active: now, life_ends: now + longest_life }
}

fn Call.is_outlived(self, now: MonotonicTime) -> Bool { @interviewer is none and now >= @life_ends }

// An outlived call is over even before a sweep finds it, or it could go to another interviewer.
fn Call.is_over(self, now: MonotonicTime) -> Bool { @is_expiring or @is_outlived(now) }

fn Call.is_waiting(self, now: MonotonicTime) -> Bool {
  @caller is not none and @interviewer is none and not @is_over(now)
}

pub type Switchboard {
  longest_life: Duration,
  clients: Table<ClientId, Client> = Table(),
  calls: Table<Code, Call> = Table(),
  ready: KeyQueue<ClientId> = KeyQueue(),  // The free interviewers, longest free first.
  client_count: Int = 0,
  notified: List<ClientId> = [],
  now: MonotonicTime = MonotonicTime.distant_past(),  // This is set before each change.
}
  // Clients and calls agree about who is on which, so a call has at most one client on each side.
  claim every id: ClientId {
    if @clients.get(id) is some(client) and client.call is some(code) {
      @calls.get(code) is some(call)
        and if client.is_caller() { call.caller == id } else { call.interviewer == id }
    }
  }

  claim every code: Code {
    if @calls.get(code) is some(call) and call.caller is some(id) {
      @clients.get(id) is some(client) and client.is_caller() and client.call == code
    }
  }

  claim every code: Code {
    if @calls.get(code) is some(call) and call.interviewer is some(id) {
      @clients.get(id) is some(client) and not client.is_caller() and client.call == code
    }
  }

  // Whoever is ready is an interviewer, and isn't on a call.
  claim every id: ClientId {
    if @ready.has(id) {
      @clients.get(id) is some(client) and not client.is_caller() and client.call is none
    }
  }

  // A new client never takes another's id, and so never gets their notices.
  claim every id: ClientId {
    if @clients.has(id) { Int(id) <= @client_count }
  }

  // **Nobody is given an interview in a language that they don't speak.** A caller is given none.
  claim every id: ClientId {
    if @clients.get(id) is some(client) {
      every notice in client.outbox { client.may_get(notice) }
    }
  }

  // Speech gets into an outbox in no other way.
  claim every method except [say, tell] {
    every id: ClientId, speech: Speech {
      if outbox(@clients, id).has(:said(speech)) { outbox(old @clients, id).has(:said(speech)) }
    }
  }

  // Only a sweep makes a call expire.
  claim every method except [sweep, mark_expiring] {
    every code: Code {
      if is_expiring(@calls, code) { is_expiring(old @calls, code) }
    }
  }

  // **Once a call is expiring, nobody joins it and nothing revives it.**
  claim every method {
    every code: Code {
      if (old @calls).get(code) is some(before)
          and before.is_expiring
          and @calls.get(code) is some(after) {
        after.is_expiring
          and (after.caller is none or after.caller == before.caller)
          and (after.interviewer is none or after.interviewer == before.interviewer)
      }
    }
  }

  // No call is outlived as it begins.
  claim @longest_life > 0s and @now < MonotonicTime.distant_future()

  // **A call gets the whole longest life as it begins, and nothing extends or shortens that.**
  claim every method {
    @longest_life == old @longest_life and every code: Code {
      if @calls.get(code) is some(call) {
        call.life_ends == ((old @calls).get(code)?.life_ends else (@now + @longest_life))
      }
    }
  }

  // Nor is a call forgotten while its interview goes on, which would let it begin again.
  claim every method except [end_call, sweep, clear_ended] {
    every code: Code {
      if (old @calls).has(code) { @calls.has(code) }
    }
  }

  // **Once a call has had its life and has no interviewer, it never gets one, or a new caller.**
  claim every method {
    every code: Code {
      if is_outlived(old @calls, code, old @now) and @calls.get(code) is some(after) {
        is_outlived(@calls, code, @now)
          and (after.caller is none or after.caller == (old @calls).at(code).caller)
      }
    }
  }

pub fn Switchboard.new(longest_life: Duration) -> Switchboard {
  require longest_life > 0s

  Switchboard { longest_life }
}

pub fn Switchboard.advance_to(edit self, now: MonotonicTime) {
  require @now <= now < MonotonicTime.distant_future()

  @now = now
}

pub fn Switchboard.visit_tables(edit self, edit visitor: Visitor) {
  @clients.visit(edit visitor)
  @calls.visit(edit visitor)
  @ready.visit(edit visitor)
}

// ## Notices

spec fn outbox(clients: Table<ClientId, Client>, client: ClientId) -> [Notice] {
  if clients.get(client) is some(found) { found.outbox } else { [] }
}

fn Switchboard.tell(edit self, client: ClientId, take notice: Notice) {
  proved require if @clients.get(client) is some(told) { told.may_get(notice) }

  claim (old @clients).get(client) is some(before)
    and @clients.get(client) is some(after)
    and identical(after.languages, before.languages)
    and after.call == before.call
    and identical(after.outbox, before.outbox + [notice])
  claim every other: ClientId {
    other == client or identical(@clients.get(other), (old @clients).get(other))
  }

  @clients.at_to_edit(client).outbox.push(notice)
  @notified.push(client)
}

// Tells an interviewer that their caller has resumed or dropped. Neither can be refused, as a flood
// of speech is, so an interviewer who is behind gets only the latest.
fn Switchboard.tell_presence(edit self, interviewer: ClientId, is_on_line: Bool) {
  claim (old @clients).get(interviewer) is some(before)
    and @clients.get(interviewer) is some(after)
    and identical(after.languages, before.languages)
    and after.call == before.call
  claim every other: ClientId {
    other == interviewer or identical(@clients.get(other), (old @clients).get(other))
  }

  edit notices = @clients.at_to_edit(interviewer).outbox
  if notices.size >= max_backlog and notices.last() is some(:resumed | :dropped) {
    _ = notices.pop()
  }

  @tell(interviewer, if is_on_line { :resumed } else { :dropped })
}

// Returns the clients who have been told something since the last call.
pub fn Switchboard.take_notified(edit self) -> List<ClientId> { replace(edit @notified, []) }

pub fn Switchboard.has_notices(self, client: ClientId) -> Bool {
  not @clients.at(client).outbox.is_empty()
}

pub fn Switchboard.take_notices(edit self, client: ClientId) -> List<Notice> {
  claim identical(result, (old @clients).at(client).outbox) and outbox(@clients, client).is_empty()
  claim every other: ClientId {
    other == client or identical(@clients.get(other), (old @clients).get(other))
  }

  replace(edit @clients.at_to_edit(client).outbox, [])
}

// ## Arriving and leaving

fn Switchboard.add_client(edit self, languages: [Name]) -> ClientId {
  claim not (old @clients).has(result)
  claim @clients.get(result) is some(added)
    and added.languages == languages
    and added.call is none
    and added.outbox.is_empty()
  claim every other: ClientId {
    other == result or identical(@clients.get(other), (old @clients).get(other))
  }

  @client_count += 1
  @clients.put(ClientId(@client_count), Client { languages })
  ClientId(@client_count)
}

pub fn Switchboard.add_interviewer(edit self, languages: [Name]) -> ClientId {
  require not languages.is_empty()

  @add_client(languages)
}

// Adds a caller whose interview is new or resumed. They take over from an earlier connection with
// the same code, since that may be dead without the server knowing yet. Returns none if the
// interview has ended since its code was checked, or is over.
pub fn Switchboard.add_caller(edit self, sample: Sample, code: Code) -> ClientId? {
  // A caller is seated on their own call, exactly when their interview is still going.
  claim (result is not none) == (sample.active.has(code) and not is_over(old @calls, code, @now))
  claim if result is none { identical(self, old self) }
  claim if result is not none { @calls.get(code) is some(call) and call.caller == result }
  claim if result is not none { was_active_at(@calls, code, @now) }

  // **They go back to their interviewer, or else to the first free one who speaks their language.**
  claim if result is not none {
    interviewer_on(@calls, code)
      == (interviewer_on(old @calls, code) else (old self).first_free(sample, code))
  }

  claim every other: Code {
    other == code or identical(@calls.get(other), (old @calls).get(other))
  }

  before = @calls.get(code) else Call.new(@now, @longest_life)
  if not sample.active.has(code) or before.is_over(@now) { return none }
  caller = @add_client([])
  if before.caller is some(earlier) { set_call(edit @clients, earlier, none) }
  set_call(edit @clients, caller, code)
  @calls.put(code, Call { ..before, caller, last_active: @now, wait: before.wait.running(@now) })

  if before.caller is some(earlier) { @tell(earlier, :replaced) }
  if before.interviewer is some(interviewer) {
    @tell_presence(interviewer, is_on_line: true)
    @tell(caller, :connected)
  } else {
    proof same_first_free(old self, self, sample, code)
    @find_interviewer(sample, code, caller)
  }

  caller
}

// This is safe to repeat.
pub fn Switchboard.remove_client(edit self, sample: Sample, client: ClientId) {
  if not @clients.has(client) { return }
  @leave_call(sample, client)
  remove_ready(edit @ready, client)
  @clients.remove(client)
}

// An interviewer stays on a call that its caller leaves, since it may be ready to complete.
fn Switchboard.leave_call(edit self, sample: Sample, client: ClientId) {
  claim @clients.get(client) is some(left)
    and left.call is none
    and left.languages == (old @clients).at(client).languages
  claim every code: Code {
    (old @clients).at(client).call == code or identical(@calls.get(code), (old @calls).get(code))
  }

  // A caller whose interviewer leaves goes to the first free one who speaks their language, unless
  // their time is up.
  claim if (old @clients).at(client).call is some(code)
      and interviewer_on(old @calls, code) == client {
    before = (old @calls).at(code)
    @calls.get(code) is some(call)
      and call.caller == before.caller
      and call.interviewer
        == if before.caller is none or before.is_expiring or @now >= before.life_ends {
          none
        } else {
          (old self).first_free(sample, code)
        }
  }

  code = @clients.at(client).call else return
  _ = @record_activity(client)
  call = @calls.at(code)
  set_call(edit @clients, client, none)
  if call.caller == client {
    @calls.put(code, Call { ..call, caller: none, wait: call.wait.stopped(@now) })
    if call.interviewer is some(interviewer) { @tell_presence(interviewer, is_on_line: false) }
  } else {
    @calls.put(code, Call { ..call, interviewer: none })
    proof same_first_free(old self, self, sample, code)
    if call.caller is some(caller) { @find_interviewer(sample, code, caller) }
  }
}

// ## Connecting

spec fn interviewer_on(calls: Table<Code, Call>, code: Code) -> ClientId? {
  (try calls.get(code)).interviewer
}

spec fn Switchboard.speaks_to(self, id: ClientId, sample: Sample, code: Code) -> Bool {
  @clients.get(id) is some(client)
    and sample.active.get(code) is some(interview)
    and client.languages.has(interview.language)
}

// Of the interviewers who speak this caller's language, the one who has been ready the longest.
spec fn Switchboard.first_free(self, sample: Sample, code: Code) -> ClientId? {
  ready_in_order(@ready).first_where(id => @speaks_to(id, sample, code))
}

proof fn same_first_free(a: Switchboard, b: Switchboard, sample: Sample, code: Code) {
  require identical(a.ready, b.ready)
  require every id: ClientId {
    if a.ready.has(id) {
      a.speaks_to(id, sample, code) == b.speaks_to(id, sample, code)
    }
  }

  claim a.first_free(sample, code) == b.first_free(sample, code)
}

spec fn Switchboard.is_waiting_for(self, id: ClientId, sample: Sample, code: Code) -> Bool {
  @calls.get(code) is some(call)
    and call.caller is not none
    and call.interviewer is none
    and not is_over(@calls, code, @now)
    and @speaks_to(id, sample, code)
}

fn waiting_calls(calls: Table<Code, Call>, now: MonotonicTime) -> List<Code> {
  claim every code: Code {
    result.has(code) == (calls.get(code) is some(call) and call.is_waiting(now))
  }

  codes_of(calls).filter(code => calls.at(code).is_waiting(now))
}

fn codes_of(calls: Table<Code, Call>) -> List<Code> {
  claim every code: Code { result.has(code) == calls.has(code) }

  calls.keys()
}

// Makes an interviewer available for one call.
pub fn Switchboard.make_ready(edit self, sample: Sample, interviewer: ClientId) fails Obstacle {
  require not @clients.at(interviewer).is_caller()

  claim fails == any other: ClientId { (old self).share_a_call(interviewer, other) }

  // **Of all the callers who are waiting in their languages, they get the one whose turn it is.**
  claim if succeeds and @clients.at(interviewer).call is some(chosen) {
    (old self).is_waiting_for(interviewer, sample, chosen) and every code: Code {
      if (old self).is_waiting_for(interviewer, sample, code) {
        turn(sample, chosen) <= turn(sample, code)
      }
    }
  }

  // They're left free only if there's no such caller.
  claim if succeeds
      and not (old @ready).has(interviewer)
      and @clients.at(interviewer).call is none {
    @ready.has(interviewer)
      and every code: Code { not (old self).is_waiting_for(interviewer, sample, code) }
  }

  if @partner_of(interviewer) is not none { fail Obstacle.busy }
  if @ready.has(interviewer) { return }
  @leave_call(sample, interviewer)

  prove if (old @clients).at(interviewer).call is some(left) {
    (old @calls).at(left).caller is none and @calls.at(left).caller is none
  }

  waiting = waiting_calls(@calls, @now)
  prove every code: Code {
    (old self).is_waiting_for(interviewer, sample, code)
      == (waiting.has(code) and can_serve(@clients.at(interviewer).languages, sample, code))
  }

  if priority.next_caller(sample, @clients.at(interviewer).languages, waiting) is some(code) {
    @connect(sample, code, interviewer)
  } else {
    add_ready(edit @ready, interviewer)
  }
}

// Nobody else is waiting for an interviewer who is ready, so this caller isn't jumping the line.
fn Switchboard.find_interviewer(edit self, sample: Sample, code: Code, caller: ClientId) {
  proved require @calls.get(code) is some(call)
    and call.caller == caller
    and call.interviewer is none
  claim every id: ClientId {
    id == caller or (old @ready).has(id) or identical(@clients.get(id), (old @clients).get(id))
  }

  claim @calls.get(code) is some(call) and call.caller == caller
  claim if was_active_at(old @calls, code, @now) { was_active_at(@calls, code, @now) }
  claim interviewer_on(@calls, code)
    == if is_over(old @calls, code, @now) { none } else { (old self).first_free(sample, code) }
  claim every other: Code {
    other == code or identical(@calls.get(other), (old @calls).get(other))
  }

  // A call that's over gets no interviewer, and its caller will be told that it has expired once
  // that's on disk. If it's outlived, losing its interviewer is what ends it, so `WAITING` would
  // promise a place in line that it never gets. If it's only idle, they hear as usual that their
  // interviewer has gone, since an expiry isn't given away before it's saved.
  if @calls.at(code).is_over(@now) {
    if not @calls.at(code).is_outlived(@now) { @tell(caller, :waiting) }
    return
  }

  ready = ready_in_order(@ready)
  interviewer = ready.first_where(id => can_serve(@clients.at(id).languages, sample, code))
    else return @tell(caller, :waiting)
  @connect(sample, code, interviewer)
}

fn Switchboard.connect(edit self, sample: Sample, code: Code, interviewer: ClientId) {
  proved require @calls.get(code) is some(call) and call.is_waiting(@now)
  proved require @clients.get(interviewer) is some(client)
    and client.call is none
    and not client.is_caller()
  proved require @speaks_to(interviewer, sample, code)

  claim @calls.get(code) is some(call)
    and call.interviewer == interviewer
    and call.caller == (old @calls).at(code).caller
  claim every other: Code {
    other == code or identical(@calls.get(other), (old @calls).get(other))
  }

  claim @clients.at(interviewer).call == code and was_active_at(@calls, code, @now)

  // The interviewer is shown this call's interview, as it was saved.
  claim identical(
    outbox(@clients, interviewer),
    outbox(old @clients, interviewer) + [:interview(sample.active[code])],
  )
  claim every id: ClientId {
    id == interviewer
      or (old @calls).at(code).caller == id
      or identical(@clients.get(id), (old @clients).get(id))
  }

  remove_ready(edit @ready, interviewer)
  @calls.put(code, Call { ..@calls.at(code), interviewer, last_active: @now, wait: :since(@now) })
  set_call(edit @clients, interviewer, code)
  @tell(interviewer, :interview(sample.active[code]))
  @tell(@calls.at(code).caller else panic("only a waiting call is connected"), :connected)
}

// ## During a call

// The call that a client is on, unless it's over.
spec fn Switchboard.live_call_of(self, id: ClientId) -> Code? {
  code = try (try @clients.get(id)).call
  if @calls.has(code) and not is_over(@calls, code, @now) { code } else { none }
}

// Puts off the expiry of the call that a client is on, and returns its code. Returns none if
// they're on no call, or it's too late.
pub fn Switchboard.record_activity(edit self, client: ClientId) -> Code? {
  claim result == (old self).live_call_of(client)
  claim if result is some(code) { was_active_at(@calls, code, @now) }

  code = try @clients.at(client).call
  call = @calls.at(code)
  if call.is_over(@now) { return none }
  wait: Wait = if call.caller == client { call.wait.running(@now) } else { :answered }
  @calls.put(code, Call { ..call, last_active: @now, wait })
  code
}

fn Switchboard.partner_of(self, client: ClientId) -> ClientId? {
  claim every id: ClientId { (result == id) == @share_a_call(client, id) }

  call = @calls.at(try @clients.at(client).call)
  if call.caller == client { call.interviewer } else { call.caller }
}

spec fn Switchboard.share_a_call(self, a: ClientId, b: ClientId) -> Bool {
  a != b
    and @clients.get(a) is some(one)
    and @clients.get(b) is some(other)
    and one.call is not none
    and one.call == other.call
}

// A flood is refused at its source, so that a caller can't force an interviewer off the line.
pub fn Switchboard.say(edit self, speaker: ClientId, speech: Speech) fails Obstacle {
  // **What's said reaches the other person on the call, once, and nobody else.**
  claim every id: ClientId {
    if succeeds and (old self).share_a_call(speaker, id) {
      identical(outbox(@clients, id), outbox(old @clients, id) + [:said(speech)])
    } else {
      identical(outbox(@clients, id), outbox(old @clients, id))
    }
  }

  claim succeeds
    == ((old self).partner_of(speaker) is some(partner)
      and outbox(old @clients, partner).size < max_backlog
      and (old self).live_call_of(speaker) is not none)
  claim if succeeds {
    @clients.at(speaker).call is some(code) and was_active_at(@calls, code, @now)
  }

  partner = @partner_of(speaker) else fail Obstacle.alone
  if @clients.at(partner).outbox.size >= max_backlog { fail Obstacle.backlog }
  _ = @record_activity(speaker) else fail Obstacle.alone
  @tell(partner, :said(speech))
}

// Tells both sides how their interview has ended, and takes them off the call.
pub fn Switchboard.end_call(edit self, code: Code, outcome: Outcome) {
  claim not @calls.has(code)
  claim every other: Code {
    other == code or identical(@calls.get(other), (old @calls).get(other))
  }

  claim every id: ClientId {
    before = outbox(old @clients, id)
    if (old @clients).get(id) is some(client) and client.call == code {
      notice: Notice = if client.is_caller() { :over(outcome) } else { :ended(outcome) }
      identical(outbox(@clients, id), before + [notice])
    } else {
      identical(outbox(@clients, id), before)
    }
  }

  call = @calls.get(code) else return
  if call.caller is some(caller) { set_call(edit @clients, caller, none) }
  if call.interviewer is some(interviewer) { set_call(edit @clients, interviewer, none) }
  @calls.remove(code)

  if call.caller is some(caller) { @tell(caller, :over(outcome)) }
  if call.interviewer is some(interviewer) { @tell(interviewer, :ended(outcome)) }
}

// ## Expiry

spec fn is_expiring(calls: Table<Code, Call>, code: Code) -> Bool {
  calls.get(code) is some(call) and call.is_expiring
}

spec fn is_outlived(calls: Table<Code, Call>, code: Code, now: MonotonicTime) -> Bool {
  calls.get(code) is some(call) and call.life_ends <= now and call.interviewer is none
}

spec fn is_over(calls: Table<Code, Call>, code: Code, now: MonotonicTime) -> Bool {
  is_expiring(calls, code) or is_outlived(calls, code, now)
}

spec fn was_active_at(calls: Table<Code, Call>, code: Code, time: MonotonicTime) -> Bool {
  calls.get(code) is some(call) and call.last_active == time and not call.is_expiring
}

spec fn is_idle(calls: Table<Code, Call>, code: Code, now: MonotonicTime, hold: Duration) -> Bool {
  calls.get(code) is some(call) and now - call.last_active >= hold
}

spec fn is_due(calls: Table<Code, Call>, code: Code, now: MonotonicTime, hold: Duration) -> Bool {
  is_idle(calls, code, now, hold) or is_outlived(calls, code, now)
}

// An interviewer who has walked away, or whose connection is dead, mustn't strand a caller.
pub fn Switchboard.dismiss_unresponsive(edit self, sample: Sample) {
  for code in @calls.keys() {
    call = @calls.at(code)
    is_overdue = call.wait is :since(start) and @now - start >= patience
    if is_overdue and call.interviewer is some(interviewer) {
      @leave_call(sample, interviewer)
      @tell(interviewer, :unresponsive)
    }
  }
}

// Brings the calls into line with the clock and the saved sample. It clears those whose interview
// has already ended, marks those that are due as expiring, and starts the clocks that are missing.
// A call is due if it's outlived, or has had no activity for as long as `hold`.
//
// Returns the active interviews that are due. Each is returned again until it has ended.
pub fn Switchboard.sweep(edit self, sample: Sample, hold: Duration) -> List<Code> {
  // **An interview expires exactly when it has been idle for the whole time, or has had its longest
  // life and has no interviewer.**
  claim every code: Code {
    result.has(code) == (sample.active.has(code) and is_due(old @calls, code, @now, hold))
  }

  claim every code in result { is_expiring(@calls, code) }
  claim every code: Code {
    if (old @calls).has(code) and not is_due(old @calls, code, @now, hold) {
      identical(@calls.get(code), (old @calls).get(code))
    }
  }

  // None is overlooked, so none holds its places forever.
  claim every code, _ in sample.active { @calls.has(code) }

  due = due_calls(@calls, @now, hold)
  @clear_ended(sample, due)  // This comes first, so that it sees only earlier sweeps' marks.
  @mark_expiring(due)
  @start_missing_clocks(sample)
  due.filter(code => sample.active.has(code))
}

// Ends the calls that were already expiring, if their interview has ended. The task that ended it
// has had since the last sweep to give the real outcome, so it must have been stopped.
fn Switchboard.clear_ended(edit self, sample: Sample, due: [Code]) {
  claim every code: Code {
    identical(@calls.get(code), (old @calls).get(code))
      or (due.has(code) and not sample.active.has(code) and not @calls.has(code))
  }

  for code in due {
    if @calls.get(code)?.is_expiring == true and not sample.active.has(code) {
      @end_call(code, :expired)
    }
  }
}

// Skips the calls that have just been cleared.
fn Switchboard.mark_expiring(edit self, due: [Code]) {
  claim every code: Code {
    if due.has(code) and (old @calls).get(code) is some(call) {
      identical(@calls.get(code), some(Call { ..call, is_expiring: true }))
    } else {
      identical(@calls.get(code), (old @calls).get(code))
    }
  }

  for code in due {
    if @calls.get(code) is some(call) { @calls.put(code, Call { ..call, is_expiring: true }) }
  }
}

// An interview has no call after a restart, or if its caller never heard that it was saved. Its
// idle time and its life start now.
fn Switchboard.start_missing_clocks(edit self, sample: Sample) {
  claim every code, _ in sample.active { @calls.has(code) }
  claim every code: Code {
    identical(@calls.get(code), (old @calls).get(code))
      or (sample.active.has(code) and not (old @calls).has(code))
  }

  for code, _ in sample.active {
    if not @calls.has(code) { @calls.put(code, Call.new(@now, @longest_life)) }
  }
}

fn due_calls(calls: Table<Code, Call>, now: MonotonicTime, hold: Duration) -> List<Code> {
  claim every code: Code { result.has(code) == is_due(calls, code, now, hold) }

  codes_of(calls).filter(code => {
    call = calls.at(code)
    now - call.last_active >= hold or call.is_outlived(now)
  })
}

// ## Single edits
// These take just one field, since the switchboard's claims don't hold in the middle of a change.

fn set_call(edit clients: Table<ClientId, Client>, client: ClientId, call: Code?) {
  claim (old clients).get(client) is some(before)
    and identical(clients.get(client), some(Client { ..before, call }))
  claim every other: ClientId {
    other == client or identical(clients.get(other), (old clients).get(other))
  }

  clients.at_to_edit(client).call = call
}

fn ready_in_order(ready: KeyQueue<ClientId>) -> List<ClientId> {
  claim every id in result { ready.has(id) }

  ready.keys()
}

fn add_ready(edit ready: KeyQueue<ClientId>, client: ClientId) {
  claim every id: ClientId { ready.has(id) == (id == client or (old ready).has(id)) }

  ready.push_back(client)
}

fn remove_ready(edit ready: KeyQueue<ClientId>, client: ClientId) {
  claim every id: ClientId { ready.has(id) == (id != client and (old ready).has(id)) }

  ready.remove(client)
}
