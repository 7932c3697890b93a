// The sample so far: the interviews that each quota has completed, and those that hold a place in
// it. Other modules can read it, but can change it only through the methods here.
//
// An active interview holds one place in each quota that covers its answers. There's no count of
// held places to keep in step, so the interview takes them all as it's added, moves them all as
// it's corrected, and gives them all back as it's removed.
import bytes { Bytes }
import server/store
import ./codes { Code }
import ./outcomes { Outcome }
import ./quotas { Answers, Count, Quota }
import ./words { Name, Note }

pub const max_active = 1_000

// All that an interviewer may know about a caller. Only this module can make or change one, so no
// other can put a code or an address in it.
pub type Interview {
  pub readonly number: Int,
  pub readonly language: Name,
  pub readonly answers: Answers,
  pub readonly note: Note? = none,
}

pub Interview is Bytes
pub Interview is Equal

pub data Tally { quota: Quota, completed: Count = 0 }

// Why an interview can't have the places that a call, a correction or a restore asks for. The
// client is told the case's name. Each method's claims say which ones it can fail with.
pub type Refusal =
  | unneeded  // It would be in no quota, or a new caller's quota is full.
  | full      // A quota that a correction or a restore would put it in has no free place.
  | busy      // Too many interviews are active to start another.

// Why the survey file doesn't fit the saved sample, which stops the server from starting.
pub type Conflict = groups_changed | below_taken(quota: Name)

pub type Sample {
  pub readonly tallies: List<Tally> = [],
  pub readonly active: Map<Code, Interview> = Map(),
  pub readonly admitted: Size = 0,
}
  // allow(slow-guard): There are at most 1,000 quotas and 1,000 active interviews.
  // **Completed and active interviews together never exceed any quota.**
  claim every tally in @tallies {
    tally.completed + holders(@active, tally.quota) <= tally.quota.target
  }

  // allow(slow-guard): There are at most 1,000 quotas.
  // A quota's count is found by its name at the next start.
  claim every j in 0..@tallies.size {
    every i in 0..j { @tallies[i].quota.name != @tallies[j].quota.name }
  }

  // So no number is given out twice, and groups that have been fixed stay so.
  claim every method { @admitted >= old @admitted }

pub Sample is store.Row

pub fn Sample.new() -> Sample { Sample {} }

// Counts the interviews that hold a place in a quota.
pub fn holders(active: Map<Code, Interview>, quota: Quota) -> Size {
  active.count((_, interview) => quota.covers(interview.answers))
}

pub fn Sample.free_places(self, tally: Tally) -> Int {
  tally.quota.target - tally.completed - holders(@active, tally.quota)
}

// How many places a caller should take in a quota.
spec fn place(quota: Quota, answers: Answers) -> Int {
  if quota.covers(answers) { 1 } else { 0 }
}

fn Sample.has_room_for(self, answers: Answers) -> Bool {
  @tallies.all(tally => not tally.quota.covers(answers) or @free_places(tally) > 0)
}

// A caller is needed if they're in some quota, and every quota that they're in has a free place.
pub fn Sample.needs(self, answers: Answers) -> Bool {
  @tallies.any(tally => tally.quota.covers(answers)) and @has_room_for(answers)
}

// Starts an interview, which holds a place in each of the caller's quotas.
pub fn Sample.admit(edit self, code: Code, language: Name, answers: Answers) fails Refusal {
  require not @active.has(code)

  // A caller is admitted exactly when they're needed and there's room on the line.
  spec is_in_some = any tally in old @tallies { tally.quota.covers(answers) }
  spec all_have_room = every tally in old @tallies {
    if tally.quota.covers(answers) {
      tally.completed + holders(old @active, tally.quota) < tally.quota.target
    }
  }

  claim succeeds == (is_in_some and all_have_room and old @active.size < max_active)
  claim if is_in_some and all_have_room { never fails :unneeded }
  claim never fails :full

  // **A caller takes a place in all their quotas or in none.**
  claim if fails { identical(self, old self) }
  claim identical(@tallies, old @tallies)
  claim if succeeds {
    every tally in @tallies {
      holders(@active, tally.quota)
        == holders(old @active, tally.quota) + place(tally.quota, answers)
    }
  }

  // It's recorded in the caller's language and with the next number, which decide who serves it and
  // when. Nothing in it comes from the code.
  claim if succeeds {
    @admitted == old @admitted + 1
      and @active.get(code) is some(added)
      and identical(added, Interview { number: @admitted, language, answers, note: none })
  }

  claim every other: Code {
    other == code or identical(@active.get(other), (old @active).get(other))
  }

  if not @needs(answers) { fail Refusal.unneeded }
  if @active.size >= max_active { fail Refusal.busy }
  @admitted += 1
  @active[code] = Interview { number: @admitted, language, answers }
}

// Returns false if the interview has ended.
pub fn Sample.set_note(edit self, code: Code, note: Note) -> Bool {
  claim result == (old @active).has(code)
  claim if not result { identical(self, old self) }

  // Only this interview's note changes.
  claim if (old @active).get(code) is some(before) {
    @active.get(code) is some(after) and identical(after, Interview { ..before, note })
  }

  claim every other: Code {
    other == code or identical(@active.get(other), (old @active).get(other))
  }

  // No place is taken or given back.
  claim identical(@tallies, old @tallies)
  claim every tally in @tallies {
    holders(@active, tally.quota) == holders(old @active, tally.quota)
  }

  edit interview = @active.get(code) else return false
  interview.note = note
  true
}

// Returns an active interview's answers as they'd be after these corrections, if the quotas would
// take them. It needs no free place in a quota where it holds one already.
pub fn Sample.check_correction(self, code: Code, corrections: Answers) -> Answers fails Refusal {
  require @active.has(code)

  claim if succeeds {
    identical(result, quotas.corrected(@active[code].answers, corrections))
  }

  // It's refused exactly when it would leave the caller in no quota, or put one over its target.
  spec was = @active[code].answers
  spec now = quotas.corrected(was, corrections)
  claim never fails :busy
  claim (fails :unneeded) == every tally in @tallies { not tally.quota.covers(now) }
  claim (fails :full) == any tally in @tallies {
    taken = tally.completed + holders(@active, tally.quota)
    taken - place(tally.quota, was) + place(tally.quota, now) > tally.quota.target
  }

  before = @active[code].answers
  after = quotas.corrected(before, corrections)
  if not @tallies.any(tally => tally.quota.covers(after)) { fail Refusal.unneeded }
  for tally in @tallies {
    is_joined = tally.quota.covers(after) and not tally.quota.covers(before)
    if is_joined and @free_places(tally) <= 0 { fail Refusal.full }
  }

  after
}

// Replaces some of an interview's answers, which moves its places. Returns false if it has ended.
pub fn Sample.correct(edit self, code: Code, corrections: Answers) -> Bool fails Refusal {
  claim fails == ((old @active).has(code) and (old self).check_correction(code, corrections) fails)
  claim never fails :busy
  claim if succeeds { result == (old @active).has(code) }
  claim if fails or not result { identical(self, old self) }

  // Only this interview's answers change. **It gives up the places of the old ones and takes those
  // of the new, all at once.**
  claim if succeeds and (old @active).get(code) is some(before) {
    now = quotas.corrected(before.answers, corrections)
    @active.get(code) is some(after)
      and identical(after, Interview { ..before, answers: now })
      and every tally in @tallies {
        holders(@active, tally.quota) - place(tally.quota, now)
          == holders(old @active, tally.quota) - place(tally.quota, before.answers)
      }
  }

  claim identical(@tallies, old @tallies) and @admitted == old @admitted
  claim every other: Code {
    other == code or identical(@active.get(other), (old @active).get(other))
  }

  if not @active.has(code) { return false }
  answers = @check_correction(code, corrections)
  @active[code].answers = answers
  true
}

// Ends an interview, which keeps its places only if it was completed. Returns false if it had
// ended already.
pub fn Sample.end(edit self, code: Code, outcome: Outcome) -> Bool {
  // An interview ends only once, and no other is touched.
  claim result == (old @active).has(code) and not @active.has(code)
  claim every other: Code {
    other == code or identical(@active.get(other), (old @active).get(other))
  }

  claim if not result { identical(self, old self) }

  // **It gives back exactly what it held,** unless it was completed. Then it counts once in each of
  // those quotas, and in no other.
  claim @tallies.size == old @tallies.size
  claim if (old @active).get(code) is some(ended) {
    every i, before in old @tallies {
      held = place(before.quota, ended.answers)
      identical(@tallies[i].quota, before.quota)
        and holders(@active, before.quota) == holders(old @active, before.quota) - held
        and @tallies[i].completed == before.completed + if outcome is :completed { held } else { 0 }
    }
  }

  interview = @active.swap_remove(code) else return false
  if outcome is :completed {
    for edit tally in @tallies {
      if tally.quota.covers(interview.answers) { tally.completed += 1 }
    }
  }

  true
}

// Whether the only difference is this many more completed in each quota that covers these answers.
pub spec fn Sample.is_recounted(self, before: Sample, answers: Answers, added: Int) -> Bool {
  identical(@active, before.active)
    and @admitted == before.admitted
    and @tallies.size == before.tallies.size
    and every i, was in before.tallies {
      identical(@tallies[i].quota, was.quota)
        and @tallies[i].completed == was.completed + added * place(was.quota, answers)
    }
}

pub spec fn Sample.is_full_for(self, answers: Answers) -> Bool {
  any tally in @tallies {
    tally.quota.covers(answers)
      and tally.completed + holders(@active, tally.quota) >= tally.quota.target
  }
}

// Stops counting a completed interview that had these answers.
pub fn Sample.strike(edit self, answers: Answers) {
  claim @is_recounted(old self, answers, -1)

  for edit tally in @tallies {
    if tally.quota.covers(answers) { tally.completed -= 1 }
  }
}

// Counts a struck interview that had these answers again.
pub fn Sample.restore(edit self, answers: Answers) fails Refusal {
  claim fails == (old self).is_full_for(answers)
  claim if fails { fails :full }
  claim if fails { identical(self, old self) } else { @is_recounted(old self, answers, 1) }

  if not @has_room_for(answers) { fail Refusal.full }
  for edit tally in @tallies {
    if tally.quota.covers(answers) { tally.completed += 1 }
  }
}

// Takes up the survey file's quotas. Once a caller has been admitted, only their targets can
// change, since the counts wouldn't be true of other groups.
pub fn Sample.revise(edit self, revised: [Quota]) fails Conflict {
  // allow(slow-guard): There are at most 1,000 quotas, and this runs once.
  require every j in 0..revised.size {
    every i in 0..j { revised[i].name != revised[j].name }
  }

  claim if fails { identical(self, old self) }
  claim identical(@active, old @active) and @admitted == old @admitted
  claim if succeeds {
    @tallies.size == revised.size
      and every i, quota in revised { identical(@tallies[i].quota, quota) }
  }

  // **No completed interview is lost, or moved to another group.**
  claim if succeeds and old @admitted > 0 {
    @tallies.size == old @tallies.size and every before in old @tallies {
      any after in @tallies {
        is_same_group(after.quota, before.quota) and after.completed == before.completed
      }
    }
  }

  // **Nobody joins or leaves a quota.**
  claim if old @admitted > 0 {
    every before in old @tallies {
      every after in @tallies {
        if after.quota.name == before.quota.name {
          every answers: Answers { after.quota.covers(answers) == before.quota.covers(answers) }
        }
      }
    }
  }

  // It's refused only for the reason that it gives.
  spec keeps_groups = revised.size == old @tallies.size and every before in old @tallies {
    any quota in revised { is_same_group(quota, before.quota) }
  }

  claim (fails :groups_changed) == (old @admitted > 0 and not keeps_groups)
  claim if fails :below_taken(name) {
    any quota in revised {
      quota.name == name and quota.target < (old self).completed_in(name) + holders(@active, quota)
    }
  }

  if @admitted > 0 and not @has_groups_of(revised) { fail Conflict.groups_changed }
  tallies = revised.map(quota => Tally { quota, completed: @completed_in(quota.name) })
  for tally in tallies {
    if @free_places(tally) < 0 { fail Conflict.below_taken(tally.quota.name) }
  }

  @tallies = tallies
}

spec fn is_same_group(a: Quota, b: Quota) -> Bool {
  a.name == b.name and is_within(a, b) and is_within(b, a)
}

// Each question that matters to `outer` matters to `inner`, which allows no other answer to it.
spec fn is_within(inner: Quota, outer: Quota) -> Bool {
  every question, allowed in outer.group {
    inner.group.get(question) is some(answers) and every answer in answers { allowed.has(answer) }
  }
}

fn Sample.has_groups_of(self, revised: [Quota]) -> Bool {
  revised.size == @tallies.size and @tallies.all(tally => {
    revised.any(quota => quota.name == tally.quota.name and has_same_answers(quota, tally.quota))
  })
}

fn has_same_answers(a: Quota, b: Quota) -> Bool { allows_all_of(a, b) and allows_all_of(b, a) }

// This uses sets because a question can have thousands of answers.
fn allows_all_of(outer: Quota, inner: Quota) -> Bool {
  claim result == is_within(inner, outer)

  outer.group.all((question, allowed) => {
    inner.group.get(question) is some(answers) and Set.of(allowed).has_all(Set.of(answers))
  })
}

fn Sample.completed_in(self, name: Name) -> Count {
  claim every tally in @tallies {
    if tally.quota.name == name { result == tally.completed }
  }

  claim result == 0 or any tally in @tallies { tally.quota.name == name }

  @tallies.first_where(tally => tally.quota.name == name)?.completed else 0
}
