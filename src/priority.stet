// Who is served first. The scarcest group is the one with the least of its target completed.
import ./codes { Code }
import ./quotas { Answers, max_target }
import ./sample { Sample, Tally }
import ./words { Name }

// With this many steps, rounding never makes two different shares look the same.
const whole = max_target * max_target

// The share of a quota's target that's completed, out of `whole`.
fn progress(tally: Tally) -> Int {
  if tally.quota.target == 0 { whole } else { tally.completed * whole / tally.quota.target }
}

// The progress of the scarcest group that these answers are in. The lowest goes first.
pub fn rank(sample: Sample, answers: Answers) -> Int {
  claim every tally in sample.tallies {
    if tally.quota.covers(answers) { result <= progress(tally) }
  }

  claim result == whole
    or any tally in sample.tallies { tally.quota.covers(answers) and result == progress(tally) }

  var lowest = whole
  for tally in sample.tallies {
    if tally.quota.covers(answers) { lowest = min(lowest, progress(tally)) }
  }

  lowest
}

// An interview that has just ended may still be waiting on the switchboard, and nobody serves it.
pub fn can_serve(languages: [Name], sample: Sample, code: Code) -> Bool {
  claim result == (sample.active.has(code) and languages.has(sample.active[code].language))

  sample.active.get(code) is some(interview) and languages.has(interview.language)
}

// Chooses the caller for an interviewer who speaks these languages.
pub fn next_caller(sample: Sample, languages: [Name], waiting: [Code]) -> Code? {
  // **An interviewer gets a caller in one of their languages, whenever one is waiting.**
  claim (result is not none) == waiting.any(code => can_serve(languages, sample, code))
  claim if result is some(chosen) { waiting.has(chosen) and can_serve(languages, sample, chosen) }

  // **The scarcest group goes first,** and of equals, whoever was admitted first.
  claim if result is some(chosen) {
    every code in waiting {
      if can_serve(languages, sample, code) { turn(sample, chosen) <= turn(sample, code) }
    }
  }

  waiting.filter(code => can_serve(languages, sample, code)).min_by(code => turn(sample, code))
}

// The lowest is served first.
pub fn turn(sample: Sample, code: Code) -> (Int, Int) {
  claim result.0 == rank(sample, sample.active[code].answers)
    and result.1 == sample.active[code].number

  interview = sample.active[code]
  (rank(sample, interview.answers), interview.number)
}

// `progress` puts quotas in the order of their exact shares.
pub proof fn progress_is_exact(a: Tally, b: Tally) {
  require a.quota.target > 0 and b.quota.target > 0
  claim (progress(a) <= progress(b))
    == (a.completed * b.quota.target <= b.completed * a.quota.target)

  // Progress is rounded down.
  prove progress(b) * a.quota.target * b.quota.target <= b.completed * whole * a.quota.target
}
