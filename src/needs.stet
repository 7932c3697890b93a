// Which combinations of answers the sample still needs.
import ./priority
import ./quotas { Answers }
import ./sample { Sample }
import ./survey { Question }

// `free` is how many such callers could be admitted, if nobody else called. Combinations share
// quotas, so their numbers don't add up.
// A combination is kept as its position, because thousands of Answers would take too much memory.
pub data Need { position: Int, free: Int, rank: Int }

// Leaves just the chosen answer to each question that has one.
pub fn narrow(questions: [Question], chosen: Answers) -> List<Question> {
  var narrowed = copy questions
  for edit question in narrowed {
    if chosen.get(question.name) is some(answer) { question.answers = [answer] }
  }

  narrowed
}

// Lists the needed combinations of these questions' answers, in the order that they'd be served.
pub fn list(sample: Sample, questions: [Question]) -> List<Need> {
  free_places = sample.tallies.map(tally => sample.free_places(tally))
  var needs = List<Need>()
  for position in 0..combination_count(questions) {
    answers = combination(questions, position)
    if room_for(sample, free_places, answers) is some(free) and free > 0 {
      needs.push(Need { position, free, rank: priority.rank(sample, answers) })
    }
  }

  needs.sort_by_int(need => need.rank)
  needs
}

// The free places in the tightest quota that covers these answers, or none if no quota does.
fn room_for(sample: Sample, free_places: [Int], answers: Answers) -> Int? {
  proved require free_places == sample.tallies.map(tally => sample.free_places(tally))

  // **A combination is shown as needed exactly when its quotas would take such a caller.**
  claim (result is some(free) and free > 0) == sample.needs(answers)

  // Its number is the free places in the tightest of them.
  claim if result is some(free) {
    every tally in sample.tallies {
      if tally.quota.covers(answers) { free <= sample.free_places(tally) }
    }
  }

  claim if result is some(free) {
    any tally in sample.tallies {
      tally.quota.covers(answers) and free == sample.free_places(tally)
    }
  }

  var tightest: Int? = none
  for i, tally in sample.tallies {
    invariant every j in 0..i {
      if sample.tallies[j].quota.covers(answers) {
        tightest is some(free) and free <= free_places[j]
      }
    }

    invariant if tightest is some(free) {
      any j in 0..i {
        sample.tallies[j].quota.covers(answers) and free == free_places[j]
      }
    }

    if tally.quota.covers(answers) { tightest = min(tightest else free_places[i], free_places[i]) }
  }

  tightest
}

fn combination_count(questions: [Question]) -> Int {
  var count = 1
  for question in questions { count *= question.answers.size }
  count
}

// Positions count like an odometer, with the last question's answer changing fastest.
pub fn combination(questions: [Question], position: Int) -> Answers {
  var answers: Answers = Map(), step = combination_count(questions)
  for question in questions {
    step /= question.answers.size
    answers[question.name] = question.answers[position / step % question.answers.size]
  }

  answers
}
