// Which combinations of answers the sample still needs.
import ./priority
import ./quotas { Answers }
import ./sample { Sample }
import ./survey { Question }

// `free` is how many such callers could be admitted, if nobody else called. Combinations share
// quotas, so their numbers don't add up.
pub data Need { answers: Answers, free: Int }

// Lists the needed combinations that agree with `fixed`, in the order that they'd be served.
pub fn list(sample: Sample, questions: [Question], fixed: Answers) -> List<Need> {
  free_places = sample.tallies.map(tally => sample.free_places(tally))
  var needs = List<(Int, Need)>()
  for answers in take combinations(questions, fixed) {
    if room_for(sample, free_places, answers) is some(free) and free > 0 {
      needs.push((priority.rank(sample, answers), Need { answers, free }))
    }
  }

  needs.sort_by_int(((rank, _)) => rank)
  needs.map(((_, need)) => need)
}

// The free places in the tightest quota that covers these answers, or none if no quota does.
fn room_for(sample: Sample, free_places: [Int], answers: Answers) -> Int? {
  proved require free_places == sample.tallies.map(tally => sample.free_places(tally))

  // **A combination is shown as needed exactly when the gate would take such a caller.**
  claim (result is some(free) and free > 0) == sample.needs(answers)

  var tightest: Int? = none
  for i, tally in sample.tallies {
    invariant every j in 0..i {
      if sample.tallies[j].quota.covers(answers) {
        tightest is some(free) and free <= free_places[j]
      }
    }

    invariant if tightest is some(free) {
      any j in 0..i {
        sample.tallies[j].quota.covers(answers) and free == free_places[j]
      }
    }

    if tally.quota.covers(answers) { tightest = min(tightest else free_places[i], free_places[i]) }
  }

  tightest
}

fn combinations(questions: [Question], fixed: Answers) -> List<Answers> {
  var so_far: List<Answers> = [Map()]
  for question in questions {
    choices = if fixed.get(question.name) is some(answer) { [answer] } else { question.answers }
    so_far = so_far.flat_map(earlier => choices.map(answer => {
      var answers = copy earlier
      answers[question.name] = answer
      answers
    }))
  }

  so_far
}
