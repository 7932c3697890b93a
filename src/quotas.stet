// What a quota is, and whom it covers.
import ./words { Name }

pub const max_target = 1_000_000

pub type Count = Int where 0 <= it <= max_target

// A caller's answer to each screening question, by the question's name.
pub type Answers = Map<Name, Name>

// The answers keep their order, and those to new questions go last, in the order given.
pub fn corrected(answers: Answers, corrections: Answers) -> Answers {
  // **Only the answers that are named change.**
  claim every question: Name {
    result.get(question) == (corrections.get(question) else answers.get(question))
  }

  var merged = answers
  for question, answer in corrections { merged[question] = answer }
  merged
}

// `group` has the answers that belong, for each question that matters. An empty one is everybody.
// It's frozen because it can be large, and every change copies the quotas.
pub data Quota { name: Name, target: Count, group: Frozen<Map<Name, List<Name>>> }

pub fn Quota.listed_answer_count(self) -> Int { @group.map((_, answers) => answers.size).sum() }

pub fn Quota.covers(self, answers: Answers) -> Bool {
  // A caller is in a group if they gave one of its answers to each of its questions.
  claim result == every question, allowed in @group {
    answers.get(question) is some(answer) and allowed.has(answer)
  }

  @group.all((question, allowed) => answers.get(question) is some(answer) and allowed.has(answer))
}
