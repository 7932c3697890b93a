import ./codes { Code }
import ./quotas { quota }
import ./sample { sample_of }
import ./words { Name }

type Target = Int where 0 <= it <= 6
type Age = child | young | old
type Sex = f | m

data Caller { age: Age, sex: Sex, is_completed: Bool }

fn name_of(word: Str) -> Name { Name.of(word) else panic("not a name") }

fn answers_of(age: Age, sex: Sex) -> Answers {
  Map.of_pairs([("age", name_of(age.name)), ("sex", name_of(sex.name))])
}

// How many such callers get in, one after another.
fn count_admitted(take sample: Sample, answers: Answers) -> Int {
  var count = 0
  loop {
    sample.admit(Code(-1 - count), "en", answers) catch _ { return count }
    count += 1
  }
}

test "each needed combination is listed once, with the number of callers who would get in" (
  minors: Target,
  women: Target,
  old_women: Target,
  callers: List<Caller>,
) {
  var sample = sample_of([
    quota("minors", minors, [("age", ["child", "young"])]),
    quota("women", women, [("sex", ["f"])]),
    quota("old-women", old_women, [("age", ["old"]), ("sex", ["f"])]),
  ])
  for i, caller in callers {
    sample.admit(Code(i), "en", answers_of(caller.age, caller.sex)) catch _ { continue }
    if caller.is_completed { expect sample.end(Code(i), :completed) }
  }

  questions = [
    Question { name: "age", answers: ["child", "young", "old"], prompts: Map() },
    Question { name: "sex", answers: ["f", "m"], prompts: Map() },
  ]
  var expected = List<(Answers, Int)>()
  for age in Age.all {
    for sex in Sex.all {
      count = count_admitted(sample, answers_of(age, sex))
      if count > 0 { expected.push((answers_of(age, sex), count)) }
    }
  }

  expect list(sample, questions).map(need => (combination(questions, need.position), need.free))
    == expected.sorted_by(((answers, _)) => priority.rank(sample, answers))
}
