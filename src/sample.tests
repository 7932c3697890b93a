import ./quotas { quota }

fn young_and_women(young: Count, women: Count) -> List<Quota> {
  [quota("young", young, [("age", ["young"])]), quota("women", women, [("sex", ["f"])])]
}

pub fn sample_of(revised: [Quota]) -> Sample {
  var sample = Sample.new()
  sample.revise(revised)
  sample
}

fn answers_of(age: Name, sex: Name) -> Answers { Map.of_pairs([("age", age), ("sex", sex)]) }

fn Sample.call(edit self, code: Int, age: Name, sex: Name) {
  @admit(Code(code), "en", answers_of(age, sex))
}

fn Sample.free(self) -> List<Int> { @tallies.map(tally => @free_places(tally)) }

test "a caller takes a place in all their quotas or in none" {
  var sample = sample_of(young_and_women(1, 3))
  sample.call(1, "young", "f")
  expect sample.free() == [0, 2]
  expect sample.call(2, "young", "f") fails :unneeded
  expect sample.free() == [0, 2]
  sample.call(2, "old", "f")
  expect sample.free() == [0, 1]
}

test "a caller who is in no quota isn't needed, and an empty group is everybody" {
  var sample = sample_of(young_and_women(1, 1))
  expect sample.call(1, "old", "m") fails :unneeded

  sample = sample_of([quota("all", 1, [])])
  sample.call(1, "old", "m")
  expect sample.call(2, "young", "f") fails :unneeded
}

test "an interview ends once, and keeps its places only if it was completed" {
  var sample = sample_of(young_and_women(2, 3))
  sample.call(1, "young", "m")
  sample.call(2, "old", "f")
  outcome = each(Outcome.all)
  expect sample.end(Code(1), outcome)
  expect not sample.end(Code(1), each(Outcome.all))
  expect sample.free() == if outcome is :completed { [1, 2] } else { [2, 2] }
  expect sample.tallies.map(tally => tally.completed)
    == [if outcome is :completed { 1 } else { 0 }, 0]
}

test "a note isn't saved on an interview that has ended" {
  var sample = sample_of(young_and_women(2, 3))
  sample.call(1, "young", "f")
  expect sample.end(Code(1), :expired)
  expect not sample.set_note(Code(1), "late")
  expect sample.free() == [2, 3]
}

fn Sample.change(edit self, code: Int, corrections: [(Name, Name)]) -> Bool {
  @correct(Code(code), Map.of_pairs(corrections))
}

test "a correction needs a free place only in the quotas that it joins" {
  var sample = sample_of(young_and_women(1, 1))
  sample.call(1, "young", "m")
  expect sample.change(1, [("age", "young")])
  expect sample.change(1, [("sex", "f")])
  expect sample.free() == [0, 0]
  expect sample.change(1, [("age", "old")])
  expect sample.free() == [1, 0]
}

test "a correction into a full quota, or out of every quota, changes nothing" {
  var sample = sample_of(young_and_women(1, 1))
  sample.call(1, "young", "m")
  sample.call(2, "old", "f")
  if each(false, true) { expect sample.end(Code(2), :completed) }
  expect sample.change(1, [("age", "old"), ("sex", "f")]) fails :full
  expect sample.change(1, [("age", "old")]) fails :unneeded
  expect sample.active[Code(1)].answers == answers_of("young", "m")
}

test "corrected answers keep their order, and new ones go last in the order given" {
  var sample = sample_of(young_and_women(1, 1))
  sample.call(1, "young", "m")
  expect sample.change(1, [("water", "tap"), ("sex", "f"), ("soap", "no"), ("age", "old")])
  expect sample.active[Code(1)].answers.map((question, answer) => "{question}={answer}")
    == ["age=old", "sex=f", "water=tap", "soap=no"]
}

test "there are at most 1,000 active interviews" {
  var sample = sample_of([quota("all", 2_000, [])])
  for code in 0..1_000 { sample.call(code, "old", "m") }
  expect sample.call(1_000, "old", "m") fails :busy
}

test "once a caller is admitted, only targets can change, and not to below what's taken" {
  var sample = sample_of([quota("draft", 1, [])])
  sample.revise(young_and_women(2, 2))
  sample.call(1, "young", "f")
  sample.call(2, "young", "m")
  expect sample.end(Code(1), :completed)

  expect sample.revise(young_and_women(1, 2)) fails :below_taken("young")
  expect sample.revise(young_and_women(2, 2)[..1]) fails :groups_changed
  expect sample.revise(young_and_women(2, 2) + [quota("all", 9, [])]) fails :groups_changed
  expect sample.revise([quota("young", 2, []), quota("women", 2, [])]) fails :groups_changed
  expect sample.free() == [0, 1]

  sample.revise(young_and_women(5, 1).reversed())
  expect sample.free() == [0, 3]
}

// Every way to write a group with the answers a and b to two questions. Nobody lists the answer c.
fn small_groups() -> List<Quota> {
  lists: List<List<Name>> = [["a"], ["b"], ["a", "b"], ["b", "a"]]
  var groups: List<Quota> = [quota("q", 9, [])]
  for ages in lists {
    groups.push(quota("q", 9, [("age", ages)]))
    groups.push(quota("q", 9, [("sex", ages)]))
    for sexes in lists {
      groups.push(quota("q", 9, [("age", ages), ("sex", sexes)]))
      groups.push(quota("q", 9, [("sex", sexes), ("age", ages)]))
    }
  }

  groups
}

fn members(group: Quota) -> List<Answers> {
  choices: List<Name> = ["a", "b", "c"]
  choices
    .flat_map(age => choices.map(sex => answers_of(age, sex)))
    .filter(answers => group.covers(answers))
}

test "a group can be rewritten exactly when it's still the same people" {
  for before in small_groups() {
    for after in small_groups() {
      var sample = sample_of([before])
      for code in 1..=2 { sample.admit(Code(code), "en", members(before)[0]) }
      expect sample.end(Code(1), :completed)
      if members(after) == members(before) {
        expect sample.revise([after]) succeeds
      } else {
        expect sample.revise([after]) fails :groups_changed
      }

      expect sample.free() == [7] and sample.tallies[0].completed == 1
    }
  }
}
