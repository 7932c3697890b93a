import ./quotas { quota }
import ./sample { holders }

type Number = Int where 1 <= it <= 4
type Target = Int where 1 <= it <= 4

type Step =
  | call(is_young: Bool, is_woman: Bool, end: OutcomeWithName?)
  | correct(number: Number, is_young: Bool?, is_woman: Bool?)
  | finish(Number, OutcomeWithName)
  | strike(Number)
  | restore(Number)
  | retarget(Target)

type Status = active | counted | struck | gone

data Person { groups: [Bool; 3], status: Status }

// Everybody, the young and women, in the order of a Person's `groups`.
fn three_quotas(target: Target) -> List<Quota> {
  [
    quota("all", 5, []),
    quota("young", target, [("young", ["yes"])]),
    quota("women", 2, [("woman", ["yes"])]),
  ]
}

fn yes_or_no(is_yes: Bool) -> Name {
  if is_yes { "yes" } else { "no" }
}

fn answers_of(is_young: Bool, is_woman: Bool) -> Answers {
  Map.of_pairs([("young", yes_or_no(is_young)), ("woman", yes_or_no(is_woman))])
}

// A plain list of everyone who was admitted, in the order of their numbers.
data Model { people: List<Person>, targets: [Int; 3] }

fn Model.count(self, group: Int, status: Status) -> Int {
  @people.count(person => person.groups[group] and person.status == status)
}

fn Model.taken(self, group: Int) -> Int { @count(group, :active) + @count(group, :counted) }

fn Model.fits(self, person: Person) -> Bool {
  [0, 1, 2].all(group => not person.groups[group] or @taken(group) < @targets[group])
}

fn Model.status(self, number: Int) -> Status { @people.get(number - 1)?.status else :gone }

fn finish(edit state: State, edit model: Model, number: Int, outcome: OutcomeWithName) {
  is_active = model.status(number) is :active
  expect state.end(Code(number), outcome, Date { year: 2027, month: 1, day: 7 }) == is_active
  if is_active {
    model.people[number - 1].status = if outcome is :completed_by(_) { :counted } else { :gone }
  }
}

fn correct_person(edit state: State, edit model: Model, number: Int, young: Bool?, woman: Bool?) {
  var corrections: Answers = Map()
  if woman is some(is_woman) { corrections["woman"] = yes_or_no(is_woman) }
  if young is some(is_young) { corrections["young"] = yes_or_no(is_young) }
  if model.status(number) is not :active {
    expect not state.sample.correct(Code(number), corrections)
    return
  }

  // It's accepted if they could have left, and called again with the right answers.
  [_, was_young, was_woman] = model.people[number - 1].groups
  person = Person { groups: [true, young else was_young, woman else was_woman], status: :active }
  model.people[number - 1].status = :gone
  if model.fits(person) {
    expect state.sample.correct(Code(number), corrections)
    model.people[number - 1] = person
  } else {
    expect state.sample.correct(Code(number), corrections) fails :full
    model.people[number - 1].status = :active
  }
}

fn take_step(edit state: State, edit model: Model, step: Step) {
  match step {
    :call(is_young, is_woman, ending) => {
      person = Person { groups: [true, is_young, is_woman], status: :active }
      answers = answers_of(is_young, is_woman)
      expect state.sample.needs(answers) == model.fits(person)
      if not model.fits(person) { return }
      model.people.push(person)
      state.sample.admit(Code(model.people.size), "en", answers)
      if ending is some(outcome) { finish(edit state, edit model, model.people.size, outcome) }
    }
    :correct(number, young, woman) => correct_person(edit state, edit model, number, young, woman)
    :finish(number, outcome) => finish(edit state, edit model, number, outcome)
    :strike(number) => if state.register.has(number) {
      state.strike(number, "duplicate")
      model.people[number - 1].status = :struck
    }
    :restore(number) => if state.register.has(number) {
      if model.status(number) is :struck and not model.fits(model.people[number - 1]) {
        expect state.restore(number) fails :full
      } else {
        state.restore(number)
        model.people[number - 1].status = :counted
      }
    }
    :retarget(target) => if target >= model.taken(1) {
      state.sample.revise(three_quotas(target))
      model.targets[1] = target
    }
  }
}

test "the quotas and the register agree with a plain list of callers" (steps: List<Step>) {
  // A young man's interview was completed before there were records.
  var state = State {}
  state.sample.revise(three_quotas(3))
  state.sample.admit(Code(1), "en", answers_of(true, false))
  expect state.sample.end(Code(1), :completed)
  var model = Model {
    people: [Person { groups: [true, true, false], status: :counted }],
    targets: [5, 3, 2],
  }

  for step in steps {
    take_step(edit state, edit model, step)
    for group, tally in state.sample.tallies {
      expect tally.completed == model.count(group, :counted)
      expect holders(state.sample.active, tally.quota) == model.count(group, :active)
    }

    var expected = List<(Int, Bool)>()
    for number in 2..=model.people.size {
      status = model.status(number)
      if status is :counted | :struck { expected.push((number, status is :counted)) }
    }

    expect state.register.all().map(row => (row.key(), row.value().is_counted())) == expected
    for row in state.register.all() {
      [_, is_young, is_woman] = model.people[row.key() - 1].groups
      expect row.value().answers == answers_of(is_young, is_woman)
    }
  }
}
