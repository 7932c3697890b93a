import time { Date }
import server/store
import ./codes { Code }
import ./quotas { Answers, quota }
import ./sample { sample_of }
import ./survey { Question }

// Some begin with another, and some have bytes that sort on either side of "?" and "=".
table Value | word: Name {
  short     | "a"
  plus      | "a+"
  long      | "ab"
  digit     | "1"
}

table Column | word: Str {
  water      | "water"
  soap       | "soap"
  who        | "BY"
  language   | "LANG"
}

data Entry { water: Value?, soap: Value, who: Value, language: Value }

fn Entry.cell(self, column: Column) -> Value? {
  match column {
    :water => @water
    :soap => @soap
    :who => @who
    :language => @language
  }
}

fn Entry.record(self) -> Record {
  var answers: Answers = Map.of_pairs([("soap", @soap.word)])
  if @water is some(water) { answers["water"] = water.word }
  var sample = sample_of([quota("all", 1, [])])
  sample.admit(Code(0), @language.word, answers)
  Record.new(sample.active[Code(0)], @who.word, Date { year: 2027, month: 1, day: 7 })
}

fn query_of(terms: Map<Column, Value?>, register: Register) -> Query {
  answers = Value.all.map(value => value.word)
  questions: List<Question> = [
    Question { name: "water", answers, prompts: Map() },
    Question { name: "soap", answers, prompts: Map() },
  ]
  parts = terms.map((column, wanted) => {
    if wanted is some(value) { "{column.word}={value.word}" } else { "{column.word}" }
  })

  survey = Survey { languages: answers, questions, quotas: [] }
  interviewers = answers.map(answer => "{answer}")
  Query.parse(Vocabulary { survey, interviewers, register }, parts.join(" ")) else panic("refused")
}

test "listing and counting agree with a plain list" (
  entries: Map<u8, Entry>,
  terms: Map<Column, Value?>,
) {
  var register: Register = store.Table()
  for number, entry in entries { register.insert(Int(number), entry.record()) }

  var numbers = List<Int>(), labels = List<Text>()
  for number, entry in entries {
    var label = "", is_match = true
    for column, wanted in terms {
      if wanted is none {
        shown: Text = if entry.cell(column) is some(value) { "{value.word}" } else { "?" }
        label += " {column.word}={shown}"
      } else if wanted != entry.cell(column) {
        is_match = false
      }
    }

    if is_match { numbers.push(Int(number)) }
    if is_match { labels.push(label) }
  }

  query = query_of(terms, register)
  expect query.find(register) == numbers.sorted()
  if terms.all((_, wanted) => wanted is not none) {
    expect query.count(register) == ["{labels.size}"]
  } else {
    expect query.count(register) == Set.of(labels)
      .keys()
      .sorted_by(label => copy label.bytes)
      .map(label => "{labels.count(other => other == label)}{label}")
  }
}
