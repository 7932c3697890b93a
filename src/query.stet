// What a coordinator can ask of the register: which records match, and how many of each kind.
import time { Date }
import ./pairs { parse_pair }
import ./records { Record, Register }
import ./survey { Survey }
import ./words { Name }

// What a filter can name: today's survey and interviewers, and what the records have.
pub data Vocabulary { survey: read Survey, interviewers: [Text], register: read Register }

type Field = question(Name) | interviewer | language | day

fn Field.parse(survey: Survey, word: Str) -> Field? {
  match word {
    "BY" => :interviewer
    "LANG" => :language
    "DAY" => :day
    else => :question((try survey.question(word)).name)
  }
}

fn Field.word(self) -> Str {
  match self {
    :question(name) => name
    :interviewer => "BY"
    :language => "LANG"
    :day => "DAY"
  }
}

// Returns none for a question that this record's caller wasn't asked.
fn Field.value_in(self, record: Record) -> Text? {
  match self {
    :question(name) => "{try record.answers.get(name)}"
    :interviewer => record.interviewer
    :language => record.language
    :day => "{record.day}"
  }
}

fn Field.is_on_a_record(self, value: Str, register: Register) -> Bool {
  register.all().any(row => row.read(record => @value_in(record) == value))
}

data Filter { field: Field, value: Text }

// Reads a `field=value` whose value the field can have. Any other value is taken for a mistake,
// which mustn't pass for a filter that matches nothing.
fn Filter.parse(known: Vocabulary, field: Field, word: Str) -> Filter? {
  value = try word.cut('=').1
  is_known = match field {
    :question(_) => parse_pair(known.survey, word) is not none
    :interviewer => known.interviewers.has(value) or field.is_on_a_record(value, known.register)
    :language =>
      known.survey.language(value) is not none or field.is_on_a_record(value, known.register)
    :day => Date.parse(value) is not none
  }

  if is_known { Filter { field, value } } else { none }
}

pub type Query { filters: List<Filter> = [], split_by: List<Field> = [] }

// Reads fields and filters, such as "area sex=female". Returns none if one is unknown or repeated.
pub fn Query.parse(known: Vocabulary, text: Str) -> Query? {
  var query = Query {}, seen = List<Field>()
  for word in text.words() {
    (name, wanted) = word.cut('=')
    field = try Field.parse(known.survey, name)
    if seen.has(field) { return none }
    seen.push(field)

    if wanted is none {
      query.split_by.push(field)
    } else {
      query.filters.push(try Filter.parse(known, field, word))
    }
  }

  query
}

pub fn Query.parse_filters(known: Vocabulary, text: Str) -> Query? {
  query = try Query.parse(known, text)
  if query.split_by.is_empty() { query } else { none }
}

fn Query.matches(self, record: Record) -> Bool {
  @filters.all(filter => filter.field.value_in(record) == filter.value)
}

// The numbers of the matching records, lowest first.
pub fn Query.find(self, register: Register) -> List<Int> {
  var numbers = List<Int>()
  for row in register.all() {
    if row.read(record => @matches(record)) { numbers.push(row.key()) }
  }

  numbers
}

// The lines of a `COUNT`, such as "57 sex=female area=urban".
pub fn Query.count(self, register: Register) -> List<Text> {
  var counts = Map<Text, Int>()
  if @split_by.is_empty() { counts[""] = 0 }  // A total is shown even if it's 0.
  for row in register.all() {
    row.read(record => {
      if record.is_counted() and @matches(record) { counts.increment(@label(record)) }
    })
  }

  // There may be a label for each record, so they're moved and not copied.
  var counted = counts.into_list(), lines = List<Text>()
  counted.sort()
  for (label, count) in take counted { lines.push("{count}{label}") }
  lines
}

// What follows the number on the line that counts this record.
fn Query.label(self, record: Record) -> Text {
  @split_by.map(field => " {field.word()}={field.value_in(record) else "?"}").join("")
}
