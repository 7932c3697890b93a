// Reads the `question=answer` pairs in a request. A pair means the same in every command, and they
// differ only in what they take with it:
//
//                   no pairs   the same pair twice   other words
//   CORRECT         refused    refused               refused
//   NEEDED          taken      taken                 refused
//   SAMPLE, COUNT   taken      refused               see query.stet
import ./quotas { Answers }
import ./survey { Survey }
import ./words { Name }

// Returns none unless the question and its answer are both in today's survey.
pub fn parse_pair(survey: Survey, word: Str) -> (Name, Name)? {
  (name, answer) = word.cut('=')
  question = try survey.question(name)
  (question.name, try question.answer(try answer))
}

pub fn parse_corrections(survey: Survey, text: Str) -> Answers? {
  words = text.words().list()
  if words.is_empty() { none } else { parse_answers(survey, words) }
}

pub fn parse_needed_filter(survey: Survey, text: Str) -> Answers? {
  var words = text.words().list().sorted()
  words.dedup()
  parse_answers(survey, words)
}

// Returns none unless each word is a pair, and no question comes twice.
fn parse_answers(survey: Survey, words: [Str]) -> Answers? {
  var answers: Answers = Map()
  for word in words {
    (question, answer) = try parse_pair(survey, word)
    if answers.has(question) { return none }
    answers[question] = answer
  }

  answers
}
