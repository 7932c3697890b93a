// The survey file: its languages, screening questions and quotas.
import json { Json }
import settings
import server/config
import ./quotas { Quota }
import ./words { Name, Speech }

const max_questions = 20
const max_quotas = 1_000
const max_combinations = 20_000
const max_group_answers = 200_000  // Each saved change writes them all.
const max_life_minutes = 172_800

pub data Question { name: Name, answers: List<Name>, prompts: Map<Name, Speech> }
pub type Minutes = Int where 1 <= it <= 30 * 24 * 60

pub data Survey {
  languages: List<Name>,
  questions: List<Question>,
  quotas: List<Quota>,
  hold_minutes: Minutes = 30,  // How long an interview lasts without activity.
  max_minutes: Int? = none,    // Its longest life, unless an interviewer is on it.
}

pub Survey is Json { null_is_none = false }

data Mistake { problem: Text }

pub fn load(file: Path) -> Survey {
  survey = settings.json_file<Survey>(file)
  survey.check() catch e {
    fail config.exit_error(2, "the survey can't be used: {e.problem}")
  }

  survey
}

pub fn Survey.longest_life(self) -> Duration { 1m * (@max_minutes else (4 * @hold_minutes)) }

pub fn Survey.language(self, name: Str) -> Name? {
  @languages.first_where(language => language == name)
}

pub fn Survey.question(self, name: Str) -> read Question? {
  @questions.first_where(question => question.name == name)
}

pub fn Question.answer(self, name: Str) -> Name? { @answers.first_where(answer => answer == name) }

fn Survey.check(self) {
  check_names("languages", @languages)
  check_names("questions", @questions.map(question => question.name))
  check_names("quotas", @quotas.map(quota => quota.name))
  if @questions.size > max_questions { reject("there are over {max_questions} questions") }
  if @quotas.size > max_quotas { reject("there are over {max_quotas} quotas") }
  if @max_minutes is some(minutes) and not (@hold_minutes <= minutes <= max_life_minutes) {
    reject("max_minutes must be from hold_minutes ({@hold_minutes}) to {max_life_minutes}")
  }

  var combinations = 1
  for question in @questions {
    @check_question(question)
    combinations *= question.answers.size
    if combinations > max_combinations {
      reject("there are over {max_combinations} combinations of answers")
    }
  }

  if @quotas.sum(quota => quota.listed_answer_count()) > max_group_answers {
    reject("the groups list over {max_group_answers} answers in all")
  }

  for quota in @quotas { @check_group(quota) }
}

fn Survey.check_question(self, question: Question) {
  check_names("answers to {question.name}", question.answers)
  for language in @languages {
    if not question.prompts.has(language) { reject("{question.name} has no prompt in {language}") }
  }
}

// A misspelled group would cover nobody, and so would limit nothing.
fn Survey.check_group(self, quota: Quota) {
  for name, answers in quota.group {
    question = @question(name) else return reject("{quota.name} has the unknown question {name}")
    check_names("answers to {name} in {quota.name}", answers)
    for answer in answers {
      if not question.answers.has(answer) {
        reject("{quota.name} has the unknown answer {name}={answer}")
      }
    }
  }
}

fn check_names(what: Str, names: [Name]) {
  if names.is_empty() { reject("there are no {what}") }
  var seen = Set<Name>()
  for name in names {
    if not seen.add(name) { reject("the {what} have {name} twice") }
  }
}

fn reject(problem: Str) { fail Mistake { problem } }
