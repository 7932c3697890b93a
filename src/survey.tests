import ./quotas { quota }
import ./scene { survey_file }

fn problem_in(survey: Survey) -> Text {
  survey.check() catch e { return e.problem }
  ""
}

fn problem_after(part: Str, replacement: Str) -> Text {
  problem_in(json.decode<Survey>(survey_file.replace(part, replacement)))
}

test "a mistake in a survey is named" {
  expect problem_in(json.decode<Survey>(survey_file)) == ""
  expect problem_after(`["en", "lg"]`, "[]") == "there are no languages"
  expect problem_after(`"lg"]`, `"lg", "sw"]`) == "age has no prompt in sw"
  expect problem_after(`"women"`, `"young"`) == "the quotas have young twice"
  expect problem_after(`"name": "sex"`, `"name": "age"`) == "the questions have age twice"
  expect problem_after(`"m"]`, `"f"]`) == "the answers to sex have f twice"
  expect problem_after(`{"sex":`, `{"gender":`) == "women has the unknown question gender"
  expect problem_after(`["f"]`, `["w"]`) == "women has the unknown answer sex=w"
  expect problem_after(`["f"]`, "[]") == "there are no answers to sex in women"
}

test "a name or a prompt can't break a line of the protocol" {
  for (part, replacement) in [(`"old"`, `"o,ld"`), (`"old"`, `"o ld"`), ("Age?", `Age?\nBYE`)] {
    expect json.decode<Survey>(survey_file.replace(part, replacement)) fails json.Error { .. }
  }
}

test "the longest life is max_minutes, or else four times hold_minutes" {
  for (times, life) in [
    ("", 2h),
    (`"hold_minutes": 1,`, 4m),
    (`"hold_minutes": 43200,`, 172_800m),
    (`"max_minutes": 30,`, 30m),
    (`"hold_minutes": 10, "max_minutes": 45,`, 45m),
  ] {
    survey = json.decode<Survey>(scene.example_survey(times))
    expect problem_in(survey) == "" and survey.longest_life() == life
  }

  expect problem_after(`"hold_minutes": 10`, `"max_minutes": 29`)
    == "max_minutes must be from hold_minutes (30) to 172800"
}

test "a survey has at most 20,000 combinations of answers" {
  var survey = json.decode<Survey>(survey_file)
  for i in 0..9_997 { survey.questions[0].answers.push("age-{i}") }
  expect problem_in(survey) == ""

  survey.questions[0].answers.push("one-more")
  expect problem_in(survey) == "there are over 20000 combinations of answers"
}

test "a survey has at most 20 questions and 1,000 quotas" {
  var survey = json.decode<Survey>(survey_file)
  question = Question { ..survey.questions[0], answers: ["yes"] }
  for i in 2..20 {
    survey.questions.push(Question { ..question, name: "question-{i}" })
  }

  for i in 3..1_000 {
    survey.quotas.push(quota("quota-{i}", 0, [("age", ["child"])]))
  }

  expect problem_in(survey) == ""

  survey.quotas.push(quota("one-more", 0, [("age", ["child"])]))
  expect problem_in(survey) == "there are over 1000 quotas"
  survey.questions.push(Question { ..question, name: "one-more" })
  expect problem_in(survey) == "there are over 20 questions"
}

test "the groups list at most 200,000 answers, which test/load.py shows that the server can carry" {
  var survey = json.decode<Survey>(survey_file)
  for i in 3..200 { survey.questions[0].answers.push("age-{i}") }
  ages = survey.questions[0].answers
  survey.quotas = List.filled_by(1_000, i => quota("quota-{i}", 1, [("age", ages)]))
  expect problem_in(survey) == ""

  survey.quotas[each(0, 999)].group.edit_value(listed => { listed["sex"] = ["f"] })
  expect problem_in(survey) == "the groups list over 200000 answers in all"
}
