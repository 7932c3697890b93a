// The records of completed interviews, and how a coordinator lists, counts and filters them.
import tasks
import server/scenarios { power_loss, start, wait, write_bytes, write_file }
import ../scene {
  admit, ask_as_coordinator, complete, coordinator_token, dial, example_survey, expect_list,
  gulu_woman, interviewer_token, joes_token, quota_line, receive, record_1, record_2, record_4,
  restart_with, send, set_clock, sign_in, sign_in_coordinator, start_interview, survey_with_water,
  with_five_interviews, with_gulu_interview, with_server, with_survey,
}

with scenarios

// ## Records

test "only a completion leaves a record, and it outlasts a power failure" {
  with_five_interviews(() => {
    expect_list("SAMPLE", [record_1, record_2, record_4])
    _ = admit("6", gulu_woman)
    expect send("6", "QUIT") == "OK\nBYE withdrawn [closed]"
    wait(31m)
    expect quota_line("gulu") == "target=150 completed=2 active=0 free=148"
    power_loss()
    start([])
    expect_list("SAMPLE", [record_1, record_2, record_4])
  })
}

test "a record has the UTC date of its DONE, and its interviewer's name as one word" {
  with_server(() => {
    start(["INTERVIEWERS=Ivy de Akello:{interviewer_token}"])
    set_clock("2027-03-01T23:58:00Z")
    _ = start_interview()
    (delay, day) = each((1m, "2027-03-01"), (2m, "2027-03-02"))
    wait(delay)
    expect send("ivy", "DONE") == "OK\nENDED completed"
    expect_list("SAMPLE", ["1 counted {day} Ivy_de_Akello en age=young sex=f"])
  })
}

test "a record keeps a question, an answer and a language that have left the survey" {
  with_survey(survey_with_water(), () => {
    _ = admit("1", "lg 18-29 female gulu rural well")
    sign_in("ivy", "lg")
    complete("ivy", 1)
    record = "1 counted 2027-03-01 ivy lg age=18-29 sex=female district=gulu area=rural water=well"

    restart_with(survey_with_water().replace("well", "spring"))
    expect_list("COUNT water", ["1 water=well"])
    expect ask_as_coordinator("COUNT water=well") == "ERR bad-answer"

    restart_with(example_survey().replace(`["en", "lg"]`, `["en"]`))
    expect send("cora", "COORDINATOR {coordinator_token}\nSAMPLE LANG=lg\nCOUNT water")
      == "HELLO en\nOK\nOK 1\n{record}\nERR bad-answer"
  })
}

// The last build without records wrote these files on the example survey. It admitted three callers
// like `gulu_woman`, and completed the first two.
const old_files = embed "../../test/before-records/"
const third_callers_code = "885591962371"

test "completions from before there were records stay counted, and later ones get records" {
  files = old_files.map(((name, bytes)) => ("data/{name}", copy bytes))
  with_survey(example_survey(), files.map(file => (file.0[..], file.1[..])), () => {
    expect ask_as_coordinator("SAMPLE\nSTRIKE 1 duplicate") == "OK 0\nERR no-record"
    expect quota_line("gulu") == "target=150 completed=2 active=1 free=147"

    expect dial("3", "RESUME {third_callers_code}") == "HELD {third_callers_code}\nWAITING"
    sign_in("ivy", "en,lg")
    complete("ivy", 3)
    expect_list("SAMPLE", [
      "3 counted 2027-03-01 ivy en age=18-29 sex=female district=gulu area=rural",
    ])
    expect quota_line("gulu") == "target=150 completed=3 active=0 free=147"

    expect ask_as_coordinator("STRIKE 3 duplicate") == "OK"
    start([])
    expect quota_line("gulu") == "target=150 completed=2 active=0 free=148"
  })
}

// ## Listing and counting

test "a coordinator lists the records that match every filter" {
  with_five_interviews(() => {
    expect_list("SAMPLE BY=joe LANG=en", [record_4])
    expect_list("SAMPLE DAY=2027-01-07 district=gulu", [record_1, record_4])
    expect_list("SAMPLE DAY=2027-01-06", [])
    for filter in ["DAY=soon", "BY=Joe", "BY=", "BY=joe=x", "LANG=?"] {
      expect ask_as_coordinator("SAMPLE {filter}") == "ERR bad-answer"
    }
  })
}

test "a coordinator counts the records, split by the fields in the order asked" {
  with_five_interviews(() => {
    expect_list("COUNT area sex", ["1 area=rural sex=female", "2 area=urban sex=male"])
    expect_list("COUNT district=gulu BY", ["1 BY=ivy", "1 BY=joe"])
    expect_list("COUNT LANG DAY", ["2 LANG=en DAY=2027-01-07", "1 LANG=lg DAY=2027-01-07"])
    expect_list("COUNT", ["3"])
    expect_list("COUNT district=mbale", ["0"])
    expect_list("COUNT sex district=mbale", [])
  })
}

test "two interviewers whose names differ only by a space are counted as one" {
  with_survey(example_survey(), () => {
    start(["INTERVIEWERS=ann lee:{interviewer_token},ann_lee:{joes_token}"])
    for i, token in [interviewer_token, joes_token] {
      _ = admit("caller-{i}", gulu_woman)
      sign_in("ann-{i}", "en", token)
      complete("ann-{i}", 1 + i)
    }

    expect_list("COUNT BY", ["2 BY=ann_lee"])
  })
}

test "a coordinator who stops reading holds nobody up, and later gets the moment that they asked" {
  set_time_limit(120s)
  with_survey(example_survey().replace(`"target": `, `"target": 1`), () => {
    name = "i".repeat(255)  // So that the list doesn't fit in the connection's buffer.
    start(["INTERVIEWERS={name}:{interviewer_token}"])
    sign_in("ivy", "en")
    _ = tasks.map_index(501, i => admit("caller-{i}", gulu_woman))
    for number in 1..=500 { complete("ivy", number) }

    sign_in_coordinator("cora")
    early = write_bytes("cora", "SAMPLE\n", 0s).bytes()
    wait(5s)
    complete("ivy", 501)
    expect ask_as_coordinator("STRIKE 500 duplicate\nCOUNT") == "OK\nOK 1\n500"

    late = receive("cora")
    expect late.size > 100_000
    facts = "2027-03-01 {name} en age=18-29 sex=female district=gulu area=rural"
    expect "{early.utf8_lossy()}{late}"
      == "OK 500\n{List.filled_by(500, i => "{i + 1} counted {facts}").join("\n")}"
  })
}

// ## Filters

test "an unknown or repeated field, or an unknown answer, is refused" {
  with_five_interviews(() => {
    for verb in ["SAMPLE", "COUNT"] {
      for fields in [
        "tribe",
        "tribe=x",
        "by=ivy",
        "=male",
        "sex sex=male",
        "sex=male sex=male",
        "BY BY",
        "DAY=a DAY=b",
        "DAY=2027-01-07 DAY=2027-01-08",
        "sex=other",
        "sex=",
        "sex=?",
        "sex=rural",
      ] {
        expect ask_as_coordinator("{verb} {fields}") == "ERR bad-answer"
      }
    }

    expect ask_as_coordinator("SAMPLE sex\nSAMPLE BY") == "ERR bad-answer\nERR bad-answer"
  })
}

test "only NEEDED takes a pair twice, and it takes no field but a question" {
  with_gulu_interview(_ => {
    expect_list("NEEDED district=gulu sex=female sex=female age=18-29", [
      "149 age=18-29 sex=female district=gulu area=rural",
      "149 age=18-29 sex=female district=gulu area=urban",
    ])
    expect ask_as_coordinator("NEEDED LANG=en") == "ERR bad-answer"
    expect ask_as_coordinator("COUNT sex=female sex=female") == "ERR bad-answer"
    expect send("ivy", "CORRECT sex=female sex=female") == "ERR bad-answer"
  })
}

test "a mistyped day, language or interviewer is refused, and a good one may match nothing" {
  with_gulu_interview(_ => {
    expect send("ivy", "DONE") == "OK\nENDED completed"
    for filter in [
      "DAY=2027-1-8", "DAY=today", "DAY=2027-02-29", "DAY=", "LANG=EN", "LANG=?", "BY=Ivy", "BY=",
    ] {
      expect ask_as_coordinator("SAMPLE {filter}\nCOUNT {filter}")
        == "ERR bad-answer\nERR bad-answer"
    }

    for filter in ["DAY=2028-02-29", "LANG=lg", "BY=joe"] {
      expect ask_as_coordinator("SAMPLE {filter}\nCOUNT {filter}") == "OK 0\nOK 1\n0"
    }

    expect_list("COUNT DAY=2027-01-08 LANG=en BY=ivy", ["1"])
  })
}

test "a language or an interviewer that has left can be asked for if any record has it" {
  with_gulu_interview(_ => {
    expect send("ivy", "DONE") == "OK\nENDED completed"
    expect ask_as_coordinator("STRIKE 1 duplicate") == "OK"
    write_file("survey.json", example_survey().replace(`["en", "lg"]`, `["lg"]`))
    start(["INTERVIEWERS=ann lee:{interviewer_token}"])

    expect send("cora", "COORDINATOR {coordinator_token}") == "HELLO lg\nOK"
    expect send("cora", "SAMPLE BY=ivy LANG=en").lines() == [
      "OK 1",
      "1 struck:duplicate 2027-01-08 ivy en age=18-29 sex=female district=gulu area=rural",
    ]
    expect send("cora", "COUNT BY=ivy\nCOUNT BY=ann_lee") == "OK 1\n0\nOK 1\n0"
    expect send("cora", "COUNT BY=joe") == "ERR bad-answer"
  })
}

// The word, and every word that's one character more, fewer or different, or is in capitals.
fn typos_of(word: Str) -> List<Text> {
  var typos: List<Text> = [word, word.upper_ascii(), ""]
  for at in 0..=word.size {
    for slip in ["", "0", "3", "-", "+", "g", "J", "="] {
      typos.push("{word[..at]}{slip}{word[at..]}")
      if at < word.size { typos.push("{word[..at]}{slip}{word[at + 1..]}") }
    }
  }

  Set.of(typos).keys()
}

fn is_real_date(text: Str) -> Bool {
  parts = text.split('-').list()
  if parts.map(part => part.size) != [4, 2, 2] { return false }
  [year, month, day] = parts.filter_map(part => part.parse_digits(10)) else return false
  february = if year % 4 == 0 and (year % 100 != 0 or year % 400 == 0) { 29 } else { 28 }
  lengths = [31, february, 31, 30, 31, 30, 31, 31, 30, 31, 30, 31]
  1 <= month <= 12 and 1 <= day <= lengths[month - 1]
}

test "a filter is answered exactly if its value is one that its field can have" {
  with_five_interviews(() => {
    // Only records have "lg" and "joe" now, and only today's settings have "eg" and "Jo e".
    expect ask_as_coordinator("STRIKE 2 duplicate") == "OK"
    write_file(
      "survey.json",
      example_survey().replace(`["en", "lg"]`, `["en", "eg"]`).replace(`"lg":`, `"eg":`),
    )
    start(["INTERVIEWERS=ivy:{interviewer_token},Jo e:{joes_token}"])
    expect send("cora", "COORDINATOR {coordinator_token}") == "HELLO en,eg\nOK"

    (field, values) = each(
      ("DAY", "2027-01-07 2028-02-29"),
      ("LANG", "en eg lg"),
      ("BY", "ivy Jo_e joe"),
      ("area", "rural urban"),
    )
    verb = each("SAMPLE", "COUNT", "COUNT sex", "SAMPLE district=mbale")
    for typo in values.words().list().flat_map(value => typos_of(value)) + ["cora"] {
      is_good = if field == "DAY" { is_real_date(typo) } else { values.words().has(typo) }
      reply = send("cora", "{verb} {field}={typo}")
      if is_good { expect reply.starts_with("OK ") } else { expect reply == "ERR bad-answer" }
    }
  })
}
