import ./helpers { session }

fn next_in(past: [Text], current: Str, question: Str) -> Text? {
  sessions = past.map(text => session(text))
  now = session(current)
  found = examples.gather(sessions, now, question)
  (try (try learn(found)).step(found.now)).next()
}

// Each of `answers` is from a session of its own.
fn next(question: Str, answers: Str) -> Text? {
  next_in(answers.split(',').map(text => "{question}={text}"), "", question)
}

expect next("Number", "1041") is none
expect next("Number", "1041,1042") == "1043"
expect next("Nummer", "INV-0098,INV-0099") == "INV-0100"
expect next("Number", "1,2") == "3"
expect next("Number", "1041,,1042") == "1043"
expect next("Number", "9223372036854775806,9223372036854775807") is none
expect next("Number", "2026-040,2026-041,2027-001") == "2027-002"

test "a reminder for an old invoice doesn't disturb the sequence" {
  expect next("Number", "1041,1042,1041") == "1043"
  expect next("Invoice number", "1041,1042,1041,1041,1042,1041,1042") == "1043"
}

test "a typo isn't followed for ever, and a gap that's filled isn't repeated" {
  expect next("Number", "1041,1042,1043,10440,1045,1046") == "1047"
  expect next("Number", "1040,1041,1042,1044,1043") == "1045"
}

test "choices, fees, client codes and dates aren't sequences" {
  expect next("Menu", each("1,2", "1,2,1,3", "1,2,3,1,1")) is none
  expect next("Fee", each("100,101,100,100,100", "100,101,250,90,400")) is none
  expect next("Client ID", "C01,C02,C03,C01") is none
  expect next("Issued", "2027-01-05,2027-01-06,2027-01-07") is none
}

test "where no number is asked for, only a series that has risen is counted on, or its new year" {
  expect next("Work", "Part 1,Part 2,Part 3,4 maps") == "Part 4"
  expect next("Work", "Part 1,Part 2,Part 3,4 maps,5 maps") == "6 maps"
  expect next("Nummer", "2026-098,2026-099,2027-001,2026-090") == "2027-002"
}

test "a new series takes two in a row, with no new number from the run between them" {
  expect next("Number", "A-1,A-2,B-7") == "A-3"
  expect next("Number", "A-1,A-2,B-7,A-3,B-8") == "A-4"
  expect next("Number", "A-1,A-2,B-7,{each("", "A-1,", "C-1,")}B-8") == "B-9"
}

test "a number that's copied from another answer isn't a sequence of its own" {
  expect next_in(["Number=1041;Ref=R1041", "Number=1042;Ref=R1042"], "Number=1043", "Ref") is none
}

test "a number that only begins with another answer is one" {
  past: List<Text> = ["Year=2027;Number=2027-001", "Year=2027;Number=2027-002"]
  expect next_in(past, "Year=2027", "Number") == "2027-003"
}

test "all clients share a sequence, unless each has been given their own" {
  expect next_in(["Client=A;No=101", "Client=B;No=102"], "Client={each("A", "C")}", "No") == "103"
  own: List<Text> = ["Client=A;No=A-01", "Client=B;No=B-01", "Client=A;No=A-02"]
  expect next_in(own, "Client=B", "No") == "B-02"
  expect next_in(own, "Client=C", "No") is none
}

test "neither reading of a number that's copied is a sequence" {
  past: List<Text> = ["Number=041/27;Ref=R041/27", "Number=042/27;Ref=R042/27"]
  expect next_in(past, "Number=043/27", "Ref") is none
  expect next_in(["Job=100;No=100-27", "Job=101;No=101-27"], "Job=102", "No") is none
}

test "a number with two figures is counted past in the one that rose, and not in the other" {
  (first, second, count) = each(
    ("041/27", "042/27", 42),
    ("100-27", "101-27", 101),
    ("100-26", "100-27", 27),
    ("041/26", "041/27", 27),
  )

  (sessions, now) = ([session("No={first};No={second}")], session(""))
  answers = entries(examples.gather(sessions, now, "No"), none)
  passed = answers[1].readings().filter(number => follow("No", answers).has_counted_past(number))
  expect passed.map(number => number.serial.count) == [count]
}
