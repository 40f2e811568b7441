// What's offered, completed or silenced at any prompt. The tests in advice/ are for each kind of
// run.
import ./advice/shared { Small, answered, history_of, offered, offered_after }
import ./conversation { Answer }
import ./helpers { Payer, session }

// Earlier histories have a blank wherever she took a default.
test "what she gave for blank clients isn't offered to another, or to a new client" (
  clients: List<Payer?>,
  has_menu: Bool,
) {
  menu = if has_menu { "Menu=1;" } else { "" }
  var history = History.new()
  for at, client in clients.first_items(12) {
    name = client?.name else ""
    place = name.upper_ascii()  // An answer with the name in it could be made up for a new client.
    details = "Address=Old {place} Rd;Job=Issue {40 + at} of {place}"
    history.add(:finished(session("{menu}Client={name};{details}")))
  }

  now = "{menu}Client={each("", "Newcomer")}"
  expect offered(history, now, "Address") is none

  // A run is for everyone until a second client has answered.
  if Set.of(clients.first_items(12)).size > 1 { expect offered(history, now, "Job") is none }
}

test "a blank client still gets what clients share, and what follows from another answer" {
  past: List<Text> = [
    "Client=Acme;Currency=EUR", "Client=Bolt;Currency=EUR", "Client=;Currency=EUR",
  ]
  expect offered(history_of(past), "Client=", "Currency") == "EUR"
  names = ["Ann", "Bo", "Ann", "Bo"].map(name => "Company=;Name={name};Town={name}ville")
  expect offered(history_of(names), "Company=;Name=Bo", "Town") == "Boville"
}

test "a blank client doesn't go on with the last blank's series" {
  history = answered("Number", "Acme A-1, B-1,Acme A-2, B-2,Acme A-3")
  expect offered(history, "Client=", "Number") is none
}

test "only the question that asks for the client knows the clients" {
  history = history_of(["Customer=Bolt Ltd;Client ref=Oak", "Client="])
  expect advise(history, session("Client=Acme"), "Client").clients == ["acme", "bolt ltd"]
  expect advise(history, session("Client=Acme"), each("Client ref", "Address")).clients.is_empty()
}

test "typing picks among the earlier answers" {
  history = history_of(["Client=Acme", "Client=Abel", "Client=Bolt"])
  expect offered(history, "", "Client") is none
  expect offered(history, "", "Client", "A") == "Abel"
  expect offered(history, "", "Client", "Ac") == "Acme"
  expect offered(history, "", "Client", "Z") is none
}

test "an answer with a control character is never offered" {
  expect offered(history_of(["Note=ok\ryes"]), "", "Note", each("", "o")) is none
}

const months: List<Text> = ["Client=Acme;Number=1041", "Client=Bolt;Number=1042"]

test "the next number is offered, and no old one is completed" {
  history = history_of(months)
  expect offered(history, "Client=Acme", "Number", each("", "10")) == "1043"
  expect offered(history, "Client=Acme", "Number", each("1041", "9")) is none
  expect offered(history, "Client=Acme;Number=1043;Client=Bolt", "Number") == "1044"
}

test "a number that may have been used is neither offered nor skipped" {
  var history = history_of(months)
  history.add(:entered(Answer { question: each("Number", "Credit note"), text: "1043" }))
  expect advise(history, session("Client=Acme"), "Number")
    == Advice { why_nothing: "1043 would be next, but it's been entered before and may be in use" }

  history.add(:finished(session(each("Number=1043", "Number=1043;Number=1043"))))
  expect offered(history, "", "Number") == "1044"
}

test "a stray number that was never accepted changes nothing" {
  var history = history_of(months)
  history.add(:entered(Answer { question: "Number", text: "9000" }))
  expect offered(history, "", "Number") == "1043"
}

test "a sequence that has begun to jump doesn't bring back its old numbers" {
  numbers = "100,101,101,101,101,601,1101,101".split(',').map(text => "Invoice no={text}")
  expect offered(history_of(numbers), "", "Invoice no") is none
}

const number_questions: List<Text> = [
  "Invoice no",
  "Number",
  "Our reference",
  "Job #",
  "Customer order number",
]

table Misreading | question: Str {
  no_prompt_yet  | ""
  other_output   | "Loading"
  new_words      | "Once more"
  short_name     | "Invoice number for BP"
  run_together   | "Client: Fee: Invoice number"
}

// What she does in one session, when she's offered a number or not. With `misfile`, the wrapper
// takes the prompt for some other question.
type NumberGiven =
  | accept
  | skip_one
  | remind(u8)
  | abandon
  | mistype
  | type_words
  | misfile(Misreading)

test "whatever she does, she's never offered a number that she has entered" (
  ways: List<NumberGiven>,
) {
  question = each(number_questions)
  first = each(1, 100)
  var entered: List<Int> = [first, first + 1]
  var history = history_of(entered.map(number => "{question}={number}"))
  for way in ways {
    advice = advise(history, session(""), question)
    offer = advice.offer("").map(it => it.text.to_int() else panic("it's a number"))
    if offer is some(number) { expect not entered.has(number) }
    expect advice.completions.is_empty()

    highest = entered.max() else panic("it starts with two")
    number = match way {
      :accept | :abandon | :misfile(_) => offer else (highest + 1)
      :skip_one => highest + 2
      :remind(which) => entered[Int(which) % entered.size]
      :mistype => highest + 500
      :type_words => {
        history.add(:finished(session("{question}=to follow")))
        continue
      }
    }

    entered.push(number)
    answer = Answer {
      question: if way is :misfile(other) { other.question } else { question },
      text: "{number}",
    }

    history.add(:entered(answer))
    if way is not :abandon {
      history.add(:finished(Session { ..session(""), answers: [answer] }))
    }
  }
}

test "numbers that she types again leave the advice as it was" (reminders: List<u8>) {
  question = each(number_questions)
  first = each(1, 1041)
  numbers = List.filled_by(each(2, 3), at => "{question}={first + at}")
  expected = advise(history_of(numbers), session(""), question)
  expect expected.best?.text == "{first + numbers.size}"

  again = reminders.map(which => numbers[Int(which) % numbers.size])
  expect advise(history_of(numbers + again), session(""), question) == expected
}

test "reminders don't bring back a used number" {
  question = each("Number", "Our reference", "Customer order number")
  expect offered_after(question, "Acme 1,Penguin 2,Lune 3,Acme 1,Penguin 2") == "4"
  expect offered_after(question, "Acme 1041,Penguin 1042,Acme 1041,Penguin 1042,Acme 1041")
    == "1043"
}

test "a reminder for an invoice from before the wrapper doesn't drag the sequence back" {
  run = "Acme 1041,Penguin 1042,Lune 1043,Acme 1038{each("", ",Penguin 1031,Lune 1032,Acme 1035")}"
  expect advise(answered("Invoice number", run), session("Client=Acme"), "Invoice number").best
    == Suggestion { text: "1044", reason: "this number rises by one, and the last was 1043" }
}

test "a reminder between the first two numbers doesn't hide that they rise" {
  expect offered_after("Invoice number", "Acme 1041,Acme 1038,Acme 1042") == "1043"
}

test "one number that's too high is a slip" {
  run = "Acme 1041,Acme 1042,Acme 1043,Acme 1403,Acme 1044"
  expect offered_after("Invoice number", run) == "1045"

  // The same slip twice isn't a run of its own.
  expect offered_after("Invoice number", "{run},Acme 1404,Acme 1045") == "1046"
}

test "what the run has counted past is never offered, and typing it changes nothing" (
  numbers: List<Small>,
) {
  var history = History.new(), passed: Int? = none
  for at, number in numbers {
    before = advise(history, session(""), "Number")
    history.add(:finished(session("Number={number}")))
    after = advise(history, session(""), "Number")
    if passed is some(top) and number <= top { expect after == before }

    is_new = at > 0 and not numbers[..at - 1].any(it => it == number or it == number - 1)
    if is_new and numbers[at - 1] == number - 1 { passed = max(number, passed else number) }
    if passed is some(top) and after.best is some(best) {
      expect best.text.to_int() is some(next) and next > top
    }
  }
}

test "the trace of a run holds back its old numbers, at its own prompt and as copies" {
  invoice = "Client=Acme;Invoice number=1041;Work=Issue 41"
  reminder = "Overdue invoice number=1041;For=Issue 41"
  var history = history_of([invoice, invoice, invoice, reminder, reminder, reminder])
  (current, question) = each(
    ("Client=Acme", "Invoice number"),
    ("Client=Acme;Invoice number=1050", "Work"),
    ("", "Overdue invoice number"),
    ("Overdue invoice number=1041", "For"),
  )

  expect offered(history, current, question) is some("1041" | "Issue 41")

  var left = Traces {}
  left.add_run("Invoice number", "#")
  left.add_run("Work", "issue#")
  history.add(:forgotten(left))
  expect offered(history, current, question, each("", "1", "I")) is none
}

test "a forgotten address that would be next isn't given in the reason" {
  past: List<Text> = ["Address=1 High St", "Address=2 High St", "Address=3 High St"]
  var history = history_of(past[..2])
  history.add(:forgotten(history_of(past).uses_missing_from(history)))
  expect advise(history, session(""), "Address") == Advice {
    why_nothing: "a forgotten answer would be next, but it's been entered before and may be in use",
  }
}
