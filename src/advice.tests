// What's offered, completed or silenced at any prompt. The tests in advice/ are for each kind of
// run.
import ./advice/shared {
  Small, acme_after, after_three, answered, bill, history_of, numbers_after, offered, offered_after,
}
import ./conversation { Answer }
import ./helpers { Payer, session }

const months: List<Text> = ["Client=Acme;Number=1041", "Client=Bolt;Number=1042"]

test "the next number is offered, and no old one is completed" {
  history = history_of(months)
  expect offered(history, "Client=Acme", "Number", each("", "10")) == "1043"
  expect offered(history, "Client=Acme", "Number", each("1041", "9")) is none
  expect offered(history, "Client=Acme;Number=1043;Client=Bolt", "Number") == "1044"
}

test "a number that may have been used is neither offered nor skipped" {
  var history = history_of(months)
  history.add(:entered(Answer { question: each("Number", "Credit note"), text: "1043" }))
  expect advise(history, session("Client=Acme"), "Number")
    == Advice { why_nothing: "1043 would be next, but it's been entered before and may be in use" }

  history.add(:finished(session(each("Number=1043", "Number=1043;Number=1043"))))
  expect offered(history, "", "Number") == "1044"
}

test "a sequence that has begun to jump doesn't bring back its old numbers" {
  numbers = "100,101,101,101,101,601,1101,101".split(',').map(text => "Invoice no={text}")
  expect offered(history_of(numbers), "", "Invoice no") is none
}

test "a stray number that was never accepted changes nothing" {
  var history = history_of(months)
  history.add(:entered(Answer { question: "Number", text: "9000" }))
  expect offered(history, "", "Number") == "1043"
}

test "typing picks among the earlier answers" {
  history = history_of(["Client=Acme", "Client=Abel", "Client=Bolt"])
  expect offered(history, "", "Client") is none
  expect offered(history, "", "Client", "A") == "Abel"
  expect offered(history, "", "Client", "Ac") == "Acme"
  expect offered(history, "", "Client", "Z") is none
}

test "an answer with a control character is never offered" {
  expect offered(history_of(["Note=ok\ryes"]), "", "Note", each("", "o")) is none
}

const number_questions: List<Text> = [
  "Invoice no",
  "Number",
  "Our reference",
  "Job #",
  "Customer order number",
]

table Misreading | question: Str {
  no_prompt_yet  | ""
  other_output   | "Loading"
  new_words      | "Once more"
  short_name     | "Invoice number for BP"
  run_together   | "Client: Fee: Invoice number"
}

// What she does in one session, when she's offered a number or not. With `misfile`, the wrapper
// takes the prompt for some other question.
type NumberGiven =
  | accept
  | skip_one
  | remind(u8)
  | abandon
  | mistype
  | type_words
  | misfile(Misreading)

test "whatever she does, she's never offered a number that she has entered" (
  ways: List<NumberGiven>,
) {
  question = each(number_questions)
  first = each(1, 100)
  var entered: List<Int> = [first, first + 1]
  var history = history_of(entered.map(number => "{question}={number}"))
  for way in ways {
    advice = advise(history, session(""), question)
    offer = advice.offer("").map(it => it.text.to_int() else panic("it's a number"))
    if offer is some(number) { expect not entered.has(number) }
    expect advice.completions.is_empty()

    highest = entered.max() else panic("it starts with two")
    number = match way {
      :accept | :abandon | :misfile(_) => offer else (highest + 1)
      :skip_one => highest + 2
      :remind(which) => entered[Int(which) % entered.size]
      :mistype => highest + 500
      :type_words => {
        history.add(:finished(session("{question}=to follow")))
        continue
      }
    }

    entered.push(number)
    answer = Answer {
      question: if way is :misfile(other) { other.question } else { question },
      text: "{number}",
    }

    history.add(:entered(answer))
    if way is not :abandon {
      history.add(:finished(Session { ..session(""), answers: [answer] }))
    }
  }
}

test "numbers that she types again leave the advice as it was" (reminders: List<u8>) {
  question = each(number_questions)
  first = each(1, 1041)
  numbers = List.filled_by(each(2, 3), at => "{question}={first + at}")
  expected = advise(history_of(numbers), session(""), question)
  expect expected.best?.text == "{first + numbers.size}"

  again = reminders.map(which => numbers[Int(which) % numbers.size])
  expect advise(history_of(numbers + again), session(""), question) == expected
}

test "reminders don't bring back a used number" {
  question = each("Number", "Our reference", "Customer order number")
  expect offered_after(question, "Acme 1,Penguin 2,Lune 3,Acme 1,Penguin 2") == "4"
  expect offered_after(question, "Acme 1041,Penguin 1042,Acme 1041,Penguin 1042,Acme 1041")
    == "1043"
}

test "a reminder for an invoice from before the wrapper doesn't drag the sequence back" {
  run = "Acme 1041,Penguin 1042,Lune 1043,Acme 1038{each("", ",Penguin 1031,Lune 1032,Acme 1035")}"
  expect advise(answered("Invoice number", run), session("Client=Acme"), "Invoice number").best
    == Suggestion { text: "1044", reason: "this number rises by one, and the last was 1043" }
}

test "a reminder for last year's invoice doesn't go back to last year's series" {
  expect offered_after("Invoice number", "Acme 2026-098,Acme 2026-099,Acme 2027-001,Acme 2026-090")
    == "2027-002"
}

test "one number that's too high is a slip" {
  run = "Acme 1041,Acme 1042,Acme 1043,Acme 1403,Acme 1044"
  expect offered_after("Invoice number", run) == "1045"

  // The same slip twice isn't a run of its own.
  expect offered_after("Invoice number", "{run},Acme 1404,Acme 1045") == "1046"
}

test "a reminder between the first two numbers doesn't hide that they rise" {
  expect offered_after("Invoice number", "Acme 1041,Acme 1038,Acme 1042") == "1043"
}

test "what the run has counted past is never offered, and typing it changes nothing" (
  numbers: List<Small>,
) {
  var history = History.new(), passed: Int? = none
  for at, number in numbers {
    before = advise(history, session(""), "Number")
    history.add(:finished(session("Number={number}")))
    after = advise(history, session(""), "Number")
    if passed is some(top) and number <= top { expect after == before }

    is_new = at > 0 and not numbers[..at - 1].any(it => it == number or it == number - 1)
    if is_new and numbers[at - 1] == number - 1 { passed = max(number, passed else number) }
    if passed is some(top) and after.best is some(best) {
      expect best.text.to_int() is some(next) and next > top
    }
  }
}

// A slip is followed by the right number. A reminder is for any number that a run has passed.
type SoleClientEvent = invoice | reminder(year: u8, count: u8) | slip | new_year

test "the next number follows her last invoice, whatever came between" (
  events: List<SoleClientEvent>,
) {
  question = each("Invoice number", "Number")
  var history = answered(question, "Acme 2026-40,Acme 2026-41"), last_counts: List<Int> = [41]
  for event in events {
    now = last_counts.size - 1
    has_risen = last_counts[now] > 1
    var typed = List<(Int, Int)>()
    match event {
      :reminder(which, count) => {
        year = Int(which) % last_counts.size
        typed.push((year, 1 + Int(count) % last_counts[year]))
      }
      :new_year if has_risen and now < 70 => {
        last_counts.push(1)
        typed.push((now + 1, 1))
      }
      else => {
        last_counts[now] += 1
        if event is :slip and has_risen { typed.push((now, 7000 + last_counts[now])) }
        typed.push((now, last_counts[now]))
      }
    }

    for (year, count) in typed {
      history.add(:finished(session("Client=Acme;{question}={2026 + year}-{count}")))
    }

    year = last_counts.size - 1
    expect offered(history, "Client=Acme", question) == "{2026 + year}-{last_counts[year] + 1}"
  }
}

test "a reminder for a year from before the wrapper doesn't start a series" {
  run = "Acme 2027-001,Penguin 2027-002,Acme 2026-090{each("", ",Lune 2026-091")}"
  expect offered_after(each("Invoice number", "Nummer"), "Acme 2027-000,{run}") == "2027-003"
  expect offered_after("Invoice number", "{run},Penguin 2027-003") == "2027-004"
  expect offered_after("Invoice number", "Acme 2026-050,{run}") == "2027-003"
}

test "nor is one counted on if it came before the run had risen" {
  expect offered_after("Invoice number", "Penguin 2027-001,Acme 2026-090,Penguin 2027-002")
    == "2027-003"
}

test "an earlier year goes on if it has a run of its own, or if the later year is a slip" {
  expect offered_after("Number", "Acme 2026-98,Acme 2026-99,Acme 2027-1,Acme 2026-100")
    == "2026-101"
  expect offered_after("Number", "Acme 2072-1,Acme 2072-2,Acme 2027-3") == "2027-4"
}

// `years_back` may reach years from before the wrapper, of which the history has nothing.
type ClientEvent =
  | invoice(Payer)
  | reminder(Payer, years_back: Small, count: u8)
  | slip(Payer, next: Payer)
  | new_year

// What she has really sent in one series: each year's last count, from 2026 on.
data Book { prefix: Text, last_counts: List<Int> = [41] }

fn Book.year(self) -> Int { 2025 + @last_counts.size }
fn Book.count(self) -> Int { @last_counts[@last_counts.size - 1] }
fn Book.number(self, count: Int) -> Text { "{@prefix}{@year()}-{count}" }

fn Book.take_next(edit self) -> Text {
  @last_counts[@last_counts.size - 1] += 1
  @number(@count())
}

fn Book.old_number(self, years_back: Int, pick: u8) -> Text {
  year = @year() - years_back
  last = @last_counts.get(year - 2026) else 200
  "{@prefix}{year}-{1 + Int(pick) % last}"
}

test "each client's next number follows the last in their book, whatever came between" (
  events: List<ClientEvent>,
  is_shared: Bool,
) {
  var history = History.new(), year = 2026
  var books = Payer.all.map(payer => Book { prefix: if is_shared { "" } else { "{payer.name} " } })
  for count in 40..=41 {
    for payer in Payer.all {
      bill(edit history, year, payer, books[Int(payer)].number(count))
    }
  }

  for event in events.first_items(30) {
    match event {
      :invoice(payer) => {
        bill(edit history, year, payer, books[book_of(payer, is_shared)].take_next())
      }
      :reminder(payer, years_back, pick) => {
        bill(
          edit history,
          year,
          payer,
          books[book_of(payer, is_shared)].old_number(years_back, pick),
        )
      }
      :slip(payer, next) => {
        edit book = books[book_of(payer, is_shared)]
        if book.count() > 1 {
          bill(edit history, year, payer, book.number(7000 + book.count()))
        }

        bill(edit history, year, if is_shared { next } else { payer }, book.take_next())
      }
      :new_year => if books.all(book => book.count() > 1) {
        year += 1
        for at, payer in Payer.all {
          if at != book_of(payer, is_shared) { continue }
          books[at].last_counts.push(0)
          bill(edit history, year, payer, books[at].take_next())
        }
      }
    }

    for payer in Payer.all {
      book = books[book_of(payer, is_shared)]
      expect offered(history, "Client={payer.name}", "Number") == book.number(book.count() + 1)
    }
  }
}

fn book_of(payer: Payer, is_shared: Bool) -> Size {
  if is_shared { 0 } else { Int(payer) }
}

// Earlier histories have a blank wherever she took a default.
test "what she gave for blank clients isn't offered to another, or to a new client" (
  clients: List<Payer?>,
  has_menu: Bool,
) {
  menu = if has_menu { "Menu=1;" } else { "" }
  var history = History.new()
  for at, client in clients.first_items(12) {
    name = client?.name else ""
    place = name.upper_ascii()  // An answer with the name in it could be made up for a new client.
    details = "Address=Old {place} Rd;Job=Issue {40 + at} of {place}"
    history.add(:finished(session("{menu}Client={name};{details}")))
  }

  now = "{menu}Client={each("", "Newcomer")}"
  expect offered(history, now, "Address") is none

  // A run is for everyone until a second client has answered.
  if Set.of(clients.first_items(12)).size > 1 { expect offered(history, now, "Job") is none }
}

test "a blank client still gets what clients share, and what follows from another answer" {
  past: List<Text> = [
    "Client=Acme;Currency=EUR", "Client=Bolt;Currency=EUR", "Client=;Currency=EUR",
  ]
  expect offered(history_of(past), "Client=", "Currency") == "EUR"
  names = ["Ann", "Bo", "Ann", "Bo"].map(name => "Company=;Name={name};Town={name}ville")
  expect offered(history_of(names), "Company=;Name=Bo", "Town") == "Boville"
}

test "a blank client doesn't go on with the last blank's series" {
  history = answered("Number", "Acme A-1, B-1,Acme A-2, B-2,Acme A-3")
  expect offered(history, "Client=", "Number") is none
}

test "only the question that asks for the client knows the clients" {
  history = history_of(["Customer=Bolt Ltd;Client ref=Oak", "Client="])
  expect advise(history, session("Client=Acme"), "Client").clients == ["acme", "bolt ltd"]
  expect advise(history, session("Client=Acme"), each("Client ref", "Address")).clients.is_empty()
}

test "a shared run only goes back a year for two in a row, or after a slip" {
  run = "Acme 2026-98,Bolt 2026-99,Acme 2027-1,Bolt 2026-100"
  expect numbers_after(run) == ["2027-2", "2027-2", "2027-2"]
  expect numbers_after("{run},Bolt 2026-101") == ["2026-102", "2026-102", "2026-102"]
  slip = "Acme 2027-1,Bolt 2027-2,Acme 2072-3,Bolt 2027-3"
  expect numbers_after(slip) == ["2027-4", "2027-4", "2027-4"]
}

test "a two-digit year isn't the count, and a last figure that rises still is" {
  expect acme_after("041/27,042/27,043/27{",041/27".repeat(5)}") == "044/27"
  expect acme_after("27-001,27-002,27-003,26-090") == "27-004"
  expect acme_after("100-01,100-02") == "100-03"
  expect acme_after("2026-11,2026-12") == "2026-13"
}

data ShortYearStyle { is_year_first: Bool, is_slashed: Bool, is_padded: Bool, is_prefixed: Bool }

fn ShortYearStyle.write(self, year: Int, count: Int) -> Text {
  figure = count.zero_pad(if @is_padded { 3 } else { 1 })
  mark = if @is_slashed { "/" } else { "-" }
  number = if @is_year_first { "{year}{mark}{figure}" } else { "{figure}{mark}{year}" }
  if @is_prefixed { "INV {number}" } else { number }
}

// The count starts anywhere from 13 to 61, and so may look like a year itself.
test "the next number follows her last invoice, in any style with a two-digit year" (
  events: List<ClientEvent>,
  pattern: ShortYearStyle,
  start: Small,
) {
  question = each("Number", "Nummer")
  var history = History.new(), year = 26, count = 4 * start + 12
  var typed = List<(Payer, Int, Int)>(), last_counts = Map<Int, Int>()
  for payer in Payer.all {
    count += 1
    typed.push((payer, year, count))
  }

  for event in events.first_items(12) {
    match event {
      :invoice(payer) | :slip(payer, _) => {
        count += 1
        typed.push((payer, year, count))
      }
      :reminder(payer, back, pick) => {
        last_counts[year] = count
        last = last_counts.get(year - back % 4) else 200
        typed.push((payer, year - back % 4, 1 + Int(pick) % last))
      }
      :new_year => if question == "Number" {
        last_counts[year] = count
        (year, count) = (year + 1, 2)
        typed.append([(:oak, year, 1), (:acme, year, 2)])
      }
    }

    for (payer, its_year, its_count) in replace(edit typed, []) {
      number = pattern.write(its_year, its_count)
      history.add(:finished(session("20{year}-06-01;Client={payer.name};{question}={number}")))
    }

    for payer in Payer.all {
      expect offered(history, "Client={payer.name}", question) == pattern.write(year, count + 1)
    }
  }
}

test "a last figure that rises is counted on through the twenties, whatever reminders follow" (
  start: Small,
  size: Small,
  reminders: Small,
) {
  job = each("100-", "100/", "007-", "27/")
  numbers = List.filled_by(size + 2, at => "{job}{10 + 3 * start + at}")
  again = List.filled(reminders, numbers[0])
  expect acme_after((numbers + again).join(",")) == "{job}{10 + 3 * start + size + 2}"
}

test "two new numbers in a row take the run back to last year, however the year is written" {
  (last, this) = each(("27", "28"), ("2027", "2028"))
  var history = History.new()
  for number in ["1-{last}", "2-{last}", "1-{this}", "2-{this}", "3-{last}", "4-{last}"] {
    bill(edit history, 2028, if number.starts_with("1") { :acme } else { :oak }, number)
  }

  expect offered(history, "Client=acme", "Number") == "5-{last}"
}

test "a number with a two-digit year is used up in any spelling" {
  var history = answered("Number", "Acme 041/27,Acme 042/27")
  history.add(:entered(Answer { question: "Number", text: each("43/27", "043-27", "043 27") }))
  expect advise(history, session(""), "Number").why_nothing.starts_with("043/27 would be next")
}

test "the trace of a run holds back its old numbers, at its own prompt and as copies" {
  invoice = "Client=Acme;Invoice number=1041;Work=Issue 41"
  reminder = "Overdue invoice number=1041;For=Issue 41"
  var history = history_of([invoice, invoice, invoice, reminder, reminder, reminder])
  (current, question) = each(
    ("Client=Acme", "Invoice number"),
    ("Client=Acme;Invoice number=1050", "Work"),
    ("", "Overdue invoice number"),
    ("Overdue invoice number=1041", "For"),
  )

  expect offered(history, current, question) is some("1041" | "Issue 41")

  var left = Traces {}
  left.add_run("Invoice number", "#")
  left.add_run("Work", "issue#")
  history.add(:forgotten(left))
  expect offered(history, current, question, each("", "1", "I")) is none
}

test "a forgotten address that would be next isn't given in the reason" {
  past: List<Text> = ["Address=1 High St", "Address=2 High St", "Address=3 High St"]
  var history = history_of(past[..2])
  history.add(:forgotten(history_of(past).uses_missing_from(history)))
  expect advise(history, session(""), "Address") == Advice {
    why_nothing: "a forgotten answer would be next, but it's been entered before and may be in use",
  }
}

test "a new month doesn't send the number backward, and a credit note leaves it alone" {
  expect after_three("2026-12-041", "2026-12-042", "2027-01-043") == "2027-01-044"
  expect after_three("202701-041", "202701-042", "202702-043") == "202702-044"
  expect after_three("INV-041", "INV-042", "CN-043") == "INV-043"
}

table Monthly | pattern: Str {
  dashed      | "20Y-M-C"
  joined      | "20YM-C"
  prefixed    | "INV/20Y/M/C"
  short       | "YM-C"
  month_first | "M/20Y/C"
  around      | "M/C/20Y"
  daily       | "20YM15-C"
}

// `restarts` says that a new month counts from 1 again.
data Bill { payer: Payer, is_new_month: Bool, restarts: Bool, aside: Aside? }
type Aside = credit_note | reminder(u8) | old_reminder

fn Monthly.write(self, month: Int, count: Int) -> Text {
  @pattern
    .replace("C", count.zero_pad(3))
    .replace("M", (month % 12 + 1).zero_pad(2))
    .replace("Y", "{26 + month / 12}")
}

test "the next number follows her last invoice, whatever month it's in" (
  style: Monthly,
  bills: List<Bill>,
) {
  var month = 9, count = 42
  var given: List<Text> = ["acme {style.write(month, 41)}", "acme {style.write(month, 42)}"]
  for at, next in bills.first_items(10) {
    is_first = next.is_new_month and next.restarts
    if next.is_new_month { month += 1 }
    count = if is_first { 1 } else { count + 1 }
    given.push("{next.payer.name} {style.write(month, count)}")
    match next.aside {
      some(:credit_note) => given.push("acme CN-{2 * at}")
      some(:reminder(which)) => given.push(given[Int(which) % given.size])
      some(:old_reminder) => given.push("acme {style.write(0, 2 * at)}")
      none => {}
    }

    history = answered("Invoice number", given.join(","))
    for payer in Payer.all {
      offer = offered(history, "Client={payer.name}", "Invoice number")
      expect offer is none or offer == style.write(month, count + 1)
    }
  }
}

test "clients whose codes look like months keep their own series" {
  given = "Acme 2027-01-001,Bolt 2027-02-007,Acme 2027-01-002,Bolt 2027-02-008"
  expect numbers_after(given) == ["2027-01-003", "2027-02-009", ""]
}
