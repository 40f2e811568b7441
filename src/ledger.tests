import ./helpers { Payer, autumn, overdue, session }
import ./wording/topics

fn listed(past: [Text], current: Str, question: Str = "Invoice number") -> List<Row> {
  list(past.map(text => session(text)), session(current), question)
}

fn numbers(past: [Text], current: Str) -> Text {
  listed(past, current).map(row => row.number).join(",")
}

test "the list has this form's client's invoices, or everyone's, newest first" {
  expect numbers([autumn], "Choice=2;Client=acme") == "1044,1043,1041"
  expect numbers([autumn], each("Choice=2", "Choice=2;Client=")) == "1044,1043,1042,1041"
  expect numbers([autumn], "Choice=2;Client=Oak") == ""
  expect listed([autumn], "Choice=2", each("Fee", "Phone number")).is_empty()
}

test "this session's earlier forms are listed, and their client isn't this form's" {
  earlier = "Choice=1;Client=Oak;Invoice number=1045;Fee=90"
  expect numbers([autumn], "{earlier};Choice=2") == "1045,1044,1043,1042,1041"
  expect listed([], earlier, "PO number").is_empty()
}

test "a row leaves out menu choices, replies, addresses, emails and blanks" {
  expect listed([autumn], "Client=Acme")[2].text == "1041  Acme  2026-09-01  2026-10-01  450"
  form = "Client=Oak;PO number=7;Email=a@b;Invoice number=12;VAT=Yes;Item=Map;Item=;Another=q"
  expect listed([form], "") == [Row { number: "12", text: "12  Oak  7  Map" }]
}

test "a later form with the number and the client is a reminder, and leaves the invoice as it was" {
  past: List<Text> = [
    "Client=Acme;Number=INV-0042;Fee=450",
    "Client=ACME;Number=inv 42;Fee=470",
    "Number=INV42;Fee=490",
    "Client=Bolt;Number=INV-0042;Fee=300",
    "Number=INV42;Fee=510",
  ]

  expect listed(past, "").map(row => row.text)
    == ["INV-0042  Bolt  300", "INV-0042 (2 reminders)  Acme  450"]
}

test "an ownerless form is neither listed nor counted as a reminder" {
  starts: List<history.Start> = [history.Start { at: 0, is_ownerless: true }]
  past = [session("Client=Acme;Number=41"), Session { ..session("Number={each(41, 42)}"), starts }]
  expect list(past, session(""), "Number").map(row => row.text) == ["41  Acme"]
}

test "a form that names its client is theirs, though an earlier version saved it as ownerless" {
  starts: List<history.Start> = [history.Start { at: 0, is_ownerless: true }]
  past = [Session { ..session("New client=;Client=Oak;Number=41"), starts }]
  expect list(past, session("Client=Oak"), "Number").map(row => row.text) == ["41  Oak"]
}

type Small = Int where 1 <= it <= 4
data Paper { payer: Payer, number: Small, ends_session: Bool }

table Layout   | pattern: Str {
  menu         | "Choice=1;Client=WHO;Invoice number=WHICH;Item=MARK;Item=MARK"
  another      | "Client=WHO;Item=MARK;Item=MARK;Number=WHICH;Another=y"
  number_first | "Number=WHICH;Client=WHO;Due=MARK;Fee=MARK"
  menu_last    | "Client=WHO;Job number=MARK;Invoice number=WHICH;Fee=MARK;What next=1"
}

test "each row has just its own invoice's answers, however the forms fall into sessions" (
  papers: List<Paper>,
  layout: Layout,
) {
  var past = List<Text>(), current = "", expected = List<Text>()
  for at, paper in papers {
    (name, number) = (paper.payer.name, "{paper.number}")
    form = layout.pattern.replace("WHO", name).replace("WHICH", number).replace("MARK", "m{at}")
    current.add("{form};")
    if paper.ends_session { past.push(replace(edit current, "")) }

    keys = papers.map(it => (it.payer, it.number))
    if keys[..at].has(keys[at]) { continue }
    count = keys.count(key => key == keys[at]) - 1
    reminders = if count == 0 { "" } else { " ({count.with_noun("reminder", "reminders")})" }
    expected.insert(0, "{number}{reminders}  {name}  m{at}  m{at}")
  }

  question = if layout is :menu | :menu_last { "Invoice number" } else { "Number" }
  expect listed(past, current, question).map(row => row.text) == expected
}

expect listed([autumn, overdue], "Choice=2", "Overdue invoice number")[2].text
  == "1042 (1 reminder)  Bolt  2026-09-10  2026-10-10  300"

test "each test for a number passes less than the one before" {
  (question, passed) = each(
    ("Fee", 0),
    ("Phone number", 1),
    ("Paid? (yes/no)", 2),
    ("PO number", 3),
    ("Invoice number", 4),
  )

  (past, now) = ([session("PO number=7;Invoice number=41")], session(""))
  expect topics.has_number_word(question) == (passed >= 1)
  expect topics.asks_for_serial(question) == (passed >= 2)
  expect roles.of(question).can_number_form() == (passed >= 3)
  expect Ledger.new(past, now, question).is_at_own_number() == (passed >= 4)
}
