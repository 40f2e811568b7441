import json
import ./advice { Advice }
import ./helpers { Payer, autumn, overdue, records_of, session }

fn without(client: Str, records: [Record]) -> List<Record> {
  forget(records, client)?.records else panic("a form is theirs")
}

// Sessions have a | between them.
fn records_in(text: Str) -> List<Record> { records_of(text.split('|').map(it => "{it}")) }

fn advised(records: [Record], current: Str, question: Str) -> Advice {
  advice.advise(history_of(records), session(current), question)
}

fn rows(records: [Record], current: Str = "") -> List<Text> {
  ledger.list(history_of(records).sessions, session(current), "Invoice number").map(it => it.text)
}

test "the whole name is matched in any case, and a reminder goes even if it names nobody" {
  records = records_of([autumn, overdue, "Overdue invoice number=1042", "Client=BOLT;Note=Hi"])
  expect forget(records, each("Bolt", " bolt "))?.form_count == 4
  expect forget(records, each("Bol", "Bolt Ltd", "2 Low Rd")) is none
  expect rows(without("Bolt", records)) == rows(records, "Client=Acme")
}

expect forget([], "Bolt") is none

test "another client's invoice with the same number stays, and gains no reminder" {
  records = records_of(["Client=Bolt;Number=41", "Client=Oak;Number=41", "Number=41;Owed=5"])
  left = without("Bolt", records)
  expect forget(records, "Bolt")?.form_count == 1 and rows(left) == ["41  Oak"]
  expect forget(left, "Oak")?.form_count == 2
}

test "forms that only a forgotten one kept apart don't run together" {
  (invoice, reminder) = ("Client=Acme;Invoice=2", "Overdue invoice no=1;Owed=6")
  past: List<Text> = each(
    ["{invoice};Client=Bolt;Invoice=3;Another=y;{reminder}"],
    ["Overdue invoice no=3;Client=Bolt", "{invoice};{reminder}"],
  )

  expect rows(without("Bolt", records_of(past))) == ["1  6", "2  Acme"]
}

test "a forgotten client's number isn't offered again, though it would be next" {
  first = each(7, 1041)
  records = records_of(List.filled_by(3, at => "Client={["A", "A", "Bolt"][at]};No={first + at}"))
  expect advised(without("Bolt", records), "Client=A", "No") == Advice {
    why_nothing: "{first + 2} would be next, but it's been entered before and may be in use",
  }
}

test "a run that a forgotten client helped to make doesn't bring back its old numbers" {
  (question, prefix) = each(("Invoice number", ""), ("Rechnung", ""), ("Work", "Issue "))
  acme = "Client=Acme;{question}={prefix}1041"
  left = without("Bolt", records_of([acme, "Client=Bolt;{question}={prefix}1042"]))
  advice = advised(left + records_of([acme, acme]), "Client=Acme", question)
  expect advice.best is none and advice.completions.is_empty()
}

test "forgetting doesn't bring back old numbers that look like dates" {
  (low, high) = each(("2027/01/01", "2027/01/02"), ("01/01/2027", "02/01/2027"))
  acme = "Client=Acme;Number={low}"
  left = without("Bolt", records_of([acme, "Client=Bolt;Number={high}", acme, acme]))
  expect advised(left, "Client=Acme", "Number").best is none
}

test "a fee or an address that was next to a forgotten client's is offered as usual" {
  (question, low, high) = each(("Fee", "450", "451"), ("Address", "1 High St", "2 High St"))
  records = records_of(["Client=Acme;{question}={low}", "Client=Bolt;{question}={high}"])
  expect advised(without("Bolt", records), "Client=Acme", question).best?.text == low
}

fn saved(records: [Record]) -> Text { records.map(it => json.encode(it)).join("\n").lower_ascii() }

fn entered(text: Str) -> List<Record> { session(text).answers.map(it => Record.entered(it)) }

test "a forgotten client's details go from what was saved at Enter, and leave no trace" {
  records = records_of([autumn, "Client=Bolt;Invoice number=1042;Email=pay2@low.example"])
  expect not saved(without("Bolt", records)).contains(each("bolt", "low", "300", "forgotten"))
}

test "forgotten details also go from other spellings, prompts, defaults and a rejected email" {
  form = "Client=Studio 54;Street=2 Low Rd;Postcode=LS1 4AB;Send to=pay2@low.example;Number=41"
  stray = each(
    "Client=STUDIO 54",
    "Number for studio 54=41",
    "File=studio54-41.pdf",
    "=2 low rd",
    "Street=press Enter for 2 Low Rd",
    "Postcode=LS1;Postcode=4AB",
    "Copies for pay2@low.example=2",
    "Email=pay2@low",
  )

  left = saved(without("studio 54", entered(stray) + records_of([form])))
  for text in ["studio", "low", "ls1", "4ab"] { expect not left.contains(text) }
}

test "a forgotten name goes from a prompt that showed it in the next form" {
  acme = "Client (last: BOLT)=Acme;Email (pay@low.example)=a@high.example;Number=42"
  var records = records_in("Client=Bolt;Email=pay@low.example;Number=41|{acme}")
  if edit records.last() is some(:finished(last)) {
    last.answers[0].after_menu = "Bolt done. Another"
  }

  left = without("Bolt", records)
  expect not saved(left).contains(each("bolt", "low")) and rows(left) == ["42  Acme"]
}

test "the program's own words stay, though a client has one as its name" {
  (name, earlier, question) = each(
    ("Issue", "Client=Issue;Issue terms=none", "Issue terms"),
    ("Payment", "Client=Payment|Client=Oak;Payment terms=cash", "Payment terms"),
    ("Next", "Client=Next", "What next"),
  )

  left = without(name, records_in("{earlier}|Client=Acme;{question}=usual"))
  expect advised(left, "Client=Acme", question).best?.text == "usual"
}

test "numbers with a forgotten name in them go, but stay used" {
  left = without("Bolt", records_of(List.filled_by(3, at => "Client=Bolt;Number=BOLT-0{at + 1}")))
  expect not saved(left).contains("bolt")

  again = left + records_of(["Client=Bolt;Number=BOLT-01", "Client=Bolt;Number=BOLT-02"])
  expect advised(again, "Client=Bolt", "Number").best is none
  expect history_of(without("Bolt", again)).is_used("Number", "bolt 3")
}

test "a forgotten fee no longer silences the next number, but a number that was typed ahead does" {
  question = each("Fee", "")
  expected: Text? = if question == "Fee" { "1043" } else { none }
  past: List<Text> = ["Client=A;No=1041", "Client=A;No=1042", "Client=Bolt;{question}=1043"]
  expect advised(without("Bolt", records_of(past)), "Client=A", "No").best?.text == expected
}

test "a forgotten client's address that would be next is neither offered nor given in the reason" {
  past = List.filled_by(3, at => "Client={["A", "B", "Bolt"][at]};Address={at + 1} High St")
  advice = advised(without("Bolt", records_of(past)), "Client=Bolt", "Address")
  expect advice.offer("3") is none and not advice.why_nothing.contains("High")
}

type Paper = invoice(Payer) | reminder(which: u8, is_named: Bool) | new_session

test "she's advised as if a forgotten client's forms had never been filled in" (
  papers: List<Paper>,
) {
  var all = "", clean = "", payers = List<Payer>(), count = 0
  for paper in [Paper.invoice(:bolt)] + papers.first_items(12) {
    (payer, form) = match paper {
      :new_session => (Payer.acme, "Choice=3|")
      :invoice(payer) => {
        at = payers.size
        payers.push(payer)
        client = "Client={payer.name};Address={3 * (at / 4) + 1} {payer.name} Rd"
        (payer, "Choice=1;{client};Number={1000 + at};Due=2026-12-{10 + at};Fee={50 * at};")
      }
      :reminder(which, is_named) => {
        at = Int(which) % payers.size
        client = if is_named { "Client={payers[at].name};" } else { "" }
        (
          payers[at],
          "Choice=2;{client}Number={1000 + at};Email=pay2@{payers[at].name};Fee={50 * at};",
        )
      }
    }

    all.add(form)
    if payer is :bolt { count += 1 } else { clean.add(form) }
  }

  forgotten = forget(records_in(all), "Bolt") else panic("the first form is theirs")
  (left, model) = (forgotten.records, records_in(clean))
  expect forgotten.form_count == count and not saved(left).contains("bolt")
  expect rows(left) == rows(model)
  for current in [
    "Choice=1", "Choice=1;Client=bolt", "Choice=1;Client=oak", "Choice=2;Number=1001",
  ] {
    for question in ["Choice", "Client", "Address", "Email", "Due", "Fee"] {
      expect advised(left, current, question) == advised(model, current, question)
    }

    // The number is the exception, where it's one of theirs.
    next = advised(model, current, "Number").best?.text
    is_used = next is some(text) and text.to_int() is some(number) and number < 1000 + payers.size
    offer = advised(left, current, "Number").best?.text
    expect offer == if is_used { none } else { next }
  }
}

table Line | text: Str {
  acme     | "Client=Acme"
  bolt     | "Client=Bolt"
  oak      | "Customer=Oak"
  choice   | "Choice=1"
  number   | "Invoice number=WHICH"
  overdue  | "Overdue invoice number=WHICH"
  order    | "PO number=WHICH"
  note     | "Note=MARK"
  another  | "Another=y"
  leave    | "|"
}

type Small = Int where 1 <= it <= 4

test "whatever was asked, the other rows stay as they were, and no number is freed" (
  lines: List<(Line, Small)>,
) {
  texts = List.filled_by(lines.size, at => {
    lines[at].0.text.replace("WHICH", "{lines[at].1}").replace("MARK", "m{at}")
  })

  var records = records_in(texts.join(";"))
  for client in ["Bolt", "Oak"] {
    left = forget(records, client)?.records else continue
    theirs = rows(records, "Client={client}")
    expect rows(left, "Client={client}").is_empty()
    expect rows(left, "Client=Acme") == rows(records, "Client=Acme")
    expect rows(left) == rows(records).filter(row => not theirs.has(row))

    (before, after) = (history_of(records), history_of(left))
    for question in ["Invoice number", "Overdue invoice number", "PO number"] {
      for n in 1..=5 {
        expect after.is_used(question, "{n}") == before.is_used(question, "{n}")
      }
    }

    records = left
  }
}

// Yes-or-no questions that mention a client, as they're saved without their "? [y/N]".
table Query | question: Str {
  new       | "New client"
  is_new    | "Is this a new customer"
  overseas  | "Overseas company"
  on_file   | "Client on file"
  renamed   | "Change the client's name"
  by_post   | "Post it to the client"
}

table Place | pattern: Str {
  first     | "QUERY;Client name=WHO;Address=WHO Rd;Invoice number=WHICH"
  after_no  | "Choice=1;Invoice number=WHICH;QUERY;Client=WHO"
  last      | "Client=WHO;Invoice number=WHICH;QUERY;Another=y"
  nameless  | "Choice=2;QUERY;Invoice number=WHICH"
}

data Visit { payer: Payer, number: Small, place: Place, agrees: Bool, ends_session: Bool }

fn records_with(visits: [Visit], query: Query, no: Str) -> List<Record> {
  texts = visits.map(visit => {
    form = visit.place.pattern
      .replace("QUERY", "{query.question}={if visit.agrees { "y" } else { no }}")
      .replace("WHO", visit.payer.name)
      .replace("WHICH", "{visit.number}")
    "{form}{if visit.ends_session { "|" } else { ";" }}"
  })

  records_in(texts.join(""))
}

test "lists and forgetting are the same whether she types n or just Enter" (
  visits: List<Visit>,
  query: Query,
) {
  (typed, blank) = (records_with(visits, query, "n"), records_with(visits, query, ""))
  expect rows(blank) == rows(typed)
  for payer in Payer.all {
    expect rows(blank, "Client={payer.name}") == rows(typed, "Client={payer.name}")
    expect forget(blank, payer.name).map(it => (it.form_count, rows(it.records)))
      == forget(typed, payer.name).map(it => (it.form_count, rows(it.records)))
  }
}
