import ./advice { Advice }
import ./helpers { autumn, overdue, records_of, session }

fn without(client: Str, records: [Record]) -> List<Record> {
  forget(records, client)?.records else panic("a form is theirs")
}

fn advised(records: [Record], current: Str, question: Str) -> Advice {
  advice.advise(history_of(records), session(current), question)
}

fn rows(records: [Record], current: Str = "") -> List<Text> {
  ledger.list(history_of(records).sessions, session(current), "Invoice number").map(it => it.text)
}

test "the whole name is matched in any case, and a reminder goes even if it names nobody" {
  records = records_of([autumn, overdue, "Overdue invoice number=1042", "Client=BOLT;Note=Hi"])
  expect forget(records, each("Bolt", " bolt "))?.form_count == 4
  expect forget(records, each("Bol", "Bolt Ltd", "2 Low Rd")) is none
  expect rows(without("Bolt", records)) == rows(records, "Client=Acme")
}

expect forget([], "Bolt") is none

test "another client's invoice with the same number stays, and gains no reminder" {
  records = records_of(["Client=Bolt;Number=41", "Client=Oak;Number=41", "Number=41;Owed=5"])
  left = without("Bolt", records)
  expect forget(records, "Bolt")?.form_count == 1 and rows(left) == ["41  Oak"]
  expect forget(left, "Oak")?.form_count == 2
}

test "forms that only theirs kept apart don't run together" {
  (invoice, reminder) = ("Client=Acme;Invoice=2", "Overdue invoice no=1;Owed=6")
  past: List<Text> = each(
    ["{invoice};Client=Bolt;Invoice=3;Another=y;{reminder}"],
    ["Overdue invoice no=3;Client=Bolt", "{invoice};{reminder}"],
  )

  expect rows(without("Bolt", records_of(past))) == ["1  6", "2  Acme"]
}

test "their number isn't offered again, though it would be next" {
  first = each(7, 1041)
  records = records_of(List.filled_by(3, at => "Client={["A", "A", "Bolt"][at]};No={first + at}"))
  expect advised(without("Bolt", records), "Client=A", "No") == Advice {
    why_nothing: "{first + 2} would be next, but it's been entered before and may be in use",
  }
}

test "a run that they helped to make doesn't bring back its old numbers" {
  (question, prefix) = each(("Invoice number", ""), ("Rechnung", ""), ("Work", "Issue "))
  acme = "Client=Acme;{question}={prefix}1041"
  left = without("Bolt", records_of([acme, "Client=Bolt;{question}={prefix}1042"]))
  advice = advised(left + records_of([acme, acme]), "Client=Acme", question)
  expect advice.best is none and advice.completions.is_empty()
}

test "a fee or an address that was next to theirs is offered as usual" {
  (question, low, high) = each(("Fee", "450", "451"), ("Address", "1 High St", "2 High St"))
  records = records_of(["Client=Acme;{question}={low}", "Client=Bolt;{question}={high}"])
  expect advised(without("Bolt", records), "Client=Acme", question).best?.text == low
}

table Line | text: Str {
  acme     | "Client=Acme"
  bolt     | "Client=Bolt"
  oak      | "Customer=Oak"
  choice   | "Choice=1"
  number   | "Invoice number=WHICH"
  overdue  | "Overdue invoice number=WHICH"
  order    | "PO number=WHICH"
  note     | "Note=MARK"
  another  | "Another=y"
  leave    | "|"
}

type Small = Int where 1 <= it <= 4

test "whatever was asked, the other rows stay as they were, and no number is freed" (
  lines: List<(Line, Small)>,
) {
  texts = List.filled_by(lines.size, at => {
    lines[at].0.text.replace("WHICH", "{lines[at].1}").replace("MARK", "m{at}")
  })

  var records = records_of(texts.join(";").split('|').map(text => "{text}"))
  for client in ["Bolt", "Oak"] {
    left = forget(records, client)?.records else continue
    theirs = rows(records, "Client={client}")
    expect rows(left, "Client={client}").is_empty()
    expect rows(left, "Client=Acme") == rows(records, "Client=Acme")
    expect rows(left) == rows(records).filter(row => not theirs.has(row))

    (before, after) = (history_of(records), history_of(left))
    for question in ["Invoice number", "Overdue invoice number", "PO number"] {
      for n in 1..=5 {
        expect after.is_used(question, "{n}") == before.is_used(question, "{n}")
      }
    }

    records = left
  }
}
