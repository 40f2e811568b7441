import ./advice { Advice }
import ./helpers { Payer, autumn, overdue, session }
import ./history { History }

fn advised(past: [Text], current: Str, question: Str) -> Advice {
  var history = History.new()
  for text in past { history.add(:finished(session(text))) }
  advice.advise(history, session(current), question)
}

fn offered(past: [Text], current: Str, question: Str) -> Text? {
  advised(past, current, question).best?.text
}

const for_1041 = "Choice=2;Client=Acme;Invoice number=1041"

test "a first reminder is offered the invoice's answers, but the client's latest address" {
  expect offered([autumn], for_1041, "Address") == "9 New Sq"
  expect offered([autumn], "{for_1041};Address=9 New Sq", "Due date") == "2026-10-01"
  expect advised([autumn], "{for_1041};Address=9 New Sq;Due date=2026-10-01", "Fee").best
    == rules.Suggestion { text: "450", reason: "copied from Fee on invoice 1041" }
}

test "one reminder shows which answers are copied, and that a date is today's" {
  now = "Choice=2;Overdue invoice number=1041"
  expect offered([autumn, overdue], now, "Client") == "Acme"
  expect offered([autumn, overdue], "{now};Client=acme", "Reminder date") == "2027-01-07"
  expect offered([autumn, overdue], "{now};Client=acme", "Was due on") == "2026-10-01"
  expect offered([autumn, overdue], "{now};Client=acme", "Amount owed") == "450"
}

test "today's date isn't taken for so many days after the due date" {
  first = "2026-12-20;Client=Bolt;Invoice number=1042;Due date=2026-10-10;Sent=2026-12-20"
  expect offered([autumn, first], "{for_1041};Due date=2026-10-01", "Sent") == "2027-01-07"
}

test "a copy wins a tie, and loses to a rule that has been right more often" {
  same = ["1043", "1044"].map(number => "Client=Acme;Invoice number={number};Owed=500")
  expect offered([autumn, same[0], same[1]], for_1041, "Owed") == "450"
  expect offered([autumn, same[0], "{for_1041};Owed=500"], for_1041, "Owed") == "500"
}

test "one part payment doesn't stop the fee from being copied, but a habit does" {
  (whole, part) =
    ("Client=Acme;Invoice number=1043;Fee=500", "Client=Acme;Invoice number=1044;Fee=")
  expect offered([autumn, whole, "{part}120"], for_1041, "Fee") == "450"
  expect offered([autumn, whole, "{part}120", "{part}80"], for_1041, "Fee") is none
}

test "nothing is offered if this invoice lacks the answer" {
  without_fee = "Client=Bolt;Invoice number=1045{each("", ";Fee=")}"
  now = "Overdue invoice number=1045;Client=Bolt"
  expect advised([autumn, overdue, without_fee], now, each("Amount owed", "Fee"))
    == Advice { why_nothing: "invoice 1045 has nothing to copy at Fee" }
}

test "if two clients have the number, nothing follows until she names one" {
  past: List<Text> = [autumn, overdue, "Client=Oak;Invoice number=1041;Fee=75"]
  now = "Overdue invoice number=1041"
  expect offered(past, now, "Amount owed") is not some("450" | "75")
  expect offered(past, "{now};Client=Oak", "Amount owed") == "75"
  expect offered(past, "{now};Client=Acme", "Amount owed") == "450"
}

test "an invoice's items are copied in their order" {
  past: List<Text> = ["Client=A;No=1;Item=Map;Item=Logo;Item=", "Client=A;No=2;Item=Cover;Item="]
  expect offered(past, "Client=A;No=1", "Item") == "Map"
  expect offered(past, "Client=A;No=1;Item=Map", "Item") == "Logo"
  expect offered(past, "Client=A;No=1;Item=Map;Item=Logo", "Item") is none
}

test "an order number that happens to be an invoice's isn't followed" {
  past: List<Text> = [
    "Client=A;PO number=7;Job=Map;Invoice number=41",
    "Client=A;PO number=9;Job=Logo;Invoice number=42",
  ]

  expect offered(past, "Client=A;PO number=41", "Job") == "Logo"
  expect offered(past, "Client=A;PO number=41;Job=Logo", "Invoice number") == "43"
}

test "a used number from a rising sequence isn't copied, at its own prompt or another" {
  var past = List.filled_by(3, at => {
    "Client=A;Invoice=10{at};Job no=J-{at};Work=Issue 4{at};Re=10{at};PO number=P{7 * at}"
  })

  past.push("Client=B;Invoice=103;Work=Map")
  past.push("Invoice=100;Our job=J-0;For=Issue 40;Quote this=100;Your order=P0")
  now = "{each("", "Client=A;")}Invoice=101"
  expect offered(past, now, each("Job no", "Work", "Re", "Our job", "For", "Quote this")) is none
  expect offered(past, now, each("PO number", "Your order")) == "P7"
}

test "fees that jump more often than they rise are copied, even one that's the invoice's number" {
  fees: List<Int> = [300, 301, 90, 450, 451, 700, 106, 800]
  var past = List.filled_by(fees.size, at => "Client=A;Invoice={100 + at};Fee={fees[at]}")
  past.insert(3, "Invoice=102;Owed=90")
  at = each(4, 6)
  expect offered(past, "Invoice={100 + at}", "Owed") == "{fees[at]}"

  // Before the last jump, they're still being counted on.
  expect offered(past[..8], "Client=A;Invoice=107", "Fee") == "701"
  expect offered(past[..8], "Invoice={100 + at}", "Owed") is none
}

test "reminders' own numbers go on rising, in their own run or one that invoices share" {
  own = ["1", "2"].map(count => "{for_1041};Reminder ref=R-{count}")
  expect offered([autumn, own[0], own[1]], for_1041, "Reminder ref") == "R-3"
  shared: List<Text> = ["Invoice=1;Ref=D-1", "Invoice=2;Ref=D-2", "Invoice=1;Ref=D-3"]
  expect offered(shared, "Invoice={each(2, 3)}", "Ref") == "D-4"
}

type Paper = invoice(Payer) | reminder(which: u8, has_own_prompts: Bool) | new_session

test "a reminder is offered its own invoice's fee, whatever else is in its session" (
  papers: List<Paper>,
) {
  (start, end) = each(("Choice=1;", ""), ("", "Another=y;"))
  var past = List<Text>(), current = "", payers = List<Payer>(), has_taught = false
  for paper in papers.first_items(20) {
    match paper {
      :new_session => past.push(replace(edit current, ""))
      :invoice(payer) => {
        (number, fee) = (1000 + payers.size, 100 + 10 * payers.size)
        current.add("{start}Client={payer.name};Invoice number={number};Fee={fee};{end}")
        payers.push(payer)
      }
      :reminder(which, has_own_prompts) => if not payers.is_empty() {
        at = Int(which) % payers.size
        (client, number, fee) = ("Client={payers[at].name}", 1000 + at, "{100 + 10 * at}")
        (opening, question) = if has_own_prompts {
          ("Overdue invoice no={number};{client}", "Owed")
        } else {
          ("{client};Invoice number={number}", "Fee")
        }

        current.add("{start}{opening};")
        expected: Text? = if has_own_prompts and not has_taught { none } else { fee }
        expect offered(past, current, question) == expected
        current.add("{question}={fee};{end}")
        has_taught = has_taught or has_own_prompts
      }
    }
  }
}

test "nothing follows for another number, or another client" {
  now = each("1038;Client=Acme", "1043;Client=Bolt")
  expect advised([autumn, overdue], "Choice=2;Overdue invoice number={now}", "Amount owed")
    == Advice { why_nothing: "this question is new" }
}

test "a new invoice gets the address or the email from a reminder, but not its fee" {
  question = each("Address", "Email")
  past = [autumn, "{for_1041};Address=3 Mill Rd;Fee=450"].map(it => it.replace("Address", question))
  now = "Choice=1;Client=Acme;Invoice number=1045"
  expect offered(past + [past[1]], now, question) == "3 Mill Rd"
  expect offered(past + [past[1]], now, "Fee") == "500"
}

test "a client with no invoices is advised without reminders even before the number" {
  invoices = ["A;Terms=30 days;No=1", "B;Terms=30 days;No=2", "C;Terms=30 days;No=3"]
  past = (invoices[..] + ["A;Terms=At once;No=1"]).map(text => "Client={text}")
  expect offered(past, "Client=D", "Terms") == "30 days"
}

test "reminders with a series of their own at a prompt don't move the invoices' run" {
  past: List<Text> = [
    "Invoice=1;Ref=J-1", "Invoice=2;Ref=J-2", "Invoice=1;Ref=R-1", "Invoice=1;Ref=R-2",
  ]
  expect offered(past, "Invoice=3", "Ref") == "J-3"
  expect offered(past, "Invoice=2", "Ref") == "R-3"
}

test "a new invoice is advised as if no reminder had been sent" (papers: List<Paper>) {
  var past = List<Text>()
  var current = ""
  var clean_past = List<Text>()
  var clean = ""
  var payers = List<Payer>()
  for paper in papers.first_items(16) {
    match paper {
      :new_session => {
        past.push(replace(edit current, ""))
        clean_past.push(replace(edit clean, ""))
      }
      :invoice(payer) => {
        var form = "Choice=1;Client={payer.name};Number={1000 + payers.size};"
        day = 10 + payers.size
        for (question, answer) in [
          ("Issued", "2026-11-{day}"),
          ("Due", "2026-12-{day}"),
          ("Fee", "{200 + 50 * Int(payer)}"),
        ] {
          expect advised(past, current + form, question)
            == advised(clean_past, clean + form, question)
          form.add("{question}={answer};")
        }

        current.add(form)
        clean.add(form)
        payers.push(payer)
      }
      :reminder(which, has_own_prompts) => if not payers.is_empty() {
        at = Int(which) % payers.size
        question = if has_own_prompts { "Owed" } else { "Fee" }
        current.add("Choice=2;Client={payers[at].name};Number={1000 + at};")
        current.add("Due=2026-01-01;{question}={10 * Int(which)};")
      }
    }
  }
}

const for_1042 = "Choice=2;Client=Bolt;Invoice number=1042"

test "no new number is offered after the menu choice for reminders" {
  past: List<Text> = [autumn, for_1041, for_1042]
  advice = advised(past, "Choice=2;Client=Acme", "Invoice number")
  expect advice.best is none and advice.completion("").1.contains("Ctrl-O")
  expect offered(past, "Choice=1;Client=Acme", "Invoice number") == "1045"
  expect offered(past, "{for_1041};Choice=1;Client=Acme", "Invoice number") == "1045"
}

test "a menu choice is for reminders once it has led to two, and to more than invoices" {
  (reminders, invoices) = (each(0..4), each(0..4))
  others = List.filled_by(invoices, at => "Choice=2;Client=Oak;Invoice number={1045 + at};")
  current = "{others.join("")}{"{for_1041};".repeat(reminders)}Choice=2;Client=Acme"
  expected: Text? = if reminders >= 2 and reminders > invoices { none } else { "{1045 + invoices}" }
  expect offered([autumn], current, "Invoice number") == expected
}

test "\"Another?\" is never taken for the menu choice for reminders" {
  forms = ["1041", "1042", "1041", "1042", "1041"].map(number => "Number={number};Another=y")
  expect offered([], forms.join(";"), "Number") == "1043"
}

test "a reminder's own prompt doesn't bring back an invoice's number, however short" {
  (first, reminded) = each((1041, [1042, 1042]), (1, [1, 2]))
  past = List.filled_by(5, at => "Invoice number={first + at}")
    + reminded.map(number => "Overdue invoice number={number}")
  expect offered(past, "", "Overdue invoice number") is none
}

fn chasing(number: Int, client: Str) -> Text {
  "Choice=2;Overdue invoice number={number};Client={client}"
}

test "one invoice's part payment isn't offered on another, but the usual late fee is" {
  part = "{chasing(1041, "Acme")};Amount owed=200;Late fee=40"
  past: List<Text> = [autumn, "{chasing(1042, "Bolt")};Amount owed=300;Late fee=40", part, part]
  expect offered(past, chasing(1043, "Acme"), "Amount owed") is none
  expect offered(past, "{chasing(1043, "Acme")};Amount owed=500", "Late fee") == "40"
  expect offered(past, chasing(1041, "Acme"), "Amount owed") == "200"
}

data Chase { which: u8, is_part_paid: Bool }

test "what's offered as owed is never another invoice's" (chases: List<Chase>) {
  // At a prompt that doesn't say what it's for, one whole fee has to show that.
  (question, first) = each(
    ("Amount owed", Chase { which: 0, is_part_paid: true }),
    ("Betrag", Chase { which: 0, is_part_paid: false }),
  )

  clients = ["Acme", "Bolt", "Acme", "Acme"]
  var past = List.filled_by(clients.size, at => {
    "Choice=1;Client={clients[at]};Invoice number={1041 + at};Fee={500 + 50 * at}"
  })

  var chased = Set<Text>()
  for chase in [first] + chases.first_items(10) {
    at = Int(chase.which) % clients.size
    (opening, whole, part) = (chasing(1041 + at, clients[at]), "{500 + 50 * at}", "{200 + 10 * at}")
    offer = offered(past, opening, question)
    expect offer is none or offer == whole or offer == part

    form = "{opening};{question}={if chase.is_part_paid { part } else { whole }}"

    // A client's first reminder has to wait until clients have been seen to share the answer.
    if not chased.add(clients[at]) { expect offered(past, form, "Late fee owed") == "40" }
    past.push("{form};Late fee owed=40")
  }
}
