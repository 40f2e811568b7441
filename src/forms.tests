import ./helpers { session }

fn Form.written(self) -> Text { @fields.map(it => "{it.question}={it.text}").join(";") }

// Whether a session is split just where `marked` has a |.
fn splits_as(marked: Str) -> Bool {
  (past, now) = ([session(marked.replace("|", ";"))], session(""))
  gather(past, now, "Choice").finished.map(form => form.written()).join("|") == marked
}

test "a form begins when an opening question comes round, or after \"Another?\"" {
  expect splits_as(
    each(
      "Choice=1;Client=A;Number=1;Fee=5|Choice=2;Ref=1;Client=A;Owed=5|Choice=3",
      "Your name=Ida;Date=1;Client=A;Number=1|Date=2;Client=B;Number=2",
      "Client=A;Number=1;Another=y|Ref=1;Owed=5;Another=n",
      "Client=A;Number=1;Fee=5|Number=2;Fee=6",
      "Number=1;Client=A;Fee=5|Client=B;Fee=6",
    )
  )
}

test "items, other numbers and a menu within a form stay in it" {
  expect splits_as(
    each(
      "Client=A;Number=1;Item=Map;Item=Logo;Item=|Client=B;Number=2",
      "Client=A;Job number=7;Job number=8;Invoice number=1",
      "Client=A;Invoice number=2;Replaces invoice number=1;Fee=5|Client=B",
      "Client=A;Number=1;Option=2;Fee=5|Client=B;Number=2;Option=1;Fee=6",
    )
  )
}

test "a menu that only comes after the first form begins the next" {
  expect splits_as("Client=A;Invoice=1|What next=1;Client=B;Invoice=2|What next=3")
  expect splits_as("Client=A;Invoice=1;Fee=5|What next=2;Overdue invoice no=1;Owed=5")
}

test "forms with different prompts are told apart, though no menu is saved between them" {
  (invoice, reminder) = ("Client=A;Invoice=2;Fee=5", "Overdue invoice no=1;Client=B;Owed=6")
  expect splits_as("{invoice}|{reminder}|{reminder}|{invoice}")
  expect splits_as("{reminder}|{invoice}|Overdue invoice no=1;Owed=6")
}

test "the open question may begin a form" {
  now = session("Choice=1;Client=A;Number=1")
  expect gather([], now, "Fee").open.written() == "Choice=1;Client=A;Number=1"
  expect gather([], now, each("Choice", "Client", "Number")).open.written() == ""
}

fn starting_at(text: Str, positions: [Size]) -> Session {
  Session { ..session(text), starts: positions.map(at => Start { at, is_ownerless: false }) }
}

test "saved starts part forms that would run together, and are only kept where they're needed" {
  (invoice, reminder) = ("Client=A;Invoice=2", "Overdue invoice no=1;Owed=6")
  var past = List.filled(2, starting_at("{invoice};{reminder}", [0, 2]))
  drop_needless_starts(edit past)
  expect past.map(it => it.starts is none) == [false, true]  // The first shows how they begin.

  now = session("")
  expect gather(past, now, "Choice").finished.map(form => form.written())
    == [invoice, reminder, invoice, reminder]
}

test "no answer is lost, whatever starts were saved" (starts: List<Start>) {
  (past, now) = ([Session { ..session("Client=A;Invoice=1;Fee=5"), starts }], session(""))
  expect gather(past, now, "Choice").finished.flat_map(form => form.answers()) == past[0].answers
}

fn keys_of(text: Str) -> (Text?, Text?) {
  now = session(text)
  form = gather([], now, "Fee").open
  (form.number_key(), form.owner_key())
}

test "a form's number is the first that says \"invoice\", or else the first" {
  expect keys_of("PO number=7;Invoice number=8;Old invoice ref=9").0 == "#8"
  expect keys_of("Phone number=6;Our ref=7;PO number=8").0 == "#7"
  expect keys_of(each("PO number=7;Invoice number=", "Paid? (yes/no)=no")).0 is none
}

expect keys_of("New client=n;Client ref=7;Client email=a@b;Client=ACME").1 == "acme"
expect keys_of("Client=").1 is none

test "a blank name is nobody's, whatever else mentions a client" {
  question = each("Client", "Bill to", "New client's name", "Enter the customer (optional)")
  expect keys_of("{question}=;Client contact=Sam").1 is none
}

table Asked | question: Str {
  choice    | "Choice"
  client    | "Client"
  customer  | "Customer"
  number    | "Invoice number"
  overdue   | "Overdue invoice number"
  order     | "PO number"
  fee       | "Fee"
  another   | "Another"
}

test "each answer is in just one form, and no form has its client or its number twice" (
  asked: List<Asked>,
) {
  past = [session(List.filled_by(asked.size, at => "{asked[at].question}={at}").join(";"))]
  now = session("")
  found = gather(past, now, "Choice").finished
  expect found.flat_map(form => form.answers()) == past[0].answers
  for form in found {
    for role in [Role.client, Role.invoice_number] {
      first = form.fields.first_where(it => it.role == role) else continue
      expect form.fields.count(it => it.question == first.question) == 1
    }
  }
}
