import ./helpers { session }
import ./pauses { PauseFilter }
import ./sittings { Sitting }

// Plays a transcript, in which a line with a | is a prompt and its answer. Returns what was kept.
fn kept(transcript: Str) -> Text? {
  var conversation = PauseFilter.new(), reply = List<Text>()
  for line in transcript.split(';') {
    (prompt, some(text)) = line.cut('|') else {
      reply.push(line)
      continue
    }

    _ = conversation.hear(Speech { reply, prompt })
    if text != "(hidden)" { conversation.answer(text) }
    reply.clear()
  }

  (try conversation.finish(Speech { reply })).map(it => "{it.question}={it.text}").join(";")
}

expect kept("Welcome;Client: |Acme;Address for Acme: |1 High St;Printed.")
  == "Client=Acme;Address for …=1 High St"

test "an answer is rejected if its question comes again, whatever the program says" {
  said = each("", "Hm.;", "Ungültig;", "Invalid date;")
  expect kept("Client: |Acme;Date: |31/02;{said}Date: |28/02") == "Client=Acme;Date=28/02"
}

test "a retry in other words belongs to the same question" {
  expect kept("Date: |31/02;Invalid, try again: |32/02;Invalid, try again: |28/02") == "Date=28/02"
}

test "a rejected answer that happens to be in the prompt is still rejected" {
  expect kept("Issue Date [1]: |Date;Issue Date [2]: |28/02") == "Issue Date=28/02"
}

test "a complaint rejects an answer even if the program moves on" {
  expect kept("Discount: |ten;Sorry, that's not a number.;Note: |Thanks") == "Note=Thanks"
}

test "a complaint that goes back rejects all that was said since" {
  expect kept("Client: |Acme;Issued: |9/1;Due: |2/1;Error: due before issue;Issued: |1/1;Due: |2/1")
    == "Client=Acme;Issued=1/1;Due=2/1"
}

test "a remark about a new client isn't a rejection" {
  expect kept("Client: |Bolt;Unknown client, adding.;Address: |2 Mill Rd")
    == "Client=Bolt;Address=2 Mill Rd"
  expect kept("Client: |Bolt;Not found.;Create it? |y") == "Client=Bolt;Create it=y"
}

test "her own words aren't a complaint" {
  expect kept("Client: |Bad Wolf;Billing Bad Wolf;Fee: |90;Invoice to Bad Wolf")
    == "Client=Bad Wolf;Fee=90"
}

test "a list keeps each item that draws no complaint" {
  item = "Item (blank to finish): "
  expect kept("{item}|Cover;{item}|???;Unknown item;{item}|Map;{item}|")
    == "Item (blank to finish)=Cover;Item (blank to finish)=Map;Item (blank to finish)="
}

test "a form that's given up is dropped, and earlier ones stay" {
  ending = each("Correct? |n", "Go? |x;Cancelled.")
  expect kept("Menu: |1;Client: |Acme;Menu: |1;Client: |Bolt;{ending};Menu: |q")
    == "Menu=1;Client=Acme;Menu=q"
}

test "a session that ends in a refusal loses just its last form" {
  refusal = each("Fee: |x;Error: bad fee", "Print it? |n", "Go? |x;Aborted")
  expect kept("Client: |Acme;{refusal}") is none
  expect kept("Client: |Bolt;No: |1;Client: |Acme;{refusal}") == "Client=Bolt;No=1"
}

expect kept("Client: |Acme;Print another? |n") == "Client=Acme;Print another=n"

test "a hidden answer takes the blame for its own complaint" {
  expect kept("User: |ida;Password: |(hidden);Wrong.;Password: |(hidden)") == "User=ida"
}

// README.md lists these.
test "a refusal is missed if the program moves on without a complaint that's known" {
  said = each("", "Nope.;", "Ungültig;", "One;Two;Three;Error;", "Warning: bad fee, ignored;")
  expect kept("Fee: |ten;{said}Note: |Thanks") == "Fee=ten;Note=Thanks"
  expect kept("Fee: |ten;Sorry. Note: |Thanks") == "Fee=ten;Sorry. Note=Thanks"
  expect kept("Fee: |ten;Nope.") == "Fee=ten"
  expect kept("Title: |Error;Fee: |ten;Error.;Note: |Hi") == "Title=Error;Fee=ten;Note=Hi"
  expect kept("Fee: |ten;Note: |Hi;Nope.;Fee: |90") == "Fee=ten;Note=Hi;Fee=90"
  expect kept("Fee: |ten;Note: |Hi;Bad fee.;Date: |1/1") == "Fee=ten;Date=1/1"
  expect kept("Item (blank to end): |???;Nope.;Item (blank to end): |")
    == "Item (blank to end)=???;Item (blank to end)="
}

test "a list goes on after a retry in other words" {
  item = "Item (blank to end): "
  expect kept("{item}|???;Invalid, try again: |Cover;{item}|")
    == "Item (blank to end)=Cover;Item (blank to end)="
}

test "moving on after a complaint in a second invoice isn't going back to the first" {
  refused = "Discount: |ten;Sorry."
  first = each("Discount: |5", refused)
  discount = if first == refused { "" } else { "Discount=5;" }
  expect kept("Client: |Acme;{first};Fee: |90;Client: |Bolt;{refused};Fee: |70")
    == "Client=Acme;{discount}Fee=90;Client=Bolt;Fee=70"
  expect kept("A: |1;{refused};B: |2;A: |3;Discount: |5;B: |4;A: |5;{refused};B: |6")
    == "A=1;B=2;A=3;Discount=5;B=4;A=5;B=6"
}

test "a complaint still goes back in a second invoice, or in a form with another order" {
  expect kept("From: |1;To: |2;From: |9;To: |3;Error;From: |2;To: |3") == "From=1;To=2;From=2;To=3"
  expect kept("No: |1;Client: |Acme;Menu: |r;Client: |Bolt;No: |1;Not found;Client: |Acme")
    == "No=1;Client=Acme;Menu=r;Client=Acme"
}

test "an answer that's only a part of a word doesn't hide a complaint" {
  expect kept("Prefix: |Inv;Fee: |ten;Invalid.;Note: |Thanks") == "Prefix=Inv;Note=Thanks"
  expect kept("Fee: |val;Invalid.;Note: |Thanks") == "Note=Thanks"
}

table Field | prompt: Str            | answer: Str {
  client    | "Client"               | "Bad Wolf"
  prefix    | "Prefix"               | "Inv"
  address   | "Address for Bad Wolf" | "1 High St"
  discount  | "Discount"             | "5"
  issued    | "Issue Date"           | "2027-01-07"
  item      | "Item (blank to end)"  | "Cover"
  last_item | "Item (blank to end)"  | ""
  check     | "Is this correct"      | "y"
  another   | "Another"              | "y"
}

table Mistake | text: Str {
  figure      | "1043"
  blank       | ""
  in_prompt   | "Date"
  in_reply    | "val"
  given       | "Bad Wolf"
  no          | "n"
  unseen      | "(hidden)"
}

// How the program takes a mistake. With `go_back`, the answers since that field were mistakes too.
type Refusal = say_nothing | complain | ask_to_retry | show_as_default | go_back(Field)

// `skips_discount` has the program complain about the discount, and go on without one.
data Invoice { refusals: Few<(Field, Mistake, Refusal)>, skips_discount: Bool }

type Few<T> = List<T> where it.size <= 4

// Returns the transcript of one field, with its mistakes and then the right answer.
fn with_refusals(field: Field, invoice: Invoice) -> Text {
  var said = "", prompt = "{field.prompt}: "
  for (_, mistake, refusal) in invoice.refusals.filter(it => it.0 == field) {
    said.add("{prompt}|{mistake.text};")
    prompt = "{field.prompt}: "
    match refusal {
      :say_nothing if field is not :item | :last_item => {}  // A list would just be going on.
      :ask_to_retry => prompt = "Invalid, try again: "
      :show_as_default => {
        said.add("Sorry.;")
        prompt = "{field.prompt} [{mistake.text}]: "
      }
      :go_back(start) if Int(start) < Int(field) <= Int(Field.item) and start is not :discount => {
        said.add("Invalid.;")
        for again in asked(invoice).filter(it => Int(start) <= Int(it) < Int(field)) {
          said.add("{again.prompt}: |{again.answer};")
        }
      }
      else => said.add("Invalid.;")
    }
  }

  "{said}{prompt}|{field.answer}"
}

// The fields that get an answer.
fn asked(invoice: Invoice) -> List<Field> {
  Field.all.filter(field => field is not :discount or not invoice.skips_discount)
}

test "a conversation with rejected answers is kept as it would be without them" (
  invoices: Few<Invoice>,
) {
  var clean = List<Text>(), mixed = List<Text>()
  for invoice in invoices {
    for field in Field.all {
      if asked(invoice).has(field) {
        clean.push("{field.prompt}: |{field.answer}")
        mixed.push(with_refusals(field, invoice))
      } else {
        mixed.push("{field.prompt}: |ten;Invalid.")
      }
    }
  }

  expected = kept(clean.join(";")) else panic("nothing was refused")
  expect expected.count("=") == clean.size
  expect kept(mixed.join(";")) == expected
}

// README.md gives this limit.
expect kept("Date: |31/02;Sorry.;Once more: |28/02") == "Once more=28/02"

test "a form is dropped if Enter alone means no" {
  expect kept("Client: |Acme;Is this correct? [y/N] |") is none
}

test "the lines of an address aren't one question that's asked again" {
  expect kept("Address (line 1): |1 High St;Address (line 2): |Leeds")
    == "Address (line 1)=1 High St;Address (line 2)=Leeds"
}

table Counter | before: Str    | after: Str {
  plain       | " line "       | ""
  line        | " (line "      | ")"
  line_of     | " (Line "      | " of 4)"
  item        | " (item #"     | ")"
  row         | " (table row " | "/4)"
}

// What else a prompt may show, which changes each time that it's asked.
table Extra | before: Str   | after: Str {
  default   | " [Item "     | "]"
  last      | " (last was " | ")"
  attempt   | " (attempt "  | " of 9)"
}

test "numbered prompts each keep their own answer, and none that was refused" (
  refusals: Few<Bool>,
  counter: Counter,
  extra: Extra,
) {
  var said = List<Text>(), expected = List<Text>()
  for at, is_refused in refusals {
    question = "Text{counter.before}{at + 1}{counter.after}"
    if is_refused { said.push("{question}{extra.before}1{extra.after}: |wrong") }
    said.push("{question}{extra.before}2{extra.after}: |right {at}")
    expected.push("{question}=right {at}")
  }

  expect kept(said.join(";")) == expected.join(";")
}

test "turning down a second invoice leaves the first, even if a new question follows" {
  expect kept("Client: |Acme;Correct? |y;Another? |y;Client: |Bolt;Correct? |n;Start over? |n")
    == "Client=Acme;Correct=y;Another=y"
}

// What the program asks after a form that's turned down, before it starts on the next.
table Aftermath | said: Str {
  nothing       | ""
  canceled      | "Cancelled.;"
  start_over    | "Start over? |y;"
  reason        | "Nothing saved.;Why not? |typo;"
}

test "each form that's confirmed is kept, and no other" (forms: Few<Bool>, aftermath: Aftermath) {
  var said = "", expected = List<Text>()
  for at, is_confirmed in forms + [true] {
    said.add(
      "Client: |Press {at};Correct? |{if is_confirmed { "y;" } else { "n;{aftermath.said}" }}"
    )
    if is_confirmed { expected.push("Client=Press {at}") }
  }

  answers = kept(said) else panic("the last form is confirmed")
  expect answers.split(';').filter(it => it.starts_with("Client=")).join(";") == expected.join(";")
}

test "a part that she agreed to goes with the rest of a form that she turns down" {
  expect kept("Client: |Acme;Item: |Map;Correct? |y;Fee: |90;Correct? |n;Client: |Bolt")
    == "Client=Bolt"
}

test "a second invoice that she turns down goes whole, with the part that she agreed to" {
  (start, end) = ("Item: |Map;Correct? |y", "Fee: |90;Correct? ")
  expect kept("Client: |Acme;{start};{end}|y;Client: |Bolt;{start};{end}|n;Client: |Oak")
    == "Client=Acme;Item=Map;Correct=y;Fee=90;Correct=y;Client=Oak"
}

table Remark  | text: Str                                 | is_complaint: Bool {
  to_make     | "Payment must be made within 30 days."    | false
  to_pay      | "All invoices MUST BE PAID by transfer"   | false
  required    | "Payment is required on delivery."        | false
  both        | "Payment is required, and must be made."  | false
  thanks      | "Thank you."                              | false
  positive    | "Payment must be a positive amount."      | true
  missing     | "A fee is required."                      | true
  with_error  | "Error: this must be paid in euros."      | true
  with_demand | "It must be paid, so it must be above 0." | true
}

test "an answer is kept just when no line of the reply is a complaint" (remarks: Few<Remark>) {
  note = each("Cover", "Payment", "made")
  reply = remarks.first_items(reply_lines)
  said = "Note: |{note};Fee: |-5;{reply.map(it => "{it.text};").join("")}"
  if reply.any(it => it.is_complaint) {
    expect kept(said) is none
    expect kept("{said}Date: |1/1") == "Note={note};Date=1/1"
  } else {
    expect kept(said) == "Note={note};Fee=-5"
    expect kept("{said}Date: |1/1") == "Note={note};Fee=-5;Date=1/1"
  }
}

test "a yes-or-no question that's asked again is still the same question" {
  asked = "Client: |Acme;Correct? (y/n) |maybe;Invalid, try again (y/n): "
  expect kept("{asked}|y") == "Client=Acme;Correct? (y/n)=y"
  expect kept("{asked}|n") is none
  expect kept("VAT? (y/n) |y;Offline. Try again? (y/n) |n") == "Offline. Try again? (y/n)=n"
}

test "a check isn't a complaint when it has a line of its own" {
  check = "Is anything incorrect? (y/n)"
  expect kept("Fee: |450;{check};{check}|n") == "Fee=450;{check}=n"
}

table Exit | hint: Str                  | answer: Str {
  plain    | "(q to quit)"              | "q"
  capital  | "[Q to quit]"              | "q"
  quoted   | "(or 'x' to cancel)"       | "x"
  equals   | "(0=exit)"                 | "0"
  word     | "(type \"stop\" to abort)" | "Stop"
  verb     | "(or quit)"                | "quit"
  blank    | "(blank line to cancel)"   | ""
}

// What the program asks before its first form, before each one, and after each one.
table Layout | once: Str | before: Str | after: Str {
  bare       | ""        | ""          | ""
  preamble   | "Year"    | ""          | ""
  menu       | ""        | "Task"      | ""
  another    | ""        | ""          | "Another?"
  menu_after | "Year"    | ""          | "Your choice"
}

table Farewell | said: Str {
  nothing      | ""
  goodbye      | "Bye.;"
  canceled     | "Cancelled.;"
  asks_first   | "Are you sure? (y/n) |y;Aborted.;"
}

const form: List<Text> = ["Client", "Address", "Item", "Hours", "Item", "Hours", "Fee"]

test "wherever she quits, just the forms that she finished are kept" (
  exit: Exit,
  layout: Layout,
  farewell: Farewell,
  finished: Few<Bool>,
  stop: u8,
  goes_on: Bool,
) {
  round = ([layout.before] + form + [layout.after]).filter(it => not it.is_empty())
  asked = List.filled(finished.size + 1, round).join([])
  at = finished.size * round.size + Int(stop) % round.size
  var said = if layout.once.is_empty() { "" } else { "{layout.once}: |2027;" }
  for done, question in asked[..at] {
    said.add("{question} {exit.hint}: |form {done / round.size};")
  }

  said.add("{asked[at]} {exit.hint}: |{exit.answer};{farewell.said}")
  if goes_on { said.add("Anything to add: |later") }

  // A menu that offers to cancel is taken to be about the form before it.
  is_canceled = layout is :menu_after and exit is :quoted | :word | :blank
  forms = finished.size + if asked[at] == layout.after and not is_canceled { 1 } else { 0 }
  texts = (kept(said) else "").split(';')
    .filter(it => form.any(question => it.starts_with(question)))
    .map(it => copy it.cut_last('=').1 else panic("it has an answer"))
  expect texts == List.filled_by(forms * form.size, it => "form {it / form.size}")
}

test "a finished form stays if she leaves at a menu or a last prompt" {
  last = each(
    "What next? (q to quit) |q",
    "Select an option (1-3, q to quit): |q",
    "Print another invoice? (y, or n to quit) |n",
    "Done. Press Enter to exit.|",
  )

  expect kept("Client: |Acme;Fee: |90;{last}") is some(answers)
    and "{answers};".starts_with("Client=Acme;Fee=90;")
}

test "a form isn't finished at a prompt that only sounds like a menu" {
  last = each(
    "Choose a template (q to quit): |q",
    "Another item? (y/n/q to quit) |q",
    "Action [p to print, c to cancel]: |c",
    "Add another? (q to quit) |q",
    "Press Enter to print, q to quit |q",
    "Fee: |x;Invalid, try again (q to quit): |q",
  )

  expect kept("Client: |Acme;{last}") is none
}

test "an answer that the prompt doesn't name for quitting is like any other" {
  (prompt, answer) =
    each(("Code", "q"), ("Code (Ctrl-C to quit)", "c"), ("Code (y/q to quit)", "y"))
  expect kept("Client: |Acme;{prompt}: |{answer}") == "Client=Acme;{prompt}={answer}"
}

test "invoices for one client are told apart by \"Another?\"" {
  expect kept("Client: |Acme;No: |1;Fee: |90;Another? |y;No: |2;Fee (q to quit): |q")
    == "Client=Acme;No=1;Fee=90;Another=y"
}

test "whatever goes wrong in one form, no other is lost or gets its answers" (sitting: Sitting) {
  sitting.check(session(kept(sitting.transcript()) else "").answers)
}

test "none of a form that's given up is kept, however the session then ends" {
  (acme, bolt) = ("Client: |Acme;No: |1", "Client: |Bolt;1038 was cancelled.;No: |2")
  ending = each("", ";Fee: |90", ";Fee (q to quit): |q", ";Fee: |x;Error: bad fee")
  expect kept("{acme};{bolt}{ending}") == "Client=Acme;No=1"
  expect kept("{bolt}{ending}") is none
}

test "a form that's given up may start again for the same client" {
  expect kept("Client: |Acme;No: |1;Fee: |900;Cancelled.;Another? |y;No: |2;Fee: |90")
    == "Client=Acme;No=2;Fee=90"
}

test "a menu leads out of a form that's given up, unless it's in the middle of it" {
  expect kept("Client: |Acme;No: |1;Cancelled.;What next? |2;Overdue ref: |9") == "Overdue ref=9"
  expect kept("Client: |Acme;1038 was cancelled.;Option: |2;No: |1;Fee: |90") is none
}

test "a form that's given up isn't taken up again at another kind's first question" {
  invoice = "Choice: |1;Client: |Bolt;1038 was cancelled.;No: |2;Fee: |90"
  expect kept("Choice: |2;No: |1;Client: |Acme;{invoice};Choice: |3")
    == "Choice=2;No=1;Client=Acme;Choice=3"
}

test "a form can be given up at a menu that ends it, or after its last \"Another?\"" {
  ending = each("Action: |d;Discarded.", "Another? |n;Correct? |n")
  acme = "Client: |Acme;No: |1;Action: |p"
  expect kept("{acme};Client: |Bolt;No: |2;{ending};Client: |Oak")
    == "Client=Acme;No=1;Action=p;Client=Oak"
}

test "a remark between two forms drops neither" {
  (before, after) = each(("Choice: |1;", ""), ("Choice: |(hidden);", ""), ("", "Another? |y;"))
  expect kept("{before}Client: |Acme;No: |1;{after}{before}1038 was cancelled.;Client: |Bolt")
      is some(answers)
    and answers.ends_with("Client=Acme;No=1;Client=Bolt")
}

test "a second form is given up whole, though her own company was asked for first" {
  acme = "Your company: |Ink;Client: |Acme;No: |1"
  expect kept("{acme};Client: |Bolt;No: |2;Cancelled.;Client: |Oak;No: |3")
    == "Your company=Ink;Client=Acme;No=1;Client=Oak;No=3"
}

// What may follow "Error:", on its line or the next. Her own title is Error.
table Sequel | text: Str {
  advice     | " Try adding it first."
  new_client | " Use New client to create one."
  warning    | ";Warning: nothing was changed."
  anyway     | " continuing anyway"
  terms      | " It must be paid."
  check      | " Is anything wrong?"
}

test "an answer is refused by \"Error:\", whatever follows" (sequels: Few<Sequel>) {
  reply = each("Error:", "ERROR:") + sequels.map(it => it.text).join("")
  next = each("", ";Choice: |3", ";Add it? (y/n) |y", ";Fee: |90", ";Item (blank to end): |")
  answers = kept("Choice: |1;Title: |Error;Item (blank to end): |Mapp;{reply}{next}")
  expect not (answers else "").contains("Mapp")
}

expect kept("Title: |Error: A Life;Error: A Life, cover;Fee: |90") == "Title=Error: A Life;Fee=90"

test "the rest of a form isn't kept without its client" {
  refusal = each("Error: unknown client, adding it.", "No such client.")
  expect kept("Client: |Acme;Fee: |450;Client: |Oak;{refusal};Fee: |90;Client: |Bolt;Fee: |300")
    == "Client=Acme;Fee=450;Client=Bolt;Fee=300"
}

table Wait  | said: Str {
  enter     | "Press Enter to continue|"
  any_key   | "Press any key to continue . . .|(hidden)"
  to_menu   | "Please hit <Return> to go back to the main menu: |"
  bare      | "[Enter] to continue|"
  retry     | "Press Enter to try again|"
  or_quit   | "Press Enter to continue, or q to quit: |"
  stray_key | "Press Enter to continue|x"
  to_exit   | "Press Enter to exit.|"
}

test "the same answers are kept wherever the program pauses" (
  sitting: Sitting,
  waits: Few<(Wait, u8)>,
  after_replies: Wait?,
  shares_line: Bool,
) {
  plain = sitting.transcript()
  var lines = plain.split(';').map(line => match after_replies {
    some(wait) if line.ends_with(".") => {
      "{line}{if shares_line and wait is not :bare { " " } else { ";" }}{wait.said}"
    }
    else => "{line}"
  })

  for (wait, place) in waits { lines.insert(Int(place) % lines.size, wait.said) }
  expect kept(lines.join(";")) == kept(plain)
}

test "she can still quit at a pause, and a refusal after a long preview still counts" {
  expect kept("Client: |Acme;Press Enter to continue, or q to quit: |q") is none
  expect kept("Client: |Acme;One;Two;Three;Press Enter to continue|;Nothing saved.") is none
}

test "a refused form is dropped if she won't try again, and the program goes back to its menu" {
  refused = "Choice: |1;Client: |Acme;No: |1;Fee: |ten;Invalid fee. Try again? (y/n) |n"
  expect kept("{refused};Choice: |3") == "Choice=3"
}

table Turn | said: Str {
  client   | "Client: |#"
  company  | "Your company: |#"
  number   | "Invoice number: |#"
  order    | "PO number: |#"
  fee      | "Fee: |#"
  menu     | "Choice: |#"
  key_menu | "Option: |(hidden)"
  more     | "Another? |y"
  no_more  | "Another? |n"
  agree    | "Correct? (y/n) |y"
  decline  | "Correct? (y/n) |n"
  no_retry | "Invalid. Try again? (y/n) |n"
  leave    | "Note (q to quit): |q"
  pause    | "Größe? No. Press Enter|"
  error    | "Error: no."
  cancel   | "Cancelled."
}

test "in any order of prompts and refusals, what's kept was given, once and in that order" (
  turns: List<Turn>,
) {
  said = List.filled_by(turns.size, at => turns[at].said.replace("#", "{at}"))
  marks = session(kept(said.join(";")) else "").answers.filter_map(it => it.text.to_int())
  expect marks.is_sorted() and Set.of(marks).size == marks.size
}
