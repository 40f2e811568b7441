// Plays a transcript, in which a line with a | is a prompt and its answer. Returns what was kept.
fn kept(transcript: Str) -> Text? {
  var conversation = Conversation.new(), reply = List<Text>()
  for line in transcript.split(';') {
    (prompt, some(text)) = line.cut('|') else {
      reply.push(line)
      continue
    }

    _ = conversation.hear(Speech { reply, prompt })
    if text != "(hidden)" { conversation.answer(text) }
    reply.clear()
  }

  (try conversation.finish(Speech { reply })).map(it => "{it.question}={it.text}").join(";")
}

expect kept("Welcome;Client: |Acme;Address for Acme: |1 High St;Printed.")
  == "Client=Acme;Address for …=1 High St"

test "an answer is rejected if its question comes again, whatever the program says" {
  said = each("", "Hm.;", "Ungültig;", "Invalid date;")
  expect kept("Client: |Acme;Date: |31/02;{said}Date: |28/02") == "Client=Acme;Date=28/02"
}

test "a retry in other words belongs to the same question" {
  expect kept("Date: |31/02;Invalid, try again: |32/02;Invalid, try again: |28/02") == "Date=28/02"
}

test "a rejected answer that happens to be in the prompt is still rejected" {
  expect kept("Issue Date [1]: |Date;Issue Date [2]: |28/02") == "Issue Date=28/02"
}

test "a complaint rejects an answer even if the program moves on" {
  expect kept("Discount: |ten;Sorry, that's not a number.;Note: |Thanks") == "Note=Thanks"
}

test "a complaint that goes back rejects all that was said since" {
  expect kept("Client: |Acme;Issued: |9/1;Due: |2/1;Error: due before issue;Issued: |1/1;Due: |2/1")
    == "Client=Acme;Issued=1/1;Due=2/1"
}

test "a remark about a new client isn't a rejection" {
  expect kept("Client: |Bolt;Unknown client, adding.;Address: |2 Mill Rd")
    == "Client=Bolt;Address=2 Mill Rd"
  expect kept("Client: |Bolt;Not found.;Create it? |y") == "Client=Bolt;Create it=y"
}

test "her own words aren't a complaint" {
  expect kept("Client: |Bad Wolf;Billing Bad Wolf;Fee: |90;Invoice to Bad Wolf")
    == "Client=Bad Wolf;Fee=90"
}

test "a list keeps each item that draws no complaint" {
  item = "Item (blank to finish): "
  expect kept("{item}|Cover;{item}|???;Unknown item;{item}|Map;{item}|")
    == "Item (blank to finish)=Cover;Item (blank to finish)=Map;Item (blank to finish)="
}

test "a form that's given up is dropped, and earlier ones stay" {
  ending = each("Correct? |n", "Go? |x;Cancelled.")
  expect kept("Menu: |1;Client: |Acme;Menu: |1;Client: |Bolt;{ending};Menu: |q")
    == "Menu=1;Client=Acme;Menu=q"
}

test "a session that ends in a refusal keeps nothing" {
  expect kept("Client: |Acme;{each("Fee: |x;Error: bad fee", "Print it? |n", "Go? |x;Aborted")}")
    is none
}

expect kept("Client: |Acme;Print another? |n") == "Client=Acme;Print another=n"

test "a hidden answer takes the blame for its own complaint" {
  expect kept("User: |ida;Password: |(hidden);Wrong.;Password: |(hidden)") == "User=ida"
}

// README.md lists these.
test "a refusal is missed if the program moves on without a complaint that's known" {
  said = each("", "Nope.;", "Ungültig;", "One;Two;Three;Error;", "Warning: bad fee, ignored;")
  expect kept("Fee: |ten;{said}Note: |Thanks") == "Fee=ten;Note=Thanks"
  expect kept("Fee: |ten;Sorry. Note: |Thanks") == "Fee=ten;Sorry. Note=Thanks"
  expect kept("Fee: |ten;Nope.") == "Fee=ten"
  expect kept("Fee: |ten;Note: |Hi;Nope.;Fee: |90") == "Fee=ten;Note=Hi;Fee=90"
  expect kept("Fee: |ten;Note: |Hi;Bad fee.;Date: |1/1") == "Fee=ten;Date=1/1"
  expect kept("Item (blank to end): |???;Nope.;Item (blank to end): |")
    == "Item (blank to end)=???;Item (blank to end)="
}
