import ./helpers { session }

fn suggestion(past: [Text], current: Str, question: Str) -> Suggestion? {
  sessions = past.map(text => session(text))
  now = session(current)
  predict(examples.gather(sessions, now, question))
}

fn guess(past: [Text], current: Str, question: Str) -> Text? {
  suggestion(past, current, question)?.text
}

const two_clients: List<Text> = [
  "Menu=1;Client=Acme;Address=1 High St;Currency=EUR",
  "Menu=1;Client=Bolt;Address=2 Mill Rd;Currency=EUR",
]

expect guess([], "", "Client") is none

expect suggestion(["Client=Acme"], "", "Client")
  == Suggestion { text: "Acme", reason: "the same as last time" }

test "an address follows the client, however the name is spelled" {
  expect suggestion(two_clients, "Menu=1;Client=acme", "Address")
    == Suggestion { text: "1 High St", reason: `the same as the last time Client was "acme"` }
}

test "a new client gets the usual currency, but nobody else's address" {
  expect guess(two_clients, "Menu=1;Client=Crow", "Currency") == "EUR"
  expect guess(two_clients.first_items(each(1, 2)), "Menu=1;Client=Crow", "Address") is none
}

test "a client who moves is followed" {
  past = two_clients + ["Menu=1;Client=Acme;Address=9 New Rd"]
  expect guess(past, "Menu=1;Client=Acme", "Address") == "9 New Rd"
}

test "the best predictor is learned, even if it isn't the client" {
  past: List<Text> = [
    "Client=Acme;Work=cover;Fee=400",
    "Client=Bolt;Work=map;Fee=150",
    "Client=Acme;Work=map;Fee=150",
    "Client=Bolt;Work=cover;Fee=400",
  ]

  expect suggestion(past, "Client=Acme;Work=cover", "Fee") == Suggestion {
    text: "400",
    reason: `the same as the last time Work was "cover" (right 2 of 2 times)`,
  }
}

test "no English is needed to learn a cue" {
  past: List<Text> = ["Kunde=Acme;Ort=Bonn", "Kunde=Bolt;Ort=Ulm", "Kunde=Acme;Ort=Bonn"]
  expect guess(past, "Kunde=Bolt", "Ort") == "Ulm"
  expect guess(past, "Kunde=Crow", "Ort") is none
}

test "a client's items come in their order" {
  past: List<Text> = ["Client=Acme;Item=Cover;Item=Map;Item=", "Client=Bolt;Item=Logo;Item="]
  expect guess(past, "Client=Acme", "Item") == "Cover"
  expect guess(past, "Client=Acme;Item=Cover", "Item") == "Map"
  expect guess(past, "Client=Acme;Item=Cover;Item=Map", "Item") == ""
}

test "clients who take turns are expected in turn" {
  expect guess(["Client=Acme", "Client=Bolt", "Client=Crow", "Client=Acme"], "", "Client") == "Bolt"
}

test "an earlier invoice in this session counts" {
  current = "Client=Acme;Address=1 High St;Client=Bolt;Address=2 Mill Rd;Client=Acme"
  expect guess([], current, "Address") == "1 High St"
}

test "an answer that always changes isn't guessed" {
  expect guess(
    ["Client=Acme;Fee=90", "Client=Acme;Fee=310", "Client=Acme;Fee=75"],
    "Client=Acme",
    "Fee",
  ) is none
}

test "a number is only repeated once she has repeated it herself" {
  month = "Client=Acme;VAT number=GB123"
  expect guess([month], "Client=Acme", "VAT number") is none
  expect guess([month, month], "Client=Acme", "VAT number") == "GB123"
}

test "a client from long ago is remembered" {
  past = two_clients + List.filled(100, two_clients[1])
  expect guess(past, "Menu=1;Client=Acme", "Address") == "1 High St"
}
