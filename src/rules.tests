import ./helpers { session }

fn suggestion(past: [Text], current: Str, question: Str) -> Suggestion? {
  sessions = past.map(text => session(text))
  now = session(current)
  predict(examples.gather(sessions, now, question), :day_first)
}

fn guess(past: [Text], current: Str, question: Str) -> Text? {
  suggestion(past, current, question)?.text
}

const two_clients: List<Text> = [
  "Menu=1;Client=Acme;Address=1 High St;Currency=EUR",
  "Menu=1;Client=Bolt;Address=2 Mill Rd;Currency=EUR",
]

expect guess([], "", "Client") is none

expect suggestion(["Client=Acme"], "", "Client")
  == Suggestion { text: "Acme", reason: "the same as last time" }

test "an address follows the client, however the name is spelled" {
  expect suggestion(two_clients, "Menu=1;Client=acme", "Address")
    == Suggestion { text: "1 High St", reason: `the same as the last time Client was "acme"` }
}

test "a new client gets the usual currency, but nobody else's address" {
  expect guess(two_clients, "Menu=1;Client=Crow", "Currency") == "EUR"
  expect guess(two_clients.first_items(each(1, 2)), "Menu=1;Client=Crow", "Address") is none
}

test "a client who moves is followed" {
  past = two_clients + ["Menu=1;Client=Acme;Address=9 New Rd"]
  expect guess(past, "Menu=1;Client=Acme", "Address") == "9 New Rd"
}

test "the best predictor is learned, even if it isn't the client" {
  past: List<Text> = [
    "Client=Acme;Work=cover;Fee=400",
    "Client=Bolt;Work=map;Fee=150",
    "Client=Acme;Work=map;Fee=150",
    "Client=Bolt;Work=cover;Fee=400",
  ]

  expect suggestion(past, "Client=Acme;Work=cover", "Fee") == Suggestion {
    text: "400",
    reason: `the same as the last time Work was "cover" (right 2 of 2 times)`,
  }
}

test "no English is needed to learn a cue" {
  past: List<Text> = ["Kunde=Acme;Ort=Bonn", "Kunde=Bolt;Ort=Ulm", "Kunde=Acme;Ort=Bonn"]
  expect guess(past, "Kunde=Bolt", "Ort") == "Ulm"
  expect guess(past, "Kunde=Crow", "Ort") is none
}

test "a client's items come in their order" {
  past: List<Text> = ["Client=Acme;Item=Cover;Item=Map;Item=", "Client=Bolt;Item=Logo;Item="]
  expect guess(past, "Client=Acme", "Item") == "Cover"
  expect guess(past, "Client=Acme;Item=Cover", "Item") == "Map"
  expect guess(past, "Client=Acme;Item=Cover;Item=Map", "Item") == ""
}

test "clients who take turns are expected in turn" {
  expect guess(["Client=Acme", "Client=Bolt", "Client=Crow", "Client=Acme"], "", "Client") == "Bolt"
}

test "an earlier invoice in this session counts" {
  current = "Client=Acme;Address=1 High St;Client=Bolt;Address=2 Mill Rd;Client=Acme"
  expect guess([], current, "Address") == "1 High St"
}

test "an answer that always changes isn't guessed" {
  expect guess(
    ["Client=Acme;Fee=90", "Client=Acme;Fee=310", "Client=Acme;Fee=75"],
    "Client=Acme",
    "Fee",
  ) is none
}

test "a number is only repeated once she has repeated it herself" {
  month = "Client=Acme;VAT number=GB123"
  expect guess([month], "Client=Acme", "VAT number") is none
  expect guess([month, month], "Client=Acme", "VAT number") == "GB123"
}

test "a client from long ago is remembered" {
  past = two_clients + List.filled(100, two_clients[1])
  expect guess(past, "Menu=1;Client=Acme", "Address") == "1 High St"
}

test "a due date falls thirty days after issue, for a new client too" {
  past: List<Text> = ["2026-12-03;Client=Acme;Issued=2026-12-01;Due=2026-12-31"]
  current = "Client={each("Acme", "Bolt")};Issued=2028-02-01"
  expect guess(past, current, "Due") == "2028-03-02"
  expect suggestion(past, current, "Due")?.reason is some(reason)
    and reason.starts_with("30 days after Issued, like")
}

test "each client keeps their own terms, and the date keeps its style" {
  past: List<Text> = [
    "Client=Acme;Issued=1 October 2026;Due=31/10/2026",
    "Client=Bolt;Issued=2 November 2026;Due=16/11/2026",
  ]

  expect guess(past, "Client=Acme;Issued=5 January 2027", "Due") == "04/02/2027"
  expect guess(past, "Client=Bolt;Issued=5 January 2027", "Due") == "19/01/2027"
}

test "an issue date is today" {
  expect suggestion(["2026-12-03;Issued=3.12.26"], "", "Issued")
    == Suggestion { text: "7.1.27", reason: "the same day as today, like last time" }
}

test "a date that moves on a month at a time is followed, whenever she sits down" {
  past: List<Text> = [
    "2026-11-03;To=2026-10-31;For=October 2026",
    "2026-12-09;To=2026-11-30;For=November 2026",
  ]
  expect guess(past, "", "To") == "2026-12-31"
  expect guess(past, "", "For") == "December 2026"
}

expect guess(["2026-12-28;For=December 2026"], "", "For") == "January 2027"

test "an old date is only repeated once she has repeated it herself" {
  month = "Client=Acme;Contract=2020-05-05"
  expect guess([month], "Client=Acme", "Contract") is none
  expect guess([month, month], "Client=Acme", "Contract") == "2020-05-05"
}

test "an answer is copied from an earlier one, or built around it" {
  past: List<Text> = [
    "Number=1041;Ref=1041;File=inv-1041.pdf", "Number=1042;Ref=1042;File=inv-1042.pdf",
  ]
  expect guess(past.first_items(1), "Number=1050", "Ref") == "1050"
  expect guess(past, "Number=1050", "File") == "inv-1050.pdf"
}

test "an address that begins with the client's name isn't made up for a new one" {
  expect guess(["Client=Acme;Address=Acme, 1 High St"], "Client=Bolt", "Address") is none
}
