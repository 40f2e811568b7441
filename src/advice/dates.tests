// Dates and months, and the numbers that only look like them.
import time
import ../advice { advise }
import ../dates
import ../helpers { Payer, session }
import ../history { History }
import ./shared { Small, acme_after, after_three, answered, history_of, offered, offered_after }

test "month-first dates are recognized" {
  history = history_of(["Issued=11/02/2026;Due=12/02/2026;Paid=12/24/2026"])
  expect offered(history, "Issued=01/05/2027", "Due") == "02/04/2027"
}

test "last month's due date isn't offered, though its style is unknown" {
  history = history_of(["2026-11-07;Client=Acme;Due=7th December 2026"])
  expect offered(history, "Client=Acme", "Due", each("", "7")) is none
}

table Spelling | pattern: Str {
  ordinal      | "%-dth %B %Y"
  wordy        | "%A, the %-dth of %B"
  american     | "%b. %-dth, %Y"
  short_year   | "%-d %b %y"
  joined       | "%d%b%Y"
  no_year      | "%-d %B"
  mixed_zeros  | "%-d/%m/%Y"
  month_first  | "%m-%-d-%y"
  year_first   | "%Y.%-m.%-d"
}

test "a date from long ago is neither offered nor completed, however it's written" (
  days_back: u8,
  spelling: Spelling,
  is_lower: Bool,
) {
  date = session("2025-06-01").day.plus_days(-Int(days_back)) else panic("it's in 2024 or 2025")
  written = dates.write(date, spelling.pattern)
  history = history_of(["Client=Acme;Due={if is_lower { written.lower_ascii() } else { written }}"])
  advice = advise(history, session("Client=Acme"), "Due")
  expect advice.best is none and advice.completions.is_empty()
}

test "a date is still a date at a prompt that also has a word for a number" {
  question = each("Issue date", "Reference date", "Due (no weekends)", "Due date for invoice no. …")
  past = ["2026-12-01", "2026-12-02"].map(day => "{day};{question}={day}")
  expect offered(history_of(past), "", question) == "2027-01-07"
}

const monthly = "Acme 2026-10,Bolt 2026-10,Acme 2026-11,Bolt 2026-11,Acme 2026-12"

test "where no number is asked for, each client is offered the month after their own last" {
  expect offered(answered("Month", monthly), "Client=Bolt", "Month") == "2026-12"
  expect offered_after("Month", monthly) == "2027-01"
}

table MonthStyle | pattern: Str {
  year_first     | "%Y-%m"
  month_first    | "%m/%Y"
  slashed        | "%Y/%m"
  short_year     | "%m/%y"
  short_first    | "%y-%m"
}

test "whoever is billed in whatever order, their next month follows their last" (
  payers: List<Payer>,
  starts: [Small; 3],
  style: MonthStyle,
) {
  var history = History.new(), next = Map<Payer, time.Date>()
  for payer in payers.first_items(20) {
    first = session("2026-01-01").day.plus_months(starts[Int(payer)]) else panic("it's near")
    month = next.get(payer) else first
    text = dates.write(month, style.pattern)
    history.add(:finished(session("{month};Client={payer.name};Period={text}")))
    next[payer] = month.plus_months(1) else panic("it's near")
    for client, expected in next {
      advice = advise(history, session("Client={client.name}"), "Period")
      expect advice.best?.text == dates.write(expected, style.pattern)
      expect advice.completions.is_empty()
    }
  }
}

test "a month that stays the same is repeated, and one slip doesn't make months into numbers" {
  expect offered_after("Expiry", "Acme 12/2028{",Acme 12/2028".repeat(3)}") == "12/2028"
  expect offered(answered("Month", "{monthly},Acme 2026-13"), "Client=Bolt", "Month") == "2026-12"
}

test "numbers that go past 12, or look like 2027-1, aren't months, whatever the prompt" {
  run = "Acme 2026-11,Bolt 2026-12,Acme 2026-13,Bolt 2026-14,Acme 2027-01,Bolt 2027-02"
  expect offered_after("Nummer", run) == "2027-03"
  expect offered_after("Nummer", "Acme 2027-1,Bolt 2027-2") == "2027-3"
}

test "a number that looks like a date still rises" {
  expect after_three("2027/01/01", "2027/01/02", "2027/01/03") == "2027/01/04"
  expect after_three("01/01/2027", "02/01/2027", "03/01/2027") is none
}

// C is the count, M the month and Y the year.
table Numbering | pattern: Str {
  count_last    | "Y/M/C"
  count_first   | "C/M/Y"
  count_second  | "M/C/Y"
  month_last    | "Y/C/M"
  no_year       | "C/M"
  month_name    | "C-Jan-Y"
}

data DateLikeStyle { numbering: Numbering, is_dashed: Bool, has_short_year: Bool }

fn DateLikeStyle.write(self, month: Int, count: Int) -> Text {
  @numbering.pattern
    .replace("C", count.zero_pad(2))
    .replace("M", month.zero_pad(2))
    .replace("Y", if @has_short_year { "27" } else { "2027" })
    .replace("/", if @is_dashed { "-" } else { "/" })
}

// What happens next to a run whose numbers have the month in them.
type MonthEvent = invoice(Payer) | reminder(u8) | new_month(restarts: Bool)

test "no used number is offered once two have risen, whatever they look like" (
  style: DateLikeStyle,
  events: List<MonthEvent>,
  starts_slowly: Bool,
) {
  var month = if starts_slowly { 3 } else { 1 }, count = 2
  var given: List<Text> = ["acme {style.write(1, 1)}", "oak {style.write(month, count)}"]
  for event in events.first_items(10) {
    match event {
      :invoice(payer) => {
        count += 1
        given.push("{payer.name} {style.write(month, count)}")
      }
      :reminder(which) => given.push(given[Int(which) % given.size])
      :new_month(restarts) => (month, count) = (month + 1, if restarts { 0 } else { count })
    }
  }

  history = answered("Invoice number", given.join(","))
  for payer in Payer.all {
    advice = advise(history, session("Client={payer.name}"), "Invoice number")
    expect advice.completions.is_empty()
    if advice.best is some(best) { expect not given.any(it => it.ends_with(" {best.text}")) }
  }
}

test "the month isn't counted on where the count comes first" {
  expect acme_after("01/01/2027,02/01/2027,03/01/2027,01/02/2027{each("", ",02/02/2027")}") is none
}

test "a used number that looks like a date isn't copied to a reminder" {
  (first, second) = each(("2027/01/01", "2027/01/02"), ("01/01/2027", "02/01/2027"))
  history = history_of(["Invoice={first}", "Invoice={second}", "Invoice={first};Our ref={first}"])
  expect offered(history, "Invoice={second}", "Our ref") is none
}
