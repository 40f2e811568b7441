// Numbers with a year or a month in them, across the start of a new one.
import ../advice { advise }
import ../conversation { Answer }
import ../helpers { Payer, session }
import ../history { History }
import ./shared {
  Small, acme_after, after_three, answered, bill, numbers_after, offered, offered_after,
}

test "a reminder for last year's invoice doesn't go back to last year's series" {
  expect offered_after("Invoice number", "Acme 2026-098,Acme 2026-099,Acme 2027-001,Acme 2026-090")
    == "2027-002"
}

test "a reminder for a year from before the wrapper doesn't start a series" {
  run = "Acme 2027-001,Penguin 2027-002,Acme 2026-090{each("", ",Lune 2026-091")}"
  expect offered_after(each("Invoice number", "Nummer"), "Acme 2027-000,{run}") == "2027-003"
  expect offered_after("Invoice number", "{run},Penguin 2027-003") == "2027-004"
  expect offered_after("Invoice number", "Acme 2026-050,{run}") == "2027-003"
}

test "a reminder for an earlier year isn't counted on, though it came before the run had risen" {
  expect offered_after("Invoice number", "Penguin 2027-001,Acme 2026-090,Penguin 2027-002")
    == "2027-003"
}

test "an earlier year goes on if it has a run of its own, or if the later year is a slip" {
  expect offered_after("Number", "Acme 2026-98,Acme 2026-99,Acme 2027-1,Acme 2026-100")
    == "2026-101"
  expect offered_after("Number", "Acme 2072-1,Acme 2072-2,Acme 2027-3") == "2027-4"
}

test "a shared run only goes back a year for two in a row, or after a slip" {
  run = "Acme 2026-98,Bolt 2026-99,Acme 2027-1,Bolt 2026-100"
  expect numbers_after(run) == ["2027-2", "2027-2", "2027-2"]
  expect numbers_after("{run},Bolt 2026-101") == ["2026-102", "2026-102", "2026-102"]
  slip = "Acme 2027-1,Bolt 2027-2,Acme 2072-3,Bolt 2027-3"
  expect numbers_after(slip) == ["2027-4", "2027-4", "2027-4"]
}

test "two new numbers in a row take the run back to last year, however the year is written" {
  (last, this) = each(("27", "28"), ("2027", "2028"))
  var history = History.new()
  for number in ["1-{last}", "2-{last}", "1-{this}", "2-{this}", "3-{last}", "4-{last}"] {
    bill(edit history, 2028, if number.starts_with("1") { :acme } else { :oak }, number)
  }

  expect offered(history, "Client=acme", "Number") == "5-{last}"
}

// What she does next, with just one client. A slip is followed by the right number. A reminder is
// for any number that a run has passed.
type SoleClientEvent = invoice | reminder(year: u8, count: u8) | slip | new_year

test "the next number follows her last invoice, whatever came between" (
  events: List<SoleClientEvent>,
) {
  question = each("Invoice number", "Number")
  var history = answered(question, "Acme 2026-40,Acme 2026-41"), last_counts: List<Int> = [41]
  for event in events {
    now = last_counts.size - 1
    has_risen = last_counts[now] > 1
    var typed = List<(Int, Int)>()
    match event {
      :reminder(which, count) => {
        year = Int(which) % last_counts.size
        typed.push((year, 1 + Int(count) % last_counts[year]))
      }
      :new_year if has_risen and now < 70 => {
        last_counts.push(1)
        typed.push((now + 1, 1))
      }
      else => {
        last_counts[now] += 1
        if event is :slip and has_risen { typed.push((now, 7000 + last_counts[now])) }
        typed.push((now, last_counts[now]))
      }
    }

    for (year, count) in typed {
      history.add(:finished(session("Client=Acme;{question}={2026 + year}-{count}")))
    }

    year = last_counts.size - 1
    expect offered(history, "Client=Acme", question) == "{2026 + year}-{last_counts[year] + 1}"
  }
}

// What she does next, and for which client. `years_back` may reach years from before the wrapper,
// of which the history has nothing.
type ClientEvent =
  | invoice(Payer)
  | reminder(Payer, years_back: Small, count: u8)
  | slip(Payer, next: Payer)
  | new_year

// What she has really sent in one series: each year's last count, from 2026 on.
data Book { prefix: Text, last_counts: List<Int> = [41] }

fn Book.year(self) -> Int { 2025 + @last_counts.size }

fn Book.count(self) -> Int { @last_counts[@last_counts.size - 1] }

fn Book.number(self, count: Int) -> Text { "{@prefix}{@year()}-{count}" }

fn Book.take_next(edit self) -> Text {
  @last_counts[@last_counts.size - 1] += 1
  @number(@count())
}

fn Book.old_number(self, years_back: Int, pick: u8) -> Text {
  year = @year() - years_back
  last = @last_counts.get(year - 2026) else 200
  "{@prefix}{year}-{1 + Int(pick) % last}"
}

fn book_of(payer: Payer, is_shared: Bool) -> Size {
  if is_shared { 0 } else { Int(payer) }
}

test "each client's next number follows the last in their book, whatever came between" (
  events: List<ClientEvent>,
  is_shared: Bool,
) {
  var history = History.new(), year = 2026
  var books = Payer.all.map(payer => Book { prefix: if is_shared { "" } else { "{payer.name} " } })
  for count in 40..=41 {
    for payer in Payer.all {
      bill(edit history, year, payer, books[Int(payer)].number(count))
    }
  }

  for event in events.first_items(30) {
    match event {
      :invoice(payer) => {
        bill(edit history, year, payer, books[book_of(payer, is_shared)].take_next())
      }
      :reminder(payer, years_back, pick) => {
        bill(
          edit history,
          year,
          payer,
          books[book_of(payer, is_shared)].old_number(years_back, pick),
        )
      }
      :slip(payer, next) => {
        edit book = books[book_of(payer, is_shared)]
        if book.count() > 1 {
          bill(edit history, year, payer, book.number(7000 + book.count()))
        }

        bill(edit history, year, if is_shared { next } else { payer }, book.take_next())
      }
      :new_year => if books.all(book => book.count() > 1) {
        year += 1
        for at, payer in Payer.all {
          if at != book_of(payer, is_shared) { continue }
          books[at].last_counts.push(0)
          bill(edit history, year, payer, books[at].take_next())
        }
      }
    }

    for payer in Payer.all {
      book = books[book_of(payer, is_shared)]
      expect offered(history, "Client={payer.name}", "Number") == book.number(book.count() + 1)
    }
  }
}

test "a two-digit year isn't the count, and a last figure that rises still is" {
  expect acme_after("041/27,042/27,043/27{",041/27".repeat(5)}") == "044/27"
  expect acme_after("27-001,27-002,27-003,26-090") == "27-004"
  expect acme_after("100-01,100-02") == "100-03"
  expect acme_after("2026-11,2026-12") == "2026-13"
}

data ShortYearStyle { is_year_first: Bool, is_slashed: Bool, is_padded: Bool, is_prefixed: Bool }

fn ShortYearStyle.write(self, year: Int, count: Int) -> Text {
  figure = count.zero_pad(if @is_padded { 3 } else { 1 })
  mark = if @is_slashed { "/" } else { "-" }
  number = if @is_year_first { "{year}{mark}{figure}" } else { "{figure}{mark}{year}" }
  if @is_prefixed { "INV {number}" } else { number }
}

// The count starts anywhere from 13 to 61, and so may look like a year itself.
test "the next number follows her last invoice, in any style with a two-digit year" (
  events: List<ClientEvent>,
  pattern: ShortYearStyle,
  start: Small,
) {
  question = each("Number", "Nummer")
  var history = History.new(), year = 26, count = 4 * start + 12
  var typed = List<(Payer, Int, Int)>(), last_counts = Map<Int, Int>()
  for payer in Payer.all {
    count += 1
    typed.push((payer, year, count))
  }

  for event in events.first_items(12) {
    match event {
      :invoice(payer) | :slip(payer, _) => {
        count += 1
        typed.push((payer, year, count))
      }
      :reminder(payer, back, pick) => {
        last_counts[year] = count
        last = last_counts.get(year - back % 4) else 200
        typed.push((payer, year - back % 4, 1 + Int(pick) % last))
      }
      :new_year => if question == "Number" {
        last_counts[year] = count
        (year, count) = (year + 1, 2)
        typed.append([(:oak, year, 1), (:acme, year, 2)])
      }
    }

    for (payer, its_year, its_count) in replace(edit typed, []) {
      number = pattern.write(its_year, its_count)
      history.add(:finished(session("20{year}-06-01;Client={payer.name};{question}={number}")))
    }

    for payer in Payer.all {
      expect offered(history, "Client={payer.name}", question) == pattern.write(year, count + 1)
    }
  }
}

test "a last figure that rises is counted on through the twenties, whatever reminders follow" (
  start: Small,
  size: Small,
  reminders: Small,
) {
  job = each("100-", "100/", "007-", "27/")
  numbers = List.filled_by(size + 2, at => "{job}{10 + 3 * start + at}")
  again = List.filled(reminders, numbers[0])
  expect acme_after((numbers + again).join(",")) == "{job}{10 + 3 * start + size + 2}"
}

test "a number with a two-digit year is used up in any spelling" {
  var history = answered("Number", "Acme 041/27,Acme 042/27")
  history.add(:entered(Answer { question: "Number", text: each("43/27", "043-27", "043 27") }))
  expect advise(history, session(""), "Number").why_nothing.starts_with("043/27 would be next")
}

test "a new month doesn't send the number backward, and a credit note leaves it alone" {
  expect after_three("2026-12-041", "2026-12-042", "2027-01-043") == "2027-01-044"
  expect after_three("202701-041", "202701-042", "202702-043") == "202702-044"
  expect after_three("INV-041", "INV-042", "CN-043") == "INV-043"
}

table Monthly | pattern: Str {
  dashed      | "20Y-M-C"
  joined      | "20YM-C"
  prefixed    | "INV/20Y/M/C"
  short       | "YM-C"
  month_first | "M/20Y/C"
  around      | "M/C/20Y"
  daily       | "20YM15-C"
}

fn Monthly.write(self, month: Int, count: Int) -> Text {
  @pattern
    .replace("C", count.zero_pad(3))
    .replace("M", (month % 12 + 1).zero_pad(2))
    .replace("Y", "{26 + month / 12}")
}

// `restarts` says that a new month counts from 1 again.
data Bill { payer: Payer, is_new_month: Bool, restarts: Bool, aside: Aside? }

type Aside = credit_note | reminder(u8) | old_reminder

test "the next number follows her last invoice, whatever month it's in" (
  style: Monthly,
  bills: List<Bill>,
) {
  var month = 9, count = 42
  var given: List<Text> = ["acme {style.write(month, 41)}", "acme {style.write(month, 42)}"]
  for at, next in bills.first_items(10) {
    is_first = next.is_new_month and next.restarts
    if next.is_new_month { month += 1 }
    count = if is_first { 1 } else { count + 1 }
    given.push("{next.payer.name} {style.write(month, count)}")
    match next.aside {
      some(:credit_note) => given.push("acme CN-{2 * at}")
      some(:reminder(which)) => given.push(given[Int(which) % given.size])
      some(:old_reminder) => given.push("acme {style.write(0, 2 * at)}")
      none => {}
    }

    history = answered("Invoice number", given.join(","))
    for payer in Payer.all {
      offer = offered(history, "Client={payer.name}", "Invoice number")
      expect offer is none or offer == style.write(month, count + 1)
    }
  }
}

test "clients whose codes look like months keep their own series" {
  given = "Acme 2027-01-001,Bolt 2027-02-007,Acme 2027-01-002,Bolt 2027-02-008"
  expect numbers_after(given) == ["2027-01-003", "2027-02-009", ""]
}
