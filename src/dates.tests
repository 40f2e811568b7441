fn iso(text: Str, order: Order = :day_first) -> Text? { parse(text, order).map(it => "{it.date}") }

fn day(text: Str) -> Date { Date.parse(text) else panic("a test's date is valid") }

test "the usual styles are read" {
  text = each("2027-01-07", "07/01/2027", "7.1.27", "7 January 2027", "Jan 7, 2027", "07-Jan-2027")
  expect iso(text) == "2027-01-07"
}

expect iso("March 2027") == "2027-03-01"
expect iso("03/04/2027", :month_first) == "2027-03-04"
expect iso("25/04/2027", :month_first) == "2027-04-25"

test "numbers and impossible days aren't dates" {
  expect iso(each("", "1042", "2027-01", "2027-001", "450.00", "31/02/2027", "INV-12", "Flat 3"))
    is none
}

expect is_date(each("March 2027", "1st Sept", "Mon 7 jan", "7/01/2027"))
expect not is_date(each("May", "12 May St", "4 maps", "40-47-84", "450.00", "2027-001", ""))

expect order_of("25/04/2027", day("2027-01-07")) == :day_first
expect order_of("04/25/2027", day("2027-01-07")) == :month_first
expect order_of("04/05/2027", day("2027-01-07")) is none
expect order_of("01/07/2027", day("2027-01-07")) == :month_first

test "a date reads back in every style" (offset: u16, order: Order) {
  date = day("1990-01-01").plus_days(Int(offset) % 25_000) else panic("it's before 2060")
  for style in clear_styles
      + if order is :day_first { day_first_styles } else { month_first_styles } {
    expect parse(write(date, style), order)?.date == date
    expect is_date(write(date, style))
  }
}

expect month_after(day("2026-12-15")) == day("2027-01-15")
expect month_after(day("2027-01-31")) == day("2027-02-28")
expect month_after(day("2027-02-28")) == day("2027-03-31")
expect month_after(day("9999-12-01")) is none

expect parse_month(each("2026-09", "9/2026", "09/26", "26-09"))?.date == day("2026-09-01")
expect parse_month(each("2026-13", "2026-009", "100-01", "10-11", "2026", "2026-09-01")) is none
