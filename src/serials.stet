// Numbers that count up inside fixed text, such as 1042, INV-0042 or 17/2027. src/sequences.stet
// says what a series and a family are.
import unicode

pub type Count = Int where 0 <= it

pub data Serial { prefix: Text, count: Count, width: Size, suffix: Text }

// Two spellings of one number, such as INV-0042 and inv 42, have the same Identity.
pub data Identity { series: Text, count: Count }

// The number before this one in its series, or none if its count is 0.
pub fn Identity.previous(self) -> Identity? {
  if @count == 0 { none } else { Identity { ..self, count: @count - 1 } }
}

data Digits { start: Size, end: Size }

// The count is the last group of digits, passing over a year if there's another group.
pub fn parse(text: Str) -> Serial? {
  groups = digit_groups(text)
  counting(
    text,
    try (groups.last_where(it => not is_year(text[it.start..it.end])) else groups.last()),
  )
}

// The other way to read 041/27 or 100-27, in which the last figure is a year.
pub fn parse_before_year(text: Str) -> Serial? {
  [count, year] = digit_groups(text) else return none
  fits = text[count.end..year.start] is "/" | "-"
    and is_short_year(text[year.start..year.end])
    and not is_year(text[count.start..count.end])
  if fits { counting(text, count) } else { none }
}

// Returns the likelier way to read a number, and any other. That's a year after a slash, unless the
// first figure could be the year.
pub fn readings(text: Str) -> List<Serial> {
  last = parse(text) else return []
  first = parse_before_year(text) else return [last]
  is_likelier = first.suffix.starts_with("/") and year_in(last.prefix) is none
  if is_likelier { [first, last] } else { [last, first] }
}

// A reading for each figure but a year.
pub fn figures(text: Str) -> List<Serial> {
  digit_groups(text)
    .filter(it => not is_year(text[it.start..it.end]))
    .filter_map(it => counting(text, it))
}

fn counting(text: Str, group: Digits) -> Serial? {
  digits = text[group.start..group.end]
  count = try Count.of(try digits.to_int())
  Serial { prefix: text[..group.start], count, width: digits.size, suffix: text[group.end..] }
}

fn digit_groups(text: Str) -> List<Digits> {
  var groups = List<Digits>()
  for at, byte in text.bytes {
    if not byte.is_digit() { continue }
    if edit groups.last() is some(group) and group.end == at {
      group.end = at + 1
    } else {
      groups.push(Digits { start: at, end: at + 1 })
    }
  }

  groups
}

pub fn is_year(digits: Str) -> Bool { digits.size == 4 and digits.starts_with("20") }
pub fn is_short_year(digits: Str) -> Bool { digits.size == 2 and digits[0] is '2' | '3' }

pub fn Serial.text(self) -> Text { "{@prefix}{"{@count}".pad_start(@width, '0')}{@suffix}" }

pub fn Serial.identity(self) -> Identity {
  Identity { series: "{essence(@prefix)}#{essence(@suffix)}", count: @count }
}

// The series without its year, so that 2027-001 is of the same family as 2026-099. That of 27-001
// is another.
pub fn family_of(series: Str) -> Text {
  year = year_in(series) else return series
  "{series[..year.start]}{"*".repeat(year.end - year.start)}{series[year.end..]}"
}

// The year that `family_of` leaves out.
pub fn year_of(series: Str) -> Int? {
  digits = try year_in(series)
  2000 + try series[digits.end - 2..digits.end].to_int()
}

// Whether two series differ only in a year and a month, and the first is the later.
pub fn is_later_month(series: Str, other: Str) -> Bool {
  month_in(other) is some(earlier)
    and month_in(series) is some(later)
    and earlier < later
    and without_digits(series) == without_digits(other)
}

// Reads a series' figures as a year and a month, and returns them in that order, as in "202701". A
// day may follow.
pub fn month_in(series: Str) -> Text? {
  digits = digit_groups(series).map(group => series[group.start..group.end]).join("")
  (year, rest) = match digits.size {
    5 | 6 | 8 if is_year(digits[..4]) => (digits[2..4], digits[4..])
    5 | 6 if is_year(digits.last_bytes(4)) => (digits.last_bytes(2), digits[..digits.size - 4])
    4 if is_short_year(digits[..2]) and not is_year(digits) => (digits[..2], digits[2..])
    4 if is_short_year(digits[2..]) => (digits[2..], digits[..2])
    else => return none
  }

  month = try rest.first_bytes(2).to_int()
  if 1 <= month <= 12 { "20{year}{rest.pad_start(2, '0')}" } else { none }
}

fn year_in(series: Str) -> Digits? {
  groups = digit_groups(series)
  groups.first_where(it => is_year(series[it.start..it.end]))
    else groups.first_where(it => is_short_year(series[it.start..it.end]))
}

pub fn identify(text: Str) -> Identity? { parse(text).map(serial => serial.identity()) }

// What all spellings of a number have in common, whichever figure is its count: the letters, and
// each figure without its leading zeros. Unlike an Identity, it tells 1-12-3 from 11-2-3.
pub fn plain_spelling(text: Str) -> Text {
  var plain = "", end = 0
  for group in digit_groups(text) {
    digits = text[group.start..group.end]
    plain.add("{essence(text[end..group.start])}#{digits[digits.skip(0, "0")..]}")
    end = group.end
  }

  plain + essence(text[end..])
}

// The letters, with a # for each figure.
pub fn shape_of(text: Str) -> Text { without_digits(plain_spelling(text)) }

fn without_digits(text: Str) -> Text { text.split_in(ascii_set("0123456789")).join("") }

// Keeps just the letters and digits, in lower case.
fn essence(text: Str) -> Text {
  var kept = ""
  for c in unicode.name_key(text).chars {
    if unicode.is_letter(c) or c.is_digit() { kept.push_char(c) }
  }

  kept
}

// One or two characters, such as a menu choice or a quantity, often match by chance.
pub fn is_distinctive(text: Str) -> Bool { text.size >= 3 }
