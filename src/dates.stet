// Dates, in the styles that people type them.
import time { Date }
import zone
import ./serials

// How to read a date such as 03/04/2027.
pub type Order = day_first | month_first

// `style` is a strftime pattern that writes `date` exactly as it was typed.
pub data Written { date: Date, style: Text }

const day_first_styles = numeric_styles("d", "m")
const month_first_styles = numeric_styles("m", "d")

const clear_styles: List<Text> = [
  "%Y-%m-%d",
  "%Y/%m/%d",
  "%-d %B %Y",
  "%d %B %Y",
  "%-d %b %Y",
  "%d %b %Y",
  "%d-%b-%Y",
  "%B %-d, %Y",
  "%b %-d, %Y",
  "%B %-d %Y",
  "%b %-d %Y",
]

// A billing period is read as the first day of its month. 2027-01 isn't here, since it's as likely
// to be the year's first invoice.
const month_styles: List<Text> = ["%B %Y", "%b %Y"]

// These are only months where no number is asked for. 2027-1 is always a number.
const figure_month_styles = ["%Y", "%y"].flat_map(year => ["-", "/"].flat_map(mark => [
  "{year}{mark}%m",
  "%m{mark}{year}",
  "%-m{mark}{year}",
]))

const month_names: List<Text> = [
  "january", "february", "march", "april", "may", "june", "july", "august", "september", "october",
  "november", "december",
]

const day_names: List<Text> = [
  "monday", "tuesday", "wednesday", "thursday", "friday", "saturday", "sunday",
]

const small_words: List<Text> = ["nd", "th", "the", "of"]
const not_in_words = ascii_set("0123456789 ,./-")

fn numeric_styles(first: Str, second: Str) -> List<Text> {
  var styles = List<Text>()
  for mark in ["/", ".", "-"] {
    for year in ["%Y", "%y"] {
      styles.push("%{first}{mark}%{second}{mark}{year}")
      styles.push("%-{first}{mark}%-{second}{mark}{year}")
    }
  }

  styles
}

pub fn Written.is_month(self) -> Bool { month_styles.has(@style) }

pub fn write(date: Date, style: Str) -> Text { zone.format(style, date.start_of_day()) }

// `order` decides only where the text could be read both ways.
pub fn parse(text: Str, order: Order) -> Written? {
  if not could_be_date(text) { return none }
  parse_in(text, clear_styles) else parse_in(text, month_styles) else match order {
    :day_first => parse_in(text, day_first_styles) else parse_in(text, month_first_styles)
    :month_first => parse_in(text, month_first_styles) else parse_in(text, day_first_styles)
  }
}

// Whether it's a year and one other figure, as 2026-12, 12/26 and 2026-13 are.
pub fn is_year_and_figure(text: Str) -> Bool {
  if not text.bytes.all(b => b.is_digit() or b is '-' | '/') { return false }
  [first, second] = text.split_in(ascii_set("-/")) else return false
  [first, second].any(figure => serials.is_year(figure) or serials.is_short_year(figure))
}

// Reads a month that's written in figures, such as 2026-12 or 12/2026.
pub fn parse_month(text: Str) -> Written? {
  if is_year_and_figure(text) { parse_in(text, figure_month_styles) } else { none }
}

// Every style has two separate parts and ends in a digit. Most answers fail this quick test.
fn could_be_date(text: Str) -> Bool {
  text.bytes.last() is some(last)
    and last.is_digit()
    and text.bytes.any(b => b is ' ' | '/' | '.' | '-')
}

fn parse_in(text: Str, styles: [Text]) -> Written? {
  for style in styles {
    parsed = zone.parse(style, text) else continue
    date = parsed.local_time().date
    if write(date, style) == text { return Written { date, style } }
  }

  none
}

// Whether it's a date, even in a style that can't be written back, such as "7th dec" or 7/01/2027.
pub fn is_date(text: Str) -> Bool {
  if not text.bytes.any(b => b.is_digit()) { return false }
  plain = text.lower_ascii().replace("1st", "1").replace("3rd", "3")  // Unlike in "12 May St"
  words = plain.split_in(not_in_words).filter(word => not word.is_empty())
  if words.is_empty() {
    return is_numeric_date(text) or parse_month(text) is not none
  }

  words.any(word => abbreviates(word, month_names))
    and words.all(
      word => abbreviates(word, month_names)
        or abbreviates(word, day_names)
        or small_words.has(word)
    )
}

fn abbreviates(word: Str, names: [Text]) -> Bool {
  word.size >= 3 and names.any(name => name.starts_with(word))
}

fn is_numeric_date(text: Str) -> Bool {
  [some(a), some(b), some(c)] =
    text.split_in(ascii_set("/.-")).map(it => it.to_int()) else return false
  if a >= 1000 { return a <= 9999 and 1 <= b <= 12 and 1 <= c <= 31 }
  1 <= min(a, b) <= 12 and max(a, b) <= 31 and (c < 100 or 1000 <= c <= 9999)
}

// Returns the order that this text gives away, if it can be read in only one, or if just one makes
// it the day on which it was typed.
pub fn order_of(text: Str, typed_on: Date) -> Order? {
  if not could_be_date(text) { return none }
  match (parse_in(text, day_first_styles)?.date, parse_in(text, month_first_styles)?.date) {
    (some(_), none) => :day_first
    (none, some(_)) => :month_first
    (some(a), some(b)) if a != b and a == typed_on => :day_first
    (some(a), some(b)) if a != b and b == typed_on => :month_first
    else => none
  }
}

// Returns the same day of the next month. The last day of a month leads to the next one's last.
pub fn month_after(date: Date) -> Date? {
  next = try date.plus_months(1)
  if date == date.year_month().last_day() { next.year_month().last_day() } else { next }
}
