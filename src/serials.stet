// Numbers that count up inside fixed text, such as 1042, INV-0042 or 17/2027.
import unicode

pub type Count = Int where 0 <= it

pub data Serial { prefix: Text, count: Count, width: Size, suffix: Text }

// Two spellings of one number, such as INV-0042 and inv 42, have the same Identity.
pub data Identity { series: Text, count: Count }

data Digits { start: Size, end: Size }

// The count is the last run of digits, passing over a year if there's another run.
pub fn parse(text: Str) -> Serial? {
  runs = digit_runs(text)
  run = try (runs.last_where(it => not is_year(text[it.start..it.end])) else runs.last())
  digits = text[run.start..run.end]
  count = try Count.of(try digits.to_int())
  Serial { prefix: text[..run.start], count, width: digits.size, suffix: text[run.end..] }
}

fn digit_runs(text: Str) -> List<Digits> {
  var runs = List<Digits>()
  for at, byte in text.bytes {
    if not byte.is_digit() { continue }
    if edit runs.last() is some(run) and run.end == at {
      run.end = at + 1
    } else {
      runs.push(Digits { start: at, end: at + 1 })
    }
  }

  runs
}

fn is_year(digits: Str) -> Bool { digits.size == 4 and digits.starts_with("20") }

pub fn Serial.text(self) -> Text { "{@prefix}{"{@count}".pad_start(@width, '0')}{@suffix}" }

pub fn Serial.identity(self) -> Identity {
  Identity { series: "{essence(@prefix)}#{essence(@suffix)}", count: @count }
}

// The series without its year, so that 2027-001 is of the same family as 2026-099.
pub fn family_of(series: Str) -> Text {
  year = year_in(series) else return series
  "{series[..year.start]}*{series[year.end..]}"
}

// The year that `family_of` leaves out.
pub fn year_of(series: Str) -> Int? {
  digits = try year_in(series)
  series[digits.start..digits.end].to_int()
}

fn year_in(series: Str) -> Digits? {
  digit_runs(series).first_where(it => is_year(series[it.start..it.end]))
}

pub fn identify(text: Str) -> Identity? { parse(text).map(serial => serial.identity()) }

// Keeps just the letters and digits, in lower case.
fn essence(text: Str) -> Text {
  var kept = ""
  for c in unicode.name_key(text).chars {
    if unicode.is_letter(c) or c.is_digit() { kept.push_char(c) }
  }

  kept
}

// One or two characters, such as a menu choice or a quantity, often match by chance.
pub fn is_distinctive(text: Str) -> Bool { text.size >= 3 }
