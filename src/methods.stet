// A method looks at how a precedent's answer came about, and does the same in a new situation.
import time
import ./date_sense
import ./dates
import ./examples { Example, Examples, Situation }
import ./serials

// A date further back than this has nothing to do with the day on which it was typed.
const max_days_back = 31

pub type Method =
  | copy_of(Text)     // Another answer, perhaps with text around it, as in invoice-1042.pdf
  | days_after(Text)  // Counted from another answer's date
  | days_from_today
  | month_later
  | next_month  // The same, for a month in figures
  | repeat

// `how` begins the reason, and words such as "last time" end it. `is_plausible` means that the
// guess is worth offering before the method has ever been right.
pub data Guess { text: Text, how: Text, is_plausible: Bool }

// The methods that could apply to this question, with the likeliest first.
pub fn candidates(examples: Examples, order: dates.Order) -> List<Method> {
  var copies = List<Method>(), offsets = List<Method>()
  for question in examples.now.questions() {
    if question == examples.question { continue }
    answer = examples.now.answer_to(question) else panic("it has been answered")
    if serials.is_distinctive(answer) { copies.push(:copy_of(question)) }
    if dates.parse(answer, order) is not none { offsets.push(:days_after(question)) }
  }

  var found = copies
  sense = date_sense.at(examples.question)
  if examples.past.any(example => sense.is_date(example.text)) {
    found.append(offsets + [:days_from_today, :month_later])
  }

  if examples.takes_months() { found.push(:next_month) }
  found + [:repeat]
}

pub fn Method.apply(self, precedent: Example, now: Situation, order: dates.Order) -> Guess? {
  match self {
    :copy_of(question) => copy_of(question, precedent, now)
    :days_after(question) => days_after(question, precedent, now, order)
    :days_from_today => days_from_today(precedent, now, order)
    :month_later => month_later(precedent, try dates.parse(precedent.text, order))
    :next_month => month_later(precedent, try dates.parse_month(precedent.text))
    :repeat => Guess {
      text: precedent.text,
      how: "the same as",
      is_plausible: not dates.is_date(precedent.text),
    }
  }
}

fn copy_of(question: Str, precedent: Example, now: Situation) -> Guess? {
  source = try precedent.situation.answer_to(question)
  if not serials.is_distinctive(source) { return none }
  (before, after) = precedent.text.cut_text(source)
  text = "{before}{try now.answer_to(question)}{try after}"
  is_whole = precedent.text == source
  Guess {
    text,
    how: "{if is_whole { "copied" } else { "made" }} from {question}, like",
    is_plausible: is_whole,
  }
}

fn days_after(question: Str, precedent: Example, now: Situation, order: dates.Order) -> Guess? {
  written = try dates.parse(precedent.text, order)
  start_then = try dates.parse(try precedent.situation.answer_to(question), order)
  start_now = try dates.parse(try now.answer_to(question), order)
  days = time.days_between(start_then.date, written.date)
  text = dates.write(try start_now.date.plus_days(days), written.style)
  Guess { text, how: "{describe_offset(days, question)}, like", is_plausible: days >= 0 }
}

fn days_from_today(precedent: Example, now: Situation, order: dates.Order) -> Guess? {
  written = try dates.parse(precedent.text, order)
  days = time.days_between(precedent.situation.day, written.date)
  if days < -max_days_back or written.is_month() { return none }
  text = dates.write(try now.day.plus_days(days), written.style)
  Guess { text, how: "{describe_offset(days, "today")}, like", is_plausible: true }
}

fn month_later(precedent: Example, written: dates.Written) -> Guess? {
  text = dates.write(try dates.month_after(written.date), written.style)
  is_recent = time.days_between(written.date, precedent.situation.day) <= 366
  Guess { text, how: "a month after {precedent.text}, from", is_plausible: is_recent }
}

fn describe_offset(days: Int, start: Str) -> Text {
  if days == 0 { return "the same day as {start}" }
  "{days.abs().with_noun("day", "days")} {if days > 0 { "after" } else { "before" }} {start}"
}
