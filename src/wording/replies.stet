// Judges what the program says after an answer: whether it complains, cancels or only pauses.
import unicode
import ./choices { without_checks }
import ./phrases { begins_with_any, has_letters, says_any, spaced_words, without_phrase, words_in }

// These are sure enough to count even in a prompt, as in "Invalid date, try again:".
const retry_phrases: List<Text> = ["invalid", "not valid", "not a valid", "try again", "incorrect"]

pub fn asks_again(prompt: Str) -> Bool { says_any(without_checks(prompt), retry_phrases) }

pub fn is_error(line: Str) -> Bool { line.lower_ascii().starts_with("error:") }

// An invoice's terms share some words with a complaint.
const payment_phrases: List<Text> = ["must be made", "must be paid", "payment is required"]

const complaint_phrases: List<Text> = [
  "error", "sorry", "wrong", "bad", "illegal", "unknown", "unrecognized", "unrecognised",
  "not recognized", "not recognised", "not found", "no such", "not allowed", "not accepted",
  "not a number", "not a date", "a valid", "cannot", "can t", "couldn t", "could not",
  "doesn t exist", "does not exist", "already exists", "already used", "already in use",
  "already been used", "duplicate", "rejected", "failed", "out of range", "too long", "too short",
  "must be", "is required",
]

pub fn complains(line: Str) -> Bool {
  var rest = spaced_words(without_checks(line))
  for phrase in payment_phrases { rest = without_phrase(rest, phrase) }
  asks_again(line) or says_any(rest, complaint_phrases)
}

// With these, a complaint such as "Unknown client" is only a remark.
const carry_on_phrases: List<Text> = [
  "new client", "new customer", "create it", "create one", "creating", "add it", "add them",
  "adding", "warning", "continuing", "anyway",
]

pub fn carries_on(line: Str) -> Bool { says_any(line, carry_on_phrases) }

// A line that begins with one of these, and has a figure, is about an older invoice.
const past_words: List<Text> = ["last", "previous", "earlier", "old"]

const cancel_phrases: List<Text> = [
  "canceled",
  "cancelled",
  "aborted",
  "discarded",
  "abandoned",
  "not saved",
  "nothing saved",
  "nothing was saved",
  "not printed",
  "nothing printed",
  "nothing was printed",
]

// "Last invoice: 1038 (cancelled)" cancels nothing.
pub fn cancels(line: Str) -> Bool {
  is_about_past = begins_with_any(line, past_words) and line.bytes.any(b => b.is_digit())
  says_any(line, cancel_phrases) and not is_about_past
}

pub fn bears_on_answer(line: Str) -> Bool { complains(line) or cancels(line) or carries_on(line) }

// A pause names one of `key_words`, and has no others but `pause_filler`.
const key_words: List<Text> = ["enter", "return", "key", "space", "spacebar"]

const pause_filler: List<Text> = [
  "please", "press", "hit", "any", "a", "the", "bar", "or", "to", "for", "continue", "proceed",
  "go", "carry", "on", "back", "main", "menu", "try", "start", "again", "over", "retry", "when",
  "ready", "exit", "quit", "close",
]

// Whether it says no more than "Press Enter to continue" does.
pub fn only_pauses(text: Str) -> Bool {
  says_any(text, key_words)
    and says_any(text, ["press", "hit", "enter to", "return to", "key to"])
    and words_in(unicode.lower(text)).all(word => key_words.has(word) or pause_filler.has(word))
}

// If the prompt is a pause, returns what it says before that. It may go on to offer something else,
// such as "or q to quit". "Notes (press Enter to continue)" is a question, and not a pause.
pub fn before_pause(prompt: Str) -> Text? {
  plain = prompt.lower_ascii()
  for at in 0..plain.size {
    may_begin =
      at == 0 or ["please ", "press ", "hit "].any(it => plain.bytes[at..].starts_with(it))
    if not may_begin
        or not only_pauses(plain[at..].cut(',').0.cut_text(" (").0.cut_text(" or ").0) {
      continue
    }

    before = prompt[..at].trim_end()
    is_statement = before.bytes.last() is some('.' | '!') or complains(before) or cancels(before)
    if is_statement or not has_letters(before) { return prompt[..at] }
  }

  none
}
