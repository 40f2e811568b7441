// Knows a yes-or-no question, and whether her answer means yes, no or quit.
import unicode
import ./phrases { begins_with_any, clauses, says_any, spaced_words, words_in }

pub type Choice = yes | no | quit

pub fn choice_at(prompt: Str, answer: Str) -> Choice? {
  if is_named_for_quitting(prompt, answer) { :quit } else { punctuated_yes_or_no(answer) }
}

const blank_names: List<Text> = [
  "blank", "empty", "nothing", "enter", "return", "blank line", "empty line",
]

const quit_words: List<Text> = ["quit", "exit", "cancel", "abort"]

// As q is in "q to quit" and "q=quit", or as the word "quit" is itself.
fn is_named_for_quitting(prompt: Str, answer: Str) -> Bool {
  pieces = unicode.lower(prompt)
    .replace("=", " to ")
    .split_in(ascii_set(" ()[]<>'\"`,;:/?"))
    .map(piece => if piece == "." { piece } else { piece.trim_chars(ascii_set(".!")) })
  said = " {pieces.filter(piece => not piece.is_empty()).join(" ")} "
  names = if answer.is_empty() { blank_names } else { [unicode.lower(answer)] }
  quit_words.any(word => names.any(name => {
    said.contains(if name == word { " {word} " } else { " {name} to {word} " })
  }))
}

// Reads y, yes, n or no in any case, with nothing around it. So "No." may still be a name.
internal fn bare_yes_or_no(answer: Str) -> Choice? {
  if answer.size > 3 { return none }
  match answer.lower_ascii() {
    "y" | "yes" => :yes
    "n" | "no" => :no
    else => none
  }
}

// The same, but with any punctuation around it, so that "No." still turns a form down.
fn punctuated_yes_or_no(answer: Str) -> Choice? { bare_yes_or_no(spaced_words(answer).trim()) }

const yes_or_no_phrases: List<Text> = ["y n", "yes no", "y or n", "yes or no"]

// Returns what Enter alone means. That's no at [y/N], and at (y/n) for all that can be told.
pub fn default_choice(prompt: Str) -> Choice? {
  words = words_in(prompt)
  is_bracketed = prompt.trim_chars(ascii_set(" :?>")).bytes.last() is some(']' | ')')
  shown = if is_bracketed { punctuated_yes_or_no(try words.last()) } else { none }
  if shown is some(:yes) { return :yes }
  if words.any(it => it is "Y" | "Yes" | "YES") and words.any(it => it is "n" | "no") {
    return :yes
  }

  if says_any(prompt, yes_or_no_phrases) { :no } else { shown }
}

// A question that begins with one of these, and has one of `mistake_words`, asks her to check.
const check_openers: List<Text> = ["is", "are", "was", "were", "any", "anything", "something"]

// One that begins with any of these is answered with yes or no.
const yes_or_no_openers: List<Text> = check_openers + ["do", "does", "did", "would", "shall", "try"]

pub fn asks_yes_or_no(prompt: Str) -> Bool {
  says_any(prompt, yes_or_no_phrases)
    or clauses(prompt).any(clause => is_question(clause, yes_or_no_openers))
}

fn is_question(clause: Str, openers: [Text]) -> Bool {
  (clause.ends_with("?") or says_any(clause, yes_or_no_phrases))
    and begins_with_any(clause, openers)
}

const mistake_words: List<Text> = [
  "incorrect", "invalid", "wrong", "mistake", "mistakes", "error", "errors",
]

// As "Is anything incorrect?" is, which neither refuses nor complains.
fn is_check(clause: Str) -> Bool {
  is_question(clause, check_openers) and says_any(clause, mistake_words)
}

internal fn without_checks(text: Str) -> Text {
  clauses(text).filter(it => not is_check(it)).join("")
}

pub fn asks_for_mistakes(question: Str) -> Bool { clauses("{question}?").any(it => is_check(it)) }

const confirm_phrases: List<Text> = [
  "correct", "confirm", "proceed", "ok to", "is this ok", "is that ok", "print it", "print this",
  "print invoice", "print the invoice", "print reminder", "print the reminder",
]

// Whether it's a question such as "Is this correct?".
pub fn asks_to_confirm(question: Str) -> Bool {
  says_any(question, confirm_phrases) or spaced_words(question) is " print " | " print y n "
}
