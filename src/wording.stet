// What the program's words mean.
import unicode
import ./wording/phrases {
  begins_with_any, clauses, has_letters, says_any, spaced_words, without_phrase, words_in,
}

// These are sure enough to count even in a prompt, as in "Invalid date, try again:".
const retry_phrases: List<Text> = ["invalid", "not valid", "not a valid", "try again", "incorrect"]

const complaint_phrases: List<Text> = [
  "error", "sorry", "wrong", "bad", "illegal", "unknown", "unrecognized", "unrecognised",
  "not recognized", "not recognised", "not found", "no such", "not allowed", "not accepted",
  "not a number", "not a date", "a valid", "cannot", "can t", "couldn t", "could not",
  "doesn t exist", "does not exist", "already exists", "already used", "already in use",
  "already been used", "duplicate", "rejected", "failed", "out of range", "too long", "too short",
  "must be", "is required",
]

// An invoice's terms share some words with a complaint.
const payment_phrases: List<Text> = ["must be made", "must be paid", "payment is required"]

const cancel_phrases: List<Text> = [
  "canceled",
  "cancelled",
  "aborted",
  "discarded",
  "abandoned",
  "not saved",
  "nothing saved",
  "nothing was saved",
  "not printed",
  "nothing printed",
  "nothing was printed",
]

// A line that begins with one of these, and has a figure, is about an older invoice.
const past_words: List<Text> = ["last", "previous", "earlier", "old"]

// With these, a complaint such as "Unknown client" is only a remark.
const carry_on_phrases: List<Text> = [
  "new client", "new customer", "create it", "create one", "creating", "add it", "add them",
  "adding", "warning", "continuing", "anyway",
]

const confirm_phrases: List<Text> = [
  "correct", "confirm", "proceed", "ok to", "is this ok", "is that ok", "print it", "print this",
  "print invoice", "print the invoice", "print reminder", "print the reminder",
]

const yes_or_no_phrases: List<Text> = ["y n", "yes no", "y or n", "yes or no"]

// A question that begins with one of these, and has one of `mistake_words`, asks her to check.
const check_openers: List<Text> = ["is", "are", "was", "were", "any", "anything", "something"]

const mistake_words: List<Text> = [
  "incorrect", "invalid", "wrong", "mistake", "mistakes", "error", "errors",
]

// One that begins with any of these is answered with yes or no.
const yes_or_no_openers: List<Text> = check_openers + ["do", "does", "did", "would", "shall", "try"]

const quit_words: List<Text> = ["quit", "exit", "cancel", "abort"]

const blank_names: List<Text> = [
  "blank", "empty", "nothing", "enter", "return", "blank line", "empty line",
]

// A pause names one of `key_words`, and has no others but `pause_filler`.
const key_words: List<Text> = ["enter", "return", "key", "space", "spacebar"]

const pause_filler: List<Text> = [
  "please", "press", "hit", "any", "a", "the", "bar", "or", "to", "for", "continue", "proceed",
  "go", "carry", "on", "back", "main", "menu", "try", "start", "again", "over", "retry", "when",
  "ready", "exit", "quit", "close",
]

// A menu's question has one of `menu_words`, and no others but `menu_filler`. So "Your choice" is a
// menu, while "Choose a template" and "Another item" are part of a form.
const menu_words: List<Text> = [
  "another", "menu", "choice", "option", "selection", "command", "action", "what",
]

const menu_filler: List<Text> = [
  "a", "an", "the", "your", "you", "do", "would", "like", "want", "to", "please", "enter", "choose",
  "select", "make", "create", "print", "main", "next", "now", "invoice", "reminder", "one", "y",
  "n", "yes", "no", "or", "for",
]

// A menu that offers one of these has a form under way.
const unfinished_phrases: List<Text> = ["cancel", "abort", "to print", "to save", "to confirm"]

const list_phrases: List<Text> = [
  "to finish", "to end", "to stop", "when done", "when finished", "if done", "no more",
]

const client_phrases: List<Text> = ["client", "customer", "company", "bill to", "recipient"]

// A question that asks for the client's name has no words but these.
const naming_words: List<Text> = [
  "client", "customer", "company", "recipient", "bill", "billing", "invoice", "reminder", "to",
  "for", "or", "a", "the", "which", "please", "enter", "choose", "select", "id", "code", "number",
  "no", "name", "full", "s", "of",
]

const address_phrases: List<Text> = ["address", "email", "e mail"]
const contact_phrases: List<Text> = ["house", "flat", "street", "phone", "telephone", "mobile"]
const number_phrases: List<Text> = ["number", "no", "nr", "num", "ref", "reference", "id"]
const date_phrases: List<Text> = ["date", "dated", "day", "when", "deadline"]
const event_phrases: List<Text> = ["due", "issued", "sent", "paid"]
const quantity_phrases: List<Text> = ["number of", "no of", "nr of", "num of"]

// These name an invoice's own number, even if they go on to say "of".
const invoice_number_phrases: List<Text> = [
  "invoice number",
  "invoice no",
  "number of the invoice",
  "number of this invoice",
]

// "Menu number" and "Fee (no VAT)" have a word for a number, but their answers come round again.
const recurring_phrases: List<Text> = [
  "menu", "choice", "choose", "option", "select", "quantity", "fee", "amount", "price",
]

// These ask what's left to pay on an invoice, unless it's a charge for paying late.
const balance_phrases: List<Text> = [
  "owed", "owing", "outstanding", "balance", "unpaid", "remaining", "arrears", "left to pay",
  "amount due", "total due", "amount overdue", "overdue amount",
]

const surcharge_phrases: List<Text> = ["late", "penalty", "interest", "charge"]

// With one of these, "Customer order number" isn't a client code, nor "Fee note number" a fee.
const document_phrases: List<Text> = [
  "invoice", "order", "po", "job", "note", "quote", "receipt", "ref", "reference",
]

fn is_question(clause: Str, openers: [Text]) -> Bool {
  (clause.ends_with("?") or says_any(clause, yes_or_no_phrases))
    and begins_with_any(clause, openers)
}

// As "Is anything incorrect?" is, which neither refuses nor complains.
fn is_check(clause: Str) -> Bool {
  is_question(clause, check_openers) and says_any(clause, mistake_words)
}

fn without_checks(text: Str) -> Text { clauses(text).filter(it => not is_check(it)).join("") }

pub fn asks_for_mistakes(question: Str) -> Bool { clauses("{question}?").any(it => is_check(it)) }

pub fn asks_yes_or_no(prompt: Str) -> Bool {
  says_any(prompt, yes_or_no_phrases)
    or clauses(prompt).any(clause => is_question(clause, yes_or_no_openers))
}

pub fn asks_again(prompt: Str) -> Bool { says_any(without_checks(prompt), retry_phrases) }
pub fn is_error(line: Str) -> Bool { line.lower_ascii().starts_with("error:") }
pub fn carries_on(line: Str) -> Bool { says_any(line, carry_on_phrases) }
pub fn asks_for_list(prompt: Str) -> Bool { says_any(prompt, list_phrases) }
pub fn mentions_client(question: Str) -> Bool { says_any(question, client_phrases) }
pub fn asks_for_address(question: Str) -> Bool { says_any(question, address_phrases) }

// "Last invoice: 1038 (cancelled)" cancels nothing.
pub fn cancels(line: Str) -> Bool {
  is_about_past = begins_with_any(line, past_words) and line.bytes.any(b => b.is_digit())
  says_any(line, cancel_phrases) and not is_about_past
}

pub fn complains(line: Str) -> Bool {
  var rest = spaced_words(without_checks(line))
  for phrase in payment_phrases { rest = without_phrase(rest, phrase) }
  asks_again(line) or says_any(rest, complaint_phrases)
}

pub fn bears_on_answer(line: Str) -> Bool { complains(line) or cancels(line) or carries_on(line) }

// Whether it says no more than "Press Enter to continue" does.
pub fn only_pauses(text: Str) -> Bool {
  says_any(text, key_words)
    and says_any(text, ["press", "hit", "enter to", "return to", "key to"])
    and words_in(unicode.lower(text)).all(word => key_words.has(word) or pause_filler.has(word))
}

// If the prompt is a pause, returns what it says before that. It may go on to offer something else,
// such as "or q to quit". "Notes (press Enter to continue)" is a question, and not a pause.
pub fn before_pause(prompt: Str) -> Text? {
  plain = prompt.lower_ascii()
  for at in 0..plain.size {
    may_begin =
      at == 0 or ["please ", "press ", "hit "].any(it => plain.bytes[at..].starts_with(it))
    if not may_begin
        or not only_pauses(plain[at..].cut(',').0.cut_text(" (").0.cut_text(" or ").0) {
      continue
    }

    before = prompt[..at].trim_end()
    is_statement = before.bytes.last() is some('.' | '!') or complains(before) or cancels(before)
    if is_statement or not has_letters(before) { return prompt[..at] }
  }

  none
}

// This is the widest of four tests, each of which passes less than the one before:
//
// 1. `has_number_word` passes even "Phone number" and "Number of copies".
// 2. `asks_for_serial` passes numbers that are only given out once, but also "Paid? (yes/no)".
// 3. `Role.can_number_form` leaves out yes-or-no questions and "Another?".
// 4. `Ledger.is_at_own_number` goes by the forms, to pass "Invoice number" and not the "PO number"
//    beside it.
pub fn has_number_word(question: Str) -> Bool {
  says_any(question, number_phrases)
    or question.contains("#")
    or spaced_words(question) == " invoice "
}

// Whether it asks for a house or a phone number.
pub fn asks_for_contact(question: Str) -> Bool {
  has_number_word(question) and says_any(question, contact_phrases)
}

// Whether it asks for a number or a reference that's only given out once, unlike a quantity, a menu
// choice, a fee or a code.
pub fn asks_for_serial(question: Str) -> Bool {
  if not has_number_word(question) { return false }
  if says_any(question, invoice_number_phrases) { return true }
  if says_any(question, quantity_phrases) or question.contains("# of ") { return false }
  may_recur =
    mentions_client(question) or asks_for_contact(question) or says_any(question, recurring_phrases)
  not may_recur or says_any(question, document_phrases)
}

// Only the subject counts, so "Due date for invoice no. …" does and "Number (date first)" doesn't.
pub fn asks_for_date(question: Str) -> Bool {
  subject = question.cut('(').0.cut_text(" for ").0
  says_any(subject, date_phrases)
    or (says_any(subject, event_phrases) and not has_number_word(subject))
}

// Whether it plainly asks for a quantity, a menu choice or a fee.
pub fn asks_for_recurring(question: Str) -> Bool {
  says_any(question, quantity_phrases + recurring_phrases) and not asks_for_serial(question)
}

pub fn asks_for_balance(question: Str) -> Bool {
  (says_any(question, balance_phrases) and not says_any(question, surcharge_phrases))
    or spaced_words(question) is " amount " | " total "
}

// Whether it's a question such as "Is this correct?".
pub fn asks_to_confirm(question: Str) -> Bool {
  says_any(question, confirm_phrases) or spaced_words(question) is " print " | " print y n "
}

// Whether it's a question such as "Another invoice?".
pub fn offers_another(question: Str) -> Bool {
  says_any(question, ["another"]) and is_menu(question)
}

// Whether it's a menu, "Another?" or "Press Enter to exit", which come when no form is under way.
pub fn is_between_forms(question: Str, prompt: Str) -> Bool {
  only_leaves = says_any(question, ["to quit", "to exit"])
    and spaced_words(question).count(" to ") == 1
    and question.split_in(ascii_set(".!")).any(it => spaced_words(it).starts_with(" press "))
  only_leaves
    or offers_another(question)
    or (is_menu(question) and not says_any(prompt, unfinished_phrases))
}

fn is_menu(question: Str) -> Bool {
  clauses(unicode.lower(question.cut('(').0)).any(clause => {
    words = words_in(clause)
    words.any(it => menu_words.has(it))
      and words.all(it => menu_words.has(it) or menu_filler.has(it))
  })
}

// The part that a question plays in a form.
pub type Role =
  | another
  | yes_or_no
  | invoice_number  // A number or a reference that says "invoice"
  | other_number
  | menu
  | address
  | client
  | detail

// The order matters: "(yes/no)" has a word for a number, and "Client address" names no client.
pub fn role_of(question: Str) -> Role {
  if offers_another(question) { return :another }
  if asks_yes_or_no(question) { return :yes_or_no }
  if asks_for_serial(question) {
    return if says_any(question, ["invoice"]) { :invoice_number } else { :other_number }
  }

  if is_menu(question) { return :menu }
  if asks_for_address(question) { return :address }
  if mentions_client(question) { :client } else { :detail }
}

// Whether its answer could be a form's number, so that Ctrl-O lists the invoices there.
pub fn Role.can_number_form(self) -> Bool { self is :invoice_number | :other_number }

// Whether it says whose form it is, or which.
pub fn Role.names_form(self) -> Bool { self is :client or @can_number_form() }

// A question is saved without its "? [y/N]", so only the answer may show that it took yes or no.
// A blank does at "New client", but at "Client" it's a client that she didn't name.
pub fn Role.given(self, question: Str, answer: Str) -> Role {
  match self {
    :client | :detail if is_yes_or_no(answer) => :yes_or_no
    :client if answer.is_empty() and not asks_for_name(question) => :yes_or_no
    else => self
  }
}

fn asks_for_name(question: Str) -> Bool {
  subject = unicode.lower(question.cut('(').0)
  words = words_in(subject)
  words.has("who") or words.all(it => naming_words.has(it) or (it == "new" and words.has("name")))
}

fn is_yes_or_no(answer: Str) -> Bool {
  answer.size <= 3 and answer.lower_ascii() is "y" | "yes" | "n" | "no"
}

pub type Choice = yes | no | quit

pub fn choice_at(prompt: Str, answer: Str) -> Choice? {
  if is_named_for_quitting(prompt, answer) { :quit } else { yes_or_no(answer) }
}

// As q is in "q to quit" and "q=quit", or as the word "quit" is itself.
fn is_named_for_quitting(prompt: Str, answer: Str) -> Bool {
  pieces = unicode.lower(prompt)
    .replace("=", " to ")
    .split_in(ascii_set(" ()[]<>'\"`,;:/?"))
    .map(piece => if piece == "." { piece } else { piece.trim_chars(ascii_set(".!")) })
  said = " {pieces.filter(piece => not piece.is_empty()).join(" ")} "
  names = if answer.is_empty() { blank_names } else { [unicode.lower(answer)] }
  quit_words.any(word => names.any(name => {
    said.contains(if name == word { " {word} " } else { " {name} to {word} " })
  }))
}

fn yes_or_no(answer: Str) -> Choice? {
  match spaced_words(answer) {
    " y " | " yes " => :yes
    " n " | " no " => :no
    else => none
  }
}

// Returns what Enter alone means. That's no at [y/N], and at (y/n) for all that can be told.
pub fn default_choice(prompt: Str) -> Choice? {
  words = words_in(prompt)
  is_bracketed = prompt.trim_chars(ascii_set(" :?>")).bytes.last() is some(']' | ')')
  shown = if is_bracketed { yes_or_no(try words.last()) } else { none }
  if shown is some(:yes) { return :yes }
  if words.any(it => it is "Y" | "Yes" | "YES") and words.any(it => it is "n" | "no") {
    return :yes
  }

  if says_any(prompt, yes_or_no_phrases) { :no } else { shown }
}
