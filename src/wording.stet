// What the program's words mean.
import unicode
import ./wording/choices
import ./wording/phrases { clauses, says_any, spaced_words, words_in }

// A menu's question has one of `menu_words`, and no others but `menu_filler`. So "Your choice" is a
// menu, while "Choose a template" and "Another item" are part of a form.
const menu_words: List<Text> = [
  "another", "menu", "choice", "option", "selection", "command", "action", "what",
]

const menu_filler: List<Text> = [
  "a", "an", "the", "your", "you", "do", "would", "like", "want", "to", "please", "enter", "choose",
  "select", "make", "create", "print", "main", "next", "now", "invoice", "reminder", "one", "y",
  "n", "yes", "no", "or", "for",
]

// A menu that offers one of these has a form under way.
const unfinished_phrases: List<Text> = ["cancel", "abort", "to print", "to save", "to confirm"]

const list_phrases: List<Text> = [
  "to finish", "to end", "to stop", "when done", "when finished", "if done", "no more",
]

const client_phrases: List<Text> = ["client", "customer", "company", "bill to", "recipient"]

// A question that asks for the client's name has no words but these.
const naming_words: List<Text> = [
  "client", "customer", "company", "recipient", "bill", "billing", "invoice", "reminder", "to",
  "for", "or", "a", "the", "which", "please", "enter", "choose", "select", "id", "code", "number",
  "no", "name", "full", "s", "of",
]

const address_phrases: List<Text> = ["address", "email", "e mail"]
const contact_phrases: List<Text> = ["house", "flat", "street", "phone", "telephone", "mobile"]
const number_phrases: List<Text> = ["number", "no", "nr", "num", "ref", "reference", "id"]
const date_phrases: List<Text> = ["date", "dated", "day", "when", "deadline"]
const event_phrases: List<Text> = ["due", "issued", "sent", "paid"]
const quantity_phrases: List<Text> = ["number of", "no of", "nr of", "num of"]

// These name an invoice's own number, even if they go on to say "of".
const invoice_number_phrases: List<Text> = [
  "invoice number",
  "invoice no",
  "number of the invoice",
  "number of this invoice",
]

// "Menu number" and "Fee (no VAT)" have a word for a number, but their answers come round again.
const recurring_phrases: List<Text> = [
  "menu", "choice", "choose", "option", "select", "quantity", "fee", "amount", "price",
]

// These ask what's left to pay on an invoice, unless it's a charge for paying late.
const balance_phrases: List<Text> = [
  "owed", "owing", "outstanding", "balance", "unpaid", "remaining", "arrears", "left to pay",
  "amount due", "total due", "amount overdue", "overdue amount",
]

const surcharge_phrases: List<Text> = ["late", "penalty", "interest", "charge"]

// With one of these, "Customer order number" isn't a client code, nor "Fee note number" a fee.
const document_phrases: List<Text> = [
  "invoice", "order", "po", "job", "note", "quote", "receipt", "ref", "reference",
]

pub fn asks_for_list(prompt: Str) -> Bool { says_any(prompt, list_phrases) }
pub fn mentions_client(question: Str) -> Bool { says_any(question, client_phrases) }
pub fn asks_for_address(question: Str) -> Bool { says_any(question, address_phrases) }

// This is the widest of four tests, each of which passes less than the one before:
//
// 1. `has_number_word` passes even "Phone number" and "Number of copies".
// 2. `asks_for_serial` passes numbers that are only given out once, but also "Paid? (yes/no)".
// 3. `Role.can_number_form` leaves out yes-or-no questions and "Another?".
// 4. `Ledger.is_at_own_number` goes by the forms, to pass "Invoice number" and not the "PO number"
//    beside it.
pub fn has_number_word(question: Str) -> Bool {
  says_any(question, number_phrases)
    or question.contains("#")
    or spaced_words(question) == " invoice "
}

// Whether it asks for a house or a phone number.
pub fn asks_for_contact(question: Str) -> Bool {
  has_number_word(question) and says_any(question, contact_phrases)
}

// Whether it asks for a number or a reference that's only given out once, unlike a quantity, a menu
// choice, a fee or a code.
pub fn asks_for_serial(question: Str) -> Bool {
  if not has_number_word(question) { return false }
  if says_any(question, invoice_number_phrases) { return true }
  if says_any(question, quantity_phrases) or question.contains("# of ") { return false }
  may_recur =
    mentions_client(question) or asks_for_contact(question) or says_any(question, recurring_phrases)
  not may_recur or says_any(question, document_phrases)
}

// Only the subject counts, so "Due date for invoice no. …" does and "Number (date first)" doesn't.
pub fn asks_for_date(question: Str) -> Bool {
  subject = question.cut('(').0.cut_text(" for ").0
  says_any(subject, date_phrases)
    or (says_any(subject, event_phrases) and not has_number_word(subject))
}

// Whether it plainly asks for a quantity, a menu choice or a fee.
pub fn asks_for_recurring(question: Str) -> Bool {
  says_any(question, quantity_phrases + recurring_phrases) and not asks_for_serial(question)
}

pub fn asks_for_balance(question: Str) -> Bool {
  (says_any(question, balance_phrases) and not says_any(question, surcharge_phrases))
    or spaced_words(question) is " amount " | " total "
}

// Whether it's a question such as "Another invoice?".
pub fn offers_another(question: Str) -> Bool {
  says_any(question, ["another"]) and is_menu(question)
}

// Whether it's a menu, "Another?" or "Press Enter to exit", which come when no form is under way.
pub fn is_between_forms(question: Str, prompt: Str) -> Bool {
  only_leaves = says_any(question, ["to quit", "to exit"])
    and spaced_words(question).count(" to ") == 1
    and question.split_in(ascii_set(".!")).any(it => spaced_words(it).starts_with(" press "))
  only_leaves
    or offers_another(question)
    or (is_menu(question) and not says_any(prompt, unfinished_phrases))
}

fn is_menu(question: Str) -> Bool {
  clauses(unicode.lower(question.cut('(').0)).any(clause => {
    words = words_in(clause)
    words.any(it => menu_words.has(it))
      and words.all(it => menu_words.has(it) or menu_filler.has(it))
  })
}

// The part that a question plays in a form.
pub type Role =
  | another
  | yes_or_no
  | invoice_number  // A number or a reference that says "invoice"
  | other_number
  | menu
  | address
  | client
  | detail

// The order matters: "(yes/no)" has a word for a number, and "Client address" names no client.
pub fn role_of(question: Str) -> Role {
  if offers_another(question) { return :another }
  if choices.asks_yes_or_no(question) { return :yes_or_no }
  if asks_for_serial(question) {
    return if says_any(question, ["invoice"]) { :invoice_number } else { :other_number }
  }

  if is_menu(question) { return :menu }
  if asks_for_address(question) { return :address }
  if mentions_client(question) { :client } else { :detail }
}

// Whether its answer could be a form's number, so that Ctrl-O lists the invoices there.
pub fn Role.can_number_form(self) -> Bool { self is :invoice_number | :other_number }

// Whether it says whose form it is, or which.
pub fn Role.names_form(self) -> Bool { self is :client or @can_number_form() }

// A question is saved without its "? [y/N]", so only the answer may show that it took yes or no.
// A blank does at "New client", but at "Client" it's a client that she didn't name.
pub fn Role.given(self, question: Str, answer: Str) -> Role {
  match self {
    :client | :detail if choices.bare_yes_or_no(answer) is not none => :yes_or_no
    :client if answer.is_empty() and not asks_for_name(question) => :yes_or_no
    else => self
  }
}

fn asks_for_name(question: Str) -> Bool {
  subject = unicode.lower(question.cut('(').0)
  words = words_in(subject)
  words.has("who") or words.all(it => naming_words.has(it) or (it == "new" and words.has("name")))
}
