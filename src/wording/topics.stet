// Tells what a question asks for. It may pass several of these tests, but has just one Role.
import unicode
import ./phrases { says_any, spaced_words, words_in }

const client_phrases: List<Text> = ["client", "customer", "company", "bill to", "recipient"]

pub fn mentions_client(question: Str) -> Bool { says_any(question, client_phrases) }

// A question that asks for the client's name has no words but these.
const naming_words: List<Text> = [
  "client", "customer", "company", "recipient", "bill", "billing", "invoice", "reminder", "to",
  "for", "or", "a", "the", "which", "please", "enter", "choose", "select", "id", "code", "number",
  "no", "name", "full", "s", "of",
]

internal fn asks_for_name(question: Str) -> Bool {
  subject = unicode.lower(question.cut('(').0)
  words = words_in(subject)
  words.has("who") or words.all(it => naming_words.has(it) or (it == "new" and words.has("name")))
}

const address_phrases: List<Text> = ["address", "email", "e mail"]

pub fn asks_for_address(question: Str) -> Bool { says_any(question, address_phrases) }

const list_phrases: List<Text> = [
  "to finish", "to end", "to stop", "when done", "when finished", "if done", "no more",
]

pub fn asks_for_list(prompt: Str) -> Bool { says_any(prompt, list_phrases) }

const number_phrases: List<Text> = ["number", "no", "nr", "num", "ref", "reference", "id"]

// This is the widest of four tests, each of which passes less than the one before:
//
// 1. `has_number_word` passes even "Phone number" and "Number of copies".
// 2. `asks_for_serial` passes numbers that are only given out once, but also "Paid? (yes/no)".
// 3. `Role.can_number_form` leaves out yes-or-no questions and "Another?".
// 4. `Ledger.is_at_own_number` goes by the forms, to pass "Invoice number" and not the "PO number"
//    beside it.
pub fn has_number_word(question: Str) -> Bool {
  says_any(question, number_phrases)
    or question.contains("#")
    or spaced_words(question) == " invoice "
}

// These name an invoice's own number, even if they go on to say "of".
const invoice_number_phrases: List<Text> = [
  "invoice number",
  "invoice no",
  "number of the invoice",
  "number of this invoice",
]

const quantity_phrases: List<Text> = ["number of", "no of", "nr of", "num of"]

// "Menu number" and "Fee (no VAT)" have a word for a number, but their answers come round again.
const recurring_phrases: List<Text> = [
  "menu", "choice", "choose", "option", "select", "quantity", "fee", "amount", "price",
]

// With one of these, "Customer order number" isn't a client code, nor "Fee note number" a fee.
const document_phrases: List<Text> = [
  "invoice", "order", "po", "job", "note", "quote", "receipt", "ref", "reference",
]

// Whether it asks for a number or a reference that's only given out once, unlike a quantity, a menu
// choice, a fee or a code.
pub fn asks_for_serial(question: Str) -> Bool {
  if not has_number_word(question) { return false }
  if says_any(question, invoice_number_phrases) { return true }
  if says_any(question, quantity_phrases) or question.contains("# of ") { return false }
  may_recur =
    mentions_client(question) or asks_for_contact(question) or says_any(question, recurring_phrases)
  not may_recur or says_any(question, document_phrases)
}

// Whether it plainly asks for a quantity, a menu choice or a fee.
pub fn asks_for_recurring(question: Str) -> Bool {
  says_any(question, quantity_phrases + recurring_phrases) and not asks_for_serial(question)
}

const contact_phrases: List<Text> = ["house", "flat", "street", "phone", "telephone", "mobile"]

// Whether it asks for a house or a phone number.
pub fn asks_for_contact(question: Str) -> Bool {
  has_number_word(question) and says_any(question, contact_phrases)
}

const date_phrases: List<Text> = ["date", "dated", "day", "when", "deadline"]

const event_phrases: List<Text> = ["due", "issued", "sent", "paid"]

// Only the subject counts, so "Due date for invoice no. …" does and "Number (date first)" doesn't.
pub fn asks_for_date(question: Str) -> Bool {
  subject = question.cut('(').0.cut_text(" for ").0
  says_any(subject, date_phrases)
    or (says_any(subject, event_phrases) and not has_number_word(subject))
}

// These ask what's left to pay on an invoice, unless it's a charge for paying late.
const balance_phrases: List<Text> = [
  "owed", "owing", "outstanding", "balance", "unpaid", "remaining", "arrears", "left to pay",
  "amount due", "total due", "amount overdue", "overdue amount",
]

const surcharge_phrases: List<Text> = ["late", "penalty", "interest", "charge"]

pub fn asks_for_balance(question: Str) -> Bool {
  (says_any(question, balance_phrases) and not says_any(question, surcharge_phrases))
    or spaced_words(question) is " amount " | " total "
}
