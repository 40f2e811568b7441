// Tells which part a question plays in a form, or between two forms.
import unicode
import ./choices
import ./phrases { clauses, says_any, spaced_words, words_in }
import ./topics { asks_for_address, asks_for_name, asks_for_serial, mentions_client }

// The part that a question plays in a form.
pub type Role =
  | another
  | yes_or_no
  | invoice_number  // A number or a reference that says "invoice"
  | other_number
  | menu
  | address
  | client
  | detail

// The order matters: "(yes/no)" has a word for a number, and "Client address" names no client.
pub fn of(question: Str) -> Role {
  if offers_another(question) { return :another }
  if choices.asks_yes_or_no(question) { return :yes_or_no }
  if asks_for_serial(question) {
    return if says_any(question, ["invoice"]) { :invoice_number } else { :other_number }
  }

  if is_menu(question) { return :menu }
  if asks_for_address(question) { return :address }
  if mentions_client(question) { :client } else { :detail }
}

// Whether its answer could be a form's number, so that Ctrl-O lists the invoices there.
pub fn Role.can_number_form(self) -> Bool { self is :invoice_number | :other_number }

// Whether it says whose form it is, or which.
pub fn Role.names_form(self) -> Bool { self is :client or @can_number_form() }

// A question is saved without its "? [y/N]", so only the answer may show that it took yes or no.
// A blank does at "New client", but at "Client" it's a client that she didn't name.
pub fn Role.given(self, question: Str, answer: Str) -> Role {
  match self {
    :client | :detail if choices.bare_yes_or_no(answer) is not none => :yes_or_no
    :client if answer.is_empty() and not asks_for_name(question) => :yes_or_no
    else => self
  }
}

// A menu's question has one of `menu_words`, and no others but `menu_filler`. So "Your choice" is a
// menu, while "Choose a template" and "Another item" are part of a form.
const menu_words: List<Text> = [
  "another", "menu", "choice", "option", "selection", "command", "action", "what",
]

const menu_filler: List<Text> = [
  "a", "an", "the", "your", "you", "do", "would", "like", "want", "to", "please", "enter", "choose",
  "select", "make", "create", "print", "main", "next", "now", "invoice", "reminder", "one", "y",
  "n", "yes", "no", "or", "for",
]

fn is_menu(question: Str) -> Bool {
  clauses(unicode.lower(question.cut('(').0)).any(clause => {
    words = words_in(clause)
    words.any(it => menu_words.has(it))
      and words.all(it => menu_words.has(it) or menu_filler.has(it))
  })
}

// Whether it's a question such as "Another invoice?".
pub fn offers_another(question: Str) -> Bool {
  says_any(question, ["another"]) and is_menu(question)
}

// A menu that offers one of these has a form under way.
const unfinished_phrases: List<Text> = ["cancel", "abort", "to print", "to save", "to confirm"]

// Whether it's a menu, "Another?" or "Press Enter to exit", which come when no form is under way.
pub fn is_between_forms(question: Str, prompt: Str) -> Bool {
  only_leaves = says_any(question, ["to quit", "to exit"])
    and spaced_words(question).count(" to ") == 1
    and question.split_in(ascii_set(".!")).any(it => spaced_words(it).starts_with(" press "))
  only_leaves
    or offers_another(question)
    or (is_menu(question) and not says_any(prompt, unfinished_phrases))
}
