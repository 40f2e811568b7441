// Recognizes what she gave in one client's forms, wherever else it was saved.
import ./conversation { Answer }
import ./forms { Form }
import ./serials { plain_spelling }
import ./wording/phrases
import ./wording/prompts
import ./wording/roles
import ./wording/topics

// All are in their plain spelling.
//
// - `answers` also has each piece that's saved when a prompt shows one as its default. A short one
//   is paired with its question, and a long one is theirs at any.
// - `phrases` has those that are theirs even inside other text, as Bolt is in bolt-1042.pdf.
pub type Details { answers: Set<(Text?, Text)> = Set(), phrases: Set<Text> = Set() }

pub fn Details.new(theirs: [Form]) -> Details {
  var details = Details {}
  for field in theirs.flat_map(form => form.fields) {
    for text in prompts.numbers_in(field.text) + [field.text] {
      details.answers.add(answer_key(field.question, text))
    }

    is_phrase = match field.role {
      :client => true
      :address | :detail => serials.is_distinctive(field.text) and phrases.has_letters(field.text)
      :invoice_number | :other_number | :menu | :another | :yes_or_no => false
    }

    phrase = plain_spelling(field.text)
    if is_phrase and not phrase.is_empty() { details.phrases.add(phrase) }
  }

  details
}

fn answer_key(question: Str, text: Str) -> (Text?, Text) {
  (if serials.is_distinctive(text) { none } else { question }, plain_spelling(text))
}

pub fn Details.has(self, answer: Answer) -> Bool {
  @answers.has(answer_key(answer.question, answer.text))
}

pub fn Details.appear_in(self, text: Str) -> Bool {
  plain = plain_spelling(text)
  @phrases.any(phrase => plain.contains(phrase))
}

// Whether an answer that was saved as it was entered could give them away. Any address could, since
// one that was rejected or abandoned doesn't say whose it was. A bare invoice number can't.
pub fn Details.may_be_in(self, answer: Answer) -> Bool {
  @appear_in(answer.text)
    or @appear_in(answer.question)
    or topics.asks_for_address(answer.question)
    or (@has(answer) and roles.of(answer.question) is not :invoice_number | :other_number | :menu)
}
