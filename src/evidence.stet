// What the learned sessions show about one question, and the proposal that follows from that alone.
import ./advice { Advice }
import ./date_sense
import ./dates
import ./examples { Examples }
import ./figures
import ./forms { Field, Form }
import ./history { Session }
import ./owners { Source }
import ./proposals { Proposal, next_in, nothing }
import ./rules { Suggestion }
import ./serials
import ./traces { Traces }
import ./wording/topics

// `examples` and `source` are for the open question, and come from just these sessions.
pub data Evidence {
  sessions: [Session],
  current: read Session,
  examples: read Examples,
  source: read Source,
  forgotten: read Traces,
}

pub fn Evidence.usual_proposal(self) -> Proposal {
  match @source {
    :sequence(sequence) => match next_in(sequence, @examples.now) {
      :next_number(step) if figures.is_miscounted(step.last.serial.text(), @examples) => {
        nothing("there's no telling which figure is the count")
      }
      next => next
    }
    :ordinary(ordinary) if ordinary.examples.past.is_empty() => nothing("this question is new")
    :ordinary(ordinary) =>
      @offering(rules.predict(ordinary.examples, date_sense.usual_order(@sessions, @current)))
  }
}

pub fn Evidence.offering(self, take best: Suggestion?) -> Proposal {
  :usual(Advice {
    best,
    completions: if @source is :ordinary(ordinary) { completions(ordinary.examples) } else { [] },
    why_nothing: "nothing has predicted this answer well",
  })
}

// Returns the earlier answers, newest first. An old date or number would only be a trap.
fn completions(examples: Examples) -> List<Text> {
  if topics.has_number_word(examples.question) { return [] }
  var texts = Set<Text>()
  for example in reverse examples.past { texts.add(example.text) }
  texts.keys().filter(text => not dates.is_date(text))
}

// Whether `invoice` had `text` from a rising sequence. That's at `question`, or at any other unless
// they could match by chance.
pub fn Evidence.is_from_run(self, invoice: Form, question: Str, text: Str) -> Bool {
  if serials.parse(text) is none or date_sense.at(question).is_date(text) { return false }

  is_telling = serials.is_distinctive(text) and not topics.asks_for_recurring(question)
  invoice.fields.any(field => {
    (is_telling or field.question == question)
      and serials.plain_spelling(field.text) == serials.plain_spelling(text)
      and @is_rising(invoice, field)
  })
}

pub fn Evidence.is_rising(self, invoice: Form, field: Field) -> Bool {
  if @forgotten.is_in_run(field.question, field.text) { return true }
  answers = invoice.answers()
  var found = examples.gather(@sessions, @current, field.question)
  found.now.earlier = answers  // The run may be the invoice's client's own.
  match owners.source(found) {
    :ordinary(ordinary) => ordinary.withholds(field.text)

    // Over the years, a few fees come in a row by chance.
    :sequence(sequence) => {
      not topics.asks_for_recurring(field.question) or sequence.step(found.now) is not none
    }
  }
}
