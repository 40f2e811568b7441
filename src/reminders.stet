// Proposes a reminder's answers, by learning which of an invoice's its reminders copy.
import unicode
import ./date_sense
import ./dates
import ./evidence { Evidence }
import ./examples
import ./forms { Field, Form }
import ./ledger { Ledger }
import ./owners
import ./proposals { Proposal, next_in, nothing, used_number }
import ./rules { Suggestion, scored_examples }
import ./serials
import ./wording/topics

// How often the invoice's answer to `question` has been the reminder's, and how often it hasn't.
data Lesson { question: Text, hits: Int = 0, misses: Int = 0 }

// An earlier reminder's answer. `turn` is how often that form had already had the question.
data Case { invoice: read Form, given: Field, turn: Int }

// Weighs a copy from `invoice` against what earlier reminders predict by themselves.
pub fn propose(all: Evidence, ledger: Ledger, invoice: Form) -> Proposal {
  (earlier, open) = (ledger.reminders(), ledger.open.alone())
  found = examples.gather(earlier, open, ledger.question)
  source = owners.source(found)
  var prediction = if source is :ordinary(ordinary) and not earlier.is_empty() {
    rules.predict_in_reminder(ordinary.examples, date_sense.usual_order(all.sessions, all.current))
  } else {
    none
  }

  if prediction is some(made) and is_anothers_sum(ledger, invoice, made.suggestion.text) {
    prediction = none
  }

  // A rule has no hit for the reminder that it was learned from, so one more for a copy is a tie.
  if learn(ledger, invoice) is some(lesson)
      and not (prediction is some(rule) and rule.hits >= lesson.hits) {
    return propose_copy(all, ledger, invoice, lesson)
  }

  if prediction?.suggestion is some(best) {
    if all.is_from_run(invoice, ledger.question, best.text) { return nothing(used_number) }
    return all.offering(best)
  }

  if source is :sequence(sequence) { return next_in(sequence, found.now) }

  // Reminders may take their numbers from the same run as invoices.
  if all.source is :sequence(_) { all.usual_proposal() } else { all.offering(none) }
}

fn propose_copy(all: Evidence, ledger: Ledger, invoice: Form, lesson: Lesson) -> Proposal {
  // A copy is one of this very invoice's answers.
  claim result is :usual(usual)
    and if usual.best is some(best) {
      any field in invoice.fields { field.text == best.text }
    }

  number = invoice.number()?.text else panic("an invoice has a number")
  field = lesson.source(ledger, invoice)
    else return nothing("invoice {number} has nothing to copy at {lesson.question}")
  if all.is_from_run(invoice, field.question, field.text) { return nothing(used_number) }
  reason = "copied from {field.question} on invoice {number}"
  all.offering(Suggestion { text: field.text, reason })
}

// Returns what `invoice`'s reminder should copy at the open question, or none if reminders have
// shown that it's no copy.
fn learn(ledger: Ledger, invoice: Form) -> Lesson? {
  cases = recent_cases(ledger)
  if cases.is_empty() { return Lesson { question: ledger.question } }

  questions = Set.of(cases.flat_map(case => case.invoice.fields.map(field => "{field.question}")))
  lessons = questions.map(question => Lesson {
    question,
    hits: cases.count(case => case.copies(question) == true),
    misses: cases.count(case => case.copies(question) == false),
  })

  lessons
    .filter(it => it.hits >= max(it.misses, 1))
    .max_by(it => (it.hits, it.question == ledger.question, it.source(ledger, invoice) is not none))
}

// Whether `text` is a sum that was only ever chased on other invoices, as a part payment is.
fn is_anothers_sum(ledger: Ledger, invoice: Form, text: Str) -> Bool {
  if serials.parse(text) is none or dates.is_date(text) { return false }
  if (invoice.fields + ledger.open.fields).any(field => field.text == text) { return false }

  cases = recent_cases(ledger, Int.max_value())
  chased = cases.filter(case => case.given.text == text)
  first = chased.first() else return false
  if chased.any(case => case.invoice == invoice) { return false }

  is_usual = chased.size == cases.size and chased.any(case => case.invoice != first.invoice)
  goes_by_invoice = cases.first_items(scored_examples).any(case => case.is_on_invoice())
  topics.asks_for_balance(ledger.question) or (goes_by_invoice and not is_usual)
}

// Whether the invoice had the same question, or the same answer.
fn Case.is_on_invoice(self) -> Bool {
  @invoice.fields.any(field => {
    field.question == @given.question
      or (serials.is_distinctive(field.text) and field.text == @given.text)
  })
}

fn recent_cases(ledger: Ledger, limit: Int = scored_examples) -> List<Case> {
  var cases = List<Case>()
  for entry in reverse ledger.entries {
    :reminder(at) = entry.kind else continue
    for turn, given in entry.form.answers_to(ledger.question) {
      cases.push(Case { invoice: ledger.entries[at].form, given, turn })
    }

    if cases.size >= limit { break }
  }

  cases
}

// Returns none if the invoice had nothing there. Two blanks only count at the same question.
fn Case.copies(self, question: Str) -> Bool? {
  source = try @invoice.answers_to(question).get(@turn)
  if source.role is :menu | :another { return none }
  if source.text.is_empty() and (question != @given.question or not @given.text.is_empty()) {
    return none
  }

  unicode.name_key(source.text) == unicode.name_key(@given.text)
}

// Returns the answer to copy, or none if this invoice lacks it.
fn Lesson.source(self, ledger: Ledger, invoice: Form) -> Field? {
  from invoice
  claim if result is some(field) { invoice.fields.has(field) and field.question == @question }

  turn = ledger.open.answers_to(ledger.question).size
  field = try invoice.answers_to(@question).get(turn)
  if field.text.is_empty() { none } else { field }
}
