// Decides what to offer at one prompt.
part proofs/advice

import ./clients
import ./date_sense
import ./dates
import ./examples { Examples, Situation }
import ./figures
import ./forms { Field, Form }
import ./history { History, Session }
import ./keys
import ./ledger { Ledger }
import ./owners { Ordinary, Source }
import ./reminders
import ./rules { Suggestion }
import ./sequences { Sequence }
import ./serials
import ./traces { Traces }
import ./wording

const used_number = "it would be a used number from a rising sequence"

// `best` is offered at once. `completions` are offered only once she has begun to type one. Where
// the client is asked for, `clients` has the name keys of those that she has given.
pub data Advice {
  best: Suggestion? = none,
  completions: List<Text> = [],
  why_nothing: Text = "no earlier answer fits",
  clients: List<Text> = [],
}

// What the accepted answers suggest, before it's checked against the numbers that have been used.
type Proposal = next_number(sequences.Step) | no_number | usual(Advice)

// Some sessions, and what they show about the open question.
data Evidence {
  sessions: [Session],
  current: read Session,
  examples: read Examples,
  source: read Source,
  forgotten: read Traces,
}

// `current` has the answers that have been accepted so far in this session.
pub fn advise(history: History, current: Session, question: Str) -> Advice {
  // Where the answers have been rising, nothing that's offered has been used. A client who isn't in
  // the run is offered other answers, but none of the run's.
  claim match owners.source(examples.gather(history.sessions, current, question)) {
    :sequence(_) => result.completions.is_empty()
      and if result.best is some(best) { not history.is_used(question, best.text) }
    :ordinary(ordinary) => result.completions.all(text => not ordinary.withholds(text))
      and if result.best is some(best) { not ordinary.withholds(best.text) }
  }

  // A sequence of serial numbers is every client's.
  claim if wording.asks_for_serial(question)
      and sequences.learn(examples.gather(history.sessions, current, question)) is not none {
    result.completions.is_empty()
      and if result.best is some(best) { not history.is_used(question, best.text) }
  }

  // Nor is an old answer offered from a run that a forgotten client helped to make.
  claim result.completions.all(text => not history.traces.is_in_run(question, text))
    and if result.best is some(best) and history.traces.is_in_run(question, best.text) {
      not history.is_used(question, best.text)
    }

  // The used numbers can only silence what the accepted answers propose.
  claim match propose(history.sessions, history.traces, current, question) {
    :usual(usual) => result.best == usual.best and result.completions == usual.completions
    :no_number => result.best is none and result.completions.is_empty()
    :next_number(step) => result.completions.is_empty()
      and if result.best is some(best) { best == suggest_next(step) and best.text == step.next() }
  }

  advice = match propose(history.sessions, history.traces, current, question) {
    :usual(usual) => usual
    :no_number => Advice { why_nothing: "there's no telling which number is next" }
    :next_number(step) if history.is_used(question, step.next()) => Advice {
      why_nothing: why_used(history.traces, question, step.next()),
    }
    :next_number(step) => Advice { best: suggest_next(step) }
  }

  Advice { ..advice, clients: clients.known_at(history.sessions, current, question) }
}

// Unless a number is asked for, what's next may be a forgotten name or address, such as 3 High St.
fn why_used(forgotten: Traces, question: Str, next: Str) -> Text {
  is_private = forgotten.has_answer(question, next) and not wording.asks_for_serial(question)
  subject = if is_private { "a forgotten answer" } else { next }
  "{subject} would be next, but it's been entered before and may be in use"
}

fn suggest_next(step: sequences.Step) -> Suggestion {
  Suggestion {
    text: step.next(),
    reason: "this number rises by one, and the last was {step.last.serial.text()}",
  }
}

// Whichever forms a proposal is learned from, it's held to the runs that all of them show.
fn propose(sessions: [Session], forgotten: Traces, current: Session, question: Str) -> Proposal {
  claim every passed: sequences.Number {
    if wording.asks_for_serial(question)
        and sequences.learn(examples.gather(sessions, current, question)) is some(sequence)
        and sequence.has_counted_past(passed) {
      result.is_clear_of(passed)
    }
  }

  claim if owners.source(examples.gather(sessions, current, question)) is :sequence(_)
      and result is :usual(usual) {
    usual.completions.is_empty()
      and if usual.best is some(best) { serials.identify(best.text) is none }
  }

  claim if owners.source(examples.gather(sessions, current, question)) is :ordinary(ordinary)
      and result is :usual(usual) {
    usual.completions.all(text => not ordinary.withholds(text))
  }

  claim if result is :usual(usual) {
    usual.completions.all(text => not forgotten.is_in_run(question, text))
  }

  found = examples.gather(sessions, current, question)
  source = owners.source(found)
  all = Evidence { sessions, current, examples: found, source, forgotten }
  proposal = propose_for_form(all).without_runs_in(forgotten, question)
  match source {
    :ordinary(ordinary) => proposal.without_runs_of(ordinary)
    :sequence(sequence) => proposal.within(sequence, found.now)
  }
}

spec fn Proposal.is_clear_of(self, passed: sequences.Number) -> Bool {
  match self {
    :next_number(step) => step.is_clear_of(passed)
    :usual(usual) => if usual.best is some(best) {
      serials.identify(best.text) is none
    } else {
      true
    }
    :no_number => true
  }
}

// A run's answer could still come by another way, such as a copy of an earlier answer.
fn Proposal.without_runs_of(self, ordinary: Ordinary) -> Proposal {
  match self {
    :usual(usual) => :usual(Advice {
      best: if usual.best is some(it) and ordinary.withholds(it.text) { none } else { usual.best },
      completions: usual.completions.filter(text => not ordinary.withholds(text)),
      why_nothing: usual.why_nothing,
    })
    :next_number(step) if not ordinary.withholds(step.next()) => self
    :next_number(_) | :no_number => :no_number
  }
}

// What's left of a run may no longer look like one, once a client's part in it is forgotten.
fn Proposal.without_runs_in(self, forgotten: Traces, question: Str) -> Proposal {
  :usual(usual) = self else return self
  is_held_back = usual.best is some(best) and forgotten.is_in_run(question, best.text)
  :usual(Advice {
    best: if is_held_back { none } else { usual.best },
    completions: usual.completions.filter(text => not forgotten.is_in_run(question, text)),
    why_nothing: if is_held_back { used_number } else { usual.why_nothing },
  })
}

// Every earlier number here is a used one, so no other rule may offer a number.
fn Proposal.within(self, sequence: Sequence, now: Situation) -> Proposal {
  match self {
    :usual(usual) if usual.best is some(best) and serials.identify(best.text) is not none => {
      nothing("the answers here have been rising, so an old one isn't offered")
    }
    :usual(usual) => :usual(Advice { best: usual.best, why_nothing: usual.why_nothing })
    :next_number(step) if sequence.allows(step) => self
    :next_number(_) | :no_number => next_in(sequence, now)
  }
}

fn nothing(why_nothing: Str) -> Proposal { :usual(Advice { why_nothing }) }

fn next_in(sequence: Sequence, now: Situation) -> Proposal {
  if sequence.step(now) is some(step) { :next_number(step) } else { :no_number }
}

fn propose_for_form(all: Evidence) -> Proposal {
  question = all.examples.question

  // Clients move, and a menu says nothing about the form before it.
  if wording.asks_for_address(question) or wording.role_of(question) is :menu | :another {
    return all.usual_proposal()
  }

  ledger = Ledger.new(all.sessions, all.current, question)
  if ledger.is_at_own_number() { return propose_number(all, ledger) }
  if ledger.followed() is some(invoice) { return propose_for_reminder(all, ledger, invoice) }
  if ledger.is_new() and ledger.has_reminders() {
    return propose_for_invoice(ledger, all.forgotten)
  }

  all.usual_proposal()
}

fn propose_number(all: Evidence, ledger: Ledger) -> Proposal {
  if ledger.expects_reminder() {
    return nothing("this choice is usually for a reminder, and Ctrl-O lists the invoices")
  }

  proposal = all.usual_proposal()
  text = match proposal {
    :next_number(step) => step.next()
    :usual(Advice { best: some(best), .. }) => copy best.text
    else => return proposal
  }

  // A reminder's own prompt shows nothing of the run that its numbers come from.
  is_used = ledger.invoices_numbered(text).any(invoice => {
    all.is_rising(invoice, invoice.number() else panic("an invoice has a number"))
  })

  if is_used { nothing("{used_number}, and Ctrl-O lists those") } else { proposal }
}

fn propose_for_invoice(ledger: Ledger, forgotten: Traces) -> Proposal {
  var sessions = ledger.without_reminders()
  current = sessions.pop() else panic("one session is in progress")
  found = examples.gather(sessions, current, ledger.question)
  source = owners.source(found)
  Evidence { sessions, current, examples: found, source, forgotten }.usual_proposal()
}

fn Evidence.usual_proposal(self) -> Proposal {
  match @source {
    :sequence(sequence) => match next_in(sequence, @examples.now) {
      :next_number(step) if figures.is_miscounted(step.last.serial.text(), @examples) => {
        nothing("there's no telling which figure is the count")
      }
      next => next
    }
    :ordinary(ordinary) if ordinary.examples.past.is_empty() => nothing("this question is new")
    :ordinary(ordinary) =>
      @offering(rules.predict(ordinary.examples, date_sense.usual_order(@sessions, @current)))
  }
}

fn Evidence.offering(self, take best: Suggestion?) -> Proposal {
  :usual(Advice {
    best,
    completions: if @source is :ordinary(ordinary) { completions(ordinary.examples) } else { [] },
    why_nothing: "nothing has predicted this answer well",
  })
}

fn propose_for_reminder(all: Evidence, ledger: Ledger, invoice: Form) -> Proposal {
  (earlier, open) = (ledger.reminders(), ledger.open.alone())
  found = examples.gather(earlier, open, ledger.question)
  source = owners.source(found)
  var prediction = if source is :ordinary(ordinary) and not earlier.is_empty() {
    rules.predict_in_reminder(ordinary.examples, date_sense.usual_order(all.sessions, all.current))
  } else {
    none
  }

  if prediction is some(made) and reminders.is_anothers_sum(ledger, invoice, made.suggestion.text) {
    prediction = none
  }

  // A rule has no hit for the reminder that it was learned from, so one more for a copy is a tie.
  if reminders.learn(ledger, invoice) is some(lesson)
      and not (prediction is some(rule) and rule.hits >= lesson.hits) {
    return propose_copy(all, ledger, invoice, lesson)
  }

  if prediction?.suggestion is some(best) {
    if all.is_from_run(invoice, ledger.question, best.text) { return nothing(used_number) }
    return all.offering(best)
  }

  if source is :sequence(sequence) { return next_in(sequence, found.now) }

  // Reminders may take their numbers from the same run as invoices.
  if all.source is :sequence(_) { all.usual_proposal() } else { all.offering(none) }
}

fn propose_copy(
  all: Evidence,
  ledger: Ledger,
  invoice: Form,
  lesson: reminders.Lesson,
) -> Proposal {
  // A copy is one of this very invoice's answers.
  claim result is :usual(usual)
    and if usual.best is some(best) {
      any field in invoice.fields { field.text == best.text }
    }

  number = invoice.number()?.text else panic("an invoice has a number")
  field = lesson.source(ledger, invoice)
    else return nothing("invoice {number} has nothing to copy at {lesson.question}")
  if all.is_from_run(invoice, field.question, field.text) { return nothing(used_number) }
  reason = "copied from {field.question} on invoice {number}"
  all.offering(Suggestion { text: field.text, reason })
}

// Whether `invoice` had `text` from a rising sequence. That's at `question`, or at any other unless
// they could match by chance.
fn Evidence.is_from_run(self, invoice: Form, question: Str, text: Str) -> Bool {
  if serials.parse(text) is none or date_sense.at(question).is_date(text) { return false }

  is_telling = serials.is_distinctive(text) and not wording.asks_for_recurring(question)
  invoice.fields.any(field => {
    (is_telling or field.question == question)
      and serials.plain_spelling(field.text) == serials.plain_spelling(text)
      and @is_rising(invoice, field)
  })
}

fn Evidence.is_rising(self, invoice: Form, field: Field) -> Bool {
  if @forgotten.is_in_run(field.question, field.text) { return true }
  answers = invoice.answers()
  var found = examples.gather(@sessions, @current, field.question)
  found.now.earlier = answers  // The run may be the invoice's client's own.
  match owners.source(found) {
    :ordinary(ordinary) => ordinary.withholds(field.text)

    // Over the years, a few fees come in a row by chance.
    :sequence(sequence) => {
      not wording.asks_for_recurring(field.question) or sequence.step(found.now) is not none
    }
  }
}

// Returns the earlier answers, newest first. An old date or number would only be a trap.
fn completions(examples: Examples) -> List<Text> {
  if wording.has_number_word(examples.question) { return [] }
  var texts = Set<Text>()
  for example in reverse examples.past { texts.add(example.text) }
  texts.keys().filter(text => not dates.is_date(text))
}

// Returns the suggestion that goes on from what she has typed.
pub fn Advice.offer(self, typed: Str) -> Suggestion? {
  claim if result is some(offer) { @best == offer or @completions.has(offer.text) }

  // Accepting it can't press Enter for her.
  claim if result is some(offer) {
    every byte in offer.text.bytes { byte != '\r' and byte != '\n' }
  }

  if @best is some(best) and best.text.starts_with(typed) {
    return if keys.is_typable(best.text) { best } else { none }
  }

  if typed.is_empty() { return none }
  text = try @completions.first_where(text => text.starts_with(typed) and keys.is_typable(text))
  Suggestion { text, reason: "the latest answer here that begins like this" }
}

// Returns the rest of that suggestion, which is empty if there's none, and a sentence that says
// why.
pub fn Advice.completion(self, typed: Str) -> (Text, Text) {
  match @offer(typed) {
    some(offer) => (offer.text[typed.size..], "Why: {offer.reason}.")
    none if @best is none => ("", "No suggestion: {@why_nothing}.")
    none => ("", "No suggestion: none begins like this.")
  }
}
