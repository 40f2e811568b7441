// Decides what to offer at one prompt, by checking what's proposed against the used numbers.
part proofs/advice

import ./clients
import ./examples
import ./history { History, Session }
import ./keys
import ./owners
import ./proposals { propose }
import ./rules { Suggestion }
import ./sequences
import ./serials
import ./traces { Traces }
import ./wording/topics

// `best` is offered at once. `completions` are offered only once she has begun to type one. Where
// the client is asked for, `clients` has the name keys of those that she has given.
pub data Advice {
  best: Suggestion? = none,
  completions: List<Text> = [],
  why_nothing: Text = "no earlier answer fits",
  clients: List<Text> = [],
}

// `current` has the answers that have been accepted so far in this session.
pub fn advise(history: History, current: Session, question: Str) -> Advice {
  // Where the answers have been rising, nothing that's offered has been used. A client who isn't in
  // the run is offered other answers, but none of the run's.
  claim match owners.source(examples.gather(history.sessions, current, question)) {
    :sequence(_) => result.completions.is_empty()
      and if result.best is some(best) { not history.is_used(question, best.text) }
    :ordinary(ordinary) => result.completions.all(text => not ordinary.withholds(text))
      and if result.best is some(best) { not ordinary.withholds(best.text) }
  }

  // A sequence of serial numbers is every client's.
  claim if topics.asks_for_serial(question)
      and sequences.learn(examples.gather(history.sessions, current, question)) is not none {
    result.completions.is_empty()
      and if result.best is some(best) { not history.is_used(question, best.text) }
  }

  // Nor is an old answer offered from a run that a forgotten client helped to make.
  claim result.completions.all(text => not history.traces.is_in_run(question, text))
    and if result.best is some(best) and history.traces.is_in_run(question, best.text) {
      not history.is_used(question, best.text)
    }

  // The used numbers can only silence what the accepted answers propose.
  claim match propose(history.sessions, history.traces, current, question) {
    :usual(usual) => result.best == usual.best and result.completions == usual.completions
    :no_number => result.best is none and result.completions.is_empty()
    :next_number(step) => result.completions.is_empty()
      and if result.best is some(best) { best == suggest_next(step) and best.text == step.next() }
  }

  advice = match propose(history.sessions, history.traces, current, question) {
    :usual(usual) => usual
    :no_number => Advice { why_nothing: "there's no telling which number is next" }
    :next_number(step) if history.is_used(question, step.next()) => Advice {
      why_nothing: why_used(history.traces, question, step.next()),
    }
    :next_number(step) => Advice { best: suggest_next(step) }
  }

  Advice { ..advice, clients: clients.known_at(history.sessions, current, question) }
}

// Unless a number is asked for, what's next may be a forgotten name or address, such as 3 High St.
fn why_used(forgotten: Traces, question: Str, next: Str) -> Text {
  is_private = forgotten.has_answer(question, next) and not topics.asks_for_serial(question)
  subject = if is_private { "a forgotten answer" } else { next }
  "{subject} would be next, but it's been entered before and may be in use"
}

fn suggest_next(step: sequences.Step) -> Suggestion {
  Suggestion {
    text: step.next(),
    reason: "this number rises by one, and the last was {step.last.serial.text()}",
  }
}

// Returns the suggestion that goes on from what she has typed.
pub fn Advice.offer(self, typed: Str) -> Suggestion? {
  claim if result is some(offer) { @best == offer or @completions.has(offer.text) }

  // Accepting it can't press Enter for her.
  claim if result is some(offer) {
    every byte in offer.text.bytes { byte != '\r' and byte != '\n' }
  }

  if @best is some(best) and best.text.starts_with(typed) {
    return if keys.is_typable(best.text) { best } else { none }
  }

  if typed.is_empty() { return none }
  text = try @completions.first_where(text => text.starts_with(typed) and keys.is_typable(text))
  Suggestion { text, reason: "the latest answer here that begins like this" }
}

// Returns the rest of that suggestion, which is empty if there's none, and a sentence that says
// why.
pub fn Advice.completion(self, typed: Str) -> (Text, Text) {
  match @offer(typed) {
    some(offer) => (offer.text[typed.size..], "Why: {offer.reason}.")
    none if @best is none => ("", "No suggestion: {@why_nothing}.")
    none => ("", "No suggestion: none begins like this.")
  }
}
