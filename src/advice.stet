// Decides what to offer at one prompt.
import unicode
import ./dates
import ./examples { Examples }
import ./history { History, Session }
import ./owners { Ordinary }
import ./rules { Suggestion }
import ./sequences
import ./wording

// `best` is offered at once. `completions` are offered only once she has begun to type one. Where
// the client is asked for, `clients` has the name keys of those that she has given.
pub data Advice {
  best: Suggestion? = none,
  completions: List<Text> = [],
  why_nothing: Text = "no earlier answer fits",
  clients: List<Text> = [],
}

// What the accepted answers suggest, before it's checked against the numbers that have been used.
type Proposal = next_number(sequences.Step) | no_number | usual(Advice)

// `current` has the answers that have been accepted so far in this session.
pub fn advise(history: History, current: Session, question: Str) -> Advice {
  // Where the answers have been rising, nothing that's offered has been used. A client who isn't in
  // the run is offered other answers, but none of the run's.
  claim match owners.source(examples.gather(history.sessions, current, question)) {
    :sequence(_) => result.completions.is_empty()
      and if result.best is some(best) { not history.is_used(question, best.text) }
    :ordinary(ordinary) => result.completions.all(text => not ordinary.withholds(text))
      and if result.best is some(best) { not ordinary.withholds(best.text) }
  }

  // A sequence of serial numbers is every client's.
  claim if wording.asks_for_serial(question)
      and sequences.learn(examples.gather(history.sessions, current, question)) is not none {
    result.completions.is_empty()
      and if result.best is some(best) { not history.is_used(question, best.text) }
  }

  advice = match propose(history.sessions, current, question) {
    :usual(usual) => usual
    :no_number => Advice { why_nothing: "there's no telling which number is next" }
    :next_number(step) if history.is_used(question, step.next()) => Advice {
      why_nothing: "{step.next()} would be next, but it's been entered before and may be in use",
    }
    :next_number(step) => Advice {
      best: Suggestion {
        text: step.next(),
        reason: "this number rises by one, and the last was {step.last.serial.text()}",
      },
    }
  }

  Advice { ..advice, clients: known_clients(history.sessions, current, question) }
}

// Returns nothing unless this is the question that asks for the client.
fn known_clients(sessions: [Session], current: Session, question: Str) -> List<Text> {
  asked = examples.client_question(current.answers)
  if not wording.asks_for_client(question) or (asked else question) != question { return [] }

  var clients = Set.of(clients_in(current))
  for session in sessions { clients.extend(clients_in(session)) }
  clients.keys()
}

fn clients_in(session: Session) -> List<Text> {
  question = examples.client_question(session.answers)
  session.answers
    .filter(answer => answer.question == question and not answer.text.is_empty())
    .map(answer => unicode.name_key(answer.text))
}

// Whatever else was entered, in sessions that were abandoned or as answers that were rejected, can
// silence a suggestion. It can't turn it into another, or add a completion.
pub proof fn only_finished_sessions_teach(a: History, b: History, current: Session, question: Str) {
  require identical(a.sessions, b.sessions)
  claim if advise(a, current, question) returns first
      and advise(b, current, question) returns second {
    first.completions == second.completions
      and (first.best == second.best or first.best is none or second.best is none)
  }
}

// Where a serial number is asked for, any two new numbers in a row make a sequence, whatever comes
// before or after them. No client is then offered a used number, or one at or below those two if
// they can only be read in one way.
pub proof fn nothing_counted_past_is_offered(
  history: History,
  current: Session,
  question: Str,
  at: Size,
) {
  require wording.asks_for_serial(question)
  claim if examples.gather(history.sessions, current, question) returns found
      and sequences.entries(found, found.now.client_question()) returns entries
      and sequences.rises_at(entries, at)
      and entries[at].number is some(passed)
      and advise(history, current, question) returns advice {
    sequences.learn(found) is some(sequence)
      and advice.completions.is_empty()
      and if advice.best is some(best) {
        not history.is_used(question, best.text)
          and sequence.step(found.now) is some(step)
          and best.text == step.next()
          and if sequences.is_plain_at(entries, at) { step.is_clear_of(passed) }
      }
  }
}

fn propose(sessions: [Session], current: Session, question: Str) -> Proposal {
  examples = examples.gather(sessions, current, question)
  match owners.source(examples) {
    :ordinary(ordinary) => :usual(usual_advice(ordinary, date_order(sessions, current)))

    // Every earlier answer here is a used number, so there's no other rule to fall back on.
    :sequence(sequence) => {
      if sequence.step(examples.now) is some(step) { :next_number(step) } else { :no_number }
    }
  }
}

// A run's answer could still come by another way, such as a copy of an earlier answer.
fn usual_advice(ordinary: Ordinary, order: dates.Order) -> Advice {
  examples = ordinary.examples
  if examples.past.is_empty() { return Advice { why_nothing: "this question is new" } }
  best = rules.predict(examples, order)
  Advice {
    best: if best is some(it) and ordinary.withholds(it.text) { none } else { best },
    completions: completions(examples).filter(text => not ordinary.withholds(text)),
    why_nothing: "nothing has predicted this answer well",
  }
}

// Returns the earlier answers, newest first. An old date or number would only be a trap.
fn completions(examples: Examples) -> List<Text> {
  if wording.asks_for_number(examples.question) { return [] }
  var texts = Set<Text>()
  for example in reverse examples.past { texts.add(example.text) }
  texts.keys().filter(text => not dates.is_date(text))
}

// Goes by the latest date that gives it away.
fn date_order(sessions: [Session], current: Session) -> dates.Order {
  if order_in(current) is some(order) { return order }
  for session in reverse sessions {
    if order_in(session) is some(order) { return order }
  }

  :day_first
}

fn order_in(session: Session) -> dates.Order? {
  session.answers.filter_map(answer => dates.order_of(answer.text, session.day)).last()
}

// Returns the suggestion that goes on from what she has typed.
pub fn Advice.offer(self, typed: Str) -> Suggestion? {
  claim if result is some(offer) { @best == offer or @completions.has(offer.text) }

  // Accepting it can't press Enter for her.
  claim if result is some(offer) {
    every byte in offer.text.bytes { byte != '\r' and byte != '\n' }
  }

  if @best is some(best) and best.text.starts_with(typed) {
    return if is_typable(best.text) { best } else { none }
  }

  if typed.is_empty() { return none }
  text = try @completions.first_where(text => text.starts_with(typed) and is_typable(text))
  Suggestion { text, reason: "the latest answer here that begins like this" }
}

// Returns the rest of that suggestion, which is empty if there's none, and a sentence that says
// why.
pub fn Advice.completion(self, typed: Str) -> (Text, Text) {
  match @offer(typed) {
    some(offer) => (offer.text[typed.size..], "Why: {offer.reason}.")
    none if @best is none => ("", "No suggestion: {@why_nothing}.")
    none => ("", "No suggestion: none begins like this.")
  }
}

// A control character would act as a key, such as Enter, that she never pressed.
pub fn is_typable(text: Str) -> Bool { text.bytes.all(byte => byte >= ' ' and byte != 0x7f) }
