// All that's remembered. Suggestions are learned from `sessions` alone. `numbers` and `traces` can
// only veto one.
import json { Json }
import time { Date }
import ./conversation { Answer }
import ./serials { Identity }
import ./traces { Traces }
import ./wording/topics

// The accepted answers of a session that finished. It only has `starts` if its forms would be
// misread without them, now that others have been forgotten.
pub data Session { day: Date, answers: List<Answer>, starts: List<Start>? = none }

// A form begins at this answer. It `is_ownerless` if it could have been for either of two invoices.
pub data Start { at: Size, is_ownerless: Bool }

pub type Record =
  | entered(Answer)  // An answer with a number in it, before anyone knows what will become of it
  | finished(Session)
  | forgotten(Traces)

pub Record is Json { is_saved = true }

// `numbers` has the questions at which each is used up. A long one has none in their place, and is
// used up everywhere, since the program may ask for it in several ways.
pub type History {
  pub readonly sessions: List<Session> = [],
  numbers: Map<Identity, Set<Text?>> = Map(),
  pub readonly traces: Traces = Traces {},
}

pub fn History.new() -> History { History {} }

pub fn History.add(edit self, take record: Record) {
  // An entered number is used from then on, and teaches nothing.
  claim if old record is :entered(answer) {
    identical(@sessions, old @sessions)
      and (serials.identify(answer.text) is none or @is_used(answer.question, answer.text))
  }

  // A finished session comes after the earlier ones, which stay. Its numbers are used too.
  claim if old record is :finished(session) {
    @sessions == old @sessions + [session] and every answer in session.answers {
      serials.identify(answer.text) is none or @is_used(answer.question, answer.text)
    }
  }

  // No number is ever freed again.
  claim every number: Identity, question: Text? {
    if (old self).has_use(number, question) { @has_use(number, question) }
  }

  match take record {
    :entered(answer) => @use_up(answer)
    :forgotten(left) => @traces.add_all(left)
    :finished(session) => {
      for done, answer in session.answers {
        // What was used before this session stays used.
        invariant every number: Identity, question: Text? {
          if (old self).has_use(number, question) { @has_use(number, question) }
        }

        invariant every earlier in session.answers[..done] {
          serials.identify(earlier.text) is none or @is_used(earlier.question, earlier.text)
        }

        @use_up(answer)
      }

      @sessions.push(session)
    }
  }
}

fn History.use_up(edit self, answer: Answer) {
  claim serials.identify(answer.text) is none or @is_used(answer.question, answer.text)
  claim every number: Identity, question: Text? {
    if (old self).has_use(number, question) { @has_use(number, question) }
  }

  number = serials.identify(answer.text) else return
  question: Text? = if serials.is_distinctive(answer.text) { none } else { answer.question }
  var questions = Set.of([question])

  // The prompt may have been missed or reworded, so it's also used up wherever it would be next.
  if number.previous() is some(previous)
      and not topics.asks_for_recurring(answer.question)
      and @numbers.get(previous) is some(before) {
    questions.add_all(before)
  }

  @numbers.get_or_insert(number, Set()).add_all(questions)
  if serials.parse_before_year(answer.text) is some(other) {
    @numbers.get_or_insert(other.identity(), Set()).add(none)
  }
}

fn History.has_use(self, number: Identity, question: Text?) -> Bool {
  (@numbers.get(number) is some(questions) and questions.has(question))
    or @traces.has_use(number, question)
}

// Returns traces of the numbers that have been used here, but not in `rest`.
pub fn History.uses_missing_from(self, rest: History) -> Traces {
  // Every use is in one or the other, unless it was only a trace already.
  claim every number: Identity, question: Text? {
    if @has_use(number, question) {
      rest.has_use(number, question)
        or result.has_use(number, question)
        or @traces.has_use(number, question)
    }
  }

  var missing = Traces {}
  for number, questions in @numbers {
    invariant every done: Identity, question: Text? {
      if not _rest.has(done) and @numbers.get(done) is some(asked) and asked.has(question) {
        rest.has_use(done, question) or missing.has_use(done, question)
      }
    }

    rest.note_missing(number, questions, edit missing)
  }

  missing
}

// Adds to `missing` each of these uses that this history lacks.
fn History.note_missing(self, number: Identity, questions: Set<Text?>, edit missing: Traces) {
  claim missing.numbers.has_all((old missing).numbers)
  claim every question in questions {
    @has_use(number, question) or missing.has_use(number, question)
  }

  for question in questions {
    if not @has_use(number, question) { missing.add_use(number, question) }
  }
}

pub fn History.is_used(self, question: Str, text: Str) -> Bool {
  number = serials.identify(text) else return false
  @has_use(number, none)
    or @has_use(number, question)
    or (serials.parse_before_year(text) is some(other) and @has_use(other.identity(), none))
}

test "a number is used up in any spelling, and a short one only at its own question" {
  var history = History.new()
  history.add(:entered(Answer { question: "Number", text: "INV-0042" }))
  history.add(:entered(Answer { question: "Menu", text: "3" }))
  expect history.is_used(each("Number", "Credit note"), each("INV-0042", "inv 42"))
  expect not history.is_used("Number", each("INV-0043", "3", "Acme"))
  expect history.is_used("Menu", "3")
  expect history.sessions.is_empty()
}

test "a short number is also used up where it would be next, unless it's a choice or a quantity" {
  var history = History.new()
  history.add(:entered(Answer { question: "Number", text: "2" }))
  history.add(:entered(Answer { question: each("Choice", "Number of copies"), text: "3" }))
  history.add(:entered(Answer { question: "Hours", text: "4" }))
  expect not history.is_used("Number", each("3", "4"))
  history.add(:entered(Answer { question: "Once more", text: "3" }))
  expect history.is_used("Number", "3")
}

test "a trace keeps a number used, in any spelling" {
  var before = History.new(), after = History.new()
  before.add(:entered(Answer { question: "Number", text: "BOLT-007" }))
  before.add(:entered(Answer { question: "Job", text: "3" }))
  after.add(:forgotten(before.uses_missing_from(after)))
  expect after.is_used("Credit note", "bolt 7") and after.is_used("Job", "3")
  expect not after.is_used("Number", each("BOLT-008", "3"))
  expect before.uses_missing_from(after) == Traces {}
}
