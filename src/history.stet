// All that's remembered. Suggestions are learned from `sessions` alone. `numbers` can only veto
// one.
import json { Json }
import time { Date }
import ./conversation { Answer }
import ./serials { Identity }

// The accepted answers of a session that finished.
pub data Session { day: Date, answers: List<Answer> }

pub type Record =
  | entered(Answer)  // An answer with a number in it, before anyone knows what will become of it
  | finished(Session)

pub Record is Json { is_saved = true }

// A short number is used up only at its own question. A longer one has no `question`, and is used
// up everywhere, since the program may ask for it in several ways.
data Use { number: Identity, question: Text? }

pub type History { pub readonly sessions: List<Session> = [], numbers: Set<Use> = Set() }

pub fn History.new() -> History { History {} }

pub fn History.add(edit self, take record: Record) {
  // An entered number is used from then on, and teaches nothing.
  claim if old record is :entered(answer) {
    identical(@sessions, old @sessions)
      and (serials.identify(answer.text) is none or @is_used(answer.question, answer.text))
  }

  // A finished session comes after the earlier ones, which stay. Its numbers are used too.
  claim if old record is :finished(session) {
    @sessions == old @sessions + [session] and every answer in session.answers {
      serials.identify(answer.text) is none or @is_used(answer.question, answer.text)
    }
  }

  // No number is ever freed again.
  claim every use in old @numbers { @numbers.has(use) }

  match take record {
    :entered(answer) => @use_up(answer)
    :finished(session) => {
      for answer in session.answers { @use_up(answer) }
      @sessions.push(session)
    }
  }
}

fn History.use_up(edit self, answer: Answer) {
  number = serials.identify(answer.text) else return
  question: Text? = if serials.is_distinctive(answer.text) { none } else { answer.question }
  @numbers.add(Use { number, question })
}

pub fn History.is_used(self, question: Str, text: Str) -> Bool {
  number = serials.identify(text) else return false
  @numbers.has(Use { number, question: none }) or @numbers.has(Use { number, question })
}

test "a number is used up in any spelling, and a short one only at its own question" {
  var history = History.new()
  history.add(:entered(Answer { question: "Number", text: "INV-0042" }))
  history.add(:entered(Answer { question: "Menu", text: "3" }))
  expect history.is_used(each("Number", "Credit note"), each("INV-0042", "inv 42"))
  expect not history.is_used("Number", each("INV-0043", "3", "Acme"))
  expect history.is_used("Menu", "3")
  expect history.sessions.is_empty()
}
