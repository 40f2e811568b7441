// Each time that one question was answered, along with what was known at that moment.
import time { Date }
import ./clients
import ./conversation { Answer }
import ./dates
import ./history { Session }
import ./wording/topics

// `earlier` has the answers so far in its session. `previous` is the last answer to this question,
// in any session.
pub data Situation { earlier: [Answer], previous: Str?, day: Date }

pub data Example { situation: Situation, text: Str }

// `past` is in order of time.
pub data Examples { question: Str, past: List<Example>, now: Situation }

// `current` is the session in progress, whose earlier invoices count as examples too.
pub fn gather(sessions: [Session], current: Session, question: Str) -> Examples {
  // Every answer to the question is an example, in the order that they were given.
  claim result.question == question
  claim result.past.map(example => example.text)
    == sessions.flat_map(session => answers_to(session, question)) + answers_to(current, question)

  var past = List<Example>()
  for session in sessions { add_examples(edit past, session, question) }
  add_examples(edit past, current, question)
  now = Situation { earlier: current.answers, previous: past.last()?.text, day: current.day }
  Examples { question, past, now }
}

pub spec fn answers_to(session: Session, question: Str) -> [Text] {
  session.answers.filter(answer => answer.question == question).map(answer => answer.text)
}

fn add_examples(edit past: List<Example>, session: Session, question: Str) {
  from session
  claim (old past).is_prefix_of(past)
  claim past.map(example => example.text)
    == (old past).map(example => example.text) + answers_to(session, question)

  for at, answer in session.answers {
    if answer.question != question { continue }
    situation = Situation {
      earlier: session.answers[..at],
      previous: past.last()?.text,
      day: session.day,
    }

    past.push(Example { situation, text: answer.text })
  }
}

// Returns the examples as they'd be if only those at `positions` had been given.
pub fn Examples.only(self, positions: [Int]) -> Examples {
  var past = List<Example>()
  for at in positions {
    situation = Situation { ..@past[at].situation, previous: past.last()?.text }
    past.push(Example { situation, text: @past[at].text })
  }

  now = Situation { ..@now, previous: past.last()?.text }
  Examples { question: @question, past, now }
}

// Whether an answer such as 2026-12 is a month here. It isn't where a number is asked for, or where
// two such as 2026-13 show that they're numbers all the same.
pub fn Examples.takes_months(self) -> Bool {
  if topics.has_number_word(@question) { return false }
  texts = Set.of(@past.map(example => example.text).filter(text => dates.is_year_and_figure(text)))
  not texts.is_empty() and texts.count(text => dates.parse_month(text) is none) < 2
}

pub fn Situation.answer_to(self, question: Str) -> Str? {
  (try @earlier.last_where(answer => answer.question == question)).text
}

// The questions that have been answered, in the order that they first came.
pub fn Situation.questions(self) -> List<Text> {
  Set.of(@earlier.map(answer => answer.question)).keys()
}

pub fn Situation.client_cue(self) -> Text? { clients.cue_in(@earlier) }

// A client that was left blank could be anyone, and a different one each time.
pub fn Situation.has_blank_client(self) -> Bool {
  @client_cue() is some(question) and @answer_to(question) == ""
}

// More sessions only add examples, after those that there were.
pub proof fn earlier_examples_stay(
  earlier: [Session],
  before: Session,
  later: [Session],
  now: Session,
  question: Str,
) {
  require earlier.is_prefix_of(later) and answers_to(before, question).is_empty()
  require gather(earlier, before, question) returns _ and gather(later, now, question) returns _
  claim gather(earlier, before, question).past.is_prefix_of(gather(later, now, question).past)

  prove every n in 0..earlier.size + 1 {
    gather.given(earlier, before, question).after(n).past
      == gather.given(later, now, question).after(n).past
  }

  prove every n in earlier.size..later.size + 1 {
    gather.given(later, now, question)
      .after(earlier.size).past
      .is_prefix_of(gather.given(later, now, question).after(n).past)
  }
}
