// What an answer that looks like a date means: whether it is one, and whether its day comes first.
import ./dates
import ./history { Session }
import ./wording/topics

// What an answer such as 2027/01/03 is at some question.
pub type Sense = date | serial

// "Reference date" and "Due (no weekends)" have a word for a number, but ask for a date.
pub fn at(question: Str) -> Sense {
  is_serial = topics.asks_for_serial(question) and not topics.asks_for_date(question)
  if is_serial { :serial } else { :date }
}

// Whether `text` is really a date there. Both orders can read the same texts.
pub fn Sense.is_date(self, text: Str) -> Bool {
  self is :date and dates.parse(text, :day_first) is not none
}

// How she writes a date such as 03/04/2027. It goes by the latest date that gives it away.
pub fn usual_order(sessions: [Session], current: Session) -> dates.Order {
  if order_in(current) is some(order) { return order }
  for session in reverse sessions {
    if order_in(session) is some(order) { return order }
  }

  :day_first
}

fn order_in(session: Session) -> dates.Order? {
  session.answers.filter_map(answer => dates.order_of(answer.text, session.day)).last()
}
