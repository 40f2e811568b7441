// Short ways to write a history, and to ask what's offered after it.
import ../advice { advise }
import ../helpers { Payer, session }
import ../history { History }

pub type Small = Int where 0 <= it <= 12

pub fn history_of(past: [Text]) -> History {
  var history = History.new()
  for text in past { history.add(:finished(session(text))) }
  history
}

// Reads "Acme 1,Penguin 2". Each is a client and their answer to `question`, in a session of its
// own.
pub fn answered(question: Str, answers: Str) -> History {
  history_of(answers.split(',').map(item => {
    (client, text) = item.cut(' ')
    "Client={client};{question}={text else ""}"
  }))
}

pub fn bill(edit history: History, year: Int, payer: Payer, number: Str) {
  history.add(:finished(session("{year}-06-01;Client={payer.name};Number={number}")))
}

pub fn offered(history: History, current: Str, question: Str, typed: Str = "") -> Text? {
  advise(history, session(current), question).offer(typed)?.text
}

// What Acme is offered after those answers.
pub fn offered_after(question: Str, answers: Str) -> Text? {
  offered(answered(question, answers), "Client=Acme", question)
}

pub fn acme_after(numbers: Str) -> Text? {
  offered_after("Invoice number", numbers.split(',').map(number => "Acme {number}").join(","))
}

// What Acme is offered once Acme, Bolt and Oak have had these three numbers.
pub fn after_three(first: Str, second: Str, third: Str) -> Text? {
  offered_after("Invoice number", "Acme {first},Bolt {second},Oak {third}")
}

// What Acme, Bolt and a new client are offered after those invoice numbers.
pub fn numbers_after(answers: Str) -> List<Text> {
  history = answered("Invoice number", answers)
  ["Acme", "Bolt", "Oak"].map(name => offered(history, "Client={name}", "Invoice number") else "")
}
