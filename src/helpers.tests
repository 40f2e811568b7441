import time { Date }
import ./conversation { Answer }
import ./history { Session }

// Reads "Client=Acme;Fee=90". It may begin with its day, as in "2026-12-01;Client=Acme".
pub fn session(text: Str) -> Session {
  var day = Date { year: 2027, month: 1, day: 7 }, answers = List<Answer>()
  for item in text.split(';') {
    match item.cut('=') {
      (question, some(answer)) => answers.push(Answer { question, text: answer })
      (date, none) => if not date.is_empty() {
        day = Date.parse(date) else panic("a test's date is valid")
      }
    }
  }

  Session { day, answers }
}
