import time { Date }
import ./conversation { Answer }
import ./history { Record, Session }
import ./serials

// Reads "Client=Acme;Fee=90". It may begin with its day, as in "2026-12-01;Client=Acme".
pub fn session(text: Str) -> Session {
  var day = Date { year: 2027, month: 1, day: 7 }, answers = List<Answer>()
  for item in text.split(';') {
    match item.cut('=') {
      (question, some(answer)) => answers.push(Answer { question, text: answer })
      (date, none) => if not date.is_empty() {
        day = Date.parse(date) else panic("a test's date is valid")
      }
    }
  }

  Session { day, answers }
}

// What the wrapper would have saved for these sessions.
pub fn records_of(past: [Text]) -> List<Record> {
  past.flat_map(text => {
    finished = session(text)
    numbers = finished.answers.filter(answer => serials.parse(answer.text) is not none)
    numbers.map(answer => Record.entered(answer)) + [Record.finished(finished)]
  })
}

// One session of four invoices. Bolt has 1042, and Acme, who moves house, has 1041, 1043 and 1044.
pub const autumn = "Choice=1;Client=Acme;Address=1 High St;Invoice number=1041;"
  + "Issue date=2026-09-01;Due date=2026-10-01;Fee=450;"
  + "Choice=1;Client=Bolt;Address=2 Low Rd;Invoice number=1042;"
  + "Issue date=2026-09-10;Due date=2026-10-10;Fee=300;"
  + "Choice=1;Client=Acme;Address=1 High St;Invoice number=1043;"
  + "Issue date=2026-10-05;Due date=2026-11-04;Fee=500;"
  + "Choice=1;Client=Acme;Address=9 New Sq;Invoice number=1044;"
  + "Issue date=2026-11-02;Due date=2026-12-02;Fee=500;Choice=3"

// A reminder for Bolt's invoice there, with prompts of its own.
pub const overdue = "2026-12-20;Choice=2;Overdue invoice number=1042;Client=Bolt;"
  + "Reminder date=2026-12-20;Was due on=2026-10-10;Amount owed=300;Choice=3"

// The clients that a test can draw.
pub table Payer | title: Str {
  acme          | "Acme"
  bolt          | "Bolt"
  oak           | "Oak Press"
}

// Another reminder for it, with the invoice's prompts and an email.
pub const bolts_reminder =
  "Choice=2;Client=Bolt;Invoice number=1042;Email=pay2@low.example;Fee=300;Choice=3"
