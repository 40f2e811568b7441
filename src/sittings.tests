// Draws sessions of several invoices, any of which may go wrong, in the usual kinds of program.
import ./conversation { Answer }
import ./forms
import ./helpers { session }
import ./history { Session }
import ./ledger

// What the program asks before its first form, before each one, and after each one.
pub table Program | once: Str           | before: Str          | after: Str {
  bare            | ""                  | ""                   | ""
  preamble        | "Your email: |a@b;" | ""                   | ""
  menu            | ""                  | "Choice: |1;"        | ""
  key_menu        | ""                  | "Choice: |(hidden);" | ""
  another         | ""                  | ""                   | "Another? (y/n) |y;"
  key_another     | "Your email: |a@b;" | ""                   | "Another? (y/n) |(hidden);"
  menu_after      | ""                  | ""                   | "What next? |1;"
}

// What comes after one of a form's answers. Unless it `ends_form`, the rest is still asked for.
pub table Mishap | said: Str                                         | ends_form: Bool {
  remark         | "Note: 1038 was cancelled.;"                      | false
  check          | "Is that still correct? (y/n) |n;New street: |#;" | false
  half_quit      | "Note (q to quit): |q;Are you sure? (y/n) |n;Note: |#;" | false
  canceled       | "Cancelled.;"                                     | true
  refused        | "Error: bad date.;"                               | true
  asks_why       | "Nothing saved.;Why not? |#;"                     | true
  declined       | "Correct? (y/n) |n;Start over? (y/n) |y;"         | true
  quit           | "Note (x to cancel): |x;"                         | true
}

pub data Job { mishap: Mishap?, place: u8 }
pub type Jobs = List<Job> where it.size <= 5

// One that `stops_short` ends with its last form, and doesn't offer another.
pub data Sitting { program: Program, is_number_first: Bool, jobs: Jobs, stops_short: Bool }

// Every answer in a form has its mark, which is a # until it's filled in.
fn mark(at: Int) -> Text { "{700 + at}" }

// Lines have a ; between them. One with a | is a prompt and her answer.
pub fn Sitting.transcript(self) -> Text {
  var steps = ["Client: |Press #;", "Address: |# High St;", "Invoice number: |#;", "Fee: |#0;"]
  if @is_number_first { steps.swap(0, 2) }

  var said: Text = @program.once
  for at, job in @jobs {
    form = match job.mishap {
      none => steps.join("")
      some(mishap) if mishap.ends_form => steps[..1 + Int(job.place) % 4].join("") + mishap.said
      some(mishap) => {
        cut = 1 + Int(job.place) % 3
        steps[..cut].join("") + mishap.said + steps[cut..].join("")
      }
    }

    said.add(@program.before + form.replace("#", mark(at)))
    if at < @jobs.size - 1 or not @stops_short { said.add(@program.after) }
  }

  said
}

// Expects each finished invoice to be whole, none that was given up to be there, and every answer
// to be in a form for its own client.
pub fn Sitting.check(self, learned: [Answer]) {
  (past, now) = ([Session { ..session(""), answers: learned }], session(""))
  rows = ledger.list(past, now, "Invoice number").map(row => row.text)
  found = forms.gather(past, now, "Choice").finished
  for at, job in @jobs {
    own = mark(at)
    clients = found
      .filter(form => form.fields.any(field => field.text.contains(own)))
      .map(form => form.owner_key() else "nobody")
    match job.mishap {
      none => expect rows.has("{own}  Press {own}  {own}0") and clients == ["press {own}"]
      some(mishap) if mishap.ends_form => expect clients.is_empty()
      some(_) => expect clients.is_empty() or clients == ["press {own}"]
    }
  }
}
