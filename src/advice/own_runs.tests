// Figures where no serial number is asked for: one client's run, and those that rise by chance.
import ../advice { advise }
import ../conversation { Answer }
import ../helpers { Payer, session }
import ../history { History }
import ./shared { Small, answered, offered, offered_after }

const covers: List<Text> = ["Issue 41 cover", "Issue 42 cover", "Issue 43 cover"]

fn job_for(history: History, client: Str, typed: Str = "") -> Text? {
  offered(history, "Client={client}", "Description", typed)
}

// Acme has the three covers, and `others` follows.
fn after_covers(others: Str) -> History {
  answered("Description", covers.map(cover => "Acme {cover}").join(",") + others)
}

test "one client's numbered job is offered to that client alone" {
  turns = covers.map(cover => "Acme {cover},Penguin Monthly retainer").join(",")
  history = answered("Description", turns + ",Penguin Monthly retainer".repeat(each(0, 8)))
  expect job_for(history, "Penguin") == "Monthly retainer"
  expect job_for(history, "Acme") == "Issue 44 cover"
  expect job_for(history, "Lune") != "Issue 44 cover"
  expect job_for(history, "Lune", "Mon") == "Monthly retainer"
  expect job_for(history, each("Lune", "Penguin", "Acme"), "Issue 41") is none
}

test "two clients each have a run, even with the same words" {
  history = after_covers(",Penguin Issue 7 cover,Penguin Issue 8 cover,Bolt Map")
  expect job_for(history, "Acme") == "Issue 44 cover"
  expect job_for(history, "Penguin") == "Issue 9 cover"
  expect advise(history, session("Client=Lune"), "Description").completions == ["Map"]
}

test "one client's rising fee leaves the others' fees alone" {
  history = answered("Fee", "Acme 250,Acme 100,Acme 101,Acme 102,Penguin 250,Penguin 250")
  expect offered(history, "Client=Penguin", "Fee") == "250"
  expect offered(history, "Client=Acme", "Fee") == "103"
  choices = answered("Choice", "Acme 1,Acme 2,Acme 3,Penguin 1,Penguin 1")
  expect offered(choices, "Client=Penguin", "Choice") == "1"
}

type OtherClient = penguin | lune

table Job    | text: Str {
  retainer   | "Monthly retainer"
  four_spots | "4 spot drawings"
  five_spots | "5 spot drawings"
  six_spots  | "6 spot drawings"
  old_cover  | "Issue 7 cover"
  blank      | ""
}

// Acme gets its next cover, or a reminder for its first.
type Commission = cover | first_cover_again | other(OtherClient, Job)

test "other clients are advised as if one client's own run weren't there" (
  commissions: List<Commission>,
) {
  others = "Penguin Map,Lune Logo"
  var with_run = after_covers(",{others}"), without = answered("Description", others), issue = 43
  for commission in commissions {
    match commission {
      :cover => {
        issue += 1
        with_run.add(:finished(session("Client=Acme;Description=Issue {issue} cover")))
      }
      :first_cover_again => with_run.add(:finished(session("Client=Acme;Description={covers[0]}")))
      :other(client, job) => {
        record = history.Record.finished(session("Client={client.name};Description={job.text}"))
        with_run.add(record)
        without.add(record)
      }
    }

    expect job_for(with_run, "Acme") == "Issue {issue + 1} cover"
    for client in ["Penguin", "Lune", "Newcomer"] {
      now = session("Client={client}")
      expect advise(with_run, now, "Description") == advise(without, now, "Description")
    }
  }
}

test "a run is for everyone while no other client has answered, or once clients share it" {
  expect job_for(after_covers(""), "Lune") == "Issue 44 cover"
  history = after_covers(",Penguin Issue 44 cover,Bolt Map")
  expect job_for(history, each("Acme", "Penguin", "Lune")) == "Issue 45 cover"
}

test "a run isn't offered when there's no telling who the client is" {
  expect offered(after_covers(",Penguin Map"), "", "Description") != "Issue 44 cover"
}

test "a client's run survives reminders and other clients' jobs" {
  expect job_for(after_covers(",Penguin Map,Acme Issue 38 cover"), "Acme") == "Issue 44 cover"
  two = answered("Description", "{"Penguin Map,".repeat(8)}Acme {covers[0]},Acme {covers[1]}")
  expect job_for(two, "Acme") == "Issue 43 cover"
}

test "a client goes on with the run that they last had a number from" {
  shared = ",Penguin Job 101,Lune Job 102,Acme Job 103,Acme Issue 41 cover"
  expect job_for(after_covers(shared), each("Acme", "Lune")) == "Job 104"
  history = after_covers("{shared},Acme Issue 44 cover")
  expect job_for(history, "Acme") == "Issue 45 cover"
  expect job_for(history, "Lune") == "Job 104"
}

test "a run's used answer isn't offered as a copy of another answer either" {
  var history = after_covers("")
  for job in ["Map", "Logo", "Issue 42 cover"] {
    history.add(:finished(session("Client=Penguin;Title={job};Description={job}")))
  }

  expect offered(history, "Client=Penguin;Title=Poster", "Description") == "Poster"
  expect offered(history, "Client=Penguin;Title=Issue 41 cover", "Description") is none
  expect job_for(history, "Lune", "Issue") is none
}

test "a run's next answer that may be in use silences its client, and does nothing else" {
  var history = after_covers(",Penguin Map")
  history.add(:entered(Answer { question: "Description", text: "Issue 44 cover" }))
  expect job_for(history, "Acme") is none
  expect job_for(history, "Penguin") == "Map"
}

// Any client's job: a cover, a job with some other figure in it, or one with none.
type Work = cover(Small) | maps(Small) | logo

test "three in a row at any prompt are never offered again, whatever follows" (
  jobs: List<(Payer, Work)>,
) {
  var history = after_covers("")
  for (payer, work) in jobs.first_items(20) {
    text = match work {
      :cover(issue) => "Issue {38 + issue} cover"
      :maps(count) => "{count} maps"
      :logo => "Logo"
    }

    history.add(:finished(session("Client={payer.name};Description={text}")))
    for now in ["Client=Acme", "Client=Bolt", "Client=Newcomer", ""] {
      advice = advise(history, session(now), "Description")
      expect covers.all(cover => advice.best?.text != cover and not advice.completions.has(cover))
    }
  }
}

test "a figure that has never risen isn't counted on" {
  history = after_covers(",Penguin 4 spot drawings".repeat(4))
  expect job_for(history, "Penguin") == "4 spot drawings"
  expect job_for(history, "Acme") == "Issue 44 cover"
  expect job_for(after_covers(",Acme 4 spot drawings"), "Acme") == "Issue 44 cover"
}

test "a figure is only counted on if it has risen" (figures: List<(OtherClient, Small)>) {
  var history = after_covers("")
  for (client, figure) in figures {
    history.add(:finished(session("Client={client.name};Description={2 * figure} maps")))
  }

  offer = job_for(history, each("Acme", "Penguin", "Lune")) else return
  expect offer == "Issue 44 cover" or figures.any(((_, figure)) => offer == "{2 * figure} maps")
}

test "one chance step for each of two clients isn't a run for everyone" {
  jobs = ["Map", "Logo", "Map", "Part 1", "Part 2"].map(job => "Acme {job}")
    + ["Map", "Logo", "Map", "4 spots", "5 spots"].map(job => "Penguin {job}")
  history = answered("Description", jobs.join(",") + ",Lune Poster")
  expect job_for(history, "Lune") is none  // The jobs change too often for any rule.
  expect job_for(history, "Lune", "Po") == "Poster"
}

test "quantities, menu choices, fees and client codes still come round again" {
  ones = ",Acme 1".repeat(6)
  question = each("Number of copies", "No. of copies", "Menu number", "Fee (no VAT)", "Client ID")
  expect offered_after(question, "Acme 1,Acme 2{ones}") == "1"
  expect offered_after("Choice", "Acme 1,Acme 2,Acme 3,Acme 1,Acme 1,Acme 1") == "1"
}

test "houses 11 and 12 aren't a sequence" {
  history = answered("House number", "Acme 11,Bolt 12{",Acme 11,Bolt 12".repeat(2)}")
  expect offered(history, "Client=Acme", "House number") == "11"
  expect offered(history, "Client=Bolt", "House number") == "12"
  expect offered_after("House number", "Acme 11,Bolt 12") is none
}

test "a client's house or phone number is their own, however close it is to another's" (
  payers: List<Payer>,
  codes: [Small; 3],
) {
  question = each("House number", "Phone number", "Telephone no.", "Flat #", "Client number")
  prefix = each("", "555 01")
  var history = History.new()
  for payer in Payer.all[..] + Payer.all + payers.first_items(10) {
    code = "{prefix}{10 + codes[Int(payer)] % 4}"
    history.add(:finished(session("Client={payer.name};{question}={code}")))
  }

  for payer in Payer.all {
    expect offered(history, "Client={payer.name}", question)
      == "{prefix}{10 + codes[Int(payer)] % 4}"
  }
}
