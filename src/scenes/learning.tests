// Which sessions, forms and answers are learned.
import exec
import tasks
import server/scenarios { read_file }
import ../helpers { Payer }
import ../main { with_history }
import ./stage { acme_invoice, history, invoices, learned, play, start_steps }

with scenarios

type Fate = finish | interrupt | end_input | exit_with(code: u8) | hang_up | terminate | kill

type Fates = List<(Fate, Bool)> where it.size <= 4

test "only the accepted answers of sessions that finish are learned" (fates: Fates) {
  with_history("", () => {
    var expected = List<Text>()
    for at, (fate, makes_mistake) in fates {
      var steps: List<exec.ScriptStep> = [:stdout("Fee: ")]
      if makes_mistake { steps.append([:read_until("\r"), :stdout("\r\nFee: ")]) }
      steps.append([:read_until("\r"), :stdout("\r\nNote: ")])
      last_key = match fate {
        :interrupt => "\u{3}"
        :end_input => "\u{4}"
        else => "\r"
      }

      steps.push(:read_until(last_key))
      code = if fate is :exit_with(code) { Int(code) } else { 0 }
      wrapper = start_steps(steps, code)
      wrapper.type_text("{if makes_mistake { "lots\r" } else { "" }}{100 + at}\r")
      _ = tasks.sleep(2s)
      match fate {
        :hang_up => wrapper.signal(:hup)
        :terminate => wrapper.signal(:term)
        :kill => wrapper.signal(:kill)
        else => wrapper.type_text(last_key)
      }

      expect wrapper.wait_for_exit(1m) is not none
      if fate is :finish | :exit_with(0) { expected.push("Fee={100 + at};Note=") }
      expect learned() == expected
      expect not wrapper.terminal_output().contains("history")  // The disk is sound.

      // The number may be in use all the same.
      expect read_file(history) is some(saved) and saved.contains("\"{100 + at}\"")
    }
  })
}

fn with_quit(transcript: Str) -> Text { transcript.replace(": |", " (q to quit): |") }

test "a form that she quits isn't learned, and one that she finished is" {
  with_history("", () => {
    for number in 1041..=1042 { _ = play(with_quit(acme_invoice(number))) }
    _ = play(with_quit("Client: |Acme;Address: |9 Wrong Rd;Invoice number: |q"))
    offers = play(with_quit("{acme_invoice(1043)};INVOICE 1043;Client: |q"))
    expect offers[..3] == ["Acme", "1 High St", "1043"]
    expect play(with_quit(acme_invoice(1044))) == ["Acme", "1 High St", "1044", "450"]
  })
}

test "the number on a form that she quits isn't offered again" {
  with_history("", () => {
    for number in 1041..=1042 { _ = play(with_quit(acme_invoice(number))) }
    _ = play(with_quit("Client: |Bolt;Address: |9 Wrong Rd;Invoice number: |1043;Fee: |q"))
    expect play(with_quit(acme_invoice(1050))) == ["Acme", "1 High St", "", "450"]
  })
}

test "a client that's refused with \"Error:\" isn't learned, and one that's added is" {
  with_history("", () => {
    _ = play("Choice: |1;Client: |Acmee;Error: no such client. Try adding it first.;Choice: |3")
    expect learned() == ["Choice=3"]
    _ = play("Choice: |1;Client: |Oak;Unknown client, adding it.;Address: |7 Mill Lane;Choice: |3")
    expect play("Choice: |1;Client: |Oak;Address: |")[1..] == ["Oak", "7 Mill Lane"]
  })
}

test "a refused form is dropped though the program pauses before its menu" {
  with_history("", () => {
    typo = "Client: |Acme;Address: |1 Hihg St;Invoice number: |1041;Fee: |4500;Due date: |soon"
    again = "Choice: |1;{acme_invoice(1041)};Due date: |2027-02-06;Choice: |3"
    _ = play("Choice: |1;{typo};Error: bad date.;Press Enter to continue|;{again}")
    expect invoices() == ["1041  Acme  450  2027-02-06"]
    expect play("Choice: |1;{acme_invoice(1042)}")[2] == "1 High St"
  })
}

test "a cancelled form doesn't take the earlier ones with it, pause or no pause" {
  pause = each("Press Enter to continue|;", "")
  with_history("", () => {
    names = ["Acme", "Bolt", "Oak"]
    made = List.filled_by(3, at => "Choice: |1;Client: |{names[at]};Invoice number: |{1041 + at};")
    _ = play("{made.join("")}Cancelled.;{pause}Choice: |3")
    expect invoices() == ["1042  Bolt", "1041  Acme"]
  })
}

test "no at an address check leaves the invoice before it whole" {
  with_history("", () => {
    check = "Is the address on file still correct? (y/n) "
    acme = "Client: |Acme;{check}|y;Invoice number: |1041;Fee: |450;Another? (y/n) |y"
    bolt = "Client: |Bolt;{check}|n;New address: |8 Kiln Yard;Invoice number: |1042;Fee: |300"
    _ = play("{acme};{bolt};Another? (y/n) |n")
    expect invoices() == ["1041  Acme  450"]
  })
}

test "a remark about an old cancelled invoice leaves both invoices of the session whole" {
  with_history("", () => {
    bolt = "Client: |Bolt;Last invoice: 1038 (cancelled);Address: |2 Low Rd;Invoice number: |1042"
    _ = play("{acme_invoice(1041)};Another? (y/n) |y;{bolt};Fee: |300;Another? (y/n) |n")
    expect invoices() == ["1042  Bolt  300", "1041  Acme  450"]
    expect play(acme_invoice(1043))[1] == "1 High St"
  })
}

test "an invoice that prints its terms of payment is learned" {
  with_history("", () => {
    for number in 1041..=1042 {
      printed = "INVOICE {number};Acme, 1 High St;Payment must be made within 30 days."
      _ = play("{acme_invoice(number)};{printed}")
    }

    expect play(acme_invoice(1043)) == ["Acme", "1 High St", "1043", "450"]
  })
}

test "no at \"Is anything incorrect?\" keeps the form, and isn't offered as the fee" {
  with_history("", () => {
    for number in 1041..=1042 {
      _ = play("{acme_invoice(number)};Is anything incorrect? (y/n) |n")
    }

    expect play(acme_invoice(1043)) == ["Acme", "1 High St", "1043", "450"]
  })
}

test "Enter alone gives the client in the brackets, if she has given that client before" {
  (default, address) = each(("Bolt", "2 Low Rd"), ("Acme", "1 High St"), ("Oak", ""))
  with_history("", () => {
    _ = play("Client [Acme]: |Bolt;Address: |2 Low Rd")
    _ = play("Client [Bolt]: |Acme;Address: |1 High St")
    _ = play("Client [Acme]: |;Address: |1 High St")
    _ = play("Client [Acme]: |Bolt;Address: |2 Low Rd")
    expect play("Client [{default}]: |;Address: |")[1] == address
  })
}

// `is_default` has her press Enter alone, where the program shows that client in brackets.
data Visit { payer: Payer, is_default: Bool, is_turned_down: Bool }

type Visits = List<Visit> where it.size <= 6

test "a default is offered its own address if it's a known client, and else none" (visits: Visits) {
  with_history("", () => {
    var known = Set<Payer>()
    for visit in visits {
      (name, address) = (visit.payer.title, "1 {visit.payer.name} Rd")
      client = if visit.is_default { "[{name}]: |" } else { "[Bolt]: |{name}" }
      agrees = if visit.is_turned_down { "n" } else { "y" }
      offer = play("Client {client};Address: |{address};Correct? |{agrees}")[1]
      if known.has(visit.payer) { expect offer == address } else { expect offer == "" }

      if not visit.is_default and not visit.is_turned_down { known.add(visit.payer) }
    }
  })
}
