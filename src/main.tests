// The command and its history file. These tests, and those in scenes/, run the real main on a
// simulated machine. The scripts in test/ use real terminals.
import exec { Script }
import tasks
import server/scenarios { CommandResult, read_file, run_command, start_command, write_file }
import ./helpers { Payer, autumn, bolts_reminder }
import ./scenes/stage {
  acme_invoice, bill, history, invoices, leader_program, learned, lines_for, play, saved_history,
  start_billing, start_steps,
}

with scenarios

// Runs `scene` on a machine whose history has these lines. With none, there's no history yet.
pub fn with_history(saved: Str, scene: fn()) {
  files: List<(Str, [u8])> = if saved.is_empty() { [] } else { [(history, saved)] }
  scenarios.run(main, autostart: false, settings: ["HOME=/home/ida"], files: files, scene: scene)
}

test "the conversation and the exit code pass through" {
  with_history("", () => {
    steps: List<exec.ScriptStep> = [:stdout("Client: "), :read_until("\r"), :stdout("Printed.")]
    Exec.register(leader_program, Script { code: 3, steps })
    wrapper = start_command("billing --year 2027", has_terminal: true)
    wrapper.type_text("Acme\r")
    expect wrapper.wait_for_exit(1m) == 3
    expect wrapper.terminal_output().contains("Client: Printed.")
    expect Exec.calls.last() == [leader_program, "--", "billing", "--year", "2027"]
  })
}

test "it needs a terminal" {
  with_history("", () => {
    expect run_command("billing") == CommandResult {
      exit_code: 125,
      stderr: "same-answers: its input and output have to be a terminal\n",
    }
  })
}

test "a damaged history stops the wrapper before the program starts" {
  with_history("", () => {
    _ = bill("1041\r")
    write_file(history, "oops\n")
    wrapper = start_billing()
    expect wrapper.exit_code() == 125
    expect wrapper.terminal_output().contains("history.jsonl: line 1 can't be read")
    expect Exec.calls.size == 1
  })
}

test "if the history fails in a session, the suggestion goes but the invoice can be finished" {
  with_history("", () => {
    for keys in ["1041\r", "1042\r"] { _ = bill(keys) }
    wrapper = start_billing()
    write_file(history, "oops\n")
    wrapper.type_text("\t\r")
    _ = tasks.sleep(1s)
    wrapper.type_text("1050\r")
    expect wrapper.wait_for_exit(1m) == 125
    expect Exec.stdin_of(2) == "1050\r"
    expect wrapper.terminal_output().contains("check the next number")
    expect read_file(history) == "oops\n"
  })
}

const last_month =
  `{"finished":{"day":"2026-12-01","answers":[{"question":"Number","text":"1042"}]}}`

test "a kill or a power cut loses no earlier month, and no number that the program was given" {
  set_time_limit(120s)
  with_history("{last_month}\n", () => {
    simulate(only: [:crash, :power_loss, :torn_power_loss], () => _ = bill("1043\r"))
    was_given = Exec.stdin_of(0) == "1043\r"
    expect bill("1044\r").exit_code() == 0
    saved = read_file(history) else panic("it was there at the start")
    expect saved.starts_with(last_month)
    expect saved.contains("1043") or not was_given
  })
}

type Fate = finish | interrupt | end_input | exit_with(code: u8) | hang_up | terminate | kill

type Fates = List<(Fate, Bool)> where it.size <= 4

test "only the accepted answers of sessions that finish are learned" (fates: Fates) {
  with_history("", () => {
    var expected = List<Text>()
    for at, (fate, makes_mistake) in fates {
      var steps: List<exec.ScriptStep> = [:stdout("Fee: ")]
      if makes_mistake { steps.append([:read_until("\r"), :stdout("\r\nFee: ")]) }
      steps.append([:read_until("\r"), :stdout("\r\nNote: ")])
      last_key = match fate {
        :interrupt => "\u{3}"
        :end_input => "\u{4}"
        else => "\r"
      }

      steps.push(:read_until(last_key))
      code = if fate is :exit_with(code) { Int(code) } else { 0 }
      wrapper = start_steps(steps, code)
      wrapper.type_text("{if makes_mistake { "lots\r" } else { "" }}{100 + at}\r")
      _ = tasks.sleep(2s)
      match fate {
        :hang_up => wrapper.signal(:hup)
        :terminate => wrapper.signal(:term)
        :kill => wrapper.signal(:kill)
        else => wrapper.type_text(last_key)
      }

      expect wrapper.wait_for_exit(1m) is not none
      if fate is :finish | :exit_with(0) { expected.push("Fee={100 + at};Note=") }
      expect learned() == expected
      expect not wrapper.terminal_output().contains("history")  // The disk is sound.

      // The number may be in use all the same.
      expect read_file(history) is some(saved) and saved.contains("\"{100 + at}\"")
    }
  })
}

test "a signal isn't reported as trouble with the history" {
  with_history("", () => {
    _ = bill("1041\r")
    wrapper = start_billing()
    wrapper.signal(:term)
    _ = wrapper.wait_for_exit(1m)
    expect not wrapper.terminal_output().contains("the history may lack")
  })
}

test "Enter alone gives the client in the brackets, if she has given that client before" {
  (default, address) = each(("Bolt", "2 Low Rd"), ("Acme", "1 High St"), ("Oak", ""))
  with_history("", () => {
    _ = play("Client [Acme]: |Bolt;Address: |2 Low Rd")
    _ = play("Client [Bolt]: |Acme;Address: |1 High St")
    _ = play("Client [Acme]: |;Address: |1 High St")
    _ = play("Client [Acme]: |Bolt;Address: |2 Low Rd")
    expect play("Client [{default}]: |;Address: |")[1] == address
  })
}

// `is_default` has her press Enter alone, where the program shows that client in brackets.
data Visit { payer: Payer, is_default: Bool, is_turned_down: Bool }

type Visits = List<Visit> where it.size <= 6

test "a default is offered its own address if it's a known client, and else none" (visits: Visits) {
  with_history("", () => {
    var known = Set<Payer>()
    for visit in visits {
      (name, address) = (visit.payer.title, "1 {visit.payer.name} Rd")
      client = if visit.is_default { "[{name}]: |" } else { "[Bolt]: |{name}" }
      agrees = if visit.is_turned_down { "n" } else { "y" }
      offer = play("Client {client};Address: |{address};Correct? |{agrees}")[1]
      if known.has(visit.payer) { expect offer == address } else { expect offer == "" }

      if not visit.is_default and not visit.is_turned_down { known.add(visit.payer) }
    }
  })
}

test "an invoice that prints its terms of payment is learned" {
  with_history("", () => {
    for number in 1041..=1042 {
      printed = "INVOICE {number};Acme, 1 High St;Payment must be made within 30 days."
      _ = play("{acme_invoice(number)};{printed}")
    }

    expect play(acme_invoice(1043)) == ["Acme", "1 High St", "1043", "450"]
  })
}

test "no at \"Is anything incorrect?\" keeps the form, and isn't offered as the fee" {
  with_history("", () => {
    for number in 1041..=1042 {
      _ = play("{acme_invoice(number)};Is anything incorrect? (y/n) |n")
    }

    expect play(acme_invoice(1043)) == ["Acme", "1 High St", "1043", "450"]
  })
}

fn with_quit(transcript: Str) -> Text { transcript.replace(": |", " (q to quit): |") }

test "a form that she quits isn't learned, and one that she finished is" {
  with_history("", () => {
    for number in 1041..=1042 { _ = play(with_quit(acme_invoice(number))) }
    _ = play(with_quit("Client: |Acme;Address: |9 Wrong Rd;Invoice number: |q"))
    offers = play(with_quit("{acme_invoice(1043)};INVOICE 1043;Client: |q"))
    expect offers[..3] == ["Acme", "1 High St", "1043"]
    expect play(with_quit(acme_invoice(1044))) == ["Acme", "1 High St", "1044", "450"]
  })
}

test "the number on a form that she quits isn't offered again" {
  with_history("", () => {
    for number in 1041..=1042 { _ = play(with_quit(acme_invoice(number))) }
    _ = play(with_quit("Client: |Bolt;Address: |9 Wrong Rd;Invoice number: |1043;Fee: |q"))
    expect play(with_quit(acme_invoice(1050))) == ["Acme", "1 High St", "", "450"]
  })
}

test "it needs a program or --forget, and after a program that's the program's own" {
  with_history(lines_for([autumn, bolts_reminder]), () => {
    before = saved_history()
    expect run_command("").exit_code == 2
    Exec.register(leader_program, Script {})
    expect run_command("echo --forget Bolt", has_terminal: true).exit_code == 0
    expect Exec.calls.last() == [leader_program, "--", "echo", "--forget", "Bolt"]
      and saved_history() == before
  })
}

test "no at an address check leaves the invoice before it whole" {
  with_history("", () => {
    check = "Is the address on file still correct? (y/n) "
    acme = "Client: |Acme;{check}|y;Invoice number: |1041;Fee: |450;Another? (y/n) |y"
    bolt = "Client: |Bolt;{check}|n;New address: |8 Kiln Yard;Invoice number: |1042;Fee: |300"
    _ = play("{acme};{bolt};Another? (y/n) |n")
    expect invoices() == ["1041  Acme  450"]
  })
}

test "so does a remark about an old cancelled invoice" {
  with_history("", () => {
    bolt = "Client: |Bolt;Last invoice: 1038 (cancelled);Address: |2 Low Rd;Invoice number: |1042"
    _ = play("{acme_invoice(1041)};Another? (y/n) |y;{bolt};Fee: |300;Another? (y/n) |n")
    expect invoices() == ["1042  Bolt  300", "1041  Acme  450"]
    expect play(acme_invoice(1043))[1] == "1 High St"
  })
}

test "a client that's refused with \"Error:\" isn't learned, and one that's added is" {
  with_history("", () => {
    _ = play("Choice: |1;Client: |Acmee;Error: no such client. Try adding it first.;Choice: |3")
    expect learned() == ["Choice=3"]
    _ = play("Choice: |1;Client: |Oak;Unknown client, adding it.;Address: |7 Mill Lane;Choice: |3")
    expect play("Choice: |1;Client: |Oak;Address: |")[1..] == ["Oak", "7 Mill Lane"]
  })
}

test "a refused form is dropped though the program pauses before its menu" {
  with_history("", () => {
    typo = "Client: |Acme;Address: |1 Hihg St;Invoice number: |1041;Fee: |4500;Due date: |soon"
    again = "Choice: |1;{acme_invoice(1041)};Due date: |2027-02-06;Choice: |3"
    _ = play("Choice: |1;{typo};Error: bad date.;Press Enter to continue|;{again}")
    expect invoices() == ["1041  Acme  450  2027-02-06"]
    expect play("Choice: |1;{acme_invoice(1042)}")[2] == "1 High St"
  })
}

test "a cancelled form doesn't take the earlier ones with it, pause or no pause" {
  pause = each("Press Enter to continue|;", "")
  with_history("", () => {
    names = ["Acme", "Bolt", "Oak"]
    made = List.filled_by(3, at => "Choice: |1;Client: |{names[at]};Invoice number: |{1041 + at};")
    _ = play("{made.join("")}Cancelled.;{pause}Choice: |3")
    expect invoices() == ["1042  Bolt", "1041  Acme"]
  })
}
