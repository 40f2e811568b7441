// What --forget takes from the history, and what it leaves.
import server/scenarios {
  CommandResult, check_all_or_nothing, check_concurrent, read_file, run_command, write_file,
}
import ../helpers { autumn, bolts_reminder }
import ../main { with_history }
import ./stage {
  ghost_after, history, invoices, lines_for, list_for, play, play_each, press, rows_below,
  saved_history, start_invoice,
}

with scenarios

fn forget_bolt() {
  expect run_command("--forget bolt") == CommandResult { stdout: "Forgot 2 forms.\n" }
}

test "--forget takes a client's details off the disk, and needs no terminal" {
  with_history(lines_for([autumn, bolts_reminder]), () => {
    forget_bolt()
    for text in ["bolt", "2 low rd", "pay2@low.example"] {
      expect not saved_history().lower_ascii().contains(text)
    }

    expect run_command("--forget bolt") == CommandResult {
      exit_code: 1,
      stderr: "same-answers: no form is for bolt, so nothing was forgotten\n",
    }
  })
}

test "a reminder for a client's invoice is forgotten with it, though it names nobody" {
  with_history(lines_for([autumn, bolts_reminder]), () => {
    _ = play("Choice: |2;Overdue invoice number: |1042;Amount owed: |275;Choice: |3")
    expect run_command("--forget Bolt").stdout == "Forgot 3 forms.\n"
    expect list_for("").map(row => row[2..6]) == ["1044", "1043", "1041"]
  })
}

const no_invoices = "No invoices: there are none to list."

test "a forgotten client is a new one" {
  with_history(lines_for([autumn, bolts_reminder]), () => {
    forget_bolt()
    wrapper = start_invoice([("Client: ", "B"), ("Address: ", "2"), ("Address: ", "\u{7f}")])
    for keys in ["B", "olt\r", "2"] { expect ghost_after(wrapper, keys) == "" }
    _ = press(wrapper, ["\u{7f}", "8 Kiln Yard\r", "\u{f}"])
    expect rows_below(wrapper) == [no_invoices]
    _ = press(wrapper, ["1045\r", "3\r"])
    expect wrapper.wait_for_exit(1m) == 0
    expect list_for("Bolt") == ["> 1045  Bolt"]
    expect play("Choice: |1;Client: |Bolt;Address: |")[2] == "8 Kiln Yard"
  })
}

test "after forgetting, another client is advised and listed as before" {
  with_history(lines_for([autumn, bolts_reminder]), () => {
    before = list_for("Acme")
    forget_bolt()
    expect before.size == 3 and list_for("Acme") == before
    invoice = "Address: |9 New Sq;Invoice number: |1045;Issue date: |2026-12-01;Due date: |"
    offers = play("Choice: |1;Client: |Acme;{invoice}")
    expect offers[2..4] == ["9 New Sq", "1045"] and offers[5] == "2026-12-31"
  })
}

test "a forgotten client's address is still offered to another who shares it" {
  with_history(lines_for([autumn, bolts_reminder]), () => {
    _ = play("Choice: |1;Client: |Oak;Address: |2 Low Rd;Invoice number: |1045;Choice: |3")
    forget_bolt()
    wrapper = start_invoice()
    expect ghost_after(wrapper, "Oak\r") == "2 Low Rd"
    wrapper.signal(:kill)
    expect run_command("--forget Oak").stdout == "Forgot 1 form.\n"
  })
}

const asks_if_new: List<Text> = ["New client? [y/N]", "Client name:", "Address:", "Invoice number:"]

test "a form is its client's after Enter alone at \"New client?\"" {
  with_history("", () => {
    play_each(asks_if_new, ["y,Bolt,2 Low Rd,1041", ",Bolt,2 Low Rd,1042", ",Bolt,2 Low Rd,1043"])
    expect invoices("Bolt") == ["1043  Bolt", "1042  Bolt", "1041  Bolt"]
    expect run_command("--forget Bolt").stdout == "Forgot 3 forms.\n"
    for text in ["Bolt", "2 Low Rd"] { expect not saved_history().contains(text) }
  })
}

test "after Enter alone at \"New client?\", a form isn't forgotten with another that has its number" {
  with_history("", () => {
    play_each(asks_if_new, ["y,Bolt,2 Low Rd,001", "n,Bolt,2 Low Rd,002"])
    play_each(asks_if_new, ["y,Acme,1 High St,001", ",Acme,9 New Sq,002"])
    forget_bolt()
    expect invoices("Acme") == ["002  Acme", "001  Acme"]
  })
}

test "an unknown name or a usage error changes nothing, not even the end of the last line" {
  end = each("\n", "", "\n\{\"enter")
  with_history(lines_for([autumn, bolts_reminder]), () => {
    before = saved_history().trim_end() + end
    write_file(history, before)
    for (names, code) in [
      ("Bol", 1),
      ("Oak", 1),
      ("", 2),
      ("''", 2),
      ("' '", 2),
      ("Bolt Acme", 2),
      ("Oak --forget Bolt", 2),
    ] {
      outcome = run_command("--forget {names}")
      expect outcome.exit_code == code and outcome.stdout == "" and outcome.stderr != ""
      expect saved_history() == before
    }
  })
}

test "--forget makes no history, and leaves a damaged one alone" {
  with_history("", () => {
    expect run_command("--forget Bolt").exit_code == 1 and read_file(history) is none
    _ = play("Client: |Bolt")
    damaged = saved_history() + "oops\n"
    write_file(history, damaged)
    expect run_command("--forget Bolt").exit_code == 125 and saved_history() == damaged
  })
}

test "an open window follows --forget from its next key, and brings nothing back" {
  with_history(lines_for([autumn, bolts_reminder]), () => {
    wrapper = start_invoice(["B", "\u{7f}", "B", "\u{7f}"].map(key => ("Client: ", "{key}")))
    expect ghost_after(wrapper, "B") == "olt"
    _ = ghost_after(wrapper, "\u{7f}")
    forget_bolt()
    expect ghost_after(wrapper, "B") == ""
    wrapper.type_text("\u{7f}Acme\r9 New Sq\r1045\r3\r")
    expect wrapper.wait_for_exit(1m) == 0 and not saved_history().contains("Bolt")
    expect list_for("Acme")[0] == "> 1045  Acme" and list_for("Bolt") == [no_invoices]
  })
}

test "forgetting is all or nothing, and two at once both take effect" {
  set_time_limit(120s)
  with_history(lines_for([autumn, bolts_reminder]), () => {
    if each(true, false) {
      check_all_or_nothing("--forget Bolt")
    } else {
      check_concurrent("--forget Bolt", "--forget Acme", busy: ["busy"])
    }
  })
}
