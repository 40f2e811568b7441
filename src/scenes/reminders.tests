// The list of invoices, and what a reminder is offered.
import tasks
import time
import server/scenarios { HostProcess, write_file }
import ../helpers { autumn }
import ../main { with_history }
import ./stage {
  ghost, ghost_after, history, invoices, lines_for, play, play_each, press, rows_below,
  start_billing, start_reminder,
}

with scenarios

const down = "\u{1b}[B"

fn listed(wrapper: HostProcess) -> Text {
  rows_below(wrapper).map(row => row.first_bytes(6).trim()).join(",")
}

test "Ctrl-O lists the client's invoices, Esc closes the list, and Enter types the marked number" {
  open = each("\u{f}", "\u{1b}OQ")
  with_history(lines_for([autumn]), () => {
    wrapper = start_reminder("Acme", ["1043"])
    expect press(wrapper, [open]) == "" and ghost(wrapper) == ""
    expect listed(wrapper) == "> 1044,1043,1041"
    expect rows_below(wrapper)[2] == "  1041  Acme  2026-09-01  2026-10-01  450"
    expect press(wrapper, ["\u{1b}"]) == "" and listed(wrapper) == "" and ghost(wrapper) == "1045"
    expect press(wrapper, [open, down, "\r"]) == "1043" and listed(wrapper) == ""
    expect press(wrapper, ["\r"]) == "1043\r"
    wrapper.signal(:kill)
  })
}

test "Ctrl-O in an open list starts it again from the top" {
  with_history("", () => {
    play_each(["Client:", "Invoice number:"], ["Acme,1041", "Bolt,1042", "Oak,1043"])
    wrapper = start_billing("Invoice number: ")
    for (key, rows) in [
      ("\u{f}", "> 1043,1042,1041"),
      (down, "1043,> 1042,1041"),
      ("\u{f}", "> 1043,1042,1041"),
    ] {
      _ = ghost_after(wrapper, key)
      expect listed(wrapper) == rows
    }

    _ = ghost_after(wrapper, "\r")
    expect Exec.stdin_of(3) == "1043"
    wrapper.type_text("\r")
    expect wrapper.wait_for_exit(1m) == 0 and Exec.stdin_of(3) == "1043\r"
  })
}

test "a long list scrolls, narrows to what's typed and is cut to fit the window" {
  with_history(lines_for([autumn]), () => {
    for number in 1045..=1052 {
      dates = "Issue date: |2026-12-01;Due date: |2026-12-31"
      _ = play("Choice: |1;Client: |Acme;Invoice number: |{number};{dates};Fee: |500")
    }

    wrapper = start_reminder("Acme", ["105", "2"])
    _ = press(wrapper, ["\u{f}"])
    expect listed(wrapper) == "> 1052,1051,1050,1049,1048"
    _ = press(wrapper, [down.repeat(12)])
    expect listed(wrapper) == "1046,1045,1044,1043,> 1041"
    _ = press(wrapper, ["105\u{f}"])
    expect listed(wrapper) == "> 1052,1051,1050"

    wrapper.resize(30, 24)
    _ = tasks.sleep(1s)
    expect rows_below(wrapper).count(row => row.ends_with("…") and row.char_count() < 30) == 3
    expect press(wrapper, ["\t"]) == "1052" and rows_below(wrapper).is_empty()
    wrapper.signal(:kill)
  })
}

test "the list says so if the client has no invoices, or the history can't be read" {
  with_history(lines_for([autumn]), () => {
    wrapper = start_reminder("Oak")
    _ = press(wrapper, ["\u{f}"])
    expect rows_below(wrapper) == ["No invoices: there are none to list."]
    write_file(history, "oops\n")
    expect press(wrapper, [down]) == ""
    expect rows_below(wrapper) == ["No list: the history is out of reach."]
    wrapper.signal(:kill)
  })
}

test "a pick that comes before the list is dropped, and Ctrl-O goes to the program at the fee" {
  with_history(lines_for([autumn]), () => {
    wrapper = start_reminder("Acme", ["1044"])
    expect press(wrapper, ["\u{f}\t\r"]) == "" and wrapper.terminal_output().count("\u{7}") == 1
    expect listed(wrapper) == "> 1044,1043,1041"
    expect press(wrapper, ["\t\r", "\r", "\r", "\u{f}"]) == "1044\r\r\r\u{f}"
    wrapper.signal(:kill)
  })
}

test "a reminder is offered its invoice's answers, and the next invoice isn't" {
  with_history(lines_for([autumn]), () => {
    reminder = "Invoice number: |1041;Address: |9 New Sq;Due date: |2026-10-01;Fee: |450"
    expect play("Choice: |2;Client: |Acme;{reminder}")[3..] == ["9 New Sq", "2026-10-01", "450"]
    invoice = "Invoice number: |1045;Issue date: |2026-12-01;Due date: |2026-12-31;Fee: |500"
    offers = play("Choice: |1;Client: |Acme;Address: |9 New Sq;{invoice}")
    expect offers[3] == "1045" and offers[5..] == ["2026-12-31", "500"]
  })
}

test "a reminder with its own prompts follows its invoice, once one has shown how" {
  with_history(lines_for([autumn]), () => {
    today = time.date(Clock.now())
    first = "1042;Client: |Bolt;Reminder date: |{today};Was due on: |2026-10-10;Amount owed: |300"
    expect play("Choice: |2;Overdue invoice number: |{first}")[1..] == ["", "Bolt", "", "", ""]
    second = "1041;Client: |Acme;Reminder date: |{today};Was due on: |2026-10-01;Amount owed: |450"
    expect play("Choice: |2;Overdue invoice number: |{second}")[1..]
      == ["", "Acme", "{today}", "2026-10-01", "450"]
  })
}

// Acme's 1045 is abandoned, 1047 is quit, and 1046 has a fee refused.
fn bill_with_mishaps() {
  wrapper = start_reminder("Acme")
  _ = press(wrapper, ["1045\r", "9 New Sq\r", "999\r", "\u{3}", "\r"])
  expect wrapper.wait_for_exit(1m) == 0
  acme = "Choice: |1;Client: |Acme;Invoice number: "
  _ = play("{acme}|1046;Fee: |7x0;That's not a number.;Fee: |700")
  _ = play("{acme}|1047;Fee (q to quit): |q")
}

test "nothing that was abandoned, quit or rejected is listed or copied" {
  with_history(lines_for([autumn]), () => {
    bill_with_mishaps()
    wrapper = start_reminder("Acme")
    _ = press(wrapper, ["\u{f}"])
    expect listed(wrapper) == "> 1046,1044,1043,1041"
    expect rows_below(wrapper)[0] == "> 1046  Acme  700"
    expect press(wrapper, ["\t\r", "\r", "\r"]) == "1046\r\r\r" and ghost(wrapper) == "700"
    wrapper.signal(:kill)
  })
}
