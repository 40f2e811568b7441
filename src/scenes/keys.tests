// What her keys do to a suggestion, and what the program is sent.
import exec
import tasks
import time
import server/scenarios { HostProcess }
import ../main { with_history }
import ./stage {
  Program, acme_invoice, ghost, ghost_after, play, play_each, rows_below, sent_after, start_billing,
  start_invoice, start_steps,
}

with scenarios

const two_clients =
  `{"finished":{"day":"2026-12-01","answers":[{"question":"Client","text":"Bolt"}]}}`
    + "\n"
    + `{"finished":{"day":"2026-12-02","answers":[{"question":"Client","text":"Acme"}]}}`
    + "\n"
    + `{"finished":{"day":"2026-12-03","answers":[{"question":"Client","text":"Acme"}]}}`
    + "\n"

table Stroke | keys: Str {
  a          | "A"
  b          | "B"
  erase      | "\u{7f}"
  tab        | "\t"
  right      | "\u{1b}[C"
  explain    | "\u{14}"
  enter      | "\r"
}

type Strokes = List<Stroke> where it.size <= 10

// What should be dim before a stroke, what the program should get, and what it then prints.
data Turn { ghost: Text, sent: Text, echo: Text }

// `line` is none once a Tab or an arrow has gone to the program, which then suggests nothing.
fn turns_for(strokes: [Stroke]) -> List<Turn> {
  var turns = List<Turn>(), line: Text? = "", is_first = true
  for stroke in strokes {
    ghost = match line {
      some(typed) if is_first => "Acme".strip_prefix(typed) else "Bolt".strip_prefix(typed) else ""
      else => ""
    }

    sent = match stroke {
      :explain => ""
      :tab | :right if not ghost.is_empty() => ghost
      else => stroke.keys
    }

    var echo = ""
    if stroke is :enter {
      (line, is_first, echo) = ("", false, "\r\nNote: ")
    } else if stroke is :tab | :right and ghost.is_empty() {
      line = none
    } else if edit line is some(typed) {
      if stroke is not :erase {
        typed.add(sent)
        echo = sent
      } else if typed.pop() is not none {
        echo = "\u{8} \u{8}"
      }
    }

    turns.push(Turn { ghost, sent, echo })
  }

  turns
}

test "the program gets her keys, and for Tab just the dim text on her terminal" (strokes: Strokes) {
  turns = turns_for(strokes)
  var steps: List<exec.ScriptStep> = [:stdout("Client: ")]
  for turn in turns.filter(it => not it.sent.is_empty()) {
    steps.push(:read_until(turn.sent))
    if not turn.echo.is_empty() { steps.push(:stdout(turn.echo)) }
  }

  with_history(two_clients, () => {
    wrapper = start_steps(steps + [:read_to_end])
    _ = tasks.sleep(2s)

    var sent = ""
    for at, stroke in strokes {
      expect ghost(wrapper) == turns[at].ghost
      wrapper.type_text(stroke.keys)
      _ = tasks.sleep(200ms)
      sent.add(turns[at].sent)
      expect Exec.stdin_of(0) == sent
    }

    wrapper.signal(:kill)
  })
}

test "a suggestion is cut short in a narrow window, and Tab types all of it" {
  address = "Unit 4, The Old Maltings, Little Snoring, Norfolk"
  with_history("", () => {
    _ = play("Choice: |1;Client: |Acme;Address: |{address}")
    wrapper = start_invoice()
    wrapper.resize(30, 24)
    expect ghost_after(wrapper, "Acme\r") == "Unit 4, The Old Mal…"
    _ = ghost_after(wrapper, "\t\r")
    expect Exec.stdin_of(1) == "1\rAcme\r{address}\r"
    wrapper.signal(:kill)
  })
}

test "F1 gives the reason, and Enter then sends an empty line" {
  with_history("", () => {
    play_each(["Client:", "Invoice number:"], ["Acme,1041", "Bolt,1042"])
    wrapper = start_billing("Invoice number: ")
    expect ghost_after(wrapper, "\u{1b}OP") == "1043"
    expect rows_below(wrapper) == ["Why: this number rises by one, and the last was 1042."]
    wrapper.type_text("\r")
    expect wrapper.wait_for_exit(1m) == 0 and Exec.stdin_of(2) == "\r"
  })
}

test "yesterday's date is offered again on the same day, and Ctrl-T says why" {
  with_history("", () => {
    yesterday = time.date(Clock.now() - 24h)
    _ = play("Issue date: |{yesterday}")
    wrapper = start_billing("Issue date: ")
    expect ghost(wrapper) == "{yesterday}"
    _ = ghost_after(wrapper, "\u{14}")
    expect rows_below(wrapper) == ["Why: 1 day before today, like last time."]
    wrapper.signal(:kill)
  })
}

test "a Tab that's pressed before the suggestion is drawn doesn't send it" {
  with_history(two_clients, () => {
    wrapper = start_steps([:sleep(300ms), :stdout("Client: "), :read_to_end])
    wrapper.type_text("\t")
    _ = tasks.sleep(2s)
    expect ghost(wrapper) == "Acme" and Exec.stdin_of(0) == ""
    wrapper.signal(:kill)
  })
}

// Starts Acme's fourth invoice in a slow program, and returns as she enters the address.
fn hurry_to_the_number() -> HostProcess {
  for number in 1041..=1043 { _ = play(acme_invoice(number)) }
  Program { transcript: acme_invoice(1044), delay: 300ms }.start(["Acme", "1 High St"])
}

test "an early Tab takes the keys behind it with it, and rings the bell" {
  with_history("", () => {
    wrapper = hurry_to_the_number()
    expect sent_after(wrapper, "\t\r500\r") == "Acme\r1 High St\r"
    expect ghost(wrapper) == "1044" and wrapper.terminal_output().count("\u{7}") == 1
    expect sent_after(wrapper, "\t\r") == "Acme\r1 High St\r1044\r"
    wrapper.signal(:kill)
  })
}

test "the first Enter after an early Tab is dropped, and the second isn't" {
  with_history("", () => {
    wrapper = hurry_to_the_number()
    expect sent_after(wrapper, "\t") == "Acme\r1 High St\r"
    expect sent_after(wrapper, "\r") == "Acme\r1 High St\r" and ghost(wrapper) == "1044"
    expect sent_after(wrapper, "\r") == "Acme\r1 High St\r\r"
    wrapper.signal(:kill)
  })
}
