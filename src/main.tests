// These tests run the real main on a simulated machine. The scripts in test/ use real terminals.
import exec { Script }
import tasks
import server/scenarios {
  CommandResult, HostProcess, read_file, run_command, start_command, write_file,
}

with scenarios

fn with_tool(scene: fn()) {
  scenarios.run(main, autostart: false, settings: ["HOME=/home/ida"], scene: scene)
}

test "the conversation and the exit code pass through" {
  with_tool(() => {
    steps: List<exec.ScriptStep> = [:stdout("Client: "), :read_until("\r"), :stdout("Printed.")]
    Exec.register("billing", Script { code: 3, steps })
    wrapper = start_command("billing --year 2027", has_terminal: true)
    wrapper.type_text("Acme\r")
    expect wrapper.wait_for_exit(1m) == 3
    expect wrapper.terminal_output().contains("Client: Printed.")
    expect Exec.calls.last() == ["billing", "--year", "2027"]
  })
}

test "it needs a terminal" {
  with_tool(() => {
    expect run_command("billing") == CommandResult {
      exit_code: 125,
      stderr: "same-answers: its input and output have to be a terminal\n",
    }
  })
}

const history = "/home/ida/.local/share/same-answers/history.jsonl"

// Starts a program that asks for one number, and returns once its prompt has been up for a while.
fn start_billing() -> HostProcess {
  Exec.terminal = exec.TerminalModes {}
  Exec.register("billing", Script {
    steps: [:stdout("Number: "), :read_until("\r"), :stdout("\r\n")],
  })

  wrapper = start_command("billing", has_terminal: true)
  _ = tasks.sleep(2s)
  wrapper
}

fn bill(keys: Str) -> HostProcess {
  wrapper = start_billing()
  wrapper.type_text(keys)
  _ = wrapper.wait_for_exit(1m)
  wrapper
}

test "the third month's number is suggested, and saved when it's accepted" {
  with_tool(() => {
    for keys in ["1041\r", "1042\r", "\t\r"] { expect bill(keys).exit_code() == 0 }
    expect Exec.stdin_of(2) == "1043\r"
    expect read_file(history) is some(saved) and saved.count("1043") == 2
  })
}

test "a damaged history stops the wrapper before the program starts" {
  with_tool(() => {
    _ = bill("1041\r")
    write_file(history, "oops\n")
    wrapper = start_billing()
    expect wrapper.exit_code() == 125
    expect wrapper.terminal_output().contains("history.jsonl: line 1 can't be read")
    expect Exec.calls.size == 1
  })
}

test "if the history fails in a session, the suggestion goes but the invoice can be finished" {
  with_tool(() => {
    for keys in ["1041\r", "1042\r"] { _ = bill(keys) }
    wrapper = start_billing()
    write_file(history, "oops\n")
    wrapper.type_text("\t1050\r")
    expect wrapper.wait_for_exit(1m) == 125
    expect Exec.stdin_of(2) == "1050\r"
    expect wrapper.terminal_output().contains("check the next number")
    expect read_file(history) == "oops\n"
  })
}

const last_month =
  `{"finished":{"day":"2026-12-01","answers":[{"question":"Number","text":"1042"}]}}`

test "a kill or a power cut loses no earlier month, and no number that the program was given" {
  set_time_limit(120s)
  files: List<(Str, [u8])> = [(history, "{last_month}\n")]
  scenarios.run(main, autostart: false, settings: ["HOME=/home/ida"], files: files, scene: () => {
    simulate(only: [:crash, :power_loss, :torn_power_loss], () => _ = bill("1043\r"))
    was_given = Exec.stdin_of(0) == "1043\r"
    expect bill("1044\r").exit_code() == 0
    saved = read_file(history) else panic("it was there at the start")
    expect saved.starts_with(last_month)
    expect saved.contains("1043") or not was_given
  })
}
