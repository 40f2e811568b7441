// The command and its history file. These tests, and those in scenes/, run the real main on a
// simulated machine. The scripts in test/ use real terminals.
import exec { Script }
import tasks
import server/scenarios { CommandResult, read_file, run_command, start_command, write_file }
import ./helpers { autumn, bolts_reminder }
import ./scenes/stage { bill, history, leader_program, lines_for, saved_history, start_billing }

with scenarios

// Runs `scene` on a machine whose history has these lines. With none, there's no history yet.
pub fn with_history(saved: Str, scene: fn()) {
  files: List<(Str, [u8])> = if saved.is_empty() { [] } else { [(history, saved)] }
  scenarios.run(main, autostart: false, settings: ["HOME=/home/ida"], files: files, scene: scene)
}

test "the conversation and the exit code pass through" {
  with_history("", () => {
    steps: List<exec.ScriptStep> = [:stdout("Client: "), :read_until("\r"), :stdout("Printed.")]
    Exec.register(leader_program, Script { code: 3, steps })
    wrapper = start_command("billing --year 2027", has_terminal: true)
    wrapper.type_text("Acme\r")
    expect wrapper.wait_for_exit(1m) == 3
    expect wrapper.terminal_output().contains("Client: Printed.")
    expect Exec.calls.last() == [leader_program, "--", "billing", "--year", "2027"]
  })
}

test "the wrapper needs a terminal" {
  with_history("", () => {
    expect run_command("billing") == CommandResult {
      exit_code: 125,
      stderr: "same-answers: its input and output have to be a terminal\n",
    }
  })
}

test "the wrapper needs a program or --forget, and after a program that's the program's own" {
  with_history(lines_for([autumn, bolts_reminder]), () => {
    before = saved_history()
    expect run_command("").exit_code == 2
    Exec.register(leader_program, Script {})
    expect run_command("echo --forget Bolt", has_terminal: true).exit_code == 0
    expect Exec.calls.last() == [leader_program, "--", "echo", "--forget", "Bolt"]
      and saved_history() == before
  })
}

test "a damaged history stops the wrapper before the program starts" {
  with_history("", () => {
    _ = bill("1041\r")
    write_file(history, "oops\n")
    wrapper = start_billing()
    expect wrapper.exit_code() == 125
    expect wrapper.terminal_output().contains("history.jsonl: line 1 can't be read")
    expect Exec.calls.size == 1
  })
}

test "if the history fails in a session, the suggestion goes but the invoice can be finished" {
  with_history("", () => {
    for keys in ["1041\r", "1042\r"] { _ = bill(keys) }
    wrapper = start_billing()
    write_file(history, "oops\n")
    wrapper.type_text("\t\r")
    _ = tasks.sleep(1s)
    wrapper.type_text("1050\r")
    expect wrapper.wait_for_exit(1m) == 125
    expect Exec.stdin_of(2) == "1050\r"
    expect wrapper.terminal_output().contains("check the next number")
    expect read_file(history) == "oops\n"
  })
}

test "a signal isn't reported as trouble with the history" {
  with_history("", () => {
    _ = bill("1041\r")
    wrapper = start_billing()
    wrapper.signal(:term)
    _ = wrapper.wait_for_exit(1m)
    expect not wrapper.terminal_output().contains("the history may lack")
  })
}

const last_month =
  `{"finished":{"day":"2026-12-01","answers":[{"question":"Number","text":"1042"}]}}`

test "a kill or a power cut loses no earlier month, and no number that the program was given" {
  set_time_limit(120s)
  with_history("{last_month}\n", () => {
    simulate(only: [:crash, :power_loss, :torn_power_loss], () => _ = bill("1043\r"))
    was_given = Exec.stdin_of(0) == "1043\r"
    expect bill("1044\r").exit_code() == 0
    saved = read_file(history) else panic("it was there at the start")
    expect saved.starts_with(last_month)
    expect saved.contains("1043") or not was_given
  })
}
