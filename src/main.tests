// These tests run the real main on a simulated machine. The scripts in test/ use real terminals.
import exec { Script }
import server/scenarios { CommandResult, run_command, start_command }

fn with_tool(scene: fn()) {
  scenarios.run(main, autostart: false, settings: ["HOME=/home/ida"], scene: scene)
}

test "the conversation and the exit code pass through" with scenarios {
  with_tool(() => {
    steps: List<exec.ScriptStep> = [:stdout("Client: "), :read_until("\r"), :stdout("Printed.")]
    Exec.register("billing", Script { code: 3, steps })
    wrapper = start_command("billing --year 2027", has_terminal: true)
    wrapper.type_text("Acme\r")
    expect wrapper.wait_for_exit(1m) == 3
    expect wrapper.terminal_output().contains("Client: Printed.")
    expect Exec.calls.last() == ["billing", "--year", "2027"]
  })
}

test "it needs a terminal" with scenarios {
  with_tool(() => {
    expect run_command("billing") == CommandResult {
      exit_code: 125,
      stderr: "same-answers: its input and output have to be a terminal\n",
    }
  })
}
