// same-answers PROGRAM [ARGUMENT...]
import cli
import io
import system
import ./child { Child }
import ./relay

// Runs a console program, and suggests its answers from what you typed before.
data Options {
  program: cli.Setting,  // the billing program
  arguments: cli.Rest,   // its own arguments
}

Options is cli.Cli { program as "PROGRAM", arguments as "ARGUMENT" }

// These are the codes that env and timeout use, so they seldom clash with the program's own.
const wrapper_failed: u8 = 125
const not_runnable: u8 = 126
const not_found: u8 = 127

fn report(exit_code: u8, message: Str) -> u8 {
  io.report(exit_code, "same-answers: {system.unquoted_line(message)}")
}

fn main() -> u8 {
  options = cli.read<Options>("same-answers") catch e { return cli.report(e) }
  if not Terminal.is_terminal(:input) or not Terminal.is_terminal(:output) {
    return report(wrapper_failed, "its input and output have to be a terminal")
  }

  name = options.program.text()
  program = Child.start(options.program.setting(), options.arguments.texts()) catch e {
    return match e {
      :missing => report(not_found, "{name}: no such program")
      :refused(reason) => report(not_runnable, "{name}: {reason}")
    }
  }

  ending = relay.run(program) catch e { return report(wrapper_failed, "{e}") }
  match ending {
    :exited(code) => code
    :killed(signal) => 128 + signal
    :stopped_by(signal) => {
      Signals.exit_with_signal(signal)
      signal.exit_code()
    }
  }
}
