// same-answers PROGRAM [ARGUMENT...]
import cli
import exec
import io
import settings
import system
import zone
import ./child { Child }
import ./conversation
import ./journal { Damaged, Journal }
import ./relay
import ./watcher

// Nothing has another way to the program than those that src/relay.stet has claims on.
claim never uses Child.send except [relay.Relay.pass_keys, relay.Relay.take_input]
claim never uses Net except [Child.flush, Net.read, Net.read_some]

// Nor to the conversation or the history.
claim never uses conversation.Conversation.answer except [watcher.Watcher.next]
claim never uses Journal.add except [relay.run]

claim never uses files except [
  files.read,
  io.make_private_folders,
  exec.start,
  Journal.refresh,
  Journal.add,
]

// Runs a console program, and suggests its answers from what you typed before. Tab or the right
// arrow accepts a dim suggestion, and Ctrl-T says why it was made. At a prompt for a number, Ctrl-O
// lists your invoices.
data Options {
  program: cli.Setting,  // the billing program
  arguments: cli.Rest,   // its own arguments
}

Options is cli.Cli { program as "PROGRAM", arguments as "ARGUMENT" }

// These are the codes that env and timeout use, so they seldom clash with the program's own.
const wrapper_failed: u8 = 125
const not_runnable: u8 = 126
const not_found: u8 = 127

fn report(exit_code: u8, message: Str) -> u8 {
  io.report(exit_code, "same-answers: {system.unquoted_line(message)}")
}

fn history_file() -> Path {
  folder = settings.path("XDG_DATA_HOME/same-answers")
    else settings.path("HOME/.local/share/same-answers")
    else fail settings.invalid("HOME", "it isn't set")
  io.make_private_folders(folder)
  "{folder}/history.jsonl"
}

fn main() -> u8 {
  options = cli.read<Options>("same-answers") catch e { return cli.report(e) }
  if not Terminal.is_terminal(:input) or not Terminal.is_terminal(:output) {
    return report(wrapper_failed, "its input and output have to be a terminal")
  }

  local_zone = zone.local(system.time_zone()) catch e { return report(wrapper_failed, "{e}") }
  path = history_file() catch e { return report(wrapper_failed, "{e}") }
  journal = Journal.open(path) catch e {
    return match e {
      Damaged(damage) => report(wrapper_failed, "{path.display()}: {damage}")
      io.Error(reason) => report(wrapper_failed, "{reason}")
    }
  }

  name = options.program.text()
  program = Child.start(options.program.setting(), options.arguments.texts()) catch e {
    return match e {
      :missing => report(not_found, "{name}: no such program")
      :refused(reason) => report(not_runnable, "{name}: {reason}")
    }
  }

  outcome = relay.run(program, journal, local_zone) catch e { return report(wrapper_failed, "{e}") }
  conclude(outcome)
}

fn conclude(outcome: relay.Outcome) -> u8 {
  exit_code = match outcome.ending {
    :exited(code) => code
    :killed(signal) => 128 + signal
    :stopped_by(signal) => {
      Signals.exit_with_signal(signal)
      signal.exit_code()
    }
  }

  if outcome.trouble is some(trouble) {
    code = if exit_code == 0 { wrapper_failed } else { exit_code }
    return report(code, "the history may lack this session, so check the next number: {trouble}")
  }

  if outcome.is_discarded {
    return report(exit_code, "this session didn't finish, so its answers weren't learned")
  }

  exit_code
}
