// same-answers PROGRAM [ARGUMENT...]
// same-answers --forget CLIENT
import cli
import exec
import io
import settings
import system
import unicode
import zone
import ./child { Child }
import ./conversation
import ./journal as journals { Damaged, Journal }
import ./leader
import ./relay
import ./watcher

// Nothing has another way to the program than those that src/relay.stet has claims on.
claim never uses Child.send except [relay.Relay.pass_keys, relay.Relay.take_input]
claim never uses Net except [Child.flush, Net.read, Net.read_some]

// Nor to the conversation or the history.
claim never uses conversation.Conversation.answer except [watcher.Watcher.next]
claim never uses Journal.add except [relay.run]
claim never uses journals.forget except [forget]

claim never uses files except [
  files.read,
  io.make_private_folders,
  exec.start,
  Journal.refresh,
  Journal.add,
  journals.forget,
]

// Runs a console program, and suggests its answers from what you typed before. Tab or the right
// arrow accepts a dim suggestion, and Ctrl-T says why it was made. At a prompt for a number, Ctrl-O
// lists your invoices.
data Options {
  program: cli.Setting,  // the billing program
  arguments: cli.Rest,   // its own arguments
  // delete this client's invoices and reminders from the history, and run no program
  forget: Text?,
}

Options is cli.Cli {
  program as "PROGRAM", arguments as "ARGUMENT", forget as "--forget CLIENT"
}

// A program that's followed by its own arguments can't be optional in Options.
data WithoutProgram { forget: Text }
WithoutProgram is cli.Cli

const no_such_client: u8 = 1

// These are the codes that env and timeout use, so they seldom clash with the program's own.
const wrapper_failed: u8 = 125
const not_runnable: u8 = 126
const not_found: u8 = 127

fn report(exit_code: u8, message: Str) -> u8 {
  io.report(exit_code, "same-answers: {system.unquoted_line(message)}")
}

fn report_usage(message: LogLine) -> u8 { cli.report(cli.invalid("same-answers", message)) }

fn history_folder() -> Path {
  settings.path("XDG_DATA_HOME/same-answers")
    else settings.path("HOME/.local/share/same-answers")
    else fail settings.invalid("HOME", "it isn't set")
}

fn history_file() -> Path { "{history_folder()}/history.jsonl" }

fn main() -> u8 {
  options = cli.read<Options>("same-answers", reject_repeats: true) catch e {
    if e.reason is not :too_few { return cli.report(e) }
    words = Env.args()
    alone = cli.parse<WithoutProgram>("same-answers", words.map(word => word[..])) catch _ {
      return cli.report(e)
    }

    return forget(alone.forget)
  }

  if options.forget is not none {
    return report_usage("--forget takes just one name, so put quotes around one with spaces")
  }

  if leader.is_this_process() { return lead(options) }
  if not Terminal.is_terminal(:input) or not Terminal.is_terminal(:output) {
    return report(wrapper_failed, "its input and output have to be a terminal")
  }

  local_zone = zone.local(system.time_zone()) catch e { return report(wrapper_failed, "{e}") }
  io.make_private_folders(history_folder()) catch e { return report(wrapper_failed, "{e}") }
  path = history_file() catch e { return report(wrapper_failed, "{e}") }
  journal = Journal.open(path) catch e {
    return match e {
      Damaged(damage) => report(wrapper_failed, "{path.display()}: {damage}")
      io.Error(reason) => report(wrapper_failed, "{reason}")
    }
  }

  program = Child.start(options.program.text(), options.arguments.texts()) catch e {
    return report(wrapper_failed, "it can't start a second copy of itself: {e}")
  }

  outcome = relay.run(program, journal, local_zone) catch e { return report(wrapper_failed, "{e}") }
  conclude(outcome)
}

fn lead(options: Options) -> u8 {
  name = options.program.text()
  leader.run(options.program.setting(), options.arguments.texts()) catch e {
    match e {
      :missing => report(not_found, "{name}: no such program")
      :refused(reason) => report(not_runnable, "{name}: {reason}")
    }
  }
}

fn forget(client: Str) -> u8 {
  claim never uses programs

  if unicode.trim(client).is_empty() { return report_usage("--forget needs a client's name") }
  path = history_file() catch e { return report(wrapper_failed, "{e}") }
  count = journals.forget(path, client) catch e {
    return match e {
      Damaged(damage) => report(wrapper_failed, "{path.display()}: {damage}")
      io.Error(reason) => report(wrapper_failed, "{reason}")
    }
  }

  if count == 0 {
    return report(no_such_client, "no form is for {client}, so nothing was forgotten")
  }

  Console.print("Forgot {count} {if count == 1 { "form" } else { "forms" }}.")
  0
}

fn conclude(outcome: relay.Outcome) -> u8 {
  if not outcome.complaint.is_empty() { io.print_error(outcome.complaint.trim_end()) }
  exit_code = match outcome.ending {
    :exited(code) => code
    :killed(signal) => 128 + signal
    :stopped_by(signal) => {
      Signals.exit_with_signal(signal)
      signal.exit_code()
    }
  }

  if outcome.trouble is some(trouble) {
    code = if exit_code == 0 { wrapper_failed } else { exit_code }
    return report(code, "the history may lack this session, so check the next number: {trouble}")
  }

  if outcome.is_discarded {
    return report(exit_code, "this session didn't finish, so its answers weren't learned")
  }

  exit_code
}
