// Stands where her shell would, above the billing program on its terminal.
//
// When a session's leader exits, Linux hangs up the terminal's foreground group. If the program
// were the leader, that would kill any job that it had left running. So a second copy of the
// wrapper leads the session, and takes the foreground back before it exits.
import exec
import net
import sockets
import unix { SignalKind }

// How long the program has to exit after a signal.
pub const grace = 3s

pub type StartError = missing | refused(Text)

// This tells that second copy what it's for.
pub fn marker() -> exec.EnvVar { exec.EnvVar { name: "SAME_ANSWERS_LEADER", value: "1" } }
pub fn is_this_process() -> Bool { Env.get("SAME_ANSWERS_LEADER") is not none }

pub fn start(program: Setting, arguments: [Text], options: exec.Start) -> exec.Child {
  match exec.start(exec.any_program(program, arguments), options) {
    :started(started) => started
    :failed(:missing) => fail StartError.missing
    :failed(cause) => fail StartError.refused("{cause}")
    :not_runnable => fail StartError.refused("it isn't a program, or a script with a #! line")
  }
}

// Runs the program to its end, and returns its exit code as a shell gives it.
pub fn run(program: Setting, arguments: [Text]) -> u8 {
  claim if succeeds and result == 0 { Exec.wait(_) returned :exited(0) }

  :ok(terminal) = Exec.standard_stream(:input) else fail StartError.refused("it has no terminal")
  options = exec.Start {
    input: :inherit,
    output: :inherit,
    error: :same_as_output,
    group: :new_group,
    settings: [exec.unset("SAME_ANSWERS_LEADER")],
  }

  ((process, code), signal) = sockets.until_signal([:term, :int, :hup, :quit], 5s, () => {
    started = start(program, arguments, options)
    ended = wait(started, terminal)
    (started, ended)
  })

  if code is some(ended) { return ended }
  received = signal else panic("only a signal cancels the wait")
  _ = exec.stop(process, received, grace)
  received.exit_code()
}

// Returns none if the wait was canceled. A program that's killed keeps the foreground, so that its
// jobs go with it.
fn wait(process: exec.Child, terminal: net.ConnId) -> u8? {
  claim if result == 0 { Exec.wait(_) returned :exited(0) }

  bring_forward(process, terminal)
  loop {
    match Exec.wait(process) {
      :exited(code) => {
        _ = Exec.reclaim_foreground(terminal)  // This fails only if the terminal has closed.
        return u8(code)
      }
      :killed(signal) => return 128 + u8(signal)

      // She has no shell here from which to resume it.
      :stopped(signal) => if signal != Int(SignalKind.stop.number) {
        bring_forward(process, terminal)
      }
      else => return none
    }
  }
}

// A program that used the terminal before it had the foreground has been stopped. These fail only
// if it has ended.
fn bring_forward(process: exec.Child, terminal: net.ConnId) {
  _ = Exec.set_foreground(terminal, process)
  _ = Exec.signal(process, :cont, true)
}
