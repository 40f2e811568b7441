// The event loop between her terminal and the program's.
import io
import tasks
import terminal
import ./child { Child, Ending }

const retry_interval = 10ms

// Relays until the program ends, or a signal or a closed terminal ends the wrapper.
pub fn run(take program: Child) -> Ending {
  var running = program
  (has_exited, signal) = terminal.in_place(5s, screen => relay(edit running, screen))
  if has_exited { running.ending() } else { running.stop(signal else :hup) }
}

// Returns true if the program exited, and false if her terminal closed or a signal came.
fn relay(edit program: Child, screen: terminal.Screen) -> Bool {
  var has_output = true
  while not tasks.is_canceled() {
    pause = if program.has_unsent() { retry_interval } else { forever }
    (output, input, is_resized, has_exited, _) = tasks.race(
      () => if has_output { program.read() } else { wait_for_cancel() },
      () => Stdin.read(4096),
      () => screen.wait_for_resize(),
      () => program.wait_for_exit(),
      () => tasks.sleep(pause),
    )

    has_output = output is not none
    if output is some(bytes) and not show(bytes) { return false }
    if has_exited { return show(program.last_output()) }

    if is_resized {
      (columns, rows) = screen.size()
      program.resize(columns, rows)
    }

    match input {
      :ok(bytes) => program.send(bytes)
      :timed_out | :canceled => program.flush()
      :closed | :failed(_) | :malformed => return false
    }
  }

  false
}

fn wait_for_cancel() -> List<u8>? {
  _ = tasks.sleep(forever)
  none
}

// Returns false if her terminal has gone.
fn show(bytes: [u8]) -> Bool {
  if not bytes.is_empty() {
    io.write_stdout(bytes) catch io.Error(_) { return false }
  }

  true
}
