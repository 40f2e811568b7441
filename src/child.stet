// The billing program, running on a pseudo-terminal of its own. The process that's started here is
// its leader, which passes on signals and its exit code.
import exec
import net
import unix
import ./draft { Mode }
import ./leader

const read_size = 16 << 10

pub type SignalNumber = u8 where it < 128

pub type Ending =
  | exited(u8)
  | killed(SignalNumber)
  | stopped_by(unix.SignalKind)  // The wrapper got this signal, and passed it on.

// `unsent` is input that the terminal has had no room for yet. Waiting for room would deadlock with
// a program that's waiting for its output to be read.
pub type Child { process: exec.Child, terminal: net.ConnId, unsent: List<u8> = [] }

pub fn Child.start(program: Str, arguments: [Text]) -> Child {
  (columns, rows) = if Terminal.size(:output) is :ok(columns, rows) {
    (columns, rows)
  } else {
    (80, 24)
  }

  options = exec.Start {
    input: :terminal,
    output: :terminal,
    error: :pipe,
    settings: [leader.marker()],
    rows,
    columns,
    terminal_modes: own_modes(),
  }

  words: List<Text> = ["--", program]
  process = leader.start("/proc/self/exe", words + arguments, options)
  terminal = Exec.stream(process, :input) else panic("the child's input is a terminal")
  Child { process, terminal }
}

// The program inherits her settings, such as which key erases.
fn own_modes() -> exec.TerminalModes? {
  :ok(terminal) = Exec.standard_stream(:output) else return none
  :ok(modes) = Exec.modes(terminal) else return none
  modes
}

// Waits for output. It's empty if the wait was canceled, and none once the terminal has closed.
pub fn Child.read(self) -> List<u8>? {
  var output = List<u8>()
  if Net.read(@terminal, edit output, read_size) is :closed | :malformed { none } else { output }
}

pub fn Child.send(edit self, input: [u8]) {
  claim before Net.write_some(_, bytes) { bytes == old @unsent + input }

  @unsent.extend(input)
  @flush()
}

pub fn Child.flush(edit self) {
  // What's waiting goes in order, and what has gone doesn't go again.
  claim before Net.write_some(_, bytes) { bytes == old @unsent }
  claim every Net.write_some(_, _) returned outcome {
    if outcome is :sent(count) { @unsent == (old @unsent)[count..] }
  }

  if @unsent.is_empty() { return }
  match Net.write_some(@terminal, @unsent) {
    :sent(count) => @unsent.remove_range(0, count)
    :closed => @unsent.clear()  // Nobody is left to read it.
    :secured => panic("a terminal doesn't use TLS")
  }
}

pub fn Child.mode(self) -> Mode {
  // The modes can't be read once the terminal has closed, and then nothing is being answered.
  :ok(modes) = Exec.modes(@terminal) else return :hidden_lines
  if modes.hides_lines() { :hidden_lines } else if modes.has(:icanon) { :lines } else { :keys }
}

pub fn Child.has_unsent(self) -> Bool { not @unsent.is_empty() }

// This fails only once the terminal has closed, when its size no longer matters.
pub fn Child.resize(self, columns: Int, rows: Int) { _ = Exec.resize(@terminal, rows, columns) }

// Returns false if the wait was canceled first.
pub fn Child.wait_for_exit(self) -> Bool {
  Exec.wait_without_reaping(@process) is :exited | :closed
}

// Returns what an ended program left unread. A process that it started, such as a PDF viewer, may
// keep the terminal open, so this doesn't wait for the terminal to close.
pub fn Child.last_output(self) -> List<u8> { unread(@terminal) }

// What an ended leader has said, such as why the program couldn't start.
pub fn Child.complaint(self) -> Text {
  errors = Exec.stream(@process, :error) else panic("the leader's errors go to a pipe")
  unread(errors).utf8_lossy()
}

fn unread(stream: net.ConnId) -> List<u8> {
  var output = List<u8>()
  while Net.read_some(stream, edit output, read_size) is :ok(count) and count > 0 {}
  output
}

// Collects the status of a program that has exited.
pub fn Child.ending(self) -> Ending {
  claim if result is :exited(0) { exec.wait_for_end(_) returned :exited(0) }

  match exec.wait_for_end(@process) {
    :exited(code) => :exited(u8(code))
    :killed(signal) => :killed(SignalNumber.of(signal) else panic("a signal is below 128"))
    :gone | :timed_out => panic("the program has exited, and is waited for only here")
  }
}

pub fn Child.stop(self, signal: unix.SignalKind) -> Ending {
  claim result is :stopped_by(_)

  _ = exec.stop(@process, signal, leader.grace + 500ms)
  :stopped_by(signal)
}
