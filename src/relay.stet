// The event loop between her terminal and the program's.
import io
import tasks
import terminal
import time
import zone { Zone }
import ./advice { Advice }
import ./child { Child, Ending }
import ./hints { Painter }
import ./history { Record, Session }
import ./journal { Journal }
import ./keys { Keyboard }
import ./ledger
import ./watcher { Action, Watcher }

const tick = 10ms
const bell = "\u{7}"

// How often a suggestion on the screen is checked against what other windows have entered.
const recheck_interval = 1s

// `trouble` says why the history couldn't be read or saved, and `complaint` is from the leader.
pub data Outcome { ending: Ending, complaint: Text, is_discarded: Bool, trouble: Text? }

// A problem with the history is kept in `trouble` until the end, since stopping halfway through an
// invoice would be worse. The journal is used in `as_cleanup`, so that a signal isn't such a
// problem.
type Relay {
  journal: Journal,
  watcher: Watcher,
  keyboard: Keyboard,
  painter: Painter = Painter.new(),
  zone: Zone,
  trouble: Text? = none,
}

// Relays until the program ends, or a signal or a closed terminal ends the wrapper.
pub fn run(take program: Child, take journal: Journal, take zone: Zone) -> Outcome {
  // A session is only saved if the program exited with 0, and then it has just the watcher's
  // answers. Nothing else is saved but the numbers on a line that the watcher has just handed over.
  claim before Journal.add(_, record) {
    match record {
      :finished(session) => last Child.ending(_) returned :exited(0)
        and last Watcher.finish(_) returned some(answers)
        and session.answers == answers
      :entered(answer) => last Watcher.next(_, _, _, _) returned some(:submit(given, _))
        and given.numbers().has(answer)
      :forgotten(_) => false
    }
  }

  // A session that did finish isn't passed over.
  claim if succeeds and result.ending is :exited(0) {
    last Watcher.finish(_) returned kept
      and if kept is some(answers) and not answers.is_empty() {
        (any Journal.add(_, record) returned _ { record is :finished(_) })
          or (any Journal.add(_, record) failed { record is :finished(_) })
      }
  }

  var running = program
  var relay = Relay {
    journal,
    watcher: Watcher.new(80, 24, Clock.monotonic()),
    keyboard: Keyboard.new(),
    zone,
  }

  (has_exited, signal) = terminal.in_place(5s, screen => relay.run(edit running, screen))
  complaint = if has_exited { running.complaint() } else { "" }
  ending = if has_exited { running.ending() } else { running.stop(signal else :hup) }

  answers = if ending is :exited(0) { relay.watcher.finish() } else { none }
  if answers is some(accepted) and not accepted.is_empty() {
    relay.save(:finished(Session { day: relay.today(), answers: accepted }))
  }

  Outcome {
    ending,
    complaint,
    is_discarded: answers is none and relay.watcher.has_answers,
    trouble: relay.trouble,
  }
}

// Returns true if the program exited, and false if her terminal closed or a signal came.
fn Relay.run(edit self, edit program: Child, screen: terminal.Screen) -> Bool {
  @resize(program, screen)
  var has_output = true
  while not tasks.is_canceled() {
    pause = @pause(program)
    (output, input, is_resized, has_exited, _) = tasks.race(
      () => if has_output { program.read() } else { wait_for_cancel() },
      () => Stdin.read(4096),
      () => screen.wait_for_resize(),
      () => program.wait_for_exit(),
      () => tasks.sleep(pause),
    )

    has_output = output is not none
    if output is some(bytes) and not @pass_output(bytes) { return false }
    if has_exited { return @pass_output(program.last_output()) }
    if is_resized { @resize(program, screen) }
    match input {
      :ok(bytes) => @take_input(bytes, edit program, screen)
      :timed_out | :canceled => @take_input([], edit program, screen)
      :closed | :failed(_) | :malformed => return false
    }

    if not @pass_keys(edit program) { return false }
  }

  false
}

fn Relay.pause(self, program: Child) -> Duration {
  if program.has_unsent() or @keyboard.is_waiting() or @watcher.is_waiting(Clock.monotonic()) {
    return tick
  }

  if @painter.drawn.ghost.is_empty() { forever } else { recheck_interval }
}

fn Relay.resize(edit self, program: Child, screen: terminal.Screen) {
  (columns, rows) = screen.size()
  program.resize(columns, rows)
  @watcher.resize(columns, rows)
}

fn Relay.pass_output(edit self, output: [u8]) -> Bool {
  // The program's output may cover a hint, so none counts as drawn after it.
  claim output.is_empty() or @painter.drawn == hints.Hint {}

  if output.is_empty() { return true }
  @watcher.hear(output, Clock.monotonic())
  show(concat([@painter.erase(), output]))
}

fn Relay.take_input(edit self, input: [u8], edit program: Child, screen: terminal.Screen) {
  // Only the terminal's answers to the program go around the watcher, and they go as they came.
  claim before Child.send(_, bytes) {
    last Keyboard.read(_, _, _) returned keys
      and any key in keys { key.meaning is :report and key.bytes == bytes }
  }

  claim before Watcher.hold(_, key, _) {
    last Keyboard.read(_, _, _) returned keys and keys.has(key)
  }

  claim before Keyboard.read(_, read, _) { read == input }

  now = Clock.monotonic()
  for key in @keyboard.read(input, now) {
    match key.meaning {
      :report => program.send(key.bytes)  // The program is waiting for it.

      // No shell is above the program on its own terminal, so it's the wrapper that has to stop.
      // That's refused only if there's no job control, and then Ctrl-Z does nothing, as usual.
      :suspend => if show(@painter.erase()) {
        @watcher.close_list()
        screen.suspend() catch _ {}
      }
      else => @watcher.hold(key, now)
    }
  }
}

// The hint is brought up to date before each key, so that Tab accepts just what's on the screen.
fn Relay.pass_keys(edit self, edit program: Child) -> Bool {
  // The hint that a key may accept is the watcher's latest, and has just been put on her terminal.
  claim before Watcher.next(_, _, _, drawn) {
    last Watcher.hint(_, _) returned hint
      and hint == drawn
      and last Painter.draw(_, painted) returned output
      and painted == drawn
      and last show(shown) returned true
      and shown == output.bytes
  }

  // The program is sent just what the watcher has asked for, and no more than once.
  claim before Child.send(_, bytes) {
    last Watcher.next(_, _, _, _) returned some(action)
      and action.bytes() == bytes
      and Child.send.calls.size < Watcher.next.calls.size
  }

  // The advice is brought up to date for each hint.
  claim before Watcher.hint(_, _) { Relay.update_advice.calls.size > Watcher.hint.calls.size }

  // The watcher is told how the terminal is set at that moment, such as for a password.
  claim before Watcher.next(_, _, told, _) { last Child.mode(_) returned mode and told == mode }
  claim before Watcher.hint(_, told) { last Child.mode(_) returned mode and told == mode }

  program.flush()
  loop {
    now = Clock.monotonic()
    mode = program.mode()
    @watcher.update(now)
    @update_advice()
    if not show(@painter.draw(@watcher.hint(mode))) { return false }
    action = @watcher.next(now, mode, @painter.drawn) else return true
    @perform(action, edit program)
  }
}

fn Relay.update_advice(edit self) {
  // Advice is for the open question, and the history has just been read to its end.
  claim before advice.advise(_, current, asked) {
    last Journal.refresh(_) returned _
      and last Watcher.question(_) returned some((open, accepted))
      and asked == open
      and current.answers == accepted
  }

  claim before Watcher.set_advice(_, given) {
    (given.best is none and given.completions.is_empty())
      or (last advice.advise(_, _, _) returned made and given == made)
  }

  // Old advice never outlasts a change that another window has made, or a failure to look.
  claim if (old @watcher).question() is not none and old @trouble is none {
    Journal.refresh(_) returned false or Watcher.set_advice called
  }

  (question, answers) = @watcher.question() else return
  has_changed = @trouble is none
    and (as_cleanup(() => @journal.refresh()) catch e {
      @trouble = "{e}"
      true
    })

  if not has_changed and not @watcher.needs_advice() { return }

  // Without the whole history, there's no telling which numbers have been used.
  if @trouble is some(trouble) {
    @watcher.set_advice(Advice { why_nothing: "the history is out of reach: {trouble}" })
    @watcher.set_invoices(none)
    return
  }

  session = Session { day: @today(), answers }
  fresh = advice.advise(@journal.history, session, question)
  invoices = ledger.list(@journal.history.sessions, session, question)
  @watcher.set_advice(fresh)
  @watcher.set_invoices(invoices)
}

fn Relay.perform(edit self, action: Action, edit program: Child) {
  claim before Child.send(_, _) {
    if action is :submit(given, _) {
      every number in given.numbers() { Journal.add(_, Record.entered(number)) called }
    }
  }

  match action {
    :keep => {}
    :ring => _ = show(bell)  // If her terminal has gone, the next read says so.
    :send(bytes) => program.send(bytes)
    :submit(given, bytes) => {
      // This comes first, so that no crash can leave a number on an invoice and not in the history.
      for number in given.numbers() { @save(:entered(number)) }
      program.send(bytes)
    }
  }
}

fn Relay.save(edit self, take record: Record) {
  as_cleanup(() => @journal.add(record)) catch e { @trouble = "{e}" }
}

fn Relay.today(self) -> time.Date { @zone.to_local(Clock.now()).date }

fn wait_for_cancel() -> List<u8>? {
  _ = tasks.sleep(forever)
  none
}

// Returns false if her terminal has gone.
fn show(bytes: [u8]) -> Bool {
  claim if result and not bytes.is_empty() { io.write_stdout(bytes) returned _ }

  if not bytes.is_empty() {
    io.write_stdout(bytes) catch io.Error(_) { return false }
  }

  true
}
