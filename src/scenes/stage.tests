// What the scenes share: a stand-in billing program, and ways to read her terminal and the history.
import exec { Script }
import json
import tasks
import extra/tui
import server/scenarios { HostProcess, read_file, start_command }
import ../helpers { records_of }
import ../history as remembered { Record }

with scenarios

// A script for this stands for both the billing program and its leader.
pub const leader_program = "/proc/self/exe"

// Starts the wrapper around a program that takes these steps, and exits with `code`.
pub fn start_steps(steps: [exec.ScriptStep], code: Int = 0) -> HostProcess {
  Exec.terminal = exec.TerminalModes {}
  Exec.register(leader_program, Script { code, steps })
  start_command("billing", has_terminal: true)
}

// A billing program. `transcript` has a ; between its lines, and one with a | is a prompt, where it
// waits for Enter. It takes `delay` over each line. Each of `echoes` is a prompt and some keys that
// it waits for there, and shows.
pub data Program { transcript: Text, delay: Duration = 0s, echoes: List<(Text, Text)> = [] }

// Gives the first `answers` a second apart, and returns as she enters the last of them.
pub fn Program.start(self, answers: [Text] = []) -> HostProcess {
  var steps = List<exec.ScriptStep>()
  for line in @transcript.split(';') {
    (said, answer) = line.cut('|')
    if @delay > 0s { steps.push(:sleep(@delay)) }
    steps.push(:stdout(said))
    for (_, keys) in @echoes.filter(it => it.0 == said) {
      steps.append([:read_until(keys), :stdout(keys.replace("\u{7f}", "\u{8} \u{8}"))])
    }

    if answer is not none { steps.push(:read_until("\r")) }
    steps.push(:stdout("\r\n"))
  }

  wrapper = start_steps(steps)
  for answer in answers {
    _ = tasks.sleep(1s)
    wrapper.type_text("{answer}\r")
  }

  wrapper
}

// Runs a whole session, in which she answers each prompt with what follows its |. Returns what was
// dim at each.
pub fn play(transcript: Str) -> List<Text> {
  wrapper = Program { transcript }.start()
  var offers = List<Text>()
  for answer in transcript.split(';').filter_map(line => line.cut('|').1) {
    _ = tasks.sleep(500ms)
    offers.push(ghost(wrapper))
    wrapper.type_text("{answer}\r")
  }

  expect wrapper.wait_for_exit(1m) == 0
  offers
}

// Each of `forms` is a session's answers to `prompts`, with commas between them.
pub fn play_each(prompts: [Text], forms: [Text]) {
  for form in forms {
    answers = form.split(',').list()
    _ = play(List.filled_by(prompts.size, at => "{prompts[at]} |{answers[at]}").join(";"))
  }
}

pub fn acme_invoice(number: Int) -> Text {
  "Client: |Acme;Address: |1 High St;Invoice number: |{number};Fee: |450"
}

// Starts a program with just this prompt, and returns once that has been up for a while.
pub fn start_billing(prompt: Str = "Number: ") -> HostProcess {
  wrapper = Program { transcript: "{prompt}|" }.start()
  _ = tasks.sleep(2s)
  wrapper
}

pub fn bill(keys: Str, prompt: Str = "Number: ") -> HostProcess {
  wrapper = start_billing(prompt)
  wrapper.type_text(keys)
  _ = wrapper.wait_for_exit(1m)
  wrapper
}

// Starts an invoice, and returns at "Client:".
pub fn start_invoice(echoes: [(Text, Text)] = []) -> HostProcess {
  transcript = "Choice: |;Client: |;Address: |;Invoice number: |;Choice: |"
  wrapper = Program { transcript, echoes }.start()
  _ = sent_after(wrapper, "1\r")
  wrapper
}

// Starts a reminder in a slow program, and returns as she enters the client. The program shows each
// of `number_keys` as it's sent.
pub fn start_reminder(client: Str, number_keys: [Text] = []) -> HostProcess {
  transcript = "Choice: |;Client: |;Invoice number: |;Address: |;Due date: |;Fee: |"
  echoes: List<(Text, Text)> = number_keys.map(keys => ("Invoice number: ", keys))
  Program { transcript, delay: 300ms, echoes }.start(["2", client])
}

// Returns all that the latest program has had, a second after these keys.
pub fn sent_after(wrapper: HostProcess, keys: Str) -> Text {
  wrapper.type_text(keys)
  _ = tasks.sleep(1s)
  Exec.stdin_of(Exec.calls.size - 1).utf8_lossy()
}

// Presses each of `keys` a second apart. Returns what the program has had since the client.
pub fn press(wrapper: HostProcess, keys: [Text]) -> Text {
  var sent = ""
  for key in keys { sent = sent_after(wrapper, key) }
  sent.split('\r').list()[2..].join("\r")
}

// The dim text on the cursor's row of her terminal.
pub fn ghost(wrapper: HostProcess) -> Text {
  var pane = tui.Pane.new(80, 24, 0)
  _ = pane.push(wrapper.terminal_output())
  frame = pane.frame(0)
  (_, row) = frame.cursor else panic("the cursor is never hidden")
  frame.runs()[row].filter(run => run.style.dim).map(run => run.text).join("")
}

pub fn ghost_after(wrapper: HostProcess, keys: Str) -> Text {
  _ = sent_after(wrapper, keys)
  ghost(wrapper)
}

// The rows of her terminal below the cursor's.
pub fn rows_below(wrapper: HostProcess) -> List<Text> {
  var pane = tui.Pane.new(80, 24, 0)
  _ = pane.push(wrapper.terminal_output())
  frame = pane.frame(0)
  (_, row) = frame.cursor else panic("the cursor is never hidden")
  rows = frame.runs()[row + 1..].map(runs => runs.map(run => run.text).join(""))
  rows.filter(text => not text.is_blank()).map(text => "{text.trim_end()}")
}

// The client's list, in a session that goes no further.
pub fn list_for(client: Str) -> List<Text> {
  wrapper = start_reminder(client)
  _ = press(wrapper, ["\u{f}"])
  rows = rows_below(wrapper)
  wrapper.signal(:kill)
  _ = wrapper.wait_for_exit(1m)
  rows
}

// The list in a later session, without its mark. It's everyone's unless there's a `client`.
pub fn invoices(client: Str = "") -> List<Text> { list_for(client).map(row => "{row[2..]}") }

pub const history = "/home/ida/.local/share/same-answers/history.jsonl"

// What the wrapper would have saved for these sessions.
pub fn lines_for(past: [Text]) -> Text {
  records_of(past).map(it => "{json.encode(it)}\n").join("")
}

pub fn saved_history() -> Text { read_file(history) else panic("there's a history") }

pub fn learned() -> List<Text> {
  (read_file(history) else "").lines().filter_map(line => match json.decode_saved<Record>(line) {
    :finished(session) => session.answers.map(it => "{it.question}={it.text}").join(";")
    :entered(_) | :forgotten(_) => none
  })
}
