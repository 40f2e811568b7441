import ./keys { Keyboard }

// A watcher between a typist and a terminal that echoes. `sent` is what has reached the program.
type Desk {
  watcher: Watcher,
  now: MonotonicTime,
  mode: Mode = :lines,
  sent: Text = "",
  submitted: List<Text> = [],
}

fn Desk.new() -> Desk {
  now = Clock.monotonic()
  Desk { watcher: Watcher.new(60, 10, now), now }
}

fn Desk.print(edit self, text: Str) {
  @watcher.hear(text.replace("\n", "\r\n"), @now)
  @wait(100ms)
}

fn Desk.type(edit self, text: Str) {
  var keyboard = Keyboard.new()
  for key in keyboard.read(text, @now) { @watcher.hold(key, @now) }
  @wait(100ms)
}

fn Desk.wait(edit self, time: Duration) {
  end = @now + time
  while @now < end {
    @watcher.update(@now)
    match @watcher.next(@now, @mode) {
      none => @now = @now + 10ms
      some(:send(bytes)) => @deliver(bytes)
      some(:submit(answer, bytes)) => {
        @submitted.push("{answer.question}={answer.text}")
        @deliver(bytes)
      }
    }
  }
}

fn Desk.deliver(edit self, bytes: [u8]) {
  text = bytes.utf8_lossy()
  @sent.add(text)
  if @mode is not :hidden_lines {
    @watcher.hear(text.replace("\r", "\r\n").replace("\u{7f}", "\u{8} \u{8}"), @now)
  }
}

fn Desk.learned(self) -> Text? {
  (try @watcher.finish()).map(it => "{it.question}={it.text}").join(";")
}

test "answers are tied to their questions, however the program reads them" {
  var desk = Desk { ..Desk.new(), mode: each(:lines, :keys) }
  desk.print("Welcome\nClient: ")
  desk.type("Acmx\u{7f}e\r")
  desk.print("Fee: ")
  desk.type("lots\r")
  desk.print("Hm.\nFee: ")
  desk.type("90\r")
  desk.print("Printed.\n")
  expect desk.sent == "Acmx\u{7f}e\rlots\r90\r"
  expect desk.submitted == ["Client=Acme", "Fee=lots", "Fee=90"]
  expect desk.learned() == "Client=Acme;Fee=90"
}

test "pasted lines wait for their questions" {
  var desk = Desk.new()
  desk.type("1 High St\rLeeds\r")
  expect desk.sent == ""
  desk.print("Street: ")
  expect desk.sent == "1 High St\r"
  desk.print("Town: ")
  expect desk.learned() == "Street=1 High St;Town=Leeds"
}

test "keys get through to a program that never prompts" {
  var desk = Desk.new()
  desk.type("a\rb\rc\r")
  desk.wait(patience + 100ms)
  expect desk.sent == "a\rb\rc\r"
}

test "a long pause before a complaint doesn't hide the rejection" {
  var desk = Desk.new()
  desk.print("VAT: ")
  desk.type("GB1\r")
  desk.print("Checking\n")
  desk.wait(5s)
  desk.print("VAT: ")
  desk.type("GB2\r")
  expect desk.learned() == "VAT=GB2"
}

test "a menu that takes a single key isn't part of the next answer" {
  var desk = Desk { ..Desk.new(), mode: :keys }
  desk.print("Menu: ")
  desk.type("1")
  desk.mode = each(:lines, :keys)
  desk.print("\nClient: ")
  desk.type("Acme\r")
  expect desk.learned() == "Client=Acme"
}

test "Ctrl-C or Ctrl-D abandons the session, without waiting for a prompt" {
  var desk = Desk.new()
  desk.print("Client: ")
  desk.type("Acme\r")
  key = each("\u{3}", "\u{1c}", "\u{4}")
  if key == "\u{4}" { desk.print("Fee: ") }
  desk.type(key)
  expect desk.sent == "Acme\r{key}"
  expect desk.learned() is none
}

test "a password is passed on and not kept" {
  var desk = Desk { ..Desk.new(), mode: :hidden_lines }
  desk.print("PIN: ")
  desk.type("4321\r")
  expect desk.sent == "4321\r"
  expect desk.submitted.is_empty() and desk.learned() == ""
}
