import ./helpers { session }
import ./history { Session }
import ./keys { Keyboard }
import ./rules { Suggestion }

// A watcher between a typist and a terminal. `sent` is what has reached the program. Unless it
// `echoes`, the test draws the line itself.
type Desk {
  watcher: Watcher,
  now: MonotonicTime,
  mode: Mode = :lines,
  echoes: Bool = true,
  advice: Advice = Advice {},
  invoices: List<Row> = [],
  sent: Text = "",
  submitted: List<Text> = [],
}

fn Desk.new() -> Desk {
  now = Clock.monotonic()
  Desk { watcher: Watcher.new(60, 10, now), now }
}

fn Desk.print(edit self, text: Str) {
  @watcher.hear(text.replace("\n", "\r\n"), @now)
  @wait(100ms)
}

fn Desk.type(edit self, text: Str) {
  var keyboard = Keyboard.new()
  for key in keyboard.read(text, @now) + keyboard.read([], @now + 1m) { @watcher.hold(key, @now) }
  @wait(100ms)
}

fn Desk.wait(edit self, time: Duration) {
  end = @now + time
  while @now < end {
    @watcher.update(@now)
    if @watcher.needs_advice() {
      @watcher.set_advice(@advice)
      @watcher.set_invoices(@invoices)
    }

    match @watcher.next(@now, @mode, @hint()) {
      some(:keep | :ring) => {}
      none => @now = @now + 10ms
      some(:send(bytes)) => @deliver(bytes)
      some(:submit(given, bytes)) => {
        @submitted.push("{given.answer.question}={given.answer.text}")
        @deliver(bytes)
      }
    }
  }
}

fn Desk.deliver(edit self, bytes: [u8]) {
  text = bytes.utf8_lossy()
  @sent.add(text)
  if @echoes and @mode is not :hidden_lines {
    @watcher.hear(text.replace("\r", "\r\n").replace("\u{7f}", "\u{8} \u{8}"), @now)
  }
}

fn Desk.hint(self) -> Hint { @watcher.hint(@mode) }

fn Desk.learned(self) -> Text? {
  (try @watcher.finish()).map(it => "{it.question}={it.text}").join(";")
}

test "answers are tied to their questions, however the program reads them" {
  var desk = Desk { ..Desk.new(), mode: each(:lines, :keys) }
  desk.print("Welcome\nClient: ")
  desk.type("Acmx\u{7f}e\r")
  desk.print("Fee: ")
  desk.type("lots\r")
  desk.print("Hm.\nFee: ")
  desk.type("90\r")
  desk.print("Printed.\n")
  expect desk.sent == "Acmx\u{7f}e\rlots\r90\r"
  expect desk.submitted == ["Client=Acme", "Fee=lots", "Fee=90"]
  expect desk.learned() == "Client=Acme;Fee=90"
}

test "pasted lines wait for their questions" {
  var desk = Desk.new()
  desk.type("1 High St\rLeeds\r")
  expect desk.sent == ""
  desk.print("Street: ")
  expect desk.sent == "1 High St\r"
  desk.print("Town: ")
  expect desk.learned() == "Street=1 High St;Town=Leeds"
}

test "keys get through to a program that never prompts" {
  var desk = Desk.new()
  desk.type("a\rb\rc\r")
  desk.wait(5s + 100ms)
  expect desk.sent == "a\rb\rc\r"
}

test "keys only wait for 0.6 s once the program has printed something" {
  var desk = Desk.new()
  desk.print("Loading\n")
  desk.type("a\r")
  desk.wait(600ms)
  expect desk.sent == "a\r"
}

test "Ctrl-C doesn't wait for the program to start" {
  var desk = Desk.new()
  desk.type("\u{3}")
  expect desk.sent == "\u{3}"
}

test "a long pause before a complaint doesn't hide the rejection" {
  var desk = Desk.new()
  desk.print("VAT: ")
  desk.type("GB1\r")
  desk.print("Checking\n")
  desk.wait(5s)
  desk.print("VAT: ")
  desk.type("GB2\r")
  expect desk.learned() == "VAT=GB2"
}

test "a menu that takes a single key isn't part of the next answer" {
  var desk = Desk { ..Desk.new(), mode: :keys }
  desk.print("Menu: ")
  desk.type("1")
  desk.mode = each(:lines, :keys)
  desk.print("\nClient: ")
  desk.type("Acme\r")
  expect desk.learned() == "Client=Acme"
}

test "Ctrl-C or Ctrl-D abandons the session, without waiting for a prompt" {
  var desk = Desk.new()
  desk.print("Client: ")
  desk.type("Acme\r")
  key = each("\u{3}", "\u{1c}", "\u{4}")
  if key == "\u{4}" { desk.print("Fee: ") }
  desk.type(key)
  expect desk.sent == "Acme\r{key}"
  expect desk.learned() is none
}

// Has one answer accepted, and a second prompt open.
fn asked_for_more(mode: Mode) -> Desk {
  var desk = Desk.new()
  desk.print("Client: ")
  desk.type("Acme\r")
  (desk.mode, desk.echoes) = (mode, false)
  desk.print("More: ")
  desk
}

fn Desk.redraw(edit self, line: Str) {
  if @mode is not :hidden_lines { @print("\rMore: {line}\u{1b}[K") }
}

table Edit   | keys: Str {
  letter     | "a"
  erase      | "\u{7f}"
  backspace  | "\u{8}"
  erase_word | "\u{17}"
  erase_line | "\u{15}"
}

test "Ctrl-D on an empty line abandons the session, however it became empty" (
  edits: Few<Edit>,
  mode: Mode,
) {
  var desk = asked_for_more(mode), line = ""
  for step in edits {
    desk.type(step.keys)
    match step {
      :letter => line.add("a")
      :erase | :backspace => _ = line.pop()
      :erase_word | :erase_line => line.clear()
    }

    desk.redraw(line)
  }

  desk.type("\u{4}")
  expect desk.sent.ends_with("\u{4}")
  if line.is_empty() { expect desk.learned() is none }

  // For a program that does its own editing, it's the key that deletes forward.
  if not line.is_empty() and mode is :keys { expect desk.learned() == "Client=Acme" }
}

type Few<T> = List<T> where it.size <= 8

test "a second Ctrl-D after some text ends the input too" {
  var desk = asked_for_more(each(:lines, :hidden_lines))
  desk.type("ab\u{4}")
  expect desk.learned() == "Client=Acme"
  desk.type("\u{4}")
  expect desk.learned() is none
}

test "Ctrl-D waits to see whether the program has emptied the line" {
  var desk = asked_for_more(:keys)
  desk.type("ab")
  desk.redraw("ab")
  var keyboard = Keyboard.new()
  for key in keyboard.read("\u{17}\u{4}", desk.now) { desk.watcher.hold(key, desk.now) }
  desk.wait(10ms)
  desk.redraw("")
  expect desk.sent.ends_with("\u{4}") and desk.learned() is none
}

test "a password is passed on and not kept" {
  var desk = Desk { ..Desk.new(), mode: :hidden_lines }
  desk.print("PIN: ")
  desk.type("4321\r")
  expect desk.sent == "4321\r"
  expect desk.submitted.is_empty() and desk.learned() == ""
}

type Mask = nothing | stars | dots | crosses | all_but_last | stars_and_help

fn Mask.over(self, secret: Str) -> Text {
  size = secret.size
  match self {
    :nothing => ""
    :stars => "*".repeat(size)
    :dots => "•".repeat(size)
    :crosses => "x".repeat(size)
    :all_but_last => "*".repeat(size - 1) + secret.last_bytes(1)
    :stars_and_help => "{"*".repeat(size)} (Esc cancels)"
  }
}

type SecretChar = Char where it is 'a'..='z' | '0'..='9'

test "a masked password is passed on, and no part of it is kept" (
  rest: Few<SecretChar>,
  mask: Mask,
  is_edited: Bool,
) {
  var desk = asked_for_more(:keys), secret = ""
  for c in ['4', 'q'] + rest {
    secret.push_char(c)
    desk.type("{c}")
    desk.redraw(mask.over(secret))
  }

  ending = if is_edited { "\u{5}\r" } else { "\r" }
  desk.type(ending)
  desk.wait(1s)
  expect desk.sent == "Acme\r{secret}{ending}"
  expect desk.submitted == ["Client=Acme"] and desk.learned() == "Client=Acme"
}

test "a line isn't kept if any of it was typed unseen" (modes: (Mode, Mode, Mode)) {
  var desk = asked_for_more(modes.0), shown = ""
  for (key, mode) in [("4", modes.0), ("3", modes.1), ("\r", modes.2)] {
    desk.mode = mode
    desk.type(key)
    if mode is :lines and key != "\r" { shown.add(key) }
    desk.redraw(shown)
    desk.wait(1s)
  }

  is_hidden = [modes.0, modes.1, modes.2].has(:hidden_lines)
  expect desk.submitted[1..].all(answer => not is_hidden and answer == "More={shown}")
}

fn suggesting(text: Str) -> Advice { Advice { best: Suggestion { text, reason: "it's usual" } } }

fn asked_for_client(mode: Mode = :lines) -> Desk {
  var desk = Desk { ..Desk.new(), mode, advice: suggesting("Acme") }
  desk.print("Client: ")
  desk
}

test "a suggestion is only sent when she accepts it, and Enter is still hers to press" {
  var desk = asked_for_client(each(:lines, :keys))
  desk.wait(1m)
  expect desk.hint().ghost == "Acme" and desk.sent == ""
  desk.type(each("", "Ac") + each("\t", "\u{1b}[C"))
  expect desk.sent == "Acme" and desk.submitted.is_empty() and desk.hint() == Hint {}
}

test "Enter sends just what she typed" {
  var desk = asked_for_client()
  typed = each("", "Ac", "Bolt")
  desk.type("{typed}\r")
  expect desk.sent == "{typed}\r" and desk.submitted == ["Client={typed}"]
}

test "the suggestion follows her typing, and without one Tab is an ordinary key" {
  var desk = asked_for_client()
  desk.type("Ax")
  expect desk.hint() == Hint {}
  desk.type("\u{7f}")
  expect desk.hint().ghost == "cme"
  desk.type("x\t")
  expect desk.sent == "Ax\u{7f}x\t"
}

test "the reason is shown on request, until the next key" {
  var desk = asked_for_client()
  desk.type("\u{14}")
  expect desk.hint().reason == ["Why: it's usual."] and desk.sent == ""
  desk.type(each("\u{14}", "A"))
  expect desk.hint().reason.is_empty()
}

test "nothing is suggested at a hidden prompt" {
  var desk = asked_for_client(:hidden_lines)
  expect desk.hint() == Hint {}
  desk.type("\t")
  expect desk.sent == "\t"
}

test "a Tab doesn't accept a suggestion that changed as she pressed it" {
  var desk = asked_for_client()
  desk.watcher.hold(Key { meaning: :accept, bytes: ['\t'] }, desk.now)
  desk.watcher.set_advice(suggesting("Bolt"))
  desk.wait(1s)
  expect desk.sent == "" and desk.hint().ghost == "Bolt"
}

table Stroke | keys: Str {
  letter     | "A"
  other      | "z"
  erase      | "\u{7f}"
  kill       | "\u{15}"
  left       | "\u{1b}[D"
  enter      | "\r"
  interrupt  | "\u{3}"
}

test "without Tab, the program gets her keys and nothing else" (strokes: List<Stroke>, mode: Mode) {
  var desk = asked_for_client(mode)
  for stroke in strokes.first_items(12) {
    desk.type(stroke.keys)
    if stroke is :enter { desk.print("Client: ") }
  }

  while not desk.watcher.held.is_empty() { desk.wait(100ms) }
  expect desk.sent == strokes.first_items(12).map(stroke => stroke.keys).join("")
}

test "a Tab that's typed ahead doesn't accept a suggestion that she hasn't seen" {
  var desk = asked_for_client(each(:lines, :keys))
  desk.advice = suggesting(each("1 High St", "Acme"))
  desk.type("\t\r\t")
  desk.print("Address: ")
  expect desk.sent == "Acme\r" and desk.hint().ghost == desk.advice.best?.text
  desk.type("\t")
  expect desk.sent == "Acme\r{desk.advice.best?.text else ""}"
}

test "a Tab that comes with the letters that bring a suggestion up doesn't accept it" {
  var desk = asked_for_client()
  desk.watcher.set_advice(Advice { ..suggesting("Acme"), completions: ["Bolt"] })
  desk.type("B\t")
  expect desk.sent == "B" and desk.hint().ghost == "olt"
}

test "a number that's begun before the program's line editor starts is still read" {
  var desk = Desk.new()
  desk.type("10")
  desk.wait(startup_patience + 1s)
  desk.mode = :keys
  desk.print("Number: 10")
  desk.type("43\r")
  desk.wait(1s)
  expect desk.submitted == ["=1043"]
}

test "a form is dropped if she says no with a single key" {
  var desk = Desk.new()
  desk.print("Address: ")
  desk.type("9 Wrong Way\r")
  desk.mode = :keys
  desk.print("Is this correct? (y/n) ")
  desk.type("n")
  desk.print("\n")
  expect desk.learned() is none
}

// The ways to answer a program that asks whether to go ahead.
table Reply    | choices: Str    | keys: Str    | is_yes: Bool {
  yes          | "(y/n)"         | "y\r"        | true
  no           | "(y/n)"         | "No\r"       | false
  changed_mind | "[y/N]"         | "n\u{7f}y\r" | true
  key_yes      | "[y/N]"         | "y"          | true
  key_no       | "[Y/n]"         | "n"          | false
  key_capital  | "(y/n)"         | "N"          | false
  enter_yes    | "[Y/n]"         | "\r"         | true
  enter_no     | "[y/N]"         | "\r"         | false
  enter_words  | "(yes/NO)"      | "\r"         | false
  shown_yes    | "(y/n) [y]"     | "\r"         | true
  shown_no     | "(yes/no) [no]" | "\r"         | false
  said_no      | "(default: n)"  | "\r"         | false
  no_choice    | "Press Enter:"  | "\r"         | true
}

test "just the forms that she agrees to are learned" (replies: Few<(Reply, Bool)>) {
  var desk = Desk.new(), expected = List<Text>()
  for at, (reply, reads_keys) in replies {
    desk.print("Client: ")
    desk.type("Press {at}\r")
    is_one_key = not reply.keys.ends_with("\r")
    desk.mode = if reads_keys or is_one_key { :keys } else { :lines }
    desk.print("Is this correct? {reply.choices} ")
    desk.type(reply.keys)
    desk.mode = :lines
    if is_one_key { desk.print("\n") }
    if reply.is_yes { expected.push("Press {at}") }
  }

  desk.print("Client: ")
  desk.type("\r")
  answers = desk.watcher.finish() else panic("it didn't end on a refusal")
  expect answers.filter(it => it.question == "Client").map(it => it.text) == expected + [""]
}

test "a password that's typed in invisible text is neither kept nor suggested" {
  var desk = Desk { ..Desk.new(), advice: suggesting("hunter2") }
  desk.print("Password: \u{1b}[8m")
  expect desk.hint() == Hint {}
  desk.type("hunter2\r")
  expect desk.sent == "hunter2\r" and desk.submitted.is_empty()
}

// A change of style, and whether text is invisible after it. With none, that stays as it was.
table Styling | codes: Str   | hides: Bool? {
  conceal     | "8"          | true
  with_others | "1;08;32"    | true
  after_color | "38;5;0;8"   | true
  after_reset | "0;8"        | true
  show        | "28"         | false
  reset       | ""           | false
  reset_after | "8;0"        | false
  bold        | "1"          | none
  gray        | "38;5;8"     | none
  black       | "48;2;0;8;0" | none
  with_colons | "38:5:8"     | none
}

test "a line is kept and suggested just when its text can be seen" (
  stylings: Few<Styling>,
  cut: u8,
  mode: Mode,
) {
  var desk = Desk { ..Desk.new(), mode, advice: suggesting("Acme") }
  var prompt = "Code: ", is_invisible = false
  for styling in stylings {
    prompt.add("\u{1b}[{styling.codes}m")
    is_invisible = styling.hides else is_invisible
  }

  at = Int(cut) % prompt.size
  desk.print(prompt[..at])
  desk.print(prompt[at..])
  is_seen = not is_invisible and mode is not :hidden_lines
  expect desk.hint().ghost == if is_seen { "Acme" } else { "" }
  desk.type("4321\r")
  expect desk.learned() == if is_seen { "Code=4321" } else { "" }
  expect desk.submitted.is_empty() == not is_seen
}

test "a menu that offers to duplicate an invoice isn't a complaint" {
  var desk = Desk.new()
  menu = "1) New invoice\n2) Duplicate an invoice\n3) Quit\nChoice: "
  desk.print(menu)
  desk.type("1\r")
  desk.print("Client: ")
  desk.type("Acme\r")
  desk.print("Printed.\n{menu}")
  desk.type("3\r")
  expect desk.learned() == "Choice=1;Client=Acme;Choice=3"
}

table MenuLine | text: Str {
  title        | "Ida's billing"
  blank        | ""
  new          | "1) New invoice"
  duplicate    | "2) Duplicate an invoice"
  canceled     | "3) List cancelled invoices"
  bad_debts    | "[B]ad debts, [Q]uit"
  advice       | "Fees must be in euros."
}

test "what's learned doesn't depend on the menu, and a real complaint still counts" (
  lines: Few<MenuLine>,
  title_size: Few<Bool>,
  is_refused: Bool,
) {
  var desk = Desk.new()
  menu = lines.map(line => "{line.text}\n").join("")
  desk.print("{"Welcome\n".repeat(title_size.size)}{menu}Choice: ")
  desk.type("1\r")
  desk.print("Fee: ")
  desk.type("90\r")
  desk.print("{if is_refused { "Sorry, no." } else { "Printed." }}\n{menu}Choice: ")
  desk.type("q\r")
  desk.print(menu)
  expect desk.learned() == if is_refused { "Choice=q" } else { "Choice=1;Fee=90;Choice=q" }
}

// The terminal's own editing can't move the cursor back up, so erased text stays on the row above.
test "a word that's erased across the edge of the window isn't learned" {
  var desk = Desk { ..Desk.new(), echoes: false }
  street = "1 High Street, Little Snoring, near Fakenham, "
  desk.print("Address: ")
  desk.type("{street}Suffolk\u{17}Norfolk")
  desk.print("{street}Suffolk{"\u{8} \u{8}".repeat(7)}Norfolk")
  desk.type("\r")
  desk.wait(1s)
  expect desk.submitted.all(it => it == "Address={street}Norfolk")
}

// The ways in which a Tab comes before the suggestion that it would accept.
type Haste = before_the_prompt | with_the_first_letter | as_it_changes

test "after an early Tab, the program gets just Ctrl-C and what she types next, less an Enter" (
  haste: Haste,
  is_arrow: Bool,
  behind: Few<Stroke>,
  later: Few<Stroke>,
) {
  var desk = asked_for_client(each(:lines, :keys)), keyboard = Keyboard.new()
  desk.advice = Advice { ..suggesting("Acme"), completions: ["Bolt"] }
  desk.watcher.set_advice(desk.advice)
  if haste is :before_the_prompt { desk.type("Oak\r") }
  first = if haste is :with_the_first_letter { "B" } else { "" }
  var expected = desk.sent + first

  keys = first + (if is_arrow { "\u{1b}[C" } else { "\t" }) + behind.map(it => it.keys).join("")
  for key in keyboard.read(keys, desk.now) { desk.watcher.hold(key, desk.now) }
  if haste is :as_it_changes { desk.watcher.set_advice(suggesting("Cole")) }
  desk.wait(300ms)
  if haste is :before_the_prompt { desk.print("Address: ") }
  expected.add("\u{3}".repeat(behind.count(it => it is :interrupt)))
  expect desk.sent == expected
  expect behind.has(:interrupt) or not desk.hint().ghost.is_empty()

  for at, stroke in later {
    desk.type(stroke.keys)
    desk.wait(1s)
    if at > 0 or stroke is not :enter { expected.add(stroke.keys) }
    expect desk.sent == expected
  }
}

// What a yes-or-no prompt after the fee can do to the form.
type Effect = keeps | drops_fee | drops_form

table Query | text: Str                                | on_yes: Effect | on_no: Effect {
  anything  | "Is anything incorrect?"                 | :drops_form    | :keeps
  details   | "Please check. Are any details wrong?"   | :drops_form    | :keeps
  mistakes  | "Any mistakes?"                          | :drops_form    | :keeps
  correct   | "Is this correct?"                       | :keeps         | :drops_form
  her_words | "Is Wrong Turn a new client?"            | :keeps         | :keeps
  retry     | "Invalid fee. Try again?"                | :drops_fee     | :drops_fee
  polite    | "Incorrect. Would you like to go again?" | :drops_fee     | :drops_fee
}

test "a reply to a yes-or-no prompt is never the fee, and keeps or drops what it should" (
  replies: Few<Reply>,
  query: Query,
) {
  var desk = Desk.new(), expected = List<Text>()
  for at, reply in replies.filter(it => it is not :no_choice) {
    desk.print("Client: ")
    desk.type("Wrong Turn\r")
    desk.print("Fee: ")
    desk.type("{450 + at}\r")
    is_one_key = not reply.keys.ends_with("\r")
    if is_one_key { desk.mode = :keys }
    desk.print("{query.text} {reply.choices} ")
    desk.type(reply.keys)
    desk.mode = :lines
    if is_one_key { desk.print("\n") }
    match if reply.is_yes { query.on_yes } else { query.on_no } {
      :keeps => expected.append(["Wrong Turn", "{450 + at}"])
      :drops_fee => expected.push("Wrong Turn")
      :drops_form => {}
    }
  }

  desk.print("Client: ")
  desk.type("\r")
  answers = desk.watcher.finish() else panic("it didn't end on a refusal")
  expect answers.filter(it => it.question is "Client" | "Fee").map(it => it.text) == expected + [""]
}

test "a form is dropped if she quits with a single key" {
  var desk = Desk.new()
  desk.print("Address: ")
  desk.type("9 Wrong Rd\r")
  desk.mode = :keys
  desk.print("Template (q to quit): ")
  desk.type("q")
  desk.print(each("", "\n"))
  expect desk.learned() is none
}

type Tenths = Int where 0 <= it <= 45

// What a program may write as it starts, at once and then just before it asks.
table Startup | first: Str              | last: Str {
  nothing     | ""                      | ""
  clears      | "\u{1b}[H\u{1b}[2J"     | ""
  sets_title  | "\u{1b}]0;Billing\u{7}" | ""
  banner      | ""                      | "Ida's billing\n"
}

test "a password waits for a program that's silent for under 5 s, whenever it's typed" (
  before: Tenths,
  after: Tenths,
  startup: Startup,
) {
  var desk = Desk { ..Desk.new(), advice: suggesting("hunter2x") }
  if not startup.first.is_empty() { desk.print(startup.first) }
  desk.wait(200ms * before)
  expect desk.hint() == Hint {}
  desk.type("hunter2x\r")
  desk.wait(100ms * after)
  if not startup.last.is_empty() { desk.print(startup.last) }
  desk.wait(200ms)
  expect desk.sent == ""

  desk.mode = :hidden_lines
  desk.print("Password: ")
  expect desk.sent == "hunter2x\r" and desk.submitted.is_empty() and desk.learned() == ""
}

fn rows_for(numbers: [Text]) -> List<Row> { numbers.map(number => Row { number, text: number }) }

fn asked_for_number(mode: Mode = :lines) -> Desk {
  invoices = rows_for(["1044", "1043", "1041"])
  var desk = Desk { ..Desk.new(), mode, advice: suggesting("1045"), invoices }
  desk.print("Invoice number: ")
  desk
}

test "a key that isn't the list's closes it, and acts as usual" {
  var desk = asked_for_number(each(:lines, :keys))
  desk.type("\u{f}\u{14}")
  expect desk.hint().list.is_empty() and desk.hint().reason == ["Why: it's usual."]
  desk.type("\u{f}1")
  expect desk.hint() == Hint { completion: "045", ghost: "045" }
  desk.type("\u{f}\u{3}")
  expect desk.sent == "1\u{3}" and desk.learned() is none
}

test "the list's keys go to the program while it's closed, and Ctrl-O does at a hidden prompt" {
  (mode, keys) = each((Mode.keys, "\u{1b}[A\u{1b}[B\u{1b}"), (Mode.hidden_lines, "\u{f}"))
  var desk = asked_for_number(mode)
  desk.type(keys)
  expect desk.sent == keys and desk.hint() == Hint {}
}

test "Enter only closes the list if it's empty, or the whole number has been typed" {
  var desk = asked_for_number(each(:lines, :keys))
  typed = each("1038", "1043")
  for keys in [typed, "\u{f}", "\r"] { desk.type(keys) }
  expect desk.sent == typed and desk.hint() == Hint {}
  desk.type("\r")
  expect desk.submitted == ["Invoice number={typed}"]
}

test "there's no list for a line that she has edited" {
  var desk = asked_for_number(:keys)
  desk.type("10\u{1b}[D\u{f}")
  expect desk.hint() == Hint { reason: ["No list: the line has been edited."] }
}

test "a pick is dropped if it comes with the key that opens the list or moves the mark" {
  var desk = asked_for_number(each(:lines, :keys))
  desk.watcher.set_advice(each(Advice {}, suggesting("1044")))
  (seen, hurried) = each(("", "\u{f}"), ("\u{f}\u{1b}", "\u{f}"), ("\u{f}", "\u{1b}[B"))
  desk.type(seen)
  desk.type("{hurried}{each("\t", "\r", "\u{1b}[C")}\r")
  desk.type("\r")
  expect desk.sent == "" and desk.hint().list.size == 3
}

test "a pick is dropped if it comes before she can see that the list is empty" {
  var desk = asked_for_number()
  desk.watcher.set_invoices([])
  desk.type("\u{f}\t\r")
  expect desk.sent == ""
}

test "a Tab that comes with the key that closes the list doesn't accept the hidden suggestion" {
  var desk = asked_for_number()
  for keys in ["\u{f}", "1\t"] { desk.type(keys) }
  expect desk.sent == "1"
}

test "a Tab is dropped if its completion is forgotten as she presses it" {
  var desk = asked_for_client(:lines)
  desk.watcher.set_advice(Advice { ..suggesting("Acme"), completions: ["Bolt"] })
  desk.type("B")
  expect desk.hint().ghost == "olt"
  desk.watcher.hold(Key { meaning: :accept, bytes: ['\t'] }, desk.now)
  desk.watcher.set_advice(suggesting("Acme"))
  desk.type("\r")
  expect desk.sent == "B"
}

test "a pick is dropped if another window changes the list as she presses it" {
  var desk = asked_for_number()
  desk.type("\u{f}\u{1b}[B")
  desk.watcher.hold(Key { meaning: :enter, bytes: ['\r'] }, desk.now)
  desk.watcher.set_invoices(rows_for(["1045"]))
  desk.wait(1s)
  expect desk.sent == "" and desk.hint().list == ["> 1045"]
}

test "the list outlasts a redraw of its prompt, but not a new prompt" {
  var desk = asked_for_number(:keys)
  desk.type("\u{f}\u{1b}[B")
  desk.print("\r\u{1b}[KInvoice number: ")
  expect desk.hint().pick == "1043"
  desk.print("\nToo slow.\nFee: ")
  expect desk.hint().list.is_empty()
}

table ListKey | keys: Str {
  open        | "\u{f}"
  up          | "\u{1b}[A"
  down        | "\u{1b}[B"
  tab         | "\t"
  enter       | "\r"
  explain     | "\u{14}"
}

test "however her keys are bunched, a number is only typed if she could see it on offer" (
  bursts: Few<Few<ListKey>>,
) {
  var desk = asked_for_number(each(:lines, :keys))
  for burst in bursts {
    (hint, before) = (desk.hint(), desk.sent.size)
    seen = hint.list.first_where(row => row.starts_with("> "))?.trim_prefix("> ") else hint.ghost
    desk.type(burst.map(key => key.keys).join(""))
    while not desk.watcher.held.is_empty() { desk.wait(100ms) }
    typed = desk.sent[before..].bytes.filter(byte => byte.is_digit())
    expect typed.is_empty() or typed == seen.bytes
    if burst.first() is some(:tab) { expect typed == seen.bytes }
  }
}

test "a single key at a menu parts forms that have no prompt in common, even after a refusal" {
  var desk = Desk.new()
  mistake = each("", "Client: |?;Hm.\n", "Client: |Oak;Invoice no: |?;Invalid.\n")
  for form in [
    "Client: |Acme;Invoice no: |41;Fee: |450",
    "Overdue invoice no: |41;Owed: |470",
    "{mistake}Client: |Acme;Invoice no: |42;Fee: |500",
  ] {
    desk.mode = :keys
    desk.print(each("Choice: ", "Another? (y/n) "))
    desk.type("y")
    desk.mode = :lines
    desk.print("\n")
    for step in form.split(';') {
      (prompt, answer) = step.cut('|')
      desk.print(prompt)
      desk.type("{answer else ""}\r")
    }
  }

  past = [Session { ..session(""), answers: try desk.watcher.finish() }]
  expect ledger.list(past, session(""), "Invoice no").map(row => row.text)
    == ["42  Acme  500", "41 (1 reminder)  Acme  450"]
}

test "a pause doesn't hide a refusal, however it's shown and read" {
  var desk = Desk.new()
  for (prompt, answer) in [("Choice: ", "1"), ("Client: ", "Acme"), ("Due date: ", "soon")] {
    desk.print(prompt)
    desk.type("{answer}\r")
  }

  (mode, key) = each((Mode.lines, "\r"), (Mode.hidden_lines, "\r"), (Mode.keys, " "))
  desk.mode = mode
  desk.print("Bad date.\nPress any key to continue{each("", "...", "\n")}")
  desk.wait(1s)
  desk.type(key)
  desk.mode = :lines
  desk.print("\nChoice: ")
  desk.type("3\r")
  expect desk.learned() == "Choice=3"
}
