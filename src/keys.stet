// Splits what her terminal sends into keys. Each keeps its bytes, to be passed on as they came.
import extra/tui

const max_pending_bytes = 1 << 20

pub type Meaning =
  | text(Text)
  | enter
  | erase
  | erase_word
  | erase_line
  | accept   // Tab or the right arrow
  | explain  // Ctrl-T or F1
  | list     // Ctrl-O or F2
  | up
  | down
  | escape
  | interrupt     // Ctrl-C or Ctrl-\
  | end_of_input  // Ctrl-D
  | suspend       // Ctrl-Z
  | report        // The terminal's answer to a query from the program
  | other         // It may change the line in a way that only the screen will show.

pub data Key { meaning: Meaning, bytes: List<u8> }

pub type Keyboard { parser: tui.InputParser, deadline: MonotonicTime? = none }

pub fn Keyboard.new() -> Keyboard { Keyboard { parser: tui.InputParser.new(max_pending_bytes) } }

// Call this with no input too, since Esc only becomes a key once nothing has followed it.
pub fn Keyboard.read(edit self, input: [u8], now: MonotonicTime) -> List<Key> {
  if not input.is_empty() {
    @parser.push(input)
  } else if @deadline is some(deadline) and now >= deadline {
    @parser.flush()
  } else {
    return []
  }

  var keys = List<Key>()
  while @parser.next() is some(event) { keys.push(key_for(event, @parser.last_bytes())) }
  @deadline = @parser.next_timeout().map(timeout => now + timeout)
  keys
}

pub fn Keyboard.is_waiting(self) -> Bool { @deadline is not none }

fn key_for(event: tui.Event, bytes: [u8]) -> Key {
  if event is :paste(text) {
    is_plain = text.bytes.all(byte => byte >= ' ')
    return Key {
      meaning: if is_plain { :text(text) } else { :other },
      bytes: concat(["\u{1b}[200~", text, "\u{1b}[201~"]),
    }
  }

  meaning: Meaning = match event {
    _ if bytes is ['\r'] | ['\n'] => :enter
    _ if bytes is [0x7f] => :erase
    _ if bytes is [0x03] | [0x1c] => :interrupt
    :key(:char(c), :plain) => :text("{c}")
    :key(:tab | :right, :plain) => :accept
    :key(:char('t'), :ctrl) | :key(:function(1), :plain) => :explain
    :key(:char('o'), :ctrl) | :key(:function(2), :plain) => :list
    :key(:up, :plain) => :up
    :key(:down, :plain) => :down
    :key(:escape, :plain) => :escape
    :key(:char('w'), :ctrl) => :erase_word
    :key(:char('u'), :ctrl) => :erase_line
    :key(:char('d'), :ctrl) => :end_of_input
    :key(:char('z'), :ctrl) => :suspend
    :answer(..) | :focus_gained | :focus_lost => :report
    :unknown(_) if bytes.starts_with("\u{1b}") => :report
    else => :other
  }

  Key { meaning, bytes }
}

// A control character would act as a key, such as Enter, that she never pressed.
pub fn is_typable(text: Str) -> Bool { text.bytes.all(byte => byte >= ' ' and byte != 0x7f) }
