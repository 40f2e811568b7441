// The answer that she's typing at one prompt.
import unicode
import ./keys { Meaning }
import ./screen { Line }

// How the program has set up its terminal.
pub type Mode =
  | lines         // The kernel edits and echoes a line at a time.
  | hidden_lines  // The same with no echo, as for a password
  | keys          // The program reads each key, and does its own editing and echoing.

// `start` is the text before the answer. `typed` is the line as her keys have made it, and is none
// after a key whose effect only the screen can tell. `mode` is from her first key.
pub type Draft {
  start: Text,
  pub readonly typed: Text? = "",
  mode: Mode? = none,
  pub readonly key_count: Int = 0,
}

pub fn Draft.new(line: Line) -> Draft { Draft { start: line.before } }

pub fn Draft.press(edit self, meaning: Meaning, mode: Mode) {
  @mode = @mode else mode
  @key_count += 1
  edit typed = @typed else return
  match meaning {
    :text(text) => typed.add(text)
    :erase => _ = typed.pop()
    :erase_line => typed.clear()
    :enter => {}
    else => @typed = none
  }
}

// Whether Ctrl-D may end the input now. Where the kernel edits, it has no other use, and the screen
// can't tell: text that an earlier Ctrl-D has handed over is still there.
pub fn Draft.may_be_empty(self, line: Line, mode: Mode) -> Bool {
  if @typed is some(typed) { return typed.is_empty() }
  mode is not :keys or (line.after.is_empty() and (@shown(line) else "").is_empty())
}

// Returns the answer as the screen has it, or none if the line is no longer this prompt's.
pub fn Draft.shown(self, line: Line) -> Text? {
  (try line.before.strip_prefix(@start)) + line.after
}

pub fn Draft.is_echoed(self, line: Line) -> Bool { @typed is not none and @shown(line) == @typed }

// Whether `answer` can be read without waiting for an echo.
pub fn Draft.is_known(self, line: Line, mode: Mode) -> Bool {
  @is_hidden(mode) or (@typed is not none and @is_edited_by_kernel(mode)) or @is_echoed(line)
}

// Returns none for an answer that's hidden, or masked as ****.
pub fn Draft.answer(self, line: Line, mode: Mode) -> Text? {
  claim if mode is :hidden_lines { result is none }

  if @is_hidden(mode) { return none }
  if @is_edited_by_kernel(mode) and @typed is some(typed) { return unicode.trim(typed) }

  shown = try @shown(line)
  is_legible = @is_echoed(line) or shown.char_list().any(c => unicode.is_letter(c) or c.is_digit())
  if is_legible { unicode.trim(shown) } else { none }
}

pub fn Draft.is_hidden(self, mode: Mode) -> Bool {
  mode is :hidden_lines or @mode is some(:hidden_lines)
}

// Whether the program is reading her keys itself, and so may move on without an Enter.
pub fn Draft.is_read_by_key(self) -> Bool { @mode is some(:keys) }

fn Draft.is_edited_by_kernel(self, mode: Mode) -> Bool { mode is :lines and not @is_read_by_key() }
