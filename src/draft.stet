// The answer that she's typing at one prompt.
import unicode
import ./keys { Meaning }
import ./screen { Line }

// How the program has set up its terminal.
pub type Mode =
  | lines         // The kernel edits and echoes a line at a time.
  | hidden_lines  // The same with no echo, as for a password
  | keys          // The program reads each key, and does its own editing and echoing.

// `start` is the text before the answer. `typed` is the line as her keys have made it, and is none
// after a key whose effect only the screen can tell. `modes` has those that her keys were
// pressed in, with the first key's first.
pub type Draft {
  start: Text,
  pub readonly is_invisible: Bool,
  pub readonly typed: Text? = "",
  pub readonly modes: List<Mode> = [],
  pub readonly key_count: Int = 0,
}

pub fn Draft.new(line: Line) -> Draft {
  Draft { start: line.before, is_invisible: line.is_invisible }
}

pub fn Draft.press(edit self, meaning: Meaning, mode: Mode) {
  claim @modes.has(mode) and every earlier in old @modes { @modes.has(earlier) }

  @modes.push_unique(mode)
  @key_count += 1
  edit typed = @typed else return
  match meaning {
    :text(text) => typed.add(text)
    :erase => _ = typed.pop()
    :erase_word if mode is not :keys => erase_word(edit typed)
    :erase_line => typed.clear()
    :enter => {}
    else => @typed = none
  }
}

// This is what Linux does. The screen can't tell, since its echo never goes back up a wrapped line.
fn erase_word(edit typed: Text) {
  var has_begun = false
  while typed.pop() is some(c) {
    is_in_word = c is 'a'..='z' | 'A'..='Z' | '0'..='9' | '_' or Int(c) > 127
    if has_begun and not is_in_word {
      typed.push_char(c)
      return
    }

    has_begun = is_in_word
  }
}

// Whether Ctrl-D may end the input now. Where the kernel edits, it has no other use, and the screen
// can't tell: text that an earlier Ctrl-D has handed over is still there.
pub fn Draft.may_be_empty(self, line: Line, mode: Mode) -> Bool {
  if @typed is some(typed) { return typed.is_empty() }
  mode is not :keys or (line.after.is_empty() and (@shown(line) else "").is_empty())
}

// Returns the answer as the screen has it, or none if the line is no longer this prompt's.
pub fn Draft.shown(self, line: Line) -> Text? {
  shown = (try line.before.strip_prefix(@start)) + line.after

  // Keys that came before the program's line editor are echoed twice, with its prompt in between.
  typed = @typed else return shown
  is_retyped = @modes.first() is some(:lines) and not typed.is_empty() and shown.ends_with(typed)
  if is_retyped { typed } else { shown }
}

pub fn Draft.is_echoed(self, line: Line) -> Bool { @typed is not none and @shown(line) == @typed }

// Whether `answer` can be read without waiting for an echo.
pub fn Draft.is_known(self, line: Line, mode: Mode) -> Bool {
  @is_hidden(mode) or (@typed is not none and @is_edited_by_kernel(mode)) or @is_echoed(line)
}

// Returns none for an answer that's hidden, or masked as ****.
pub fn Draft.answer(self, line: Line, mode: Mode) -> Text? {
  claim if mode is :hidden_lines or @modes.has(:hidden_lines) or @is_invisible { result is none }

  // A program that reads keys may hide or mask them, so then nothing is taken but what it shows.
  claim if result is some(text) and (mode is :keys or @modes.has(:keys)) {
    @shown(line) is some(shown)
      and text == unicode.trim(shown)
      and (@typed == shown or not is_mask(shown))
  }

  if @is_hidden(mode) { return none }
  if @is_edited_by_kernel(mode) and @typed is some(typed) { return unicode.trim(typed) }

  shown = try @shown(line)
  if @is_echoed(line) or not is_mask(shown) { unicode.trim(shown) } else { none }
}

// Some masks leave the last character showing, as in ***4, or have words of help after them.
fn is_mask(shown: Str) -> Bool {
  chars = shown.char_list()
  chars.first() is some('*' | '•' | '●')
    or chars.all(c => c is 'x' | 'X' or not (unicode.is_letter(c) or c.is_digit()))
}

pub fn Draft.is_hidden(self, mode: Mode) -> Bool {
  mode is :hidden_lines or @modes.has(:hidden_lines) or @is_invisible
}

// Whether the program is reading her keys itself, and so may move on without an Enter.
pub fn Draft.is_read_by_key(self) -> Bool { @modes.first() is some(:keys) }

fn Draft.is_edited_by_kernel(self, mode: Mode) -> Bool { mode is :lines and not @modes.has(:keys) }
