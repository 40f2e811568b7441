// Draws dim text over the program's screen, and takes it away again without a trace.
import unicode
import extra/tui

const save_cursor = "\u{1b}7"  // These two save and restore the program's colors as well.
const restore_cursor = "\u{1b}8"
const dim = "\u{1b}[0;2m"
const plain = "\u{1b}[0m"
const erase_right = "\u{1b}[K"
const erase_below = "\u{1b}[J"
const down_scrolling = "\u{1b}D"  // Unlike a line feed, it always keeps the column.
const up = "\u{1b}[A"
const next_row = "\u{1b}[B\r"

// `ghost` goes after the cursor, and shows as much of `completion` as fits. Each of `reason` goes
// on a row below it, and so does each of `list`. `pick` is the rest of the number that's marked
// there.
pub data Hint {
  completion: Text = "",
  ghost: Text = "",
  reason: List<Text> = [],
  list: List<Text> = [],
  pick: Text? = none,
}

// What accepting this hint would add to the line.
pub fn Hint.offer(self) -> Str? {
  if @pick is some(rest) { return rest }
  if @completion.is_empty() { none } else { @completion }
}

fn Hint.rows_below(self) -> Int { @reason.size + @list.size }

// `room` is the number of columns after the cursor, and `size` is the window's columns and rows.
pub fn lay_out(completion: Str, reason: Str, room: Int, size: (Int, Int)) -> Hint {
  // There's only something to accept if some of it is shown, and then it's what was asked for.
  claim result.completion == if result.ghost.is_empty() { "" } else { completion }

  var lines = List<Text>()
  for row in tui.wrap([tui.Run { text: printable(reason) }], max(size.0 - 1, 1)) {
    line = row.map(run => run.text).join("")
    if not line.is_blank() and lines.size < size.1 - 1 { lines.push(line.trim_end()) }
  }

  // An accent at the start would join the character before the cursor, where erasing can't reach
  // it.
  safe = printable(completion)
  (_, spacing) = unicode.split_prefix_where(safe, c => unicode.char_width(c) <= 0)
  ghost = unicode.truncate(spacing, room)
  Hint { completion: if ghost.is_empty() { "" } else { completion }, ghost, reason: lines }
}

// The last column is left free, so that no terminal wraps the row.
pub fn list_row(text: Str, is_marked: Bool, columns: Int) -> Text {
  unicode.truncate("{if is_marked { ">" } else { " " }} {printable(text)}", max(columns - 1, 1))
}

// The history is a file that could be edited, so its text mustn't act as an escape sequence.
fn printable(text: Str) -> Text {
  var safe = ""
  for c in text.chars {
    safe.push_char(if c.is_unsafe_to_print() or c < ' ' { '?' } else { c })
  }

  safe
}

// Each method returns what to write to her terminal.
pub type Painter { pub readonly drawn: Hint = Hint {} }

pub fn Painter.new() -> Painter { Painter {} }

pub fn Painter.erase(edit self) -> Text {
  claim @drawn == Hint {}
  claim if not (old @drawn).ghost.is_empty() { result.starts_with(erase_right) }

  hint = replace(edit @drawn, Hint {})
  var output = ""
  if not hint.ghost.is_empty() { output.add(erase_right) }
  if hint.rows_below() > 0 {
    output.add("{save_cursor}{next_row}{erase_below}{restore_cursor}")
  }

  output
}

pub fn Painter.draw(edit self, take hint: Hint) -> Text {
  // A hint only counts as drawn if it already was, or if its dim text is in the output.
  claim @drawn == old hint
  claim if @drawn != old @drawn and not @drawn.ghost.is_empty() {
    any at in 0..result.size { appears_at(result.bytes, dim.bytes + @drawn.ghost.bytes, at) }
  }

  if hint == @drawn { return "" }
  var output = @erase()
  if hint == Hint {} { return output }

  // Any scrolling has to happen before the cursor's position is saved.
  output.add(down_scrolling.repeat(hint.rows_below()) + up.repeat(hint.rows_below()))
  spec start = output.size + save_cursor.size
  output.add("{save_cursor}{dim}{hint.ghost}")
  for line in hint.reason { output.add("{next_row}{line}") }
  for line in hint.list { output.add("{next_row}{plain}{line}") }
  output.add(restore_cursor)
  prove appears_at(output.bytes, dim.bytes + hint.ghost.bytes, start)
  @drawn = hint
  output
}
