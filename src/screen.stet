// A model of the program's screen, from which its prompts and replies are read.
import unicode
import extra/tui
import ./conversation { Speech, reply_lines }
import ./ink { Ink }
import ./wording/phrases

// Enough for the longest line that a terminal takes, in a narrow window.
const scrollback_rows = 256

// Reading a line is slow, so the search for a reply gives up in a long run of blanks or figures.
const searched_lines = 100

const hide_cursor = "\u{1b}[?25l"

// The line that the cursor is on, which may have wrapped over several rows. `room` is how many
// columns can be drawn at the cursor without wrapping. `is_invisible` is about what comes next.
pub data Line {
  before: Text = "",
  after: Text = "",
  first_row: Int = 0,
  room: Int = 0,
  is_invisible: Bool = false,
}

// - `reply` has the first lines since her last answer, and one to spare for a question of its own.
// - `opening` has the lines from before her first key, such as a menu. They're no reply to
//   anything.
// - `answer_row` is where that answer began, until the program has ended its line.
pub type Screen {
  pane: tui.Pane,
  ink: Ink = Ink.new(),
  reply: List<Text> = [],
  opening: Set<Text> = Set(),
  is_opening: Bool = true,
  answer_row: Int? = none,
  lines_read: Int = 0,
  pub readonly line_feeds: Int = 0,
}

pub fn Screen.new(columns: tui.Dimension, rows: tui.Dimension) -> Screen {
  Screen { pane: tui.Pane.new(columns, rows, scrollback_rows) }
}

pub fn Screen.resize(edit self, columns: tui.Dimension, rows: tui.Dimension) {
  @pane.resize(columns, rows)
}

pub fn Screen.size(self) -> (Int, Int) { (@pane.columns, @pane.rows) }

pub fn Screen.is_blank(self) -> Bool {
  for number in @pane.lines_scrolled..@pane.lines_scrolled + @pane.rows {
    if not @row(number).is_blank() { return false }
  }

  true
}

// Lines are read as they end, since the program may clear the screen before it asks again.
pub fn Screen.push(edit self, output: [u8]) {
  bytes = output.replace(hide_cursor, "")  // A pane only tells where a visible cursor is.
  @ink.push(bytes)
  @line_feeds += bytes.count(byte => byte == '\n')
  var rest = bytes[..]
  while (@is_opening or @reply.size <= reply_lines)
      and @lines_read < searched_lines
      and rest.find('\n') is some(end) {
    @emulate(rest[..end])
    line = @line()
    text = line.before + line.after
    if @answer_row.take() is none and phrases.has_letters(text) { @reply.push(text.trim()) }
    @lines_read += 1
    @emulate("\n")
    rest = rest[end + 1..]
  }

  @emulate(rest)
}

// Her real terminal answers the program's queries, so the pane's answers are dropped.
fn Screen.emulate(edit self, bytes: [u8]) { _ = @pane.push(bytes) }

// What comes after the present line will be the program's reply.
pub fn Screen.await_reply(edit self) {
  if @is_opening { @opening = Set.of(@reply) }
  @is_opening = false
  @reply.clear()
  @lines_read = 0
  @answer_row = @line().first_row
}

pub fn Screen.line(self) -> Line {
  (column, row) = @pane.frame(0).cursor else return Line {}
  cursor_row = @pane.lines_scrolled + row
  var first_row = cursor_row, last_row = cursor_row
  while first_row > 0 and @wraps(first_row - 1) { first_row -= 1 }
  while @wraps(last_row) { last_row += 1 }

  var before = ""
  for number in first_row..cursor_row { before.add(@row(number)) }
  text = @row(cursor_row).trim_suffix("\n")
  left = unicode.truncate(text, column, "")
  before.add(unicode.pad_end(left, column))

  var after: Text = text[left.size..]
  for number in cursor_row + 1..=last_row { after.add(@row(number)) }
  Line {
    before,
    after: after.trim_end(),
    first_row,
    room: @pane.columns - column - 1,
    is_invisible: @ink.is_invisible,
  }
}

// The text ends in LF unless the row wraps.
fn Screen.row(self, number: Int) -> Text { @pane.row(number).map(run => run.text).join("") }

fn Screen.wraps(self, number: Int) -> Bool {
  text = @row(number)
  not text.is_empty() and not text.ends_with("\n")
}

// Returns what the program has said, if it's now waiting. Where the cursor's line is blank or a
// bare "> ", the question is on the line above.
pub fn Screen.speech(self) -> Speech {
  line = @line()
  if @answer_row == line.first_row { return Speech {} }
  if phrases.has_letters(line.before) or @reply.is_empty() {
    return Speech { reply: @news(), prompt: line.before.trim() }
  }

  prompt = @text_above(line.first_row)
  Speech { reply: @news().filter(text => text != prompt or not ends_like_question(text)), prompt }
}

// Returns the program's last words, once it has ended.
pub fn Screen.last_words(self) -> Speech {
  line = @line()
  Speech {
    reply: @news(),
    prompt: if @answer_row == line.first_row { "" } else { line.before.trim() },
  }
}

fn Screen.news(self) -> List<Text> {
  if @is_opening { [] } else { @reply.filter(text => not @opening.has(text)) }
}

fn Screen.text_above(self, row: Int) -> Text {
  var text = ""
  for number in reverse max(row - @pane.rows, 0)..row {
    if phrases.has_letters(text) and not @wraps(number) { break }
    text = if @wraps(number) { @row(number) + text } else { @row(number) }
  }

  text.trim()
}

// Whether the program seems to have asked something, as opposed to pausing in its work.
pub fn Screen.shows_prompt(self) -> Bool {
  line = @line()
  if @answer_row == line.first_row { return false }
  if line.before.is_blank() {
    ends_like_question(@speech().prompt)
  } else {
    not line.before.trim().ends_with("...")
  }
}

fn ends_like_question(text: Str) -> Bool { text.ends_with(":") or text.ends_with("?") }
