// The history on disk: a line of JSON for each record. Several sessions may add to it at once.
import io
import json
import ./forgetting
import ./history { History, Record }

const lock_wait = 5s

pub data Damaged { line_number: Int }

Damaged is Shown {
  fn text(self) -> LogLine { "line {@line_number} can't be read" }
}

// `history` has the first `line_count` lines of the file, which take up `end` bytes.
pub type Journal {
  path: Path,
  pub readonly history: History = History.new(),
  line_count: Int = 0,
  end: Size = 0,
  bookmark: io.Bookmark? = none,
}

pub fn Journal.open(path: Path) -> Journal {
  var journal = Journal { path }
  _ = journal.refresh()
  journal
}

// Reads what other sessions have added, and returns whether the file had changed.
pub fn Journal.refresh(edit self) -> Bool {
  log = @take_turn()
  has_changed = log.change is not :same
  @bookmark = log.into_bookmark()
  has_changed
}

// When this returns, the record will survive a power cut.
pub fn Journal.add(edit self, take record: Record) {
  claim if succeeds {
    after io.Appender.add(_, _) returned _ { io.Appender.sync(_) returned _ }
  }

  claim if succeeds { io.Appender.add(_, _) returned _ }

  var log = @take_turn()
  log.cut_to(@end)
  line = line_for(record)
  log.add(line)
  log.sync()
  @remember(record, line.size)
  @bookmark = log.into_bookmark()
}

// Rewrites the file without the client, and returns how many forms were theirs.
pub fn forget(path: Path, client: Str) -> Size {
  // The file is replaced whole if any form is forgotten, and is otherwise never written to.
  claim if succeeds {
    if result == 0 { io.save never called } else { io.save returned _ }
  }

  claim never uses files except [files.read, io.open_appender, io.save]

  if not io.exists(path) { return 0 }

  // The turn lasts until the new file is in place, so no other window adds to the old one.
  log = io.open_appender(path, none, lock_wait)
  var journal = Journal { path }, records = List<Record>()
  journal.read_lines(log.file.read_all(), record => records.push(record))
  forgotten = forgetting.forget(records, client) else return 0
  io.save(path, forgotten.records.map(record => line_for(record)).join(""))
  _ = take log
  forgotten.form_count
}

fn line_for(record: Record) -> Text { "{json.encode(record)}\n" }

fn Journal.take_turn(edit self) -> io.Appender {
  var log = io.open_appender(@path, @bookmark.take(), lock_wait)
  if log.change is :other { self = Journal { path: @path } }
  var unread = List<u8>()
  log.file.read_with(at: @end, piece => unread.extend(piece))
  @read_lines(unread, _ => {})
  if @end > log.size { log.add("\n") }  // An editor left the last line without one.
  log
}

// Stops at a last line that a crash has torn, which has no end or has zeros in it. Any other line
// that can't be read is a failure, since skipping it could bring back a used number.
fn Journal.read_lines(edit self, bytes: [u8], on_record: fn(Record)) {
  // What's left past `end`, to be cut off, is never more than the last line.
  claim if succeeds {
    every at in @end - old @end..bytes.size - 1 { bytes[at] != '\n' }
  }

  var rest = bytes
  while not rest.is_empty() {
    invariant @end >= old @end and rest == bytes[min(@end - old @end, bytes.size)..]

    (line, after) = rest.cut('\n')
    rest = after else []
    record = json.decode_saved<Record>(line) catch _ {
      if after is none or (rest.is_empty() and line.has(0)) { return }
      fail Damaged { line_number: @line_count + 1 }
    }

    on_record(record)
    @remember(record, line.size + 1)
  }
}

fn Journal.remember(edit self, take record: Record, size: Size) {
  @history.add(record)
  @line_count += 1
  @end += size
}
