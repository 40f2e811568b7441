// The open list of invoices: which is marked, and which rows are in view.
import ./hints { Hint }
import ./keys
import ./ledger { Row }

const max_rows = 5

// Both are positions among the rows that match the line.
pub data Picker { mark: Size = 0, top: Size = 0 }

// Returns the positions of the rows whose numbers go on from `typed`.
fn matching(rows: [Row], typed: Str) -> List<Size> {
  claim every at in result { at < rows.size and can_complete(rows[at], typed) }

  var found = List<Size>()
  for at, row in rows {
    if can_complete(row, typed) { found.push(at) }
  }

  found
}

fn can_complete(row: Row, typed: Str) -> Bool {
  row.number.starts_with(typed) and keys.is_typable(row.number)
}

pub fn Picker.moved(self, step: Int, rows: [Row], typed: Str) -> Picker {
  mark = max(min(@mark + step, matching(rows, typed).size - 1), 0)
  Picker { mark, top: Picker { ..self, mark }.top_for(max_rows) }
}

// Scrolls no further than it takes to have the mark among `height` rows.
fn Picker.top_for(self, height: Int) -> Size { max(min(@top, @mark), @mark - height + 1) }

// `size` is the window's columns and rows.
pub fn Picker.hint(self, rows: [Row], typed: Str, size: (Int, Int)) -> Hint {
  // The list hides the dim suggestion.
  claim result.completion.is_empty() and result.ghost.is_empty()

  // Picking completes the number of a row that's shown with the mark, and can't press Enter.
  claim if result.pick is some(rest) {
    (every byte in rest.bytes { byte != '\r' and byte != '\n' }) and any row in rows {
      row.number.starts_with(typed)
        and rest == row.number[typed.size..]
        and result.list.has(hints.list_row(row.text, true, size.0))
    }
  }

  found = matching(rows, typed)
  if found.is_empty() {
    why = if rows.is_empty() { "there are none to list" } else { "none begins like this" }
    return hints.lay_out("", "No invoices: {why}.", 0, size)
  }

  height = min(max_rows, size.1 - 1)
  if height < 1 { return Hint {} }
  top = @top_for(height)
  in_view = found[top..].first_items(height)
  var list = in_view.map(at => hints.list_row(rows[at].text, false, size.0))
  marked = rows[found[@mark]]
  list[@mark - top] = hints.list_row(marked.text, true, size.0)
  Hint { list, pick: marked.number[typed.size..] }
}
