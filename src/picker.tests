// 1052 down to 1041.
const twelve = List.filled_by(12, at => Row { number: "{1052 - at}", text: "{1052 - at}  Acme" })

test "five rows show, and the first is marked" {
  expect Picker {}.hint(twelve, "", (80, 24)) == Hint {
    list: ["> 1052  Acme", "  1051  Acme", "  1050  Acme", "  1049  Acme", "  1048  Acme"],
    pick: "1052",
  }
}

test "text on the line narrows the list, and a long row is cut" {
  expect Picker {}.hint(twelve, "105", (11, 24))
    == Hint { list: ["> 1052  A…", "  1051  A…", "  1050  A…"], pick: "2" }
}

test "an empty list says so" {
  expect Picker {}.hint([], "", (80, 24)).reason == ["No invoices: there are none to list."]
  expect Picker {}.hint(twelve, "9", (80, 24))
    == Hint { reason: ["No invoices: none begins like this."] }
}

expect Picker {}.hint([Row { number: "1\r2", text: "1\r2" }], "", (80, 24)).pick is none
expect Picker {}.hint(twelve, "", (80, 1)).pick is none

type Height = Int where 2 <= it <= 8

test "the mark stops at the ends and stays in view, and the list only scrolls when it has to" (
  downs: List<Bool>,
  height: Height,
) {
  var picker = Picker {}, mark = 0, top = 0
  for is_down in List.filled(each(0, 12), true) + downs {
    step = if is_down { 1 } else { -1 }
    picker = picker.moved(step, twelve, "")
    if 0 <= mark + step < 12 { mark += step }
    if not (top <= mark < top + 5) { top += step }

    hint = picker.hint(twelve, "", (80, height))
    expect hint.pick == twelve[mark].number and hint.list.size == min(5, height - 1)
    expect hint.list.filter(row => row.starts_with(">")) == ["> {twelve[mark].text}"]
    if height > 5 { expect hint.list[0].ends_with(twelve[top].text) }
  }
}
