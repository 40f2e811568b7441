fn pane_showing(output: Str) -> tui.Pane {
  var pane = tui.Pane.new(20, 4, 10)
  _ = pane.push(output)
  pane
}

test "a suggestion is dim, and its reason is below it" {
  var pane = pane_showing("a\r\nb\r\nc\r\nFee: "), painter = Painter.new()
  _ = pane.push(painter.draw(lay_out("400", "the same as last time", 14, (20, 4))))
  expect pane.frame(0).text().trim_end() == "c\nFee: 400\nthe same as last\ntime"
  expect pane.frame(0).cursor == (5, 1)
  expect pane.frame(0).runs()[1].last() == tui.Run { text: "400", style: tui.Style { dim: true } }
}

test "a list is below the prompt, and isn't dim" {
  var pane = pane_showing("a\r\nb\r\nc\r\nNo: "), painter = Painter.new()
  _ = pane.push(painter.draw(Hint { list: ["> 12", "  11"], pick: "12" }))
  expect pane.frame(0).text().lines().map(line => line.trim_end()) == ["c", "No:", "> 12", "  11"]
  expect pane.frame(0).cursor == (4, 1)
  expect pane.frame(0).runs().all(row => row.all(run => not run.style.dim))
}

expect lay_out("12 High Street", "", 8, (20, 4))
  == Hint { completion: "12 High Street", ghost: "12 High…" }

expect lay_out("12 High Street", "", each(0, -1), (20, 4)) == Hint {}

expect lay_out("a\u{1b}[2J", "b\r\nc", 14, (20, 4))
  == Hint { completion: "a\u{1b}[2J", ghost: "a?[2J", reason: ["b??c"] }

expect lay_out("\u{301}s", "", 14, (20, 4)).ghost == "s"

test "hints leave no trace on the program's output" (hints: List<(Text, Text, Bool)>) {
  start = "a\r\nb\r\nc\r\n\u{1b}[1mFee: "
  var pane = pane_showing(start), painter = Painter.new()
  for (ghost, reason, is_listed) in hints {
    _ = pane.push(painter.draw(lay_out(ghost, reason, 14, (20, 4))))
    if is_listed {
      list: List<Text> = [list_row(ghost, true, 20), list_row(reason, false, 20)]
      _ = pane.push(painter.draw(Hint { list }))
    }
  }

  _ = pane.push(painter.erase() + "9")

  untouched = pane_showing(start + "9")
  for number in 0..4 { expect pane.row(number) == untouched.row(number) }
  for number in 4..8 { expect pane.row(number).all(run => run.text.is_blank()) }
}
