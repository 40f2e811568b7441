fn answer_after(meanings: [Meaning], mode: Mode, on_screen: Str) -> Text? {
  var draft = Draft.new(Line { before: "Name: " })
  for meaning in meanings { draft.press(meaning, mode) }
  draft.answer(Line { before: on_screen }, mode)
}

const ida: List<Meaning> = [:text("x"), :erase_line, :text(" Idé"), :erase, :text("a")]

test "a line that the kernel edits is known from the keys, even before its echo" {
  expect answer_after(ida, :lines, each("Name: ", "Name:  Ida", "Mail has come")) == "Ida"
}

test "a line that the program edits is read from the screen" {
  expect answer_after(ida, :keys, "Name:  IDA") == "IDA"
  expect answer_after([:other], each(:keys, :lines), "Name: Ida") == "Ida"
  expect answer_after([], :keys, "Name: ") == ""
}

test "a hidden or masked answer isn't read" {
  expect answer_after(ida, :hidden_lines, each("Name: ", "Name: Ida")) is none
  expect answer_after(ida, :keys, each("Name: ", "Name: ****", "Name: ••••", "")) is none
}
