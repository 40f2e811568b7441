fn keys_in(input: [u8]) -> List<Key> {
  var keyboard = Keyboard.new()
  now = Clock.monotonic()
  keyboard.read(input, now) + keyboard.read([], now + 1m)
}

fn meanings(input: Str) -> List<Meaning> { keys_in(input).map(key => key.meaning) }

expect meanings("é\u{7f}\t\u{1b}[C\u{14}\r")
  == [:text("é"), :erase, :accept, :accept, :explain, :enter]

expect meanings("\u{3}\u{4}\u{15}\u{1a}") == [:interrupt, :end_of_input, :erase_line, :suspend]
expect meanings("\u{1b}[D\u{1b}[12;40R\u{1b}") == [:other, :report, :escape]
expect meanings(each("\u{f}", "\u{1b}OQ", "\u{1b}[12~")) == [:list]
expect meanings(each("\u{1b}[A\u{1b}[B", "\u{1b}OA\u{1b}OB")) == [:up, :down]

test "a tab in a paste accepts nothing" {
  paste = "\u{1b}[200~a\tb\u{1b}[201~"
  expect keys_in(paste) == [Key { meaning: :other, bytes: paste.bytes }]
}

// A terminal ends each paste that it begins, so the bytes and the paste are drawn separately.
test "the keys have all the bytes, in order" (typed: List<u8>, pasted: Text) {
  paste = "\u{1b}[200~{pasted.replace("\u{1b}", "")}.\u{1b}[201~"
  input = concat([paste, typed.replace("[200~", "[2~")])
  expect keys_in(input).flat_map(key => key.bytes) == input
}
