// Follows whether the program has made its text invisible, which a tui.Pane doesn't keep.

const escape: u8 = 0x1b

// How far it has got in a sequence such as ESC [ 1 ; 8 m, which may come in several reads.
type Reading = text | after_escape | codes(List<u8>)

pub type Ink { pub readonly is_invisible: Bool = false, reading: Reading = :text }

pub fn Ink.new() -> Ink { Ink {} }

pub fn Ink.push(edit self, output: [u8]) {
  for byte in output {
    @reading = match replace(edit @reading, :text) {
      _ if byte == escape => :after_escape
      :after_escape if byte == '[' => :codes([])
      :codes(codes) if byte is '0'..='9' | ';' | ':' => :codes(codes + [byte])
      :codes(codes) if byte == 'm' => {
        @apply(codes)
        :text
      }
      else => :text
    }
  }
}

fn Ink.apply(edit self, codes: [u8]) {
  numbers = codes.split(';').map(code => if code.is_empty() { 0 } else { code.to_int() })
  var rest = numbers[..]
  while not rest.is_empty() {
    if rest[0] is some(0 | 8 | 28) { @is_invisible = rest[0] == 8 }

    // A color is followed by its own numbers, which may have an 8 among them.
    size = match rest {
      [some(38 | 48 | 58), some(5), _, ..] => 3
      [some(38 | 48 | 58), some(2), _, _, _, ..] => 5
      else => 1
    }

    rest = rest[size..]
  }
}
