// The next number is offered, and no used one is, however it came to be used.
import server/scenarios { HostProcess, read_file }
import ../main { with_history }
import ./stage { Program, bill, ghost, history, press, start_billing }

with scenarios

test "the third month's number is suggested, and saved when it's accepted" {
  with_history("", () => {
    for keys in ["1041\r", "1042\r", "\t\r"] { expect bill(keys).exit_code() == 0 }
    expect Exec.stdin_of(2) == "1043\r"
    expect read_file(history) is some(saved) and saved.count("1043") == 2
  })
}

// What's dim at that prompt, in a session that goes no further.
fn offered_at(prompt: Str) -> Text {
  wrapper = start_billing(prompt)
  offer = ghost(wrapper)
  wrapper.signal(:kill)
  _ = wrapper.wait_for_exit(1m)
  offer
}

test "a number that she took as the program's default isn't offered" {
  with_history("", () => {
    _ = bill("1041\r", "Number [1041]: ")
    _ = bill("1042\r", "Number [1042]: ")
    expect offered_at("Number [1043]: ") == "1043"
    _ = bill("\r", "Number [1043]: ")
    expect offered_at("Number [1044]: ") == ""
  })
}

// The program is so slow to ask that her keys are sent before its prompt.
fn bill_ahead(keys: Str, prompt: Str) -> HostProcess {
  wrapper = Program { transcript: "{prompt}|", delay: 7s }.start()
  wrapper.type_text(keys)
  _ = wrapper.wait_for_exit(1m)
  wrapper
}

test "a short number isn't offered after it was typed ahead, or asked for in other words" {
  is_ahead = each(true, false)
  with_history("", () => {
    for keys in ["41\r", "42\r"] { _ = bill(keys) }
    _ = if is_ahead { bill_ahead("43\r", "Number: ") } else { bill("43\r", "Once more: ") }
    expect offered_at("Number: ") == ""
  })
}

// The ways in which a prompt shows the number that Enter alone will give.
table Default  | before: Str          | after: Str {
  square       | " ["                 | "]: "
  round        | " ("                 | ") "
  tight        | "["                  | "]>"
  labeled      | " [default: "        | "]: "
  assigned     | " (default="         | "): "
  after_words  | " (press Enter for " | "): "
  before_words | " ["                 | " if blank]: "
}

table Numbering | prefix: Str | first: Int {
  short         | ""          | 7
  long          | ""          | 1041
  dashed        | "INV-00"    | 41
  spaced        | "INV "      | 41
  yearly        | "2027/"     | 1
}

// How an invoice gets its number.
type Entry = typed | by_default | typed_ahead | in_other_words

type Entries = List<Entry> where it.size <= 4

test "no number that the program has given out is offered, however it got it" (
  entries: Entries,
  default: Default,
  numbering: Numbering,
) {
  with_history("", () => {
    all: List<Entry> = [:typed, :typed] + entries
    var issued = List<Text>()
    for at, entry in all {
      number = "{numbering.prefix}{numbering.first + at}"
      prompt = "Number{default.before}{number}{default.after}"
      offer = offered_at(prompt)
      expect not issued.has(offer)
      if at >= 2 and all[..at].all(it => it is :typed) { expect offer == number }

      wrapper = match entry {
        :typed => bill("{number}\r", prompt)
        :by_default => bill("\r", prompt)
        :typed_ahead => bill_ahead("{number}\r", prompt)
        :in_other_words => bill("{number}\r", "Once more: ")
      }

      expect wrapper.exit_code() == 0
      issued.push(number)
    }
  })
}
