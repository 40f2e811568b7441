// What's kept of forgotten forms, so that no used number is offered again. A number or a prompt may
// have the client's name in it, as BOLT-007 does, so only checksums are kept. A match by chance can
// do no more than silence a suggestion.
import crc
import ./serials { Identity }

// `numbers` has those that were used, and `runs` has the families that had risen at a question.
pub data Traces { numbers: Set<u32> = Set(), runs: Set<u32> = Set() }

fn checksum(parts: [Text]) -> u32 { crc.crc32(0, parts.join("\n")) }

// `question` is none for a number that's used up everywhere.
fn number_checksum(number: Identity, question: Text?) -> u32 {
  var parts: List<Text> = [number.series, "{number.count}"]
  if question is some(asked) { parts.push(asked) }
  checksum(parts)
}

pub fn Traces.add_all(edit self, other: Traces) {
  @numbers.add_all(other.numbers)
  @runs.add_all(other.runs)
}

pub fn Traces.add_use(edit self, number: Identity, question: Text?) {
  @numbers.add(number_checksum(number, question))
}

pub fn Traces.has_use(self, number: Identity, question: Text?) -> Bool {
  @numbers.has(number_checksum(number, question))
}

pub fn Traces.has_answer(self, question: Str, text: Str) -> Bool {
  serials.identify(text) is some(number) and (@has_use(number, none) or @has_use(number, question))
}

pub fn Traces.add_run(edit self, question: Str, family: Str) {
  @runs.add(checksum([question, family]))
}

pub fn Traces.is_in_run(self, question: Str, text: Str) -> Bool {
  not @runs.is_empty() and serials.readings(text).any(serial => {
    @runs.has(checksum([question, serials.family_of(serial.identity().series)]))
  })
}

// Checksums are saved, so a change to this one would free numbers that have been used.
expect serials.identify("BOLT-007").map(number => number_checksum(number, none)) == 3089180550
