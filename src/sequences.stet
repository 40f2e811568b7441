// Notices that a question's answers rise by one, and finds the next number.
import unicode
import ./dates
import ./examples { Example, Examples, Situation }
import ./serials { Identity, Serial }
import ./wording

// What one question's answers have done so far. A series is the text around the count, such as
// INV-.
//
// - `newest` has each series' latest new number. That's safer than its highest, which may be a
//   typo.
// - Of the answers that could have been predicted, `steps` were the next number, `jumps` were
//   another new one, and `others` were anything else, such as an old number on a reminder.
// - `client_lead` is how much more often the client's last series was right than the last of all.
pub type Sequence {
  seen: Set<Identity> = Set(),
  newest: Map<Text, Serial> = Map(),
  last_series: Text? = none,
  client_series: Map<Text, Text> = Map(),
  client_lead: Int = 0,
  steps: Int = 0,
  jumps: Int = 0,
  others: Int = 0,
}

pub data Step { last: Text, next: Text }

// Returns none unless the answers have been rising.
pub fn learn(examples: Examples) -> Sequence? {
  client_question = examples.now.client_question()
  var sequence = Sequence {}
  for example in examples.past {
    if example.text.is_empty() { continue }
    match own_serial(example, examples.question) {
      some(serial) => sequence.add(serial, client_in(example.situation, client_question))
      none => sequence.others += 1
    }
  }

  if sequence.is_rising(examples.question) { sequence } else { none }
}

// A date isn't a serial, and nor is a number that she's only copying from an earlier answer.
fn own_serial(example: Example, question: Str) -> Serial? {
  serial = try serials.parse(example.text)
  if dates.parse(example.text, :day_first) is not none { return none }
  since =
    example.situation.earlier.split_where(answer => answer.question == question).last() else []
  is_copy = since.any(answer => {
    serials.is_distinctive(answer.text)
      and example.text.contains(answer.text)
      and serials.parse(answer.text)?.count == serial.count
  })

  if is_copy { none } else { serial }
}

fn client_in(situation: Situation, client_question: Text?) -> Text? {
  unicode.name_key(try situation.answer_to(try client_question))
}

fn Sequence.add(edit self, serial: Serial, client: Text?) {
  claim @steps >= old @steps

  number = serial.identity()
  if @seen.has(number) {
    @others += 1
    return
  }

  if @newest.get(number.series) is some(last) {
    if @first_unseen_after(last)?.count == serial.count { @steps += 1 } else { @jumps += 1 }
  }

  if client is some(name) {
    if @client_series.get(name) is some(series) {
      if series == number.series { @client_lead += 1 }
      if @last_series == number.series { @client_lead -= 1 }
    }

    @client_series[name] = number.series
  }

  @newest[number.series] = serial
  @last_series = number.series
  @seen.add(number)
}

// A sequence that's well established stays one, so that its old numbers never become suggestions.
fn Sequence.is_rising(self, question: Str) -> Bool {
  // Where a serial number is asked for, nothing but the steps counts, and no step is taken back.
  claim if wording.asks_for_serial(question) { result == (@steps > 0) }

  if @steps == 0 { return false }
  if wording.asks_for_serial(question) { return true }

  // Menu choices and client codes go 1, 2, 3 for a while too, but then they come round again.
  if wording.asks_for_client(question) { return @jumps + @others == 0 }
  if @newest.all((_, serial) => not serials.is_distinctive(serial.text())) {
    return @steps > 2 * (@jumps + @others) and (@steps >= 2 or wording.asks_for_number(question))
  }

  @steps >= 2 or (@jumps <= 1 and @jumps + @others <= 2)
}

fn Sequence.first_unseen_after(self, serial: Serial) -> Serial? {
  var next = try serial.next()
  while @seen.has(next.identity()) { next = try next.next() }
  next
}

// Returns none if the number jumps more often than it steps, and for a new client if each client
// has a series of their own.
pub fn Sequence.step(self, now: Situation) -> Step? {
  if @jumps > @steps { return none }
  series = if @client_lead > 0 {
    try @client_series.get(try client_in(now, now.client_question()))
  } else {
    try @last_series
  }

  last = @newest.get(series) else panic("each series has a newest number")
  Step { last: last.text(), next: (try @first_unseen_after(last)).text() }
}
