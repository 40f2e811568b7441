// Notices that a question's answers rise by one, and finds the next number.
import unicode
import ./dates
import ./examples { Example, Examples, Situation }
import ./serials { Count, Identity, Serial }
import ./wording

// How far one series has got. A series is the text around the count, such as INV-.
//
// - `newest` is its latest new number. That's safer than its highest, which may be a typo.
// - `passed` is the last number that followed the one before it. It never goes back from there.
// - `peak` is its highest number since then.
type Run { newest: Number, passed: Count? = none, peak: Count }

fn Run.has_passed(self, count: Count) -> Bool { @passed is some(passed) and count <= passed }

// What one question's answers have done so far.
//
// - `risen` has the families in which a number has followed the one before it.
// - `years` has each family's latest year. One that hadn't begun when it was typed may be a slip.
// - Of the answers that could have been predicted, `steps` were the next number, `jumps` were
//   another new one, and `others` were anything else, such as an old number on a reminder.
// - `client_lead` is how much more often the client's last series was right than the last of all.
pub type Sequence {
  is_serial: Bool,
  seen: Set<Identity> = Set(),
  runs: Map<Text, Run> = Map(),
  pub readonly risen: Set<Text> = Set(),
  years: Map<Text, Int> = Map(),
  last_series: Text? = none,
  client_series: Map<Text, Text> = Map(),
  client_lead: Int = 0,
  steps: Count = 0,
  jumps: Int = 0,
  others: Int = 0,
}

pub data Step { last: Text, next: Text }

// `year` is the one in its series, and `typed_in` is the year of its session.
pub data Number { serial: Serial, identity: Identity, family: Text, year: Int?, typed_in: Int }

// One past answer, as a sequence sees it.
pub data Entry { client: Text?, number: Number?, is_blank: Bool }

// Returns none unless the answers have been rising.
pub fn learn(examples: Examples) -> Sequence? {
  sequence = follow(examples.question, entries(examples, examples.now.client_question()))
  if sequence.is_rising(examples.question) { sequence } else { none }
}

// Returns an entry for each past example.
pub fn entries(examples: Examples, client_question: Text?) -> List<Entry> {
  examples.past.map(example => Entry {
    client: client_in(example.situation, client_question),
    number: own_serial(example, examples.question).map(serial => {
      identity = serial.identity()
      typed_in = example.situation.day.year
      Number { serial, identity, family: identity.family(), year: identity.year(), typed_in }
    }),
    is_blank: example.text.is_empty(),
  })
}

pub fn follow(question: Str, answers: [Entry]) -> Sequence {
  var sequence = Sequence { is_serial: wording.asks_for_serial(question) }
  for entry in answers {
    match entry.number {
      some(number) => sequence.add(number, entry.client)
      none => if not entry.is_blank { sequence.others += 1 }
    }
  }

  sequence
}

// A date isn't a serial, and nor is a number that she's only copying from an earlier answer.
fn own_serial(example: Example, question: Str) -> Serial? {
  serial = try serials.parse(example.text)
  if dates.parse(example.text, :day_first) is not none { return none }
  since =
    example.situation.earlier.split_where(answer => answer.question == question).last() else []
  is_copy = since.any(answer => {
    serials.is_distinctive(answer.text)
      and example.text.contains(answer.text)
      and serials.parse(answer.text)?.count == serial.count
  })

  if is_copy { none } else { serial }
}

pub fn client_in(situation: Situation, client_question: Text?) -> Text? {
  unicode.name_key(try situation.answer_to(try client_question))
}

fn Sequence.add(edit self, number: Number, client: Text?) {
  claim @steps >= old @steps and @is_serial == old @is_serial

  // A reminder changes nothing that the next number is worked out from.
  claim if (old self).is_old(number) { identical(self, Sequence { ..old self, others: @others }) }

  (series, count) = (number.identity.series, number.identity.count)
  if @is_old(number) {
    @others += 1
    return
  }

  @runs[series] = match @runs.get(series) {
    none => Run { newest: number, peak: count }
    some(run) if @is_step(run, number.identity) => {
      @steps += 1
      @risen.add(number.family)
      Run { newest: number, passed: count, peak: count }
    }
    some(run) => {
      @jumps += 1
      Run { newest: number, passed: run.passed, peak: max(count, run.peak) }
    }
  }

  @seen.add(number.identity)
  if number.year is some(year) and (@years.get(number.family) else 0) < year <= number.typed_in {
    @years[number.family] = year
  }

  // Unless a serial number was asked for, the figure may be anything, as in "4 spot drawings".
  if @is_serial or @risen.has(number.family) { @count_on(series, client) }
}

fn Sequence.count_on(edit self, series: Str, client: Text?) {
  if client is some(name) {
    if @client_series.get(name) is some(usual) {
      if usual == series { @client_lead += 1 }
      if @last_series == series { @client_lead -= 1 }
    }

    @client_series[name] = series
  }

  @last_series = series
}

// A number that its run has passed is old even if it's from before the wrapper.
fn Sequence.is_old(self, number: Number) -> Bool {
  @seen.has(number.identity)
    or (@runs.get(number.identity.series) is some(run) and run.has_passed(number.identity.count))
    or @is_outdated(number)
}

// A family that has risen has also counted past its earlier years, apart from any that has a run of
// its own to go on with.
fn Sequence.is_outdated(self, number: Number) -> Bool {
  year = number.year else return false
  @risen.has(number.family)
    and year < (@years.get(number.family) else 0)
    and @runs.get(number.identity.series)?.passed is none
}

// A serial number also steps if it goes on from before some reminders, or from before a slip. Fees
// would do that by chance.
fn Sequence.is_step(self, run: Run, number: Identity) -> Bool {
  if @is_next(run.newest.identity.count, number) { return true }
  @is_serial
    and (@is_next(run.peak, number) or (run.passed is some(passed) and @is_next(passed, number)))
}

fn Sequence.is_next(self, last: Count, number: Identity) -> Bool {
  @first_unseen_after(Identity { ..number, count: last }) == number.count
}

// Returns the family that this client last had a new number from.
pub fn Sequence.family_of(self, client: Text?) -> Text? {
  (try @runs.get(try @client_series.get(try client))).newest.family
}

// A sequence that's well established stays one, so that its old numbers never become suggestions.
pub fn Sequence.is_rising(self, question: Str) -> Bool {
  // Where a serial number is asked for, nothing but the steps counts, and no step is taken back.
  claim if @is_serial { result == (@steps > 0) }

  if @steps == 0 { return false }
  if @is_serial { return true }

  // Menu choices and client codes go 1, 2, 3 for a while too, but then they come round again.
  if wording.asks_for_client(question) { return @jumps + @others == 0 }
  if @runs.all((_, run) => not serials.is_distinctive(run.newest.serial.text())) {
    return @steps > 2 * (@jumps + @others) and (@steps >= 2 or wording.asks_for_number(question))
  }

  @steps >= 2 or (@jumps <= 1 and @jumps + @others <= 2)
}

// Returns none if the count can't go any higher.
fn Sequence.first_unseen_after(self, last: Identity) -> Count? {
  var next = copy last
  loop {
    next.count = try next.count.checked_add(1)
    if not @seen.has(next) { return next.count }
  }
}

// Returns none if the number jumps more often than it steps, and for a new client if each client
// has a series of their own.
pub fn Sequence.step(self, now: Situation) -> Step? {
  if @jumps > @steps { return none }
  series = if @client_lead > 0 {
    try @client_series.get(try client_in(now, now.client_question()))
  } else {
    try @last_series
  }

  last = @runs.get(series)?.newest else panic("each series has a run")
  if @is_outdated(last) { return none }
  next = Serial { ..last.serial, count: try @first_unseen_after(last.identity) }
  Step { last: last.serial.text(), next: next.text() }
}
