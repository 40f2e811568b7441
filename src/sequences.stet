// Notices that a question's answers rise by one, and finds the next number.
//
// Four words are used throughout the program, from the narrowest to the widest:
//
// - A *series* is all the numbers with the same text around their count, as INV-2026-041 and
//   INV-2026-007 have. One number is enough to make one.
// - A *family* is the series that differ only in their year, so it has INV-2027-001 too.
// - A *run* is a family that's being counted on, as it is once a number has followed the one before
//   it. Clients may share a run, or have their own.
// - A *sequence* is all that's been learned of one question's numbers. It has a Tally for each
//   series, and Books that say which series is next for whom.
part proofs/sequences

import unicode
import ./books { Books }
import ./date_sense { Sense }
import ./dates
import ./examples { Example, Examples, Situation }
import ./history { Session }
import ./serials { Count, Identity, Serial }
import ./wording/topics

// How far one series has got, whether or not it has risen.
//
// - `newest` is its latest new number. That's safer than its highest, which may be a typo.
// - `passed` is the last number that followed the one before it. It never goes back from there.
// - `peak` is its highest number since then.
type Tally { newest: Number, passed: Count? = none, peak: Count }

fn Tally.has_passed(self, count: Count) -> Bool { @passed is some(passed) and count <= passed }

// What one question's answers have done so far.
//
// - `risen` has the families in which a number has followed the one before it.
// - `years` has each family's latest year. One that hadn't begun when it was typed may be a slip.
// - Of the answers that could have been predicted, `steps` were the next number, `jumps` were
//   another new one, and `others` were anything else, such as an old number on a reminder.
pub type Sequence {
  is_serial: Bool,
  seen: Set<Identity> = Set(),
  tallies: Map<Text, Tally> = Map(),
  pub readonly risen: Set<Text> = Set(),
  years: Map<Text, Int> = Map(),
  books: Books = Books.new(),
  steps: Count = 0,
  jumps: Int = 0,
  others: Int = 0,
}
  claim every series, tally in @tallies {
    tally.newest.identity.series == series
      and if tally.passed is some(passed) {
        passed <= tally.newest.identity.count and passed <= tally.peak and @steps > 0
      }
  }

  claim every _family in @risen { @steps > 0 }

// The next number is written like `last`, with `count` in place of its own.
pub data Step { last: Number, count: Count }

pub fn Step.next(self) -> Text { Serial { ..@last.serial, count: @count }.text() }

// Whether the next number is higher than this one, or is in another series.
pub spec fn Step.is_clear_of(self, number: Number) -> Bool {
  @last.identity.series != number.identity.series or @count > number.serial.count
}

// `year` is the one in its series, and `typed_in` is the year of its session.
pub type Number {
  pub readonly serial: Serial,
  pub readonly identity: Identity,
  pub readonly family: Text,
  year: Int?,
  typed_in: Int,
}
  claim @identity.count == @serial.count
  claim @family == serials.family_of(@identity.series)
    and @year == serials.year_of(@identity.series)

fn Number.new(take serial: Serial, typed_in: Int) -> Number {
  identity = serial.identity()
  (family, year) = (serials.family_of(identity.series), serials.year_of(identity.series))
  Number { serial, identity, family, year, typed_in }
}

// A year that hadn't begun when it was typed may be a slip, and isn't later than any.
pub fn Number.is_later_than(self, other: Number) -> Bool {
  @year is some(year) and other.year is some(earlier) and earlier < year <= @typed_in
}

// One past answer, as a sequence sees it. `other` is a less likely way to read its number.
pub data Entry { client: Text?, number: Number?, other: Number?, is_blank: Bool }

pub fn Entry.readings(self) -> List<Number> { [@number, @other].filter_map(it => it) }
pub fn Entry.without_number(self) -> Entry { Entry { ..self, number: none, other: none } }

// Returns none unless the answers have been rising.
pub fn learn(examples: Examples) -> Sequence? {
  sequence = follow(examples.question, entries(examples, examples.now.client_cue()))
  if sequence.is_rising(examples.question) { sequence } else { none }
}

// Where a serial number is asked for, a sequence that's found in a history is still found after any
// more sessions, whoever the client is. `before` and `now` are the sessions in progress.
pub proof fn a_sequence_stays_found(
  earlier: [Session],
  before: Session,
  later: [Session],
  now: Session,
  question: Str,
) {
  require topics.asks_for_serial(question) and earlier.is_prefix_of(later)
  require examples.answers_to(before, question).is_empty()
  claim if examples.gather(earlier, before, question) returns first
      and examples.gather(later, now, question) returns second
      and learn(first) returns some(_)
      and learn(second) returns found {
    found is not none
  } by {
    spec first = examples.gather(earlier, before, question)
    spec second = examples.gather(later, now, question)
    examples.earlier_examples_stay(earlier, before, later, now, question)
    steps_are_kept(
      question,
      entries(first, first.now.client_cue()),
      entries(second, second.now.client_cue()),
    )
  }
}

// Returns an entry for each past example.
pub fn entries(examples: Examples, client_cue: Text?) -> List<Entry> {
  takes_months = examples.takes_months()
  sense = date_sense.at(examples.question)
  examples.past.map(example => {
    readings = own_serials(example, examples.question, takes_months, sense)
    Entry {
      client: client_in(example.situation, client_cue),
      number: readings.get(0).map(it => Number(it, example.situation.day.year)),
      other: readings.get(1).map(it => Number(it, example.situation.day.year)),
      is_blank: example.text.is_empty(),
    }
  })
}

// Whether the answer at `at` can be read as `number`, which no earlier one can.
spec fn is_new_at(answers: [Entry], at: Int, number: Number) -> Bool {
  0 <= at < answers.size
    and (answers[at].number == number or answers[at].other == number)
    and every before in 0..at { not answers[before].may_be(number.identity) }
}

spec fn Entry.may_be(self, identity: Identity) -> Bool {
  @number?.identity == identity or @other?.identity == identity
}

// Whether the answer at `at` can be read as `high`, and the one just before it as `low`, which is
// one less. Neither is a repeat.
pub spec fn are_in_a_row(answers: [Entry], at: Int, low: Number, high: Number) -> Bool {
  is_new_at(answers, at - 1, low)
    and is_new_at(answers, at, high)
    and high.identity.series == low.identity.series
    and high.identity.count == low.identity.count + 1
}

// The same, for the likelier way to read each.
pub spec fn rises_at(answers: [Entry], at: Int) -> Bool {
  0 < at < answers.size
    and answers[at - 1].number is some(low)
    and answers[at].number is some(high)
    and are_in_a_row(answers, at, low, high)
}

// Whether a sequence that has just taken in `entry` counts on this reading's figure. That's the one
// that has risen, or the likelier if both have. While neither has, it's both.
pub spec fn Sequence.counts_on(self, entry: Entry, reading: Number) -> Bool {
  number = entry.number else return false
  other = entry.other else return reading == number
  if @risen.has(number.family) or other.family == number.family { return reading == number }
  reading == other or (reading == number and not @risen.has(other.family))
}

// Two serial numbers in a row, in the figure that's counted on, are counted past whatever comes
// later.
pub proof fn two_in_a_row_stay_counted_past(
  question: Str,
  answers: [Entry],
  at: Size,
  low: Number,
  high: Number,
) {
  require topics.asks_for_serial(question) and are_in_a_row(answers, at, low, high)
  require follow(question, answers[..at]) returns _
  require follow(question, answers[..at]).counts_on(answers[at - 1], low)
  require follow(question, answers[..at + 1]) returns _
  require follow(question, answers[..at + 1]).counts_on(answers[at], high)
  require follow(question, answers) returns _
  claim follow(question, answers).has_counted_past(high) and follow(question, answers).steps > 0

  alike_after(question, answers[..at], answers, at)
  alike_after(question, answers[..at + 1], answers, at + 1)
  stays_unseen(question, answers, at - 1, low.identity)
  stays_unseen(question, answers, at, high.identity)
  stands_after(question, answers, at - 1, low)
  passes_after(question, answers, at, low, high)
  stays_counted_past(question, answers, at + 1, high)
}

pub fn follow(question: Str, answers: [Entry]) -> Sequence {
  claim result.is_serial == topics.asks_for_serial(question)

  // Two numbers in a row make a sequence, even if it settles on reading them another way.
  claim every at in 0..answers.size {
    if result.is_serial and rises_at(answers, at) { result.steps > 0 }
  }

  var sequence = Sequence { is_serial: topics.asks_for_serial(question) }
  for done, entry in answers {
    invariant sequence.is_serial == topics.asks_for_serial(question)
    invariant every identity in sequence.seen {
      any at in 0..done { answers[at].may_be(identity) }
    }

    invariant if done > 0
        and sequence.steps == 0
        and answers[done - 1].number is some(number)
        and is_new_at(answers, done - 1, number) {
      sequence.stands_at(number)
    }

    invariant every at in 0..done {
      if sequence.is_serial and rises_at(answers, at) { sequence.steps > 0 }
    }

    sequence.take_in(entry)
  }

  sequence
}

// A number that can be read in two ways is followed in both, until one of them has risen.
fn Sequence.take_in(edit self, entry: Entry) {
  // A new number's series stands at it, in whichever figure is counted on.
  claim every reading: Number {
    if @counts_on(entry, reading) and not (old @seen).has(reading.identity) { @stands_at(reading) }
  }

  number = entry.number else {
    if not entry.is_blank { @others += 1 }
    return
  }

  if entry.other is some(other) and not @is_settled(number, other) {
    @add(other, entry.client)
    if @risen.has(other.family) { return }
  }

  @add(number, entry.client)
}

// Whether `number` is the right reading, since its family has risen or is the first to do so.
fn Sequence.is_settled(self, number: Number, other: Number) -> Bool {
  @risen.has(number.family)
    or other.family == number.family
    or (not @risen.has(other.family)
      and @tallies.get(number.identity.series) is some(tally)
      and @is_step(tally, number.identity))
}

// A date or a month isn't a serial where the question takes those, and nor is a number that she's
// only copying from an earlier answer.
fn own_serials(example: Example, question: Str, takes_months: Bool, sense: Sense) -> List<Serial> {
  if takes_months and dates.parse_month(example.text) is not none { return [] }
  readings = serials.readings(example.text)
  if readings.is_empty() or sense.is_date(example.text) { return [] }

  since =
    example.situation.earlier.split_where(answer => answer.question == question).last() else []
  sources = since.filter(it => serials.is_distinctive(it.text) and example.text.contains(it.text))
  copied = sources.flat_map(answer => serials.readings(answer.text)).map(serial => serial.count)
  readings.filter(serial => not copied.has(serial.count))
}

pub fn client_in(situation: Situation, client_cue: Text?) -> Text? {
  unicode.name_key(try situation.answer_to(try client_cue))
}

fn Sequence.add(edit self, number: Number, client: Text?) {
  claim @steps >= old @steps and @is_serial == old @is_serial

  // A reminder changes nothing that the next number is worked out from.
  claim if (old self).is_old(number) { identical(self, Sequence { ..old self, others: @others }) }

  // What a series has counted past, it has counted past for good.
  claim every other: Number {
    if (old self).has_counted_past(other) { @has_counted_past(other) }
  }

  claim every identity in @seen { (old @seen).has(identity) or identity == number.identity }
  claim if not (old @seen).has(number.identity) { @stands_at(number) }

  // Other families stay where they were.
  claim every other: Number {
    if other.family != number.family and (old self).stands_at(other) { @stands_at(other) }
  }

  // A step makes its family rise.
  claim if (old @tallies).get(number.identity.series) is some(tally)
      and (old self).is_step(tally, number.identity) {
    @risen.has(number.family)
  }

  // A new serial number that's one more than where its series stands is counted past.
  claim every low: Number {
    if @is_serial
        and not (old @seen).has(number.identity)
        and (old self).stands_at(low)
        and number.identity.series == low.identity.series
        and number.identity.count == low.identity.count + 1 {
      @has_counted_past(number)
    }
  }

  (series, count) = (number.identity.series, number.identity.count)
  if @is_old(number) {
    @others += 1
    return
  }

  var is_jump = false
  @tallies[series] = match @tallies.get(series) {
    none => Tally { newest: number, peak: count }
    some(tally) if @is_step(tally, number.identity) => {
      @steps += 1
      @risen.add(number.family)
      Tally { newest: number, passed: count, peak: count }
    }
    some(tally) => {
      is_jump = true
      Tally { newest: number, passed: tally.passed, peak: max(count, tally.peak) }
    }
  }

  @seen.add(number.identity)
  if number.year is some(year) and (@years.get(number.family) else 0) < year <= number.typed_in {
    @years[number.family] = year
  }

  // A stray's jump says nothing about the main series.
  is_main = @books.add(number, if client == "" { none } else { client }, @risen, @is_serial)
  if is_jump and (is_main or not @is_serial) { @jumps += 1 }
}

// A number that its series has passed is old even if it's from before the wrapper.
fn Sequence.is_old(self, number: Number) -> Bool {
  @seen.has(number.identity) or @has_counted_past(number)
}

// Whether a step that was worked out from just some of the answers is new to all of them.
pub fn Sequence.allows(self, step: Step) -> Bool {
  claim every number: Number {
    if result and @has_counted_past(number) { step.is_clear_of(number) }
  }

  not @is_old(Number {
    ..step.last,
    serial: Serial { ..step.last.serial, count: step.count },
    identity: Identity { ..step.last.identity, count: step.count },
  })
}

pub fn Sequence.has_counted_past(self, number: Number) -> Bool {
  (@tallies.get(number.identity.series) is some(tally) and tally.has_passed(number.identity.count))
    or @is_outdated(number)
}

spec fn Sequence.stands_at(self, number: Number) -> Bool {
  @has_counted_past(number)
    or @tallies.get(number.identity.series)?.newest.identity.count == number.identity.count
}

// A family that has risen has also counted past its earlier years, apart from any that has risen
// itself, and so can go on.
fn Sequence.is_outdated(self, number: Number) -> Bool {
  year = number.year else return false
  @risen.has(number.family)
    and year < (@years.get(number.family) else 0)
    and @tallies.get(number.identity.series)?.passed is none
}

// A serial number also steps if it goes on from before some reminders, or from before a slip. Fees
// would do that by chance.
fn Sequence.is_step(self, tally: Tally, number: Identity) -> Bool {
  if @is_next(tally.newest.identity.count, number) { return true }
  @is_serial
    and (@is_next(tally.peak, number)
      or (tally.passed is some(passed) and @is_next(passed, number)))
}

fn Sequence.is_next(self, last: Count, number: Identity) -> Bool {
  first_unseen(@seen, Identity { ..number, count: last }) == number.count
}

// Returns the family that this client last had a new number from.
pub fn Sequence.family_of(self, client: Text?) -> Text? { @books.family_of(try client) }

// A sequence that's well established stays one, so that its old numbers never become suggestions.
pub fn Sequence.is_rising(self, question: Str) -> Bool {
  // Where a serial number is asked for, nothing but the steps counts, and no step is taken back.
  claim if @is_serial { result == (@steps > 0) }

  if @steps == 0 { return false }
  if @is_serial { return true }

  // Neighbors have house numbers in a row, but nobody gives out the next.
  if topics.asks_for_contact(question) { return false }

  // Menu choices and client codes go 1, 2, 3 for a while too, but then they come round again.
  if topics.mentions_client(question) { return @jumps + @others == 0 }
  if @tallies.all((_, tally) => not serials.is_distinctive(tally.newest.serial.text())) {
    return @steps > 2 * (@jumps + @others) and (@steps >= 2 or topics.has_number_word(question))
  }

  @steps >= 2 or (@jumps <= 1 and @jumps + @others <= 2)
}

// Returns the first count after `last` that hasn't been seen, or none if it can't go any higher.
fn first_unseen(seen: Set<Identity>, last: Identity) -> Count? {
  claim if result is some(count) {
    count > last.count and not seen.has(Identity { ..last, count })
  }

  claim every next: Identity {
    if next.series == last.series and next.count == last.count + 1 and not seen.has(next) {
      result == next.count
    }
  }

  var next = copy last
  loop {
    next.count = try next.count.checked_add(1)
    if not seen.has(next) { return next.count }
  }
}

// Returns none if the number jumps more often than it steps, and for a new client if each client
// has a series of their own.
pub fn Sequence.step(self, now: Situation) -> Step? {
  // The next number is above all that its series has counted past.
  claim every number: Number {
    if result is some(step) and @has_counted_past(number) { step.is_clear_of(number) }
  }

  if @jumps > @steps { return none }
  series = try @latest_month(try @books.series_for(client_in(now, now.client_cue())))
  last = @tallies.get(series)?.newest else panic("each series has a tally")
  if @is_outdated(last) { return none }
  Step { last, count: try first_unseen(@seen, last.identity) }
}

// A series gives way to a later month that has begun since its newest number. Returns none if that
// month's count is no higher, since its figures may be another client's code.
fn Sequence.latest_month(self, series: Str) -> Text? {
  newest = @tallies.get(series)?.newest.identity else panic("each series has a tally")
  numbers = @seen.keys()
  at = numbers.find(newest) else panic("a series' numbers have been seen")
  begun = Set.of(numbers[..at].map(it => it.series))
  since = numbers[at + 1..].filter(
    it => serials.is_later_month(it.series, series) and not begun.has(it.series)
  )
  later = since.max_by(it => serials.month_in(it.series) else panic("it's a later month"))
    else return series
  if later.count > newest.count { later.series } else { none }
}
