// The steps by which a sequence that's been found stays found, and keeps what it has counted past.
part of sequences

// All that decides whether a number is a step. Who it was for plays no part.
spec fn count_alike(a: Sequence, b: Sequence) -> Bool {
  a.is_serial == b.is_serial
    and a.steps == b.steps
    and identical(a.seen, b.seen)
    and identical(a.tallies, b.tallies)
    and identical(a.risen, b.risen)
    and identical(a.years, b.years)
}

// A claim can't call a method that edits, so this does it to a copy.
fn with_entry(sequence: Sequence, entry: Entry) -> Sequence {
  var next = copy sequence
  next.take_in(entry)
  next
}

proof fn stay_alike(a: Sequence, b: Sequence, first: Entry, second: Entry) {
  require count_alike(a, b) and first.number == second.number and first.other == second.other
  claim if with_entry(a, first) returns next_a and with_entry(b, second) returns next_b {
    count_alike(next_a, next_b)
  }
}

// Two lists that begin with the same numbers are followed alike for that long.
proof fn alike_after(question: Str, a: [Entry], b: [Entry], n: Size) {
  require n <= a.size <= b.size
  require every at in 0..a.size { a[at].number == b[at].number and a[at].other == b[at].other }
  require follow(question, a) returns _ and follow(question, b) returns _
  decreases n
  claim count_alike(
    follow.given(question, a).after(n).sequence,
    follow.given(question, b).after(n).sequence,
  )

  if n > 0 {
    alike_after(question, a, b, n - 1)
    stay_alike(
      follow.given(question, a).after(n - 1).sequence,
      follow.given(question, b).after(n - 1).sequence,
      a[n - 1],
      b[n - 1],
    )
  }
}

proof fn steps_only_grow(question: Str, answers: [Entry], n: Size) {
  require n <= answers.size
  require follow(question, answers) returns _
  decreases answers.size - n
  claim follow(question, answers).steps >= follow.given(question, answers).after(n).sequence.steps

  if n < answers.size { steps_only_grow(question, answers, n + 1) }
}

proof fn steps_are_kept(question: Str, earlier: [Entry], later: [Entry]) {
  require earlier.size <= later.size
  require every at in 0..earlier.size {
    earlier[at].number == later[at].number and earlier[at].other == later[at].other
  }

  require follow(question, earlier) returns _ and follow(question, later) returns _
  claim follow(question, later).steps >= follow(question, earlier).steps

  alike_after(question, earlier, later, earlier.size)
  steps_only_grow(question, later, earlier.size)
}

proof fn stays_unseen(question: Str, answers: [Entry], n: Size, identity: Identity) {
  require n <= answers.size and every at in 0..n { not answers[at].may_be(identity) }
  require follow(question, answers) returns _
  decreases n
  claim not follow.given(question, answers).after(n).sequence.seen.has(identity)

  if n > 0 { stays_unseen(question, answers, n - 1, identity) }
}

proof fn stands_after(question: Str, answers: [Entry], at: Size, low: Number) {
  require at < answers.size and follow(question, answers) returns _
  require not follow.given(question, answers).after(at).sequence.seen.has(low.identity)
  require follow.given(question, answers).after(at + 1).sequence.counts_on(answers[at], low)
  claim follow.given(question, answers).after(at + 1).sequence.stands_at(low)
}

proof fn passes_after(question: Str, answers: [Entry], at: Size, low: Number, high: Number) {
  require at < answers.size and follow(question, answers) returns _
  require high.identity.series == low.identity.series
  require high.identity.count == low.identity.count + 1
  require follow.given(question, answers).after(at).sequence.is_serial
  require follow.given(question, answers).after(at).sequence.stands_at(low)
  require not follow.given(question, answers).after(at).sequence.seen.has(high.identity)
  require follow.given(question, answers).after(at + 1).sequence.counts_on(answers[at], high)
  claim follow.given(question, answers).after(at + 1).sequence.has_counted_past(high)
}

proof fn stays_counted_past(question: Str, answers: [Entry], n: Size, number: Number) {
  require n <= answers.size and follow(question, answers) returns _
  require follow.given(question, answers).after(n).sequence.has_counted_past(number)
  decreases answers.size - n
  claim follow(question, answers).has_counted_past(number)

  if n < answers.size { stays_counted_past(question, answers, n + 1, number) }
}
