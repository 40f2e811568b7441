// Notices serial numbers that rise in a way that no sequence follows, as 01/01/2027 and 02/01/2027
// do. That can only silence a suggestion.
import ./dates
import ./examples { Examples }
import ./sequences
import ./serials { Identity, Serial }

// Returns the numbers that are written like two that rose.
pub fn used_in_runs(examples: Examples) -> Set<Identity> {
  texts = own_numbers(examples)
  var shapes = Set<Text>()
  for at in 1..texts.size {
    has_risen = not risen_figures(texts[at - 1], texts[at]).is_empty()
    if has_risen { shapes.add(serials.shape_of(texts[at])) }
  }

  Set.of(
    texts.filter(it => shapes.has(serials.shape_of(it))).filter_map(it => serials.identify(it))
  )
}

// Whether the `last` number looks like a date, and what's taken for its count may well be the
// month.
pub fn is_miscounted(last: Str, examples: Examples) -> Bool {
  if dates.parse(last, :day_first) is none { return false }
  shape = serials.shape_of(last)
  texts = own_numbers(examples).filter(it => serials.shape_of(it) == shape)
  var in_count = 0, elsewhere = 0
  for at in 1..texts.size {
    for (was, now) in risen_figures(texts[at - 1], texts[at]) {
      if was.identity().series != now.identity().series { continue }
      if now == serials.parse(texts[at]) { in_count += 1 } else { elsewhere += 1 }
    }
  }

  elsewhere >= max(in_count, 1)
}

// Each number as it was first given, apart from those that were copied from another answer.
fn own_numbers(examples: Examples) -> List<Text> {
  var texts = Set<Text>()
  for at, entry in sequences.entries(examples, none) {
    if entry.number is not none { texts.add(examples.past[at].text) }
  }

  texts.keys()
}

// Returns each figure that has gone up by one, as it was and as it is.
fn risen_figures(low: Str, high: Str) -> List<(Serial, Serial)> {
  (before, after) = (serials.figures(low), serials.figures(high))
  if before.size != after.size or serials.shape_of(low) != serials.shape_of(high) { return [] }
  List
    .filled_by(before.size, at => (before[at], after[at]))
    .filter(((was, now)) => was.count == now.count - 1)
}
