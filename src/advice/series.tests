// Which series the next number is from, among credit notes and clients' own.
import ../advice { Advice, advise }
import ../helpers { Payer, session }
import ../history { History }
import ./shared { Small, bill, numbers_after, offered }

const with_credit_note = "Acme 2027-001,Bolt 2027-002,Acme 2027-003,Acme CN-001"

test "one credit note leaves a shared run as it was, and two in a row move it" {
  expect numbers_after(with_credit_note) == ["2027-004", "2027-004", "2027-004"]
  resumed = "{with_credit_note},Bolt 2027-004,Bolt 2027-005"
  expect numbers_after(resumed) == ["2027-006", "2027-006", "2027-006"]
  expect numbers_after("{resumed},Bolt B-001,Acme B-002") == ["B-003", "B-003", "B-003"]
}

test "two credit notes in a row are left behind again" {
  moved = "{with_credit_note},Acme CN-002"
  expect numbers_after(moved) == ["CN-003", "CN-003", "CN-003"]
  expect numbers_after("{moved},Bolt 2027-004,Bolt 2027-005")
    == ["2027-006", "2027-006", "2027-006"]

  own =
    "Acme A-1,Bolt B-1,Acme A-2,Bolt B-2,Acme CN-1,Bolt CN-2,Acme A-3,Acme A-4,Bolt B-3,Bolt B-4"
  expect numbers_after(own)[..2] == ["A-5", "B-5"]
}

test "clients with a series of their own keep it, even after a credit note" {
  own = "Acme A-001,Bolt B-001,Acme A-002,Bolt B-002,Acme A-003"
  credit = each("", ",Acme CN-001", ",Acme CN-001,Bolt B-002,Acme A-001,Bolt CN-007")
  expect numbers_after(own + credit) == ["A-004", "B-003", ""]
}

// What she sends next, and so which series its number is from. Pine and Elm each have a series of
// their own, and never a number from the run.
type SeriesEvent =
  | invoice(Payer)
  | credit_note(Payer)
  | old_reminder(Payer, count: u8)
  | run_reminder(Payer)
  | own_invoice(is_pine: Bool)
  | new_series(Payer, second: Payer)
  | new_year(Payer)

test "the run is offered to all who have no series of their own, whatever came between" (
  events: List<SeriesEvent>,
  is_pine_first: Bool,
) {
  var history = History.new(), prefix = "A", year = 2027, count = 2
  var credits = 0, has_credit = false, own_counts = [0, 0]
  if is_pine_first {
    for at in 1..=2 {
      history.add(:finished(session("Client=Pine;Number=Pine-{at}")))
    }

    own_counts[0] = 2
  }

  bill(edit history, year, :acme, "A 2027-1")
  bill(edit history, year, :bolt, "A 2027-2")
  for event in events.first_items(25) {
    match event {
      :invoice(payer) => {
        (count, has_credit) = (count + 1, false)
        bill(edit history, year, payer, "{prefix} {year}-{count}")
      }

      // A second with no invoice between skips a number, as two in a row would be a new series.
      :credit_note(payer) => if payer is not :oak {
        (credits, has_credit) = (credits + if has_credit { 2 } else { 1 }, true)
        bill(edit history, year, payer, "CN-{credits}")
      }
      :old_reminder(payer, old) => if payer is not :oak {
        bill(edit history, year, payer, "OLD-{2 * Int(old)}")
      }
      :run_reminder(payer) => bill(edit history, year, payer, "{prefix} {year}-1")
      :own_invoice(is_pine) => {
        (name, at) = if is_pine { ("Pine", 0) } else { ("Elm", 1) }
        own_counts[at] += 1
        history.add(:finished(session("Client={name};Number={name}-{own_counts[at]}")))
      }
      :new_series(first, second) => if first != second {
        (prefix, count, has_credit) = (prefix + "A", 2, false)
        bill(edit history, year, first, "{prefix} {year}-1")
        bill(edit history, year, second, "{prefix} {year}-2")
      }
      :new_year(payer) => {
        (year, count, has_credit) = (year + 1, 1, false)
        bill(edit history, year, payer, "{prefix} {year}-1")
      }
    }

    next = "{prefix} {year}-{count + 1}"
    for name in ["acme", "bolt", "oak", "Newcomer", ""] {
      expect offered(history, "Client={name}", "Number") == next
    }

    for at, name in ["Pine", "Elm"] {
      own = if own_counts[at] >= 2 { "{name}-{own_counts[at] + 1}" } else { copy next }
      expect offered(history, "Client={name}", "Number") == own
    }
  }
}

table Series | prefix: Str {
  this_year  | "2027-"
  last_year  | "2026-"
  credit     | "CN-"
}

fn advice_for_all(history: History) -> List<Advice> {
  ["Client=acme", "Client=bolt", "Client=oak", "Client=newcomer", ""].map(
    now => advise(history, session(now), "Number")
  )
}

// With `is_pair`, the next count follows at once, so that runs are common.
data Typed { payer: Payer, series: Series, count: Small, is_pair: Bool }

test "in any mix of clients and series, no one is offered a used or a passed number" (
  steps: List<Typed>,
) {
  var history = History.new(), typed = List<(Series, Int)>(), passed = Map<Series, Int>()
  for step in steps.first_items(20) {
    for count in step.count..=step.count + (if step.is_pair { 1 } else { 0 }) {
      before = advice_for_all(history)
      bill(edit history, 2027, step.payer, "{step.series.prefix}{count}")
      after = advice_for_all(history)
      is_passed = passed.get(step.series) is some(top) and count <= top
      if is_passed or (not passed.is_empty() and typed.has((step.series, count))) {
        expect after == before
      }

      follows = typed.last() == (step.series, count - 1)
        and typed.count(it => it == (step.series, count - 1)) == 1
        and not typed.has((step.series, count))
      if follows and not is_passed { passed[step.series] = count }
      typed.push((step.series, count))
      if passed.is_empty() { continue }

      for advice in after {
        expect advice.completions.is_empty()
        best = advice.best else continue
        series = Series.all.first_where(it => best.text.starts_with(it.prefix))
          else panic("it's in one of her series")
        next = best.text[series.prefix.size..].to_int() else panic("it ends in a count")
        expect not typed.has((series, next)) and next > (passed.get(series) else -1)
      }
    }
  }
}
