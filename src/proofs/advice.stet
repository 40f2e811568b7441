// What's proved of the advice over whole histories, beyond the claims on `advise` itself.
part of advice

// Whatever else was entered, in sessions that were abandoned or as answers that were rejected, can
// silence a suggestion. It can't turn it into another, or add a completion.
pub proof fn only_finished_sessions_teach(a: History, b: History, current: Session, question: Str) {
  require identical(a.sessions, b.sessions) and identical(a.traces, b.traces)
  claim if advise(a, current, question) returns first
      and advise(b, current, question) returns second {
    first.completions == second.completions
      and (first.best == second.best or first.best is none or second.best is none)
  }
}

// Where a serial number is asked for, any two new numbers in a row make a sequence, whatever comes
// before or after them. No client is then offered a used number.
pub proof fn two_in_a_row_make_a_sequence(
  history: History,
  current: Session,
  question: Str,
  at: Size,
) {
  require topics.asks_for_serial(question)
  claim if examples.gather(history.sessions, current, question) returns found
      and sequences.entries(found, found.now.client_cue()) returns entries
      and sequences.rises_at(entries, at)
      and advise(history, current, question) returns advice {
    sequences.learn(found) is not none
      and advice.completions.is_empty()
      and if advice.best is some(best) { not history.is_used(question, best.text) }
  }
}

// Nor is any client offered a number at or below those two, in the figure that was counted on as
// each was given. That's its only count, or either figure of one such as 041/27.
pub proof fn nothing_counted_past_is_offered(
  history: History,
  current: Session,
  question: Str,
  at: Size,
  low: sequences.Number,
  high: sequences.Number,
) {
  require topics.asks_for_serial(question)
  claim if examples.gather(history.sessions, current, question) returns found
      and sequences.entries(found, found.now.client_cue()) returns entries
      and sequences.are_in_a_row(entries, at, low, high)
      and sequences.follow(question, entries[..at]) returns first
      and first.counts_on(entries[at - 1], low)
      and sequences.follow(question, entries[..at + 1]) returns second
      and second.counts_on(entries[at], high)
      and sequences.follow(question, entries) returns _
      and propose(history.sessions, history.traces, current, question) returns proposal
      and advise(history, current, question) returns advice {
    sequences.learn(found) is not none
      and advice.completions.is_empty()
      and if advice.best is some(best) {
        not history.is_used(question, best.text) and match proposal {
          :next_number(step) => best.text == step.next() and step.is_clear_of(high)
          else => serials.identify(best.text) is none
        }
      }
  } by {
    spec found = examples.gather(history.sessions, current, question)
    spec entries = sequences.entries(found, found.now.client_cue())
    sequences.two_in_a_row_stay_counted_past(question, entries, at, low, high)
  }
}
