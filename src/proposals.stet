// Chooses which forms a suggestion is learned from, and keeps the old numbers of any run out of it.
import ./advice { Advice }
import ./evidence { Evidence }
import ./examples { Situation }
import ./history { Session }
import ./ledger { Ledger }
import ./owners { Ordinary }
import ./reminders
import ./sequences { Sequence }
import ./serials
import ./traces { Traces }
import ./wording/roles
import ./wording/topics

pub const used_number = "it would be a used number from a rising sequence"

// What the accepted answers suggest, before it's checked against the numbers that have been used.
pub type Proposal = next_number(sequences.Step) | no_number | usual(Advice)

pub fn nothing(why_nothing: Str) -> Proposal { :usual(Advice { why_nothing }) }

pub fn next_in(sequence: Sequence, now: Situation) -> Proposal {
  if sequence.step(now) is some(step) { :next_number(step) } else { :no_number }
}

// Whichever forms a proposal is learned from, it's held to the runs that all of them show.
pub fn propose(
  sessions: [Session],
  forgotten: Traces,
  current: Session,
  question: Str,
) -> Proposal {
  claim every passed: sequences.Number {
    if topics.asks_for_serial(question)
        and sequences.learn(examples.gather(sessions, current, question)) is some(sequence)
        and sequence.has_counted_past(passed) {
      result.is_clear_of(passed)
    }
  }

  claim if owners.source(examples.gather(sessions, current, question)) is :sequence(_)
      and result is :usual(usual) {
    usual.completions.is_empty()
      and if usual.best is some(best) { serials.identify(best.text) is none }
  }

  claim if owners.source(examples.gather(sessions, current, question)) is :ordinary(ordinary)
      and result is :usual(usual) {
    usual.completions.all(text => not ordinary.withholds(text))
  }

  claim if result is :usual(usual) {
    usual.completions.all(text => not forgotten.is_in_run(question, text))
  }

  found = examples.gather(sessions, current, question)
  source = owners.source(found)
  all = Evidence { sessions, current, examples: found, source, forgotten }
  proposal = propose_for_form(all).without_forgotten_runs(forgotten, question)
  match source {
    :ordinary(ordinary) => proposal.without_withheld(ordinary)
    :sequence(sequence) => proposal.within(sequence, found.now)
  }
}

pub spec fn Proposal.is_clear_of(self, passed: sequences.Number) -> Bool {
  match self {
    :next_number(step) => step.is_clear_of(passed)
    :usual(usual) => if usual.best is some(best) {
      serials.identify(best.text) is none
    } else {
      true
    }
    :no_number => true
  }
}

// What's left of a run may no longer look like one, once a client's part in it is forgotten.
fn Proposal.without_forgotten_runs(self, forgotten: Traces, question: Str) -> Proposal {
  :usual(usual) = self else return self
  is_held_back = usual.best is some(best) and forgotten.is_in_run(question, best.text)
  :usual(Advice {
    best: if is_held_back { none } else { usual.best },
    completions: usual.completions.filter(text => not forgotten.is_in_run(question, text)),
    why_nothing: if is_held_back { used_number } else { usual.why_nothing },
  })
}

// A number that's withheld, as those of another client's own run are, could still come by another
// way, such as a copy of an earlier answer.
fn Proposal.without_withheld(self, ordinary: Ordinary) -> Proposal {
  match self {
    :usual(usual) => :usual(Advice {
      best: if usual.best is some(it) and ordinary.withholds(it.text) { none } else { usual.best },
      completions: usual.completions.filter(text => not ordinary.withholds(text)),
      why_nothing: usual.why_nothing,
    })
    :next_number(step) if not ordinary.withholds(step.next()) => self
    :next_number(_) | :no_number => :no_number
  }
}

// Every earlier number here is a used one, so no other rule may offer a number.
fn Proposal.within(self, sequence: Sequence, now: Situation) -> Proposal {
  match self {
    :usual(usual) if usual.best is some(best) and serials.identify(best.text) is not none => {
      nothing("the answers here have been rising, so an old one isn't offered")
    }
    :usual(usual) => :usual(Advice { best: usual.best, why_nothing: usual.why_nothing })
    :next_number(step) if sequence.allows(step) => self
    :next_number(_) | :no_number => next_in(sequence, now)
  }
}

fn propose_for_form(all: Evidence) -> Proposal {
  question = all.examples.question

  // Clients move, and a menu says nothing about the form before it.
  if topics.asks_for_address(question) or roles.of(question) is :menu | :another {
    return all.usual_proposal()
  }

  ledger = Ledger.new(all.sessions, all.current, question)
  if ledger.is_at_own_number() { return propose_number(all, ledger) }
  if ledger.followed() is some(invoice) { return reminders.propose(all, ledger, invoice) }
  if ledger.is_new() and ledger.has_reminders() {
    return propose_for_invoice(ledger, all.forgotten)
  }

  all.usual_proposal()
}

fn propose_number(all: Evidence, ledger: Ledger) -> Proposal {
  if ledger.expects_reminder() {
    return nothing("this choice is usually for a reminder, and Ctrl-O lists the invoices")
  }

  proposal = all.usual_proposal()
  text = match proposal {
    :next_number(step) => step.next()
    :usual(Advice { best: some(best), .. }) => copy best.text
    else => return proposal
  }

  // A reminder's own prompt shows nothing of the run that its numbers come from.
  is_used = ledger.invoices_numbered(text).any(invoice => {
    all.is_rising(invoice, invoice.number() else panic("an invoice has a number"))
  })

  if is_used { nothing("{used_number}, and Ctrl-O lists those") } else { proposal }
}

fn propose_for_invoice(ledger: Ledger, forgotten: Traces) -> Proposal {
  var sessions = ledger.without_reminders()
  current = sessions.pop() else panic("one session is in progress")
  found = examples.gather(sessions, current, ledger.question)
  source = owners.source(found)
  Evidence { sessions, current, examples: found, source, forgotten }.usual_proposal()
}
