// Learns which earlier answer predicts this one. Every rule is tried on the recent examples, using
// only what was known before each, and the one with the best record makes the suggestion.
import ./cues { Cue }
import ./dates
import ./examples { Example, Examples }
import ./methods { Guess, Method }
import ./wording/topics

// Rules are scored on this many examples, so that an old habit is outgrown. Precedents can be
// older.
pub const scored_examples = 40

pub data Suggestion { text: Text, reason: Text }

// `hits` is how often the suggestion's rule has been right.
pub data Prediction { suggestion: Suggestion, hits: Int }

type Outcome = hit | miss | silent

// `outcomes` has an entry for each scored example, and `guess` is for the present. The client is
// such a likely cue that its rules start with one hit to their credit.
data Rule { cue: Cue, method: Method, outcomes: List<Outcome>, guess: Guess?, is_by_client: Bool }

data Score { hits: Int, misses: Int, credit: Int }

pub fn predict(examples: Examples, order: dates.Order) -> Suggestion? {
  predict_by(methods.candidates(examples, order), examples, order)?.suggestion
}

// A reminder's new dates are likelier to count from today than from the invoice's old ones.
pub fn predict_in_reminder(examples: Examples, order: dates.Order) -> Prediction? {
  candidates = methods.candidates(examples, order)
  predict_by(candidates.sorted_by(it => it is not :copy_of(_) | :days_from_today), examples, order)
}

fn predict_by(candidates: [Method], examples: Examples, order: dates.Order) -> Prediction? {
  var rules = rules_for(candidates, examples, order)
  var cases = List.filled_by(min(examples.past.size, scored_examples), at => at)
  var is_fallback = false

  // Clients who are billed for the same month would make it look as if months repeat.
  if rules.any(rule => rule.has_clients_next_month(cases)) {
    rules.retain(rule => rule.has_clients_next_month(cases) or rule.method is :copy_of(_))
  }

  // Last month's is unlikely to be this one's.
  is_number = topics.has_number_word(examples.question)
  loop {
    best = rules.remove(try rules.find_max_by(rule => rule.score(cases).chance()))
    score = best.score(cases)
    if best.guess is some(guess) {
      if score.is_poor() { return none }
      needs_evidence =
        not guess.is_plausible or (best.method is :repeat and (is_fallback or is_number))
      if score.hits > score.misses or not needs_evidence {
        reason = "{guess.how} {best.cue.describe(examples.now)}{score.record()}"
        return Prediction { suggestion: Suggestion { text: guess.text, reason }, hits: score.hits }
      }
    } else if score.hits > score.misses or (best.is_by_client and best.method is :repeat) {
      // The best rule has no precedent, as for a new client. The others are then judged only on the
      // cases like this one, so she's offered her usual currency but not someone else's address.
      cases.retain(at => best.outcomes[at] is :silent)
      is_fallback = true
    }
  }
}

// Of two rules with the same record, the earlier wins.
fn rules_for(candidates: [Method], examples: Examples, order: dates.Order) -> List<Rule> {
  client = examples.now.client_cue()
  others = examples.now.questions().filter(question => question != examples.question)
  var cues: List<Cue> = [:latest, :position]
  for question in others { cues.push(:answer_to(question)) }
  cues.push(:previous_answer)

  precedents = cues.map(cue => cue.precedents(examples))
  var rules = List<Rule>()
  for method in candidates {
    for at, cue in cues {
      (outcomes, guess) = try_out(cue, method, precedents[at], examples, order)
      is_by_client = cue is :answer_to(question) and question == client
      rules.push(Rule { cue, method, outcomes, guess, is_by_client })
    }
  }

  rules
}

fn try_out(
  cue: Cue,
  method: Method,
  precedents: [Size?],
  examples: Examples,
  order: dates.Order,
) -> (List<Outcome>, Guess?) {
  past = examples.past
  var outcomes = List<Outcome>()
  for at in max(past.size - scored_examples, 0)..past.size {
    found = precedents[at] else {
      outcomes.push(:silent)
      continue
    }

    outcomes.push(match method.apply(past[found], past[at].situation, order) {
      none => :silent
      some(made) if made.text != past[at].text => :miss
      some(_) if method is :repeat and may_be_same_client(cue, past, found, at) => :silent
      some(_) => :hit
    })
  }

  found = precedents[past.size] else return (outcomes, none)
  (outcomes, method.apply(past[found], examples.now, order))
}

// An answer that comes again around a blank client doesn't show that clients share it. It only
// counts where another answer, such as a name, has picked out its precedent.
fn may_be_same_client(cue: Cue, past: [Example], precedent: Size, at: Size) -> Bool {
  (cue is not :answer_to(_) or precedent == at - 1)
    and (past[precedent].situation.has_blank_client() or past[at].situation.has_blank_client())
}

fn Rule.has_clients_next_month(self, cases: [Int]) -> Bool {
  @is_by_client and @method is :next_month and @guess is not none and not @score(cases).is_poor()
}

fn Rule.score(self, cases: [Int]) -> Score {
  Score {
    hits: cases.count(at => @outcomes[at] is :hit),
    misses: cases.count(at => @outcomes[at] is :miss),
    credit: if @is_by_client { 1 } else { 0 },
  }
}

fn Score.is_poor(self) -> Bool { @hits + @credit < @misses }

// Laplace's rule of succession, by which a rule that's never been tried has an even chance.
fn Score.chance(self) -> F64 {
  F64(@hits + @credit + 1) / F64(@hits + @credit + @misses + 2)
}

fn Score.record(self) -> Text {
  tries = @hits + @misses
  if tries == 0 { "" } else { " (right {@hits} of {tries.with_noun("time", "times")})" }
}
