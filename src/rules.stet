// Learns which earlier answer predicts this one. Every rule is tried on the recent examples, using
// only what was known before each, and the one with the best record makes the suggestion.
import ./cues { Cue }
import ./examples { Examples }
import ./wording

// Rules are scored on this many examples, so that an old habit is outgrown. Precedents can be
// older.
const scored_examples = 40

pub data Suggestion { text: Text, reason: Text }

type Outcome = hit | miss | silent

// `outcomes` has an entry for each scored example, and `guess` is for the present. The client is
// such a likely cue that its rules start with one hit to their credit.
data Rule { cue: Cue, outcomes: List<Outcome>, guess: Text?, is_by_client: Bool }

data Score { hits: Int, misses: Int, credit: Int }

pub fn predict(examples: Examples) -> Suggestion? {
  var rules = rules_for(examples)
  var cases = List.filled_by(min(examples.past.size, scored_examples), at => at)
  var is_fallback = false
  loop {
    best = rules.remove(try rules.find_max_by(rule => rule.score(cases).chance()))
    score = best.score(cases)
    if best.guess is some(text) {
      if score.hits + score.credit < score.misses { return none }
      if score.hits > score.misses or not needs_evidence(examples, is_fallback) {
        return Suggestion { text, reason: best.reason(examples, score) }
      }
    } else if score.hits + score.credit > score.misses {
      // The best rule has no precedent, as for a new client. The others are then judged only on the
      // cases like this one, so she's offered her usual currency but not someone else's address.
      cases.retain(at => best.outcomes[at] is :silent)
      is_fallback = true
    }
  }
}

// Whether a rule has to have been right before. One invoice number says nothing about the next.
fn needs_evidence(examples: Examples, is_fallback: Bool) -> Bool {
  is_fallback or wording.asks_for_number(examples.question)
}

// Of two rules with the same record, the earlier wins.
fn rules_for(examples: Examples) -> List<Rule> {
  client = examples.now.client_question()
  others = examples.now.questions().filter(question => question != examples.question)
  var cues: List<Cue> = [:latest, :position]
  for question in others { cues.push(:answer_to(question)) }
  cues.push(:previous_answer)
  cues.map(cue => try_out(cue, examples, cue is :answer_to(question) and question == client))
}

fn try_out(cue: Cue, examples: Examples, is_by_client: Bool) -> Rule {
  past = examples.past
  precedents = cue.precedents(examples)
  var outcomes = List<Outcome>()
  for at in max(past.size - scored_examples, 0)..past.size {
    outcomes.push(match precedents[at].map(found => past[found].text) {
      none => :silent
      some(guess) => if guess == past[at].text { :hit } else { :miss }
    })
  }

  Rule { cue, outcomes, guess: precedents[past.size].map(found => past[found].text), is_by_client }
}

fn Rule.score(self, cases: [Int]) -> Score {
  Score {
    hits: cases.count(at => @outcomes[at] is :hit),
    misses: cases.count(at => @outcomes[at] is :miss),
    credit: if @is_by_client { 1 } else { 0 },
  }
}

// Laplace's rule of succession, by which a rule that's never been tried has an even chance.
fn Score.chance(self) -> F64 {
  F64(@hits + @credit + 1) / F64(@hits + @credit + @misses + 2)
}

fn Rule.reason(self, examples: Examples, score: Score) -> Text {
  tries = score.hits + score.misses
  record = if tries == 0 {
    ""
  } else {
    " (right {score.hits} of {tries.with_noun("time", "times")})"
  }

  "the same as {@cue.describe(examples.now)}{record}"
}
