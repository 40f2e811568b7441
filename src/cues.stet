// A cue picks the past example that a suggestion is modeled on: the latest with the same value.
import unicode
import ./examples { Examples, Situation }

pub type Cue =
  | latest           // Any example will do.
  | position         // How often the question has come in this session
  | previous_answer  // The last answer to the same question
  | answer_to(Text)  // The answer to another question, such as the client

// `turn` tells a client's first item from the second.
data Value { text: Text = "", turn: Int = 0 }

fn Cue.value(self, question: Str, situation: Situation) -> Value? {
  match self {
    :latest => Value {}
    :position => Value { turn: situation.earlier.count(answer => answer.question == question) }
    :previous_answer => Value { text: unicode.name_key(try situation.previous) }
    :answer_to(other) => {
      at = try situation.earlier.find_last_where(answer => answer.question == other)
      turn = situation.earlier[at + 1..].count(answer => answer.question == question)
      Value { text: unicode.name_key(situation.earlier[at].text), turn }
    }
  }
}

// Returns the position of the precedent for each past example, and last of all for the present.
pub fn Cue.precedents(self, examples: Examples) -> List<Size?> {
  var latest = Map<Value, Size>(), found = List<Size?>()
  is_client = self is :answer_to(question) and question == examples.now.client_cue()
  for at in 0..=examples.past.size {
    situation = examples.past.get(at)?.situation else examples.now
    value = @value(examples.question, situation) else {
      found.push(none)
      continue
    }

    found.push(latest.get(value))

    // A blank client is no precedent for the next blank.
    if not (is_client and value.text.is_empty()) { latest[value] = at }
  }

  found
}

// Names the precedent, to end a reason.
pub fn Cue.describe(self, now: Situation) -> Text {
  match self {
    :latest => "last time"
    :position => "this step last time"
    :previous_answer => "the last time after \"{now.previous else panic("the cue has a value")}\""
    :answer_to(question) => {
      "the last time {question} was \"{now.answer_to(question) else panic("the cue has a value")}\""
    }
  }
}
