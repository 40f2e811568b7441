// The two ways of finding the client, which don't always agree.
//
// - Suggestions go by a session's *cue*: its first question that mentions a client at all.
// - Lists, reminders and forgetting go by a form's *owner*: its first answer that can be a name.
//
// Where "New client?" comes before "Client name:", the cue is the first, whose answer is y or n,
// and the owner is given at the second. They differ in the same way after "Client ref:".
import unicode
import ./conversation { Answer }
import ./forms { Field }
import ./history { Session }
import ./wording/topics

// The first mention counts, since later ones ask for the client's address and the like.
pub fn cue_in(answers: [Answer]) -> Text? {
  copy answers.first_where(answer => topics.mentions_client(answer.question))?.question
}

// A mention that asks for a number, an address, a menu choice or a yes or no has another role.
pub fn owner_in(fields: [Field]) -> Field? { fields.first_where(field => field.role is :client) }

// Returns the name keys that she has given at each session's cue, or nothing unless `question` is
// the cue of this one.
pub fn known_at(sessions: [Session], current: Session, question: Str) -> List<Text> {
  cue = cue_in(current.answers)
  if not topics.mentions_client(question) or (cue else question) != question { return [] }

  var names = Set.of(given_at_cue(current))
  for session in sessions { names.extend(given_at_cue(session)) }
  names.keys()
}

fn given_at_cue(session: Session) -> List<Text> {
  cue = cue_in(session.answers)
  session.answers
    .filter(answer => answer.question == cue and not answer.text.is_empty())
    .map(answer => unicode.name_key(answer.text))
}
