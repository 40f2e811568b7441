// Finds the prompts that showed a client's details in the form after theirs, as "Client (Bolt)"
// does.
import ./clients
import ./forms { Form }
import ./ledger { Entry }
import ./serials
import ./wording/phrases
import ./wording/roles

// Returns each such question, with … in place of those details. `client` is a name key.
pub fn find(entries: [Entry], client: Str, theirs: [Form]) -> Map<Text, Text> {
  names =
    Set.of(theirs.flat_map(form => identifying_answers(form))).keys().sorted_by(it => -it.size)
  var found = Map<Text, Text>()
  for question in only_asked_after(entries, client) {
    // The program's own words can match by chance, as "Issue date" does for a client called Issue.
    if not theirs[0].answers_to(question).is_empty() { continue }
    var blanked = question
    for name in names { blanked = phrases.without_mentions(blanked, name) }
    if blanked != question and roles.of(blanked) == roles.of(question) { found[question] = blanked }
  }

  found
}

// An address such as "none" or "same" identifies nobody.
fn identifying_answers(form: Form) -> List<Text> {
  name = clients.owner_in(form.fields)
  form.fields
    .filter(field => {
      (field == name and not field.text.is_empty())
        or field.text.has('@')
        or (field.role is :address and serials.parse(field.text) is not none)
    })
    .map(field => "{field.text}")
}

// The questions in other forms that were only ever asked when the last client before was this one.
fn only_asked_after(entries: [Entry], client: Str) -> Set<Text> {
  var after = Set<Text>(), elsewhere = Set<Text>(), was_last = false
  for entry in entries {
    named = entry.form.owner_key()
    for field in entry.form.fields {
      if not was_last {
        elsewhere.add(field.question)
      } else if named != client {
        after.add(field.question)
      }
    }

    if named is not none { was_last = named == client }
  }

  after.difference(elsewhere)
}
