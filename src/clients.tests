import ./helpers { session }

test "the cue and the owner differ after a mention of the client that can't be a name" {
  (given, cue) = each(
    ("Client=Acme;Client address=1 High St", "Client"),
    ("New client=y;Client=Acme", "New client"),
    ("Client ref=7;Client=Acme", "Client ref"),
  )

  answers = session(given).answers
  expect cue_in(answers) == cue
  expect owner_in(forms.fields_in(answers))?.text == "Acme"
}
