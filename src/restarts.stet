// Tells when the program has left a form that was given up. Until then it may be going on with it,
// and those answers would be taken for the form before.
import ./conversation { Answer }
import ./forms
import ./wording/choices { Choice }
import ./wording/roles { Role }

// Positions are those of the session's answers.
//
// - The form began at `start`.
// - Its answers before `end` go no further than its client, and stay if it starts again after them.
// - `restarts` has each question that can begin a form, and how many answers then stay.
// - `after_client` is the question that came next.
pub type GivenUp {
  pub readonly start: Size,
  pub readonly end: Size,
  restarts: Map<Text, Size>,
  after_client: Text?,
  has_number: Bool,
}
  claim @start <= @end and every _, size in @restarts { @start <= size }

// `asked` has the session's answers, and last the one at which the form was given up. Returns none
// if the form hadn't got far enough to be anyone's.
pub fn give_up(asked: [Answer], start: Size, keeps_client: Bool = true) -> GivenUp? {
  claim if result is some(given_up) { given_up.start == start }

  form = forms.fields_in(asked[start..])
  named = form.find_where(field => field.role.names_form())
  if named is none and (start == 0 or form.all(field => field.role is :menu | :another)) {
    return none
  }

  // After a menu, what one kind of form asks first may be in the middle of another.
  leading = forms.leading_questions(asked)
  menus = leading.filter(question => roles.of(question) is :menu)
  var restarts = Map<Text, Size>()
  for question in if menus.is_empty() { leading } else { menus } { restarts[question] = start }

  head = named else 0
  for at in reverse start..start + head + 1 {
    restarts[asked[at].question] = at
    if asked[at].after_menu is some(menu) { restarts[menu] = at }
  }

  has_client = keeps_client and form[head].role is :client
  GivenUp {
    start,
    end: start + head + if has_client { 1 } else { 0 },
    restarts,
    after_client: if has_client { form.get(head + 1)?.question } else { none },
    has_number: form.any(field => field.role.can_number_form()),
  }
}

// If `question` begins a form, returns how many of the session's answers stay. `before` is the role
// of the question just before it, and `choice` is what she said there.
pub fn GivenUp.restart(self, before: Role, choice: Choice?, question: Str) -> Size? {
  // The forms before it always stay.
  claim if result is some(size) { size >= @start }

  if @restarts.get(question) is some(size) { return size }
  if question == @after_client and choice is some(:yes) { return @end }

  role = roles.of(question)
  is_new_kind = before is :menu and (role is :client or (role.can_number_form() and @has_number))
  if before is :another or is_new_kind { @start } else { none }
}
