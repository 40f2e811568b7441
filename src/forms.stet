// Splits sessions into forms, and finds each one's number and client.
import time { Date }
import unicode
import ./clients
import ./conversation { Answer }
import ./history { Session, Start }
import ./serials
import ./wording/roles { Role }

// `follows_key` says that a single key at a menu or "Another?" led to it.
pub data Field { question: Str, text: Str, role: Role, follows_key: Bool = false }

// `session` is the position of the session that it's from, and `start` that of its first answer
// there. One that `is_ownerless` is neither an invoice nor a reminder, unless it names a client.
pub data Form {
  session: Size,
  start: Size = 0,
  day: Date,
  fields: List<Field>,
  is_ownerless: Bool = false,
}

// `open` has the answers so far in the form that's being filled in.
pub data Forms { finished: List<Form>, open: Form }

// `openers` has the questions that have begun a form. `roles` saves reading a question twice.
type Splitter { roles: Map<Text, Role> = Map(), openers: Set<Text> = Set() }

// `question` is the one that's open in `current`, and may itself begin a form.
pub fn gather(sessions: [Session], current: Session, question: Str) -> Forms {
  var splitter = Splitter {}, finished = List<Form>()
  for at, session in sessions { finished.append(splitter.forms_of(session, at)) }

  asked = Field { question, text: "", role: roles.of(question) }
  fields = splitter.fields_of(current.answers) + [asked]
  finished.append(splitter.split(Form { session: sessions.size, day: current.day, fields }))
  var open = finished.pop() else panic("the open question is in a form")
  _ = open.fields.pop()
  Forms { finished, open }
}

// Takes the `starts` off each session that's split in the same way without them.
pub fn drop_needless_starts(edit sessions: List<Session>) {
  var splitter = Splitter {}
  for at in 0..sessions.size {
    var trial = copy splitter
    bare = Session { day: sessions[at].day, answers: copy sessions[at].answers, starts: none }
    is_same = trial.forms_of(bare, at) == splitter.forms_of(sessions[at], at)
    if is_same { sessions[at].starts = none }
  }
}

pub fn fields_in(answers: [Answer]) -> List<Field> {
  var splitter = Splitter {}
  splitter.fields_of(answers)
}

// What a session asked up to its first client or number, including menus that took a single key.
pub fn leading_questions(answers: [Answer]) -> List<Text> {
  size = fields_in(answers).find_where(it => it.role.names_form()).map(at => at + 1)
  leading = answers[..size else answers.size]
  leading.map(it => it.question) + leading.filter_map(it => it.after_menu)
}

// Where the last form in a session begins. What follows "Another?" may be the end of the form
// before it, as "Is this correct?" is.
pub fn last_start(answers: [Answer]) -> Size {
  claim result == 0 or result < answers.size

  var splitter = Splitter {}
  fields = splitter.fields_of(answers)
  leading = leading_questions(answers)
  spans = splitter.spans(fields).filter(((start, end)) => {
    first = fields[start]
    first.follows_key
      or first.role is :menu
      or leading.has(first.question)
      or fields[start..end].any(it => it.role.names_form())
  })

  spans.last()?.0 else 0
}

fn Splitter.forms_of(edit self, session: Session, position: Size) -> List<Form> {
  from session

  whole = Form { session: position, day: session.day, fields: @fields_of(session.answers) }
  starts = session.starts else return @split(whole)
  var found = List<Form>()
  for at, field in whole.fields {
    start = starts.first_where(it => it.at == at)
    if start is none and edit found.last() is some(form) {
      form.fields.push(field)
    } else {
      found.push(Form { ..whole.part(at, at + 1), is_ownerless: start?.is_ownerless == true })
      @openers.add(field.question)
    }
  }

  found
}

fn Splitter.fields_of(edit self, answers: [Answer]) -> List<Field> {
  from answers

  var fields = List<Field>()
  for answer in answers {
    asked = @roles.get_or_insert_by(answer.question, () => roles.of(answer.question))
    role = asked.given(answer.question, answer.text)
    follows_key = answer.after_menu is not none
    fields.push(Field { question: answer.question, text: answer.text, role, follows_key })
  }

  fields
}

fn Splitter.split(edit self, take whole: Form) -> List<Form> {
  from whole

  @spans(whole.fields).map(((start, end)) => whole.part(start, end))
}

// Where each form starts and ends.
fn Splitter.spans(edit self, fields: [Field]) -> List<(Size, Size)> {
  number_role = number_at(fields).map(at => fields[at].role)
  var found = List<(Size, Size)>(), start = 0
  for at, field in fields {
    if not @ends_before(fields[start..at], field, number_role) { continue }
    end = start + own_size(fields[start..at], field)
    found.push((start, end))
    @openers.add(fields[start].question)
    start = end
  }

  if start < fields.size {
    found.push((start, fields.size))
    @openers.add(fields[start].question)
  }

  found
}

fn Form.part(self, start: Size, end: Size) -> Form {
  from self

  Form { session: @session, start, day: @day, fields: @fields[start..end] }
}

// Whether `next` belongs to a later form than the one that has had `fields`. Questions after the
// client's or the number's can come round within a form, as its items do.
fn Splitter.ends_before(self, fields: [Field], next: Field, number_role: Role?) -> Bool {
  last = fields.last() else return false
  if last.role is :another or (next.follows_key and number_at(fields) is not none) { return true }

  head = fields.find_where(it => it.role is :client or it.role == number_role) else 0
  if fields[..head + 1].any(it => it.question == next.question) { return true }
  if next.role is not :client and next.role != number_role { return false }

  // The client's question needn't be the first to mention one, as after "Your company".
  before_number = fields[..number_at(fields) else 0]
  if next.role is :client and before_number.any(it => it.question == next.question) { return true }

  first = fields.first_where(it => it.role == next.role) else return false
  first.question == next.question
    or (next.role is not :other_number and (last.role is :menu or @openers.has(next.question)))
}

// How many of a form's `fields` are its own. The last may have led up to `next`, in the form after
// it: a menu choice, and then a second invoice number just before the client.
fn own_size(fields: [Field], next: Field) -> Size {
  if next.follows_key { return fields.size }
  var size = fields.size
  if next.role is :client
      and fields[size - 1].role is :invoice_number
      and number_at(fields) != size - 1 {
    size -= 1
  }

  if next.role is not :menu and size > 1 and fields[size - 1].role is :menu { size -= 1 }
  size
}

fn number_at(fields: [Field]) -> Size? {
  fields.find_where(it => it.role is :invoice_number)
    else fields.find_where(it => it.role is :other_number)
}

pub fn Form.number(self) -> Field? { @fields[try number_at(@fields)] }

// The same for any spelling of the form's number, and none if that's blank.
pub fn Form.number_key(self) -> Text? {
  key = serials.plain_spelling((try @number()).text)
  if key.is_empty() { none } else { key }
}

// The same for any spelling of the form's owner, and none unless she has named one.
pub fn Form.owner_key(self) -> Text? {
  name = (try clients.owner_in(@fields)).text
  if name.is_empty() { none } else { unicode.name_key(name) }
}

// The menu choices that led to it, which are those before its number.
pub fn Form.choices(self) -> List<(Str, Str)> {
  @fields[..number_at(@fields) else @fields.size]
    .filter(field => field.role is :menu)
    .map(field => (field.question, field.text))
}

pub fn Form.answers(self) -> List<Answer> {
  @fields.map(field => Answer { question: field.question, text: field.text })
}

pub fn Form.answers_to(self, question: Str) -> List<Field> {
  from self

  @fields.filter(field => field.question == question)
}

// As a session of its own, a form gives a rule no other form's answers to go by.
pub fn Form.alone(self) -> Session { Session { day: @day, answers: @answers() } }
