// Tells invoices from their reminders.
import ./forms { Form }
import ./history { Session }
import ./serials
import ./wording/roles

// A reminder has its invoice's position. A form is `unknown` if it has no number, or names no
// client where two have had that number.
pub type Kind = invoice | reminder(Size) | unknown

// A finished form. `number` and `client` are the same for any spelling.
pub type Entry { pub readonly form: Form, pub readonly kind: Kind, number: Text?, client: Text? }
  claim @number == @form.number_key() and @client == @form.owner_key()

// `invoices` has the positions in `entries` of the invoices with each number. `open` is the form
// that's being filled in, and `question` is the one that it has come to.
pub type Ledger {
  pub readonly entries: List<Entry> = [],
  invoices: Map<Text, List<Size>> = Map(),
  pub readonly open: Form,
  pub readonly question: Str,
}
  claim every key, positions in @invoices {
    every at in positions {
      at < @entries.size and @entries[at].kind is :invoice and @entries[at].number == key
    }
  }

pub fn Ledger.new(sessions: [Session], current: Session, question: Str) -> Ledger {
  forms.Forms { finished, open } = forms.gather(sessions, current, question)
  var ledger = Ledger { open, question }
  for form in take finished {
    (number, client) = (form.number_key(), form.owner_key())
    is_nobodys = form.is_ownerless and client is none
    kind = if is_nobodys { Kind.unknown } else { ledger.kind_of(number, client) }
    ledger.entries.push(Entry { form, kind, number, client })
    if kind is :invoice and number is some(key) {
      ledger.invoices.get_or_insert(key, []).push(ledger.entries.size - 1)
    }
  }

  ledger
}

// What a form with this number and client is, if it comes next.
fn Ledger.kind_of(self, number: Text?, client: Text?) -> Kind {
  key = number else return :unknown
  positions = @invoices.get(key) else return :invoice
  match positions.filter(at => client is none or @entries[at].client == client) {
    [] => :invoice
    [at] => :reminder(at)
    else => :unknown
  }
}

// Returns the invoice that the rest of the open form follows.
pub fn Ledger.followed(self) -> read Form? {
  // It has the number that she gave, and the client if she has named one.
  claim if result is some(invoice) {
    invoice.number_key() == @open.number_key()
      and (@open.owner_key() is none or invoice.owner_key() == @open.owner_key())
  }

  if not @has_number() { return none }
  :reminder(at) = @kind_of(@open.number_key(), @open.owner_key()) else return none
  @entries[at].form
}

// Whether the open form's number, or a client who has no invoices, shows that it follows none.
pub fn Ledger.is_new(self) -> Bool {
  if @has_number() { return @followed() is none }
  client = @open.owner_key() else return false
  not @is_at_own_number() and not @entries.any(it => it.kind is :invoice and it.client == client)
}

// Whether the open form's own number has been accepted.
fn Ledger.has_number(self) -> Bool {
  number = @open.number() else return false
  number.role is :invoice_number or (@gives_number(number.question) and not @is_at_own_number())
}

// Whether the answer to the open question will be its form's number, and not just one that could
// be.
pub fn Ledger.is_at_own_number(self) -> Bool {
  match roles.of(@question) {
    :invoice_number => @open.number()?.role is not some(:invoice_number)
    :other_number => @open.number() is none and @gives_number(@question)
    else => false
  }
}

// "PO number" doesn't give a form its number if forms have always gone on to "Invoice number".
fn Ledger.gives_number(self, question: Str) -> Bool {
  @entries.any(entry => entry.form.number()?.question == question)
    or @entries.all(entry => entry.form.answers_to(question).is_empty())
}

// Whether a menu choice in the open form has led to two reminders or more, and to fewer invoices.
pub fn Ledger.expects_reminder(self) -> Bool {
  @open.choices().any(choice => {
    kinds = @entries.filter_map(it => if it.form.choices().has(choice) { it.kind } else { none })
    reminders = kinds.count(kind => kind is :reminder(_))
    reminders >= 2 and reminders > kinds.count(kind => kind is :invoice)
  })
}

// The invoices with this number in any spelling, whoever their clients are.
pub fn Ledger.invoices_numbered(self, number: Str) -> List<Form> {
  from self

  positions = @invoices.get(serials.plain_spelling(number)) else return []
  positions.map(at => @entries[at].form)
}

// The reminders that have answered the open question, each as a session of its own.
pub fn Ledger.reminders(self) -> List<Session> {
  @entries.filter_map(entry => {
    has_answered = entry.kind is :reminder(_) and not entry.form.answers_to(@question).is_empty()
    if has_answered { entry.form.alone() } else { none }
  })
}

pub fn Ledger.has_reminders(self) -> Bool { @entries.any(entry => entry.kind is :reminder(_)) }

// Returns the sessions as they'd be if no reminder had been sent. The last is the one in progress.
pub fn Ledger.without_reminders(self) -> List<Session> {
  var sessions = List.filled(@open.session + 1, Session { day: @open.day, answers: [] })
  for entry in @entries {
    if entry.kind is :reminder(_) { continue }
    edit session = sessions[entry.form.session]
    session.day = entry.form.day
    session.answers.append(entry.form.answers())
  }

  sessions[@open.session].answers.append(@open.answers())
  sessions
}

// Returns the finished forms that are for the client with this name key, and the other entries.
pub fn Ledger.divide(self, client: Str) -> (List<Form>, List<Entry>) {
  from self

  // Every form that names the client is theirs, and none that names anyone else is.
  claim every entry in result.1 { entry.form.owner_key() != client }
  claim every entry in @entries {
    if entry.form.owner_key() is some(named) and named != client { result.1.has(entry) }
  }

  claim result.0.size + result.1.size == @entries.size

  theirs = @entries.filter(entry => @is_for(entry, client))
  (theirs.map(entry => entry.form), @entries.filter(entry => not @is_for(entry, client)))
}

// A form that names nobody is the client's if it can't be for anyone else's invoice.
fn Ledger.is_for(self, entry: Entry, client: Str) -> Bool {
  if entry.client is some(named) { return named == client }
  if entry.kind is :reminder(at) { return @entries[at].client == client }
  entry.number is some(key)
    and @invoices.get(key) is some(positions)
    and positions.all(at => @entries[at].client == client)
}

// One invoice in the list. `text` begins with `number`.
pub data Row { number: Text, text: Text }

// Returns the invoices that can be listed at this question, newest first.
pub fn list(sessions: [Session], current: Session, question: Str) -> List<Row> {
  if not roles.of(question).can_number_form() { return [] }
  ledger = Ledger.new(sessions, current, question)
  client = ledger.open.owner_key()
  var rows = List<Row>(), reminders = List.filled(ledger.entries.size, 0)
  for at, entry in reverse ledger.entries {
    if entry.kind is :reminder(invoice) { reminders[invoice] += 1 }
    if entry.kind is :invoice and (client is none or entry.client == client) {
      rows.push(row_for(entry.form, reminders[at]))
    }
  }

  rows
}

fn row_for(invoice: Form, reminders: Int) -> Row {
  number = invoice.number() else panic("an invoice has a number")
  var text: Text = number.text
  if reminders > 0 {
    text.add(" ({reminders.with_noun("reminder", "reminders")})")
  }

  for field in invoice.fields {
    is_left_out = field.role is :menu | :another | :yes_or_no | :address
    if not is_left_out and field != number and not field.text.is_empty() {
      text.add("  {field.text}")
    }
  }

  Row { number: number.text, text }
}
