// Works out the history without one client. It does no I/O.
import unicode
import ./conversation { Answer }
import ./date_sense
import ./details { Details }
import ./echoes
import ./examples
import ./forms { Form }
import ./history { History, Record, Session, Start }
import ./ledger { Entry, Ledger }
import ./owners
import ./serials { Identity }
import ./traces { Traces }
import ./wording/roles
import ./wording/topics

// `records` is the whole history from now on.
pub data Forgotten { form_count: Size, records: List<Record> }

// Returns none if no form is the client's.
pub fn forget(records: [Record], client: Str) -> Forgotten? {
  claim if result is some(forgotten) { forgotten.form_count > 0 }

  sessions = records.filter_map(it => if it is :finished(session) { session } else { none })
  idle = Session { day: (try sessions.last()).day, answers: [], starts: none }
  ledger = Ledger.new(sessions, idle, "")
  key = unicode.name_key(client)
  (theirs, others) = ledger.divide(key)
  if theirs.is_empty() { return none }

  details = Details.new(theirs)
  var left = sessions_with(others, sessions)
  blank_prompts(edit left, echoes.find(ledger.entries, key, theirs), details)
  forms.drop_needless_starts(edit left)

  var kept = with_sessions(records, left)
  kept.retain(record => not (record is :entered(answer) and details.may_be_in(answer)))

  needed = without_incidentals(records, sessions, details)
  var trace = history_of(needed).uses_missing_from(history_of(kept))
  add_runs(edit trace, theirs, sessions, left, idle)
  if trace != Traces {} { kept.push(:forgotten(trace)) }
  Forgotten { form_count: theirs.size, records: kept }
}

// Returns each of `sessions` with just these forms, which will be read as they are now.
fn sessions_with(entries: [Entry], sessions: [Session]) -> List<Session> {
  var left = sessions.map(it => Session { day: it.day, answers: [], starts: List<Start>() })
  for entry in entries {
    form = entry.form
    edit session = left[form.session]
    edit starts = session.starts else panic("each was given starts")
    is_ownerless = entry.kind is :unknown and form.number_key() is not none
    starts.push(Start { at: session.answers.size, is_ownerless })
    session.answers.extend(sessions[form.session].answers[form.start..][..form.fields.size])
  }

  left
}

fn blank_prompts(edit sessions: List<Session>, blanked: Map<Text, Text>, details: Details) {
  for edit session in sessions {
    for edit answer in session.answers {
      if blanked.get(answer.question) is some(question) { answer.question = question }

      // All that matters is that there was a menu.
      if answer.after_menu is some(menu) and details.appear_in(menu) { answer.after_menu = "…" }
    }
  }
}

// Puts `sessions` in place of the finished ones, and leaves out those that are now empty.
fn with_sessions(records: [Record], sessions: [Session]) -> List<Record> {
  var kept = List<Record>(), at = 0
  for record in records {
    if record is :finished(_) {
      if not sessions[at].answers.is_empty() { kept.push(:finished(sessions[at])) }
      at += 1
    } else {
      kept.push(record)
    }
  }

  kept
}

fn history_of(records: [Record]) -> History {
  var found = History.new()
  for record in records { found.add(record) }
  found
}

// Leaves out the figures in their names, addresses, dates and fees, which needn't stay used.
fn without_incidentals(records: [Record], sessions: [Session], details: Details) -> List<Record> {
  var learned = Set<(Text, Identity?)>()
  for session in sessions {
    for answer in session.answers {
      learned.add((answer.question, serials.identify(answer.text)))
    }
  }

  var needed =
    records.filter(it => not (it is :entered(answer) and is_incidental(answer, details, learned)))
  for edit record in needed {
    if edit record is :finished(session) {
      session.answers.retain(answer => not is_incidental(answer, details, learned))
    }
  }

  needed
}

// One that follows a number that was `learned` at its question could be offered as the next.
fn is_incidental(answer: Answer, details: Details, learned: Set<(Text, Identity?)>) -> Bool {
  number = serials.identify(answer.text) else return false
  question = answer.question
  if not details.has(answer) { return false }
  if date_sense.at(question).is_date(answer.text) { return true }
  (roles.of(question) is :client | :address or topics.asks_for_recurring(question))
    and not (number.previous() is some(previous) and learned.has((question, previous)))
}

// Notes the runs that may not be seen without `theirs`, as when 1042 goes from 1041, 1042, 1043.
fn add_runs(edit trace: Traces, theirs: [Form], before: [Session], left: [Session], idle: Session) {
  for question in Set.of(theirs.flat_map(form => form.answers().map(it => it.question))) {
    // Fees and addresses only come in a row by chance, and other clients still need theirs.
    role = roles.of(question)
    if not (role.can_number_form() or role is :detail) or topics.asks_for_recurring(question) {
      continue
    }

    // A run of serial numbers that's still seen will always be.
    lasting = if role.can_number_form() { risen_at(question, left, idle) } else { Set<Text>() }
    for family in risen_at(question, before, idle).difference(lasting) {
      trace.add_run(question, family)
    }
  }
}

// The families that are rising at this question, apart from any client's own.
fn risen_at(question: Str, sessions: [Session], idle: Session) -> Set<Text> {
  found = examples.gather(sessions, idle, question)
  match owners.source(found) {
    :sequence(sequence) => sequence.risen
    :ordinary(ordinary) if topics.asks_for_serial(question) => {
      Set.of(ordinary.withheld.map(number => serials.family_of(number.series)))
    }
    :ordinary(_) => Set()
  }
}
