// Works out which earlier answers go with one that isn't accepted. `loss` says what's lost, and
// `cut` turns that into a position. Nothing here changes the conversation.
part of conversation

type Loss =
  | nothing
  | since(Size)  // All from this answer on, since the program has gone back to there
  | form         // The form that's under way, and any more of it that the program asks for
  | quit_form    // The same, but its client isn't held in case it starts again

// No more than `size` answers stay, and `given_up` is the form that's ignored from now on.
data Cut { size: Size, given_up: GivenUp? = none }

// What's lost besides the latest answer, now that the program has asked a different question.
fn Conversation.loss(self, verdict: Verdict, next: Exchange) -> Loss {
  match verdict {
    :accepted | :ignored => :nothing
    :rejected if @refuses(next.prompt) => :nothing  // It's asking "Try again? (y/n)".
    :rejected => match @gone_back_to(next.question) {
      some(at) if at >= @form_start() => :since(at)
      some(_) => :form  // Going back never loses a finished form.
      none if @is_main_menu(next.question) or @loses_owner(next.question) => :form
      none => :nothing
    }
    :withdrawn => if @redone_from(next.question) is some(at) { :since(at) } else { :form }
    :quit if @latest?.follows_quit == true => :nothing  // The form went before "Are you sure?".
    :quit => :quit_form
  }
}

fn Conversation.cut(self, verdict: Verdict, next: Exchange) -> Cut {
  claim if verdict is :quit and @given_up is none { result.size == @finished_size() }

  cut = match @loss(verdict, next) {
    :nothing => Cut { size: @accepted.size, given_up: @given_up }
    :since(at) => Cut { size: at }
    :form => {
      start = @form_start()
      given_up = restarts.give_up(@asked(), start)
      Cut { size: given_up?.end else start, given_up }
    }
    :quit_form => {
      start = @finished_size()
      Cut { size: start, given_up: restarts.give_up(@asked(), start, keeps_client: false) }
    }
  }

  // A form is only ignored until the program begins another, which it may do at once.
  (some(form), some(latest)) = (cut.given_up, @latest) else return cut
  kept = form.restart(roles.of(latest.question), latest.choice_or_default(), next.question)
    else return cut
  Cut { size: min(cut.size, kept) }
}

// How many answers stay if the program exits on this verdict. No form can go on or start again
// then, so any verdict but the first loses the whole of the last one.
fn Conversation.final_size(self, verdict: Verdict) -> Size {
  match verdict {
    :accepted => @accepted.size
    :rejected | :withdrawn => @form_start()
    :quit => @finished_size()
    :ignored => @given_up?.start else panic("a form has been given up")
  }
}

// How many answers came before the form that's under way. A menu that only comes after a form may
// be asking what to do with it.
fn Conversation.form_start(self) -> Size {
  claim result <= @accepted.size

  latest = @latest else panic("a verdict follows a question")
  match roles.of(latest.question) {
    :another if latest.choice_or_default() is not some(:no) => @accepted.size
    :menu if @is_main_menu(latest.question) => @accepted.size
    :menu => forms.last_start(@accepted)
    else => forms.last_start(@asked())
  }
}

// How many answers belong to finished forms, now that she has quit.
fn Conversation.finished_size(self) -> Size {
  claim result <= @accepted.size

  latest = @latest else panic("she quits at a question")
  if latest.follows_quit { return @accepted.size }
  another = @accepted.find_last_where(answer => roles.offers_another(answer.question))
  max(@form_start(), another.map(at => at + 1) else 0)
}

// The answer that the program has gone back to by asking `question` after a refusal.
fn Conversation.gone_back_to(self, question: Str) -> Size? {
  at = try @last_answer_to(question)
  if @goes_on_to(at) { none } else { at }
}

// Whether the program is just going on, as it did in an earlier invoice to the answer at `start`.
// That's so if it had then come from where it is now, and has since been higher up the form.
fn Conversation.goes_on_to(self, start: Size) -> Bool {
  if start == 0 { return false }
  questions = @accepted.map(answer => answer.question)
  refused = @latest?.question else panic("a refusal follows a question")
  came_from = questions[start - 1]
  if came_from != refused and came_from != questions.last() { return false }

  first = questions.find(questions[start]) else panic("it's among them")
  questions[..first].any(higher => higher == refused or questions[start..].has(higher))
}

fn Conversation.is_main_menu(self, question: Str) -> Bool {
  roles.of(question) is :menu and forms.leading_questions(@accepted).has(question)
}

// Whether the refused answer was the form's client, or the number that parted it from the form
// before, and `question` goes on without it.
fn Conversation.loses_owner(self, question: Str) -> Bool {
  (asked, start) = (@asked(), @form_start())
  fields = forms.fields_in(asked[start..])
  refused = fields.last()?.role else panic("the refused answer is among them")
  if roles.of(question) == refused { return false }
  if refused is :client { return fields.count(field => field.role is :client) == 1 }
  refused.can_number_form() and fields.size == 1 and start > 0
}

// Where a withdrawn form is begun again, if the program goes back to one of its questions, or she
// had agreed to a first part that stands apart.
fn Conversation.redone_from(self, question: Str) -> Size? {
  start = @form_start()
  earlier = @last_answer_to(question)
  if @agreed_end(start) is some(end) { return max(earlier else 0, end) }
  if earlier is some(at) and at >= start { at } else { none }
}

// The end of the answers from `start` on that she has agreed to, at the question that she has now
// declined. They only stand apart if something has since been asked again.
fn Conversation.agreed_end(self, start: Size) -> Size? {
  latest = @latest else panic("a refusal follows a question")
  if not latest.declines() { return none }
  questions = @accepted[start..].map(answer => answer.question)
  agreed = try questions.find_last_where(it => it == latest.question)
  is_new_form = questions[agreed + 1..].any(it => questions[..agreed].has(it))
  if is_new_form { start + agreed + 1 } else { none }
}
