// Follows one session, and keeps the answers that the program accepted.
part conversation/verdicts

import json { Json }
import unicode
import ./forms
import ./restarts { GivenUp }
import ./serials
import ./wording { Choice }

// `after_menu` is any menu or "Another?" just before it that took a single key, and so left no
// answer.
pub data Answer { question: Text, text: Text, after_menu: Text? = none }
pub Answer is Json

// A complaint comes first. Later lines are more likely to be an invoice or a menu.
pub const reply_lines = 3

// What the program said between one answer and its next wait for input.
pub data Speech { reply: List<Text> = [], prompt: Text = "" }

// `text` is none until she answers, and stays so if the answer couldn't be seen. `pressed` is for a
// program that takes a single key, which is never learned. `retry` has any words such as "Try
// again:" that stand for `prompt`. `follows_quit` marks an "Are you sure?" after she has quit.
data Exchange {
  question: Text,
  prompt: Text,
  retry: Text = "",
  follows_quit: Bool = false,
  after_menu: Text? = none,
  text: Text? = none,
  pressed: Choice? = none,
}

fn Exchange.answered(self, text: Str) -> Answer {
  claim result.question == @question and result.text == text

  Answer { question: @question, text, after_menu: @after_menu }
}

fn Exchange.meaning_of(self, answer: Str) -> Choice? {
  wording.choice_at("{@prompt} {@retry}", answer)
}

// What she said, apart from any default.
fn Exchange.choice(self) -> Choice? {
  if @text is some(text) { @meaning_of(text) } else { @pressed }
}

fn Exchange.choice_or_default(self) -> Choice? {
  if @text == "" { wording.default_choice(@prompt) } else { @choice() }
}

fn Exchange.declines(self) -> Bool {
  choice = @choice_or_default()
  if wording.asks_for_mistakes(@question) { return choice is some(:yes) }
  choice is some(:no) and wording.asks_to_confirm(@question)
}

// An answer only joins `accepted` once the program's next words have been heard. `given_up` is a
// form that won't be learned, and lasts until the program begins another.
pub type Conversation {
  pub readonly accepted: List<Answer> = [],
  latest: Exchange? = none,
  given_up: GivenUp? = none,
}

pub fn Conversation.new() -> Conversation { Conversation {} }

// Judges the last answer by what the program said next, and returns the question that's now open.
pub fn Conversation.hear(edit self, speech: Speech) -> Text {
  // If the same prompt comes again, and isn't for a list, the last answer isn't kept.
  claim if old @latest is some(latest)
      and latest.prompt == speech.prompt
      and not wording.asks_for_list(latest.prompt) {
    @accepted == old @accepted
  }

  // Then, or after "try again", the conversation is just as it was before she answered, but for the
  // words in which she's being asked.
  claim if old @latest is some(latest) and (old self).asks_to_correct(latest, speech.prompt) {
    identical(self, Conversation {
      ..old self,
      latest: Exchange {
        ..latest,
        retry: if speech.prompt == latest.prompt { "" } else { speech.prompt },
        text: none,
        pressed: none,
      },
    })
  }

  // "Try again? (y/n)" is a question of its own, but the answer before it isn't kept either.
  claim if (old self).refuses(speech.prompt) { @accepted.is_prefix_of(old @accepted) }

  // An answer that's judged to be accepted is kept under its question. Any other adds nothing.
  claim if (old self).verdict(speech, (old self).is_repeat(speech.prompt)) is :accepted
      and old @latest is some(latest)
      and latest.text is some(text) {
    @accepted == old @accepted + [latest.answered(text)]
  } else {
    @accepted.is_prefix_of(old @accepted)
  }

  // When she quits, just the finished forms are left.
  claim if (old self).verdict(speech, (old self).is_repeat(speech.prompt)) is :quit {
    @accepted == (old @accepted)[..(old self).finished_size()]
  }

  // An answer gets one verdict, so one that was rejected can't be accepted later.
  claim @latest is some(latest) and latest.text is none

  is_repeat = @is_repeat(speech.prompt)
  stays_put = is_repeat or @refuses(speech.prompt)
  verdict = @verdict(speech, is_repeat)
  if verdict is :accepted { @accept_latest() }

  // "Try again:" stands for the prompt before it, which may have asked for a list.
  (question, prompt) = if is_repeat and @latest is some(latest) {
    is_retry = wording.asks_again(speech.prompt)
    (copy latest.question, if is_retry { copy latest.prompt } else { copy speech.prompt })
  } else {
    (@question_in(speech.prompt), copy speech.prompt)
  }

  earlier = @accepted.find_last_where(answer => answer.question == question)
  earlier_menu = copy earlier.map(at => @accepted[at])?.after_menu
  match verdict {
    :accepted => {}
    :rejected => if not stays_put { @drop_refused(question, earlier) }
    :withdrawn => @drop_withdrawn(question, earlier)
    :quit => @drop_quit(question)
    :ignored => if not is_repeat { @notice_restart(question) }
  }

  follows_quit = @latest is some(latest)
    and if is_repeat {
      latest.follows_quit
    } else {
      latest.choice() is some(:quit) and wording.asks_yes_or_no(prompt)
    }

  retry = if prompt == speech.prompt { "" } else { speech.prompt }
  has_gone_back = not is_repeat and earlier == @accepted.size
  after_menu = if has_gone_back { earlier_menu } else { @menu_just_left(is_repeat, verdict) }
  @latest = Exchange { question, prompt, retry, follows_quit, after_menu }
  question
}

fn Conversation.menu_just_left(self, is_repeat: Bool, verdict: Verdict) -> Text? {
  latest = try @latest
  if is_repeat { return latest.after_menu }
  has_answer = latest.text is not none and verdict is :accepted
  is_menu = wording.role_of(latest.question) is :menu | :another
  if is_menu and not has_answer { latest.question } else { none }
}

// The program has refused an answer and asked `question`, which was last answered at `earlier`.
// Going back gives up all that was said since, but never a finished form.
fn Conversation.drop_refused(edit self, question: Str, earlier: Size?) {
  claim @accepted.is_prefix_of(old @accepted)

  if earlier is some(at) and not @goes_on_to(at) {
    if at >= @form_start() { @accepted.truncate(at) } else { @give_up(question) }
  } else if @is_main_menu(question) or @loses_owner(question) {
    @give_up(question)
  }
}

fn Conversation.drop_withdrawn(edit self, question: Str, earlier: Size?) {
  claim @accepted.is_prefix_of(old @accepted)

  start = @form_start()
  confirmed = start + @confirmed_size(start)
  if (earlier is some(at) and at >= start) or confirmed > start {
    @accepted.truncate(max(earlier else 0, confirmed))
  } else {
    @give_up(question)
  }
}

fn Conversation.drop_quit(edit self, question: Str) {
  claim @accepted == (old @accepted)[..(old self).finished_size()]

  start = @finished_size()
  if @latest?.follows_quit != true {
    @given_up = restarts.give_up(@asked(), start, keeps_client: false)
  }

  @accepted.truncate(start)
  if @restart(question) is not none { @given_up = none }
}

// Drops the form that's under way, and any more of it that's asked from `question` on.
fn Conversation.give_up(edit self, question: Str) {
  claim @accepted.is_prefix_of(old @accepted)

  start = @form_start()
  @given_up = restarts.give_up(@asked(), start)
  @accepted.truncate(@given_up?.end else start)
  @notice_restart(question)
}

fn Conversation.notice_restart(edit self, question: Str) {
  claim @accepted.is_prefix_of(old @accepted)

  size = @restart(question) else return
  @accepted.truncate(size)
  @given_up = none
}

fn Conversation.restart(self, question: Str) -> Size? {
  latest = try @latest
  (try @given_up).restart(wording.role_of(latest.question), latest.choice_or_default(), question)
}

// The accepted answers, and then the one that's being judged.
fn Conversation.asked(self) -> List<Answer> {
  latest = @latest else panic("a verdict follows a question")
  @accepted + [latest.answered(latest.text else "")]
}

// How many answers came before the form that's under way. A menu that only comes after a form may
// be asking what to do with it.
fn Conversation.form_start(self) -> Size {
  claim result <= @accepted.size

  latest = @latest else panic("a verdict follows a question")
  match wording.role_of(latest.question) {
    :another if latest.choice_or_default() is not some(:no) => @accepted.size
    :menu if @is_main_menu(latest.question) => @accepted.size
    :menu => forms.last_start(@accepted)
    else => forms.last_start(@asked())
  }
}

fn Conversation.is_main_menu(self, question: Str) -> Bool {
  wording.role_of(question) is :menu and forms.leading_questions(@accepted).has(question)
}

// Whether the refused answer was the form's client, or the number that parted it from the form
// before, and `question` goes on without it.
fn Conversation.loses_owner(self, question: Str) -> Bool {
  (asked, start) = (@asked(), @form_start())
  roles = forms.fields_in(asked[start..]).map(field => field.role)
  refused = roles.last() else panic("the refused answer is among them")
  if wording.role_of(question) == refused { return false }
  if refused is :client { return roles.count(role => role is :client) == 1 }
  refused.is_number() and roles.size == 1 and start > 0
}

// The two plainest refusals.
spec fn Conversation.asks_to_correct(self, latest: Exchange, prompt: Str) -> Bool {
  (prompt == latest.prompt and not wording.asks_for_list(prompt))
    or (@refuses(prompt) and not wording.asks_yes_or_no(prompt))
}

// Whether the program is just going on, as it did in an earlier invoice to the answer at `start`.
// That's so if it had then come from where it is now, and has since been higher up the form.
fn Conversation.goes_on_to(self, start: Size) -> Bool {
  if start == 0 { return false }
  questions = @accepted.map(answer => answer.question)
  refused = @latest?.question else panic("a refusal follows a question")
  came_from = questions[start - 1]
  if came_from != refused and came_from != questions.last() { return false }

  first = questions.find(questions[start]) else panic("it's among them")
  questions[..first].any(higher => higher == refused or questions[start..].has(higher))
}

// How many answers from `start` on she has agreed to, at the question that she has now declined.
// They only stand apart if something has since been asked again.
fn Conversation.confirmed_size(self, start: Size) -> Size {
  latest = @latest else panic("a refusal follows a question")
  if not latest.declines() { return 0 }
  questions = @accepted[start..].map(answer => answer.question)
  agreed = questions.find_last_where(it => it == latest.question) else return 0
  is_new_form = questions[agreed + 1..].any(it => questions[..agreed].has(it))
  if is_new_form { agreed + 1 } else { 0 }
}

// How many answers belong to finished forms, now that she has quit.
fn Conversation.finished_size(self) -> Size {
  claim result <= @accepted.size

  latest = @latest else panic("she quits at a question")
  if latest.follows_quit { return @accepted.size }
  another = @accepted.find_last_where(answer => wording.offers_another(answer.question))
  max(@form_start(), another.map(at => at + 1) else 0)
}

// The prompt that's being answered. After "try again", it's the one before that.
pub fn Conversation.prompt(self) -> Text { @latest?.prompt else panic("a question is open") }

// Whether she has said anything at the open question, other than Enter or a key with no meaning.
pub fn Conversation.has_reply(self) -> Bool {
  @latest is some(latest) and ((latest.text else "") != "" or latest.pressed is not none)
}

// A blank takes the prompt's default, if that's among the `clients`, which are name keys.
pub fn Conversation.answer(edit self, text: Str, clients: [Text] = []) {
  claim @latest?.text is some(taken)
    and (taken == text or (text.is_empty() and clients.has(unicode.name_key(taken))))

  edit latest = @latest else panic("an answer follows a question")
  default = wording.defaults_in(latest.prompt).first_where(it => clients.has(unicode.name_key(it)))
  latest.text = if text.is_empty() and default is some(client) { copy client } else { copy text }
}

// `keys` is what she has pressed at the open question, if the program may act on it with no Enter.
pub fn Conversation.note_keys(edit self, keys: Str) {
  claim @accepted == old @accepted and @latest?.text == (old @latest)?.text

  edit latest = @latest else panic("keys follow a question")
  latest.pressed = if keys.is_empty() { none } else { latest.meaning_of(keys) }
}

// Returns the session's answers, without a last form that was refused, given up or quit. That's
// none if it was the only form.
pub fn Conversation.finish(take self, last_words: Speech) -> List<Answer>? {
  // Only the last answer can join the others, so an earlier one that was rejected stays out.
  claim if result is some(answers) {
    match (old self).last_verdict(last_words) {
      :accepted => if old @latest is some(latest) and latest.text is some(text) {
        answers == old @accepted + [latest.answered(text)]
      } else {
        answers == old @accepted
      }
      :rejected | :withdrawn => answers == (old @accepted)[..(old self).form_start()]
      :quit => answers == (old @accepted)[..(old self).finished_size()]
      :ignored => answers.is_prefix_of(old @accepted)
    }
  }

  // However her last answer is judged, nothing is kept of a form that she has quit.
  claim if result is some(answers)
      and old @given_up is none
      and (old self).has_quit() returns true
      and (old self).finished_size() returns finished {
    answers.size <= finished
  }

  size = match @last_verdict(last_words) {
    :accepted => {
      @accept_latest()
      return @accepted
    }
    :quit if @accepted.is_empty() => return @accepted
    :quit => @finished_size()
    :rejected | :withdrawn => @form_start()
    :ignored => @given_up?.start else panic("a form has been given up")
  }

  @accepted.truncate(size)
  if size == 0 { none } else { @accepted }
}

fn Conversation.accept_latest(edit self) {
  if @latest is some(latest) and latest.text is some(text) { @accepted.push(latest.answered(text)) }
}

fn Conversation.question_in(self, prompt: Str) -> Text {
  wording.question_in(prompt, @accepted.map(answer => answer.text))
}

// Only for its claim, which compares a conversation that has rejected answers with one that hasn't.
// However many there are, and whatever is said about them, the two are in the same state afterward.
pub fn rejections_leave_no_trace(clean: Conversation, mistakes: [(Text, List<Text>)]) -> Bool {
  claim result

  open = clean.latest else return true
  is_fresh = open.text is none and open.pressed is none and open.retry == ""
  if not is_fresh or wording.asks_for_list(open.prompt) { return true }

  var mixed = copy clean
  for (mistake, reply) in mistakes {
    // Each refusal puts it back where it was.
    invariant identical(mixed, clean)

    mixed.answer(mistake)
    _ = mixed.hear(Speech { reply, prompt: open.prompt })
  }

  mixed == clean
}
