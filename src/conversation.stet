// Follows one session, and keeps the answers that the program accepted. Each answer gets a
// verdict, and one that isn't accepted may take earlier ones with it, as a loss.
part conversation/verdicts, conversation/losses

import json { Json }
import unicode
import ./forms
import ./restarts { GivenUp }
import ./serials
import ./wording/choices { Choice }
import ./wording/phrases
import ./wording/prompts
import ./wording/replies
import ./wording/roles
import ./wording/topics

// `after_menu` is any menu or "Another?" just before it that took a single key, and so left no
// answer.
pub data Answer { question: Text, text: Text, after_menu: Text? = none }
pub Answer is Json

// A complaint comes first. Later lines are more likely to be an invoice or a menu.
pub const reply_lines = 3

// What the program said between one answer and its next wait for input.
pub data Speech { reply: List<Text> = [], prompt: Text = "" }

// `text` is none until she answers, and stays so if the answer couldn't be seen. `pressed` is for a
// program that takes a single key, which is never learned. `retry` has any words such as "Try
// again:" that stand for `prompt`. `follows_quit` marks an "Are you sure?" after she has quit.
data Exchange {
  question: Text,
  prompt: Text,
  retry: Text = "",
  follows_quit: Bool = false,
  after_menu: Text? = none,
  text: Text? = none,
  pressed: Choice? = none,
}

fn Exchange.answered(self, text: Str) -> Answer {
  claim result.question == @question and result.text == text

  Answer { question: @question, text, after_menu: @after_menu }
}

fn Exchange.meaning_of(self, answer: Str) -> Choice? {
  choices.choice_at("{@prompt} {@retry}", answer)
}

// What she said, apart from any default.
fn Exchange.choice(self) -> Choice? {
  if @text is some(text) { @meaning_of(text) } else { @pressed }
}

fn Exchange.choice_or_default(self) -> Choice? {
  if @text == "" { choices.default_choice(@prompt) } else { @choice() }
}

fn Exchange.declines(self) -> Bool {
  choice = @choice_or_default()
  if choices.asks_for_mistakes(@question) { return choice is some(:yes) }
  choice is some(:no) and choices.asks_to_confirm(@question)
}

// The same question, open again. "Try again:" stands for the prompt before it, which may have asked
// for a list.
fn Exchange.asked_again(self, words: Str) -> Exchange {
  prompt: Str = if replies.asks_again(words) { @prompt } else { words }
  retry = if prompt == words { "" } else { words }
  Exchange { ..self, prompt, retry, text: none, pressed: none }
}

// Its question, if that's a menu or "Another?" that leaves no answer to show that it came.
fn Exchange.unanswered_menu(self, verdict: Verdict) -> Text? {
  has_answer = @text is not none and verdict is :accepted
  if not has_answer and roles.of(@question) is :menu | :another { @question } else { none }
}

// An answer only joins `accepted` once the program's next words have been heard. `given_up` is a
// form that won't be learned, and lasts until the program begins another.
pub type Conversation {
  pub readonly accepted: List<Answer> = [],
  latest: Exchange? = none,
  given_up: GivenUp? = none,
}
  claim if @given_up is some(form) { @latest is not none and form.start <= @accepted.size }

pub fn Conversation.new() -> Conversation { Conversation {} }

// Judges the last answer by what the program said next, and returns the question that's now open.
pub fn Conversation.hear(edit self, speech: Speech) -> Text {
  // If the same prompt comes again, and isn't for a list, the last answer isn't kept.
  claim if old @latest is some(latest)
      and latest.prompt == speech.prompt
      and not topics.asks_for_list(latest.prompt) {
    @accepted == old @accepted
  }

  // Then, or after "try again", the conversation is just as it was before she answered, but for the
  // words in which she's being asked.
  claim if old @latest is some(latest) and (old self).asks_to_correct(latest, speech.prompt) {
    identical(self, Conversation {
      ..old self,
      latest: Exchange {
        ..latest,
        retry: if speech.prompt == latest.prompt { "" } else { speech.prompt },
        text: none,
        pressed: none,
      },
    })
  }

  // "Try again? (y/n)" is a question of its own, but the answer before it isn't kept either.
  claim if (old self).refuses(speech.prompt) { @accepted.is_prefix_of(old @accepted) }

  // An answer that's judged to be accepted is kept under its question. Any other adds nothing.
  claim if (old self).verdict(speech, (old self).is_repeat(speech.prompt)) is :accepted
      and old @latest is some(latest)
      and latest.text is some(text) {
    @accepted == old @accepted + [latest.answered(text)]
  } else {
    @accepted.is_prefix_of(old @accepted)
  }

  // When she quits, just the finished forms are left.
  claim if (old self).verdict(speech, (old self).is_repeat(speech.prompt)) is :quit {
    @accepted == (old @accepted)[..(old self).finished_size()]
  }

  // A form is given up from where it began, and that stays its start for as long as it's ignored.
  claim if @given_up is some(form) {
    match (old self).verdict(speech, (old self).is_repeat(speech.prompt)) {
      :accepted => false
      :rejected | :withdrawn => form.start == (old self).form_start()
      :quit => form.start == (old self).finished_size()
      :ignored => form.start == (old @given_up)?.start
    }
  }

  // An answer gets one verdict, so one that was rejected can't be accepted later.
  claim @latest is some(latest) and latest.text is none

  is_repeat = @is_repeat(speech.prompt)
  verdict = @verdict(speech, is_repeat)
  if verdict is :accepted { @accept_latest() }
  if is_repeat and @latest is some(latest) {
    @latest = latest.asked_again(speech.prompt)
  } else {
    @move_on(verdict, speech.prompt)
  }

  @latest?.question else panic("a question has just been opened")
}

// Opens a different question, and drops whatever the verdict on the last one loses.
fn Conversation.move_on(edit self, verdict: Verdict, prompt: Str) {
  var next = Exchange { question: @question_in(prompt), prompt }
  if @latest is some(latest) {
    next.follows_quit = latest.choice() is some(:quit) and choices.asks_yes_or_no(prompt)
    next.after_menu = latest.unanswered_menu(verdict)
  }

  cut = @cut(verdict, next)

  // A question that the program has gone back to still follows the menu that first led to it.
  if @last_answer_to(next.question) == cut.size { next.after_menu = @accepted[cut.size].after_menu }

  @accepted.truncate(cut.size)
  (@given_up, @latest) = (cut.given_up, next)
}

fn Conversation.last_answer_to(self, question: Str) -> Size? {
  @accepted.find_last_where(answer => answer.question == question)
}

// The accepted answers, and then the one that's being judged.
fn Conversation.asked(self) -> List<Answer> {
  latest = @latest else panic("a verdict follows a question")
  @accepted + [latest.answered(latest.text else "")]
}

// The two plainest refusals.
spec fn Conversation.asks_to_correct(self, latest: Exchange, prompt: Str) -> Bool {
  (prompt == latest.prompt and not topics.asks_for_list(prompt))
    or (@refuses(prompt) and not choices.asks_yes_or_no(prompt))
}

// The prompt that's being answered. After "try again", it's the one before that.
pub fn Conversation.prompt(self) -> Text { @latest?.prompt else panic("a question is open") }

// Whether she has said anything at the open question, other than Enter or a key with no meaning.
pub fn Conversation.has_reply(self) -> Bool {
  @latest is some(latest) and ((latest.text else "") != "" or latest.pressed is not none)
}

// A blank takes the prompt's default, if that's among the `clients`, which are name keys.
pub fn Conversation.answer(edit self, text: Str, clients: [Text] = []) {
  claim @latest?.text is some(taken)
    and (taken == text or (text.is_empty() and clients.has(unicode.name_key(taken))))

  edit latest = @latest else panic("an answer follows a question")
  default = prompts.defaults_in(latest.prompt).first_where(it => clients.has(unicode.name_key(it)))
  latest.text = if text.is_empty() and default is some(client) { copy client } else { copy text }
}

// `keys` is what she has pressed at the open question, if the program may act on it with no Enter.
pub fn Conversation.note_keys(edit self, keys: Str) {
  claim @accepted == old @accepted and @latest?.text == (old @latest)?.text

  edit latest = @latest else panic("keys follow a question")
  latest.pressed = if keys.is_empty() { none } else { latest.meaning_of(keys) }
}

// Returns the session's answers, without a last form that was refused, given up or quit. That's
// none if it was the only form.
pub fn Conversation.finish(take self, last_words: Speech) -> List<Answer>? {
  // Only the last answer can join the others, so an earlier one that was rejected stays out.
  claim if result is some(answers) {
    match (old self).last_verdict(last_words) {
      :accepted => if old @latest is some(latest) and latest.text is some(text) {
        answers == old @accepted + [latest.answered(text)]
      } else {
        answers == old @accepted
      }
      :rejected | :withdrawn => answers == (old @accepted)[..(old self).form_start()]
      :quit => answers == (old @accepted)[..(old self).finished_size()]
      :ignored => old @given_up is some(form) and answers == (old @accepted)[..form.start]
    }
  }

  // Once a form has been given up, none of it is kept, even if she then quits. All that came
  // before it is kept.
  claim if old @given_up is some(form) {
    if result is some(answers) { answers == (old @accepted)[..form.start] } else { form.start == 0 }
  }

  // However her last answer is judged, nothing is kept of any other form that she has quit.
  claim if result is some(answers)
      and old @given_up is none
      and (old self).has_quit() returns true
      and (old self).finished_size() returns finished {
    answers.size <= finished
  }

  verdict = @last_verdict(last_words)
  if verdict is :accepted { @accept_latest() }

  // Quitting before any answer loses nothing, so it isn't a session that was given up.
  is_whole = verdict is :accepted or (verdict is :quit and @accepted.is_empty())
  size = @final_size(verdict)
  if size == 0 and not is_whole { none } else { @accepted[..size] }
}

fn Conversation.accept_latest(edit self) {
  if @latest is some(latest) and latest.text is some(text) { @accepted.push(latest.answered(text)) }
}

fn Conversation.question_in(self, prompt: Str) -> Text {
  prompts.question_in(prompt, @accepted.map(answer => answer.text))
}

// Only for its claim, which compares a conversation that has rejected answers with one that hasn't.
// However many there are, and whatever is said about them, the two are in the same state afterward.
pub fn rejections_leave_no_trace(clean: Conversation, mistakes: [(Text, List<Text>)]) -> Bool {
  claim result

  open = clean.latest else return true
  is_fresh = open.text is none and open.pressed is none and open.retry == ""
  if not is_fresh or topics.asks_for_list(open.prompt) { return true }

  var mixed = copy clean
  for (mistake, reply) in mistakes {
    // Each refusal puts it back where it was.
    invariant identical(mixed, clean)

    mixed.answer(mistake)
    _ = mixed.hear(Speech { reply, prompt: open.prompt })
  }

  mixed == clean
}
