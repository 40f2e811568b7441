// Judges her latest answer by what the program said next.
part of conversation

type Verdict =
  | accepted
  | rejected   // The program won't take this answer.
  | withdrawn  // The whole form was given up.
  | quit       // She left, by the answer that the prompt names for that.
  | ignored    // It's part of a form that has already been given up.

// The first rule that fits decides.
fn Conversation.verdict(self, speech: Speech, is_repeat: Bool) -> Verdict {
  latest = @latest else return :accepted
  if @given_up is not none { return :ignored }

  tone = @tone_of(speech)
  if is_repeat {
    if @goes_on_with_list(latest, speech.prompt, tone) { :accepted } else { :rejected }
  } else if @has_quit() {
    :quit
  } else if latest.choice() is some(:quit) and not @refuses(speech.prompt) {
    :accepted  // It's an ordinary choice between forms, even if the program says "Aborted".
  } else if latest.declines() or @is_cut_short(latest, speech.prompt, tone) or @cancels(speech) {
    :withdrawn
  } else if @refuses(speech.prompt) or tone is :complaint | :error {
    :rejected
  } else {
    :accepted
  }
}

// The program has exited, so what would be its prompt is more of its reply.
fn Conversation.last_verdict(self, last_words: Speech) -> Verdict {
  speech = Speech { ..last_words, reply: last_words.reply + [last_words.prompt] }
  @verdict(speech, @is_repeat(speech.prompt))
}

// Whether `prompt` asks the latest question again, in the same words or in others.
fn Conversation.is_repeat(self, prompt: Str) -> Bool {
  latest = @latest else return false
  if prompt == latest.prompt or @question_in(prompt) == latest.question { return true }

  // A yes or a no can only be the correction of an answer that should have been one.
  was_neither = choices.asks_yes_or_no(latest.prompt) and latest.choice() is none
  @refuses(prompt) and (was_neither or not choices.asks_yes_or_no(prompt))
}

// Whether the prompt says "try again" or the like, in words that aren't her own.
fn Conversation.refuses(self, prompt: Str) -> Bool {
  replies.asks_again(prompt) and replies.asks_again(@without_answers(prompt))
}

fn Conversation.has_quit(self) -> Bool {
  latest = @latest else return false
  latest.follows_quit
    or (latest.choice() is some(:quit)
      and not roles.is_between_forms(latest.question, latest.prompt))
}

// Only a list asks the same thing twice in a row without meaning no.
fn Conversation.goes_on_with_list(self, latest: Exchange, prompt: Str, tone: Tone) -> Bool {
  topics.asks_for_list(latest.prompt)
    and tone is :plain
    and not replies.asks_again(prompt)
    and not @has_quit()
}

// A form can't have been finished if it ends at an error, or as she declines to try again.
fn Conversation.is_cut_short(self, latest: Exchange, prompt: Str, tone: Tone) -> Bool {
  declines_retry = @refuses(latest.prompt) and latest.choice_or_default() is some(:no)
  (tone is :error or declines_retry) and roles.of(@question_in(prompt)) is :menu | :another
}

fn Conversation.cancels(self, speech: Speech) -> Bool {
  speech.reply.first_items(reply_lines).any(line => replies.cancels(@without_answers(line)))
}

// How the first lines of a reply sound.
type Tone =
  | plain
  | remark  // It complains but carries on, as "Unknown client, adding it" does.
  | complaint
  | error  // It says "Error:", which nothing can soften.

fn Conversation.tone_of(self, speech: Speech) -> Tone {
  if @reports_error(speech) { return :error }
  said = speech.reply.first_items(reply_lines)
  if not said.any(line => @complains(line)) { return :plain }

  reply = said.map(line => @without_answers(line))
  carries_on = (reply + [speech.prompt]).any(line => replies.carries_on(line))
  if carries_on and not reply.any(line => replies.asks_again(line)) { :remark } else { :complaint }
}

// Taking her words out of a line can make a complaint, as with "Payment" in "Payment is required".
fn Conversation.complains(self, line: Str) -> Bool {
  replies.complains(line) and replies.complains(@without_answers(line))
}

// Whether a line of the reply begins with "Error:", and isn't just showing a title that she gave.
fn Conversation.reports_error(self, speech: Speech) -> Bool {
  (speech.reply + [speech.prompt]).first_items(reply_lines).any(line => {
    replies.is_error(line)
      and not @asked().any(it => replies.is_error(it.text) and line.starts_with(it.text))
  })
}

// A client called Bad Wolf Press isn't a complaint when the program prints the name.
fn Conversation.without_answers(self, line: Str) -> Text {
  var rest: Text = line
  for text in @accepted.map(answer => answer.text) + [@latest?.text else ""] {
    if serials.is_distinctive(text) { rest = phrases.without_phrase(rest, text) }
  }

  rest
}
