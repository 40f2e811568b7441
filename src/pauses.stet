// Follows a conversation as if the program never stopped at "Press Enter to continue". What became
// of an answer only shows at the next real question.
import ./conversation { Answer, Conversation, Speech, reply_lines }
import ./wording/replies

// `before` is the conversation as it stood, and `said` has the lines that bear on its last answer.
data Pause { before: Conversation, said: List<Text>, prompt: Text }

// Keeps pauses out of a conversation. A pause is heard like any prompt, since she may quit there,
// and is undone once she has passed it.
pub type PauseFilter { conversation: Conversation = Conversation.new(), pause: Pause? = none }

pub fn PauseFilter.new() -> PauseFilter { PauseFilter {} }

// Returns the question that's now open.
pub fn PauseFilter.hear(edit self, speech: Speech) -> Text {
  whole = @resume(speech)
  if replies.before_pause(speech.prompt) is some(words) {
    lines = whole.reply.filter(line => line != speech.prompt) + [words]
    said = lines.first_items(reply_lines).filter(line => replies.bears_on_answer(line))
    @pause = Pause { before: @conversation, said, prompt: speech.prompt[words.size..] }
  }

  @conversation.hear(whole)
}

pub fn PauseFilter.accepted(self) -> [Answer] { @conversation.accepted }
pub fn PauseFilter.prompt(self) -> Text { @conversation.prompt() }
pub fn PauseFilter.note_keys(edit self, keys: Str) { @conversation.note_keys(keys) }

pub fn PauseFilter.answer(edit self, text: Str, clients: [Text] = []) {
  @conversation.answer(text, clients)
}

pub fn PauseFilter.is_paused(self) -> Bool {
  @pause is some(pause) and replies.only_pauses(pause.prompt)
}

pub fn PauseFilter.finish(take self, last_words: Speech) -> List<Answer>? {
  whole = @resume(last_words)
  @conversation.finish(whole)
}

// Undoes any pause that she has just passed, and returns all that was said since the answer before.
fn PauseFilter.resume(edit self, speech: Speech) -> Speech {
  pause = @pause.take() else return speech
  if @conversation.has_reply() and not replies.only_pauses(pause.prompt) { return speech }
  @conversation = pause.before
  Speech { reply: pause.said + speech.reply, prompt: speech.prompt }
}
