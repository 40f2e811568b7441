// Follows a conversation as if the program never stopped at "Press Enter to continue". What became
// of an answer only shows at the next real question.
import ./conversation { Answer, Conversation, Speech, reply_lines }
import ./wording

// `before` is the conversation as it stood, and `said` has the lines that bear on its last answer.
data Pause { before: Conversation, said: List<Text>, prompt: Text }

// A pause is heard like any prompt, since she may quit there. It's undone once she has passed it.
pub type Dialogue { pub conversation: Conversation = Conversation.new(), pause: Pause? = none }

pub fn Dialogue.new() -> Dialogue { Dialogue {} }

// Returns the question that's now open.
pub fn Dialogue.hear(edit self, speech: Speech) -> Text {
  whole = @resume(speech)
  if wording.before_pause(speech.prompt) is some(words) {
    lines = whole.reply.filter(line => line != speech.prompt) + [words]
    said = lines.first_items(reply_lines).filter(line => wording.bears_on_answer(line))
    @pause = Pause { before: @conversation, said, prompt: speech.prompt[words.size..] }
  }

  @conversation.hear(whole)
}

pub fn Dialogue.is_paused(self) -> Bool {
  @pause is some(pause) and wording.only_pauses(pause.prompt)
}

pub fn Dialogue.finish(take self, last_words: Speech) -> List<Answer>? {
  whole = @resume(last_words)
  @conversation.finish(whole)
}

// Undoes any pause that she has just passed, and returns all that was said since the answer before.
fn Dialogue.resume(edit self, speech: Speech) -> Speech {
  pause = @pause.take() else return speech
  if @conversation.has_reply() and not wording.only_pauses(pause.prompt) { return speech }
  @conversation = pause.before
  Speech { reply: pause.said + speech.reply, prompt: speech.prompt }
}
