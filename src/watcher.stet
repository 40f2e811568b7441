// Follows both sides of the terminal, and decides what to send and when. It does no I/O.
//
// A key passes straight through while a prompt is open. Between prompts it's held for a moment, or
// a pasted address would be echoed ahead of its questions, and be learned under the wrong ones.
import extra/tui
import ./conversation { Answer, Conversation }
import ./draft { Draft, Mode }
import ./keys { Key }
import ./screen { Screen }
import ./wording

// A program that has printed a prompt is taken to be waiting once it's been quiet this long.
const settle_time = 30ms

// The longest wait for a prompt or an echo that may never come.
const patience = 600ms

pub type Action =
  | send(List<u8>)
  | submit(Answer, List<u8>)  // This key hands the answer to the program.

// `heard` is the conversation with this prompt in it. It only takes the place of the Watcher's at
// her first key, since until then the prompt may turn out to be a pause in the output.
data Prompt { question: Text, heard: Conversation, draft: Draft, line_feeds: Int }

// `last_activity` is the time of the last output or key. `waiting_since` is that of the last key,
// or when the first of `held` arrived if that's later.
pub type Watcher {
  screen: Screen,
  conversation: Conversation = Conversation.new(),
  prompt: Prompt? = none,
  held: Deque<Key> = Deque(),
  last_activity: MonotonicTime,
  waiting_since: MonotonicTime,
  is_unprompted: Bool = false,
  is_abandoned: Bool = false,
  pub readonly has_answers: Bool = false,
}

pub fn Watcher.new(columns: tui.Dimension, rows: tui.Dimension, now: MonotonicTime) -> Watcher {
  Watcher { screen: Screen.new(columns, rows), last_activity: now, waiting_since: now }
}

pub fn Watcher.resize(edit self, columns: tui.Dimension, rows: tui.Dimension) {
  @screen.resize(columns, rows)
}

pub fn Watcher.hear(edit self, output: [u8], now: MonotonicTime) {
  @screen.push(output)
  @last_activity = now
  if @prompt?.draft.key_count == 0 { @prompt = none }
}

pub fn Watcher.hold(edit self, take key: Key, now: MonotonicTime) {
  if @held.is_empty() { @waiting_since = now }
  @held.push_back(key)
}

// Whether time alone may change something.
pub fn Watcher.is_waiting(self, now: MonotonicTime) -> Bool {
  not @held.is_empty() or @prompt is none or now - @last_activity <= patience
}

// Notices that a prompt has opened, or has been left by a single key.
pub fn Watcher.update(edit self, now: MonotonicTime) {
  is_settled = now - @last_activity >= settle_time
  if is_settled and @prompt is some(prompt) and @has_moved_on(prompt) { @prompt = none }
  if @prompt is not none { return }

  is_asking = is_settled and (@is_unprompted or @screen.shows_prompt())
  if is_asking or now - @last_activity >= patience or @is_overdue(now) {
    var heard = copy @conversation
    question = heard.hear(@screen.speech())
    @prompt = Prompt {
      question,
      heard,
      draft: Draft.new(@screen.line()),
      line_feeds: @screen.line_feeds,
    }
  }
}

fn Watcher.has_moved_on(self, prompt: Prompt) -> Bool {
  if not prompt.draft.is_read_by_key() { return false }
  line = @screen.line()
  is_new_bare_line = @screen.line_feeds > prompt.line_feeds and not wording.has_letters(line.before)
  prompt.draft.shown(line) is none or is_new_bare_line
}

// Ctrl-C never waits.
fn Watcher.is_overdue(self, now: MonotonicTime) -> Bool {
  not @held.is_empty()
    and (now - @waiting_since >= patience or @held.any(key => key.meaning is :interrupt))
}

// Returns what to do about her next key, or none if there's none or it has to wait.
pub fn Watcher.next(edit self, now: MonotonicTime, mode: Mode) -> Action? {
  if not @is_ready(try @prompt, try @held.first(), now, mode) { return none }
  key = @held.pop_front() else panic("there's a first key")
  (@last_activity, @waiting_since) = (now, now)
  @press(key, mode)
}

fn Watcher.is_ready(self, prompt: Prompt, key: Key, now: MonotonicTime, mode: Mode) -> Bool {
  if @is_overdue(now) { return true }

  // The first key may have been a whole answer, as at a menu.
  is_second_key = prompt.draft.is_read_by_key() and prompt.draft.key_count == 1
  if is_second_key and now - @last_activity < settle_time { return false }
  key.meaning is not :enter or prompt.draft.is_known(@screen.line(), mode)
}

fn Watcher.press(edit self, take key: Key, mode: Mode) -> Action {
  edit prompt = @prompt else panic("a key waits for a prompt")
  if prompt.draft.key_count == 0 {
    @conversation = prompt.heard
    @is_unprompted = prompt.question.is_empty()
    @screen.await_reply()
  }

  gives_up = key.meaning is :interrupt or (key.meaning is :end_of_input and prompt.draft.is_empty())
  prompt.draft.press(key.meaning, mode)
  if gives_up {
    @is_abandoned = true
    @conversation = Conversation.new()
    @close_prompt()
  } else if key.meaning is :enter {
    answer = prompt.draft.answer(@screen.line(), mode)
      .map(text => Answer { question: prompt.question, text })
    @close_prompt()
    if answer is some(given) {
      @conversation.answer(given.text)
      @has_answers = true
      return :submit(given, key.bytes)
    }
  }

  :send(key.bytes)
}

fn Watcher.close_prompt(edit self) {
  @prompt = none
  @screen.await_reply()
}

// Returns the answers to learn from a program that has exited with 0, or none if she gave up.
pub fn Watcher.finish(self) -> List<Answer>? {
  if @is_abandoned { none } else { (copy @conversation).finish(@screen.last_words()) }
}
