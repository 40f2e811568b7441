// Follows both sides of the terminal, and decides what to send and when. It does no I/O.
//
// A key passes straight through while a prompt is open. Between prompts it's held for a moment, or
// a pasted address would be echoed ahead of its questions, and be learned under the wrong ones.
import unicode
import extra/tui
import ./advice { Advice }
import ./conversation { Answer, Conversation }
import ./draft { Draft, Mode }
import ./hints { Hint }
import ./keys { Key, Meaning }
import ./ledger { Row }
import ./pauses { PauseFilter }
import ./picker { Picker }
import ./screen { Line, Screen }
import ./serials
import ./wording/phrases
import ./wording/prompts
import ./wording/roles

// A program that has printed a prompt is taken to be waiting once it's been quiet this long.
const settle_time = 30ms

// How long a program gets to redraw a line that she has edited.
const redraw_time = 150ms

// The longest wait for a prompt or an echo that may never come.
const patience = 600ms

// The same for a program that hasn't printed anything yet, and may be about to ask for a password.
const startup_patience = 5s

// A line that she has entered, and the prompt as the program put it.
pub data Submission { answer: Answer, prompt: Text }

// Returns the numbers that the program may be about to use. A blank line takes its default.
pub fn Submission.numbers(self) -> List<Answer> {
  claim if serials.parse(@answer.text) is not none { result == [@answer] }
  claim @answer.text.is_empty() or every number in result { number == @answer }

  if serials.parse(@answer.text) is not none { return [@answer] }
  if not @answer.text.is_empty() { return [] }
  prompts.numbers_in(@prompt).map(text => Answer { ..@answer, text })
}

pub type Action =
  | send(List<u8>)
  | submit(Submission, List<u8>)  // This key hands the answer to the program.
  | keep                          // The key was for the wrapper.
  | ring                          // It was an early Tab or pick, and has been dropped.

pub spec fn Action.bytes(self) -> [u8]? {
  match self {
    :send(bytes) | :submit(_, bytes) => bytes
    :keep | :ring => none
  }
}

// `heard` is the conversation with this prompt in it. It only takes the place of the Watcher's at
// her first key, since until then the prompt may turn out to be a pause in the output.
//
// `offered` is the whole line that was last suggested on the screen. The first `early_keys` of the
// Watcher's held keys were pressed before it was drawn, so they can't accept it. `is_tab_stale`
// says that the first is a Tab that was meant for a suggestion that has since changed.
//
// `invoices` is none if the history can't be read, and `picker` is none unless their list is open.
data Prompt {
  question: Text,
  heard: PauseFilter,
  draft: Draft,
  line_feeds: Int,
  advice: Advice? = none,
  invoices: List<Row>? = none,
  picker: Picker? = none,
  is_explaining: Bool = false,
  offered: Text = "",
  early_keys: Size = 0,
  is_tab_stale: Bool = false,
}

// `last_activity` is the time of the last output or key. `waiting_since` is that of the last key,
// or when the first of `held` arrived or the program first printed, if that's later. It
// `is_starting` until it has printed something, or a key has stopped waiting for that.
pub type Watcher {
  screen: Screen,
  conversation: PauseFilter = PauseFilter.new(),
  prompt: Prompt? = none,
  held: Deque<Key> = Deque(),
  last_activity: MonotonicTime,
  waiting_since: MonotonicTime,
  is_hurried: Bool = false,   // Ctrl-C is among `held`, and never waits.
  drops_enter: Bool = false,  // A Tab has been dropped, and no key has come since.
  is_starting: Bool = true,
  is_unprompted: Bool = false,
  is_abandoned: Bool = false,
  pub readonly has_answers: Bool = false,
}
  claim every method {
    if old @is_abandoned { @is_abandoned }
  }

pub fn Watcher.new(columns: tui.Dimension, rows: tui.Dimension, now: MonotonicTime) -> Watcher {
  Watcher { screen: Screen.new(columns, rows), last_activity: now, waiting_since: now }
}

pub fn Watcher.resize(edit self, columns: tui.Dimension, rows: tui.Dimension) {
  @screen.resize(columns, rows)
}

pub fn Watcher.hear(edit self, output: [u8], now: MonotonicTime) {
  @screen.push(output)
  @last_activity = now
  if @is_starting and not @screen.is_blank() { (@is_starting, @waiting_since) = (false, now) }

  // If a redraw of the same prompt closed the list, the Enter that was to pick would send a blank.
  keeps_list =
    @prompt is some(prompt) and prompt.picker is not none and prompt.draft.is_echoed(@screen.line())
  if @prompt?.draft.key_count == 0 and not keeps_list { @prompt = none }
}

pub fn Watcher.hold(edit self, take key: Key, now: MonotonicTime) {
  // Every key joins the queue, but for an Enter that's the first since a Tab was dropped.
  claim if old @drops_enter and (old key).meaning is :enter {
    @held.items() == (old @held).items()
  } else {
    @held.items() == (old @held).items() + [old key]
  }

  claim not @drops_enter

  if replace(edit @drops_enter, false) and key.meaning is :enter { return }
  if @held.is_empty() { (@waiting_since, @is_hurried) = (now, false) }
  if key.meaning is :interrupt { @is_hurried = true }
  @held.push_back(key)
}

// Whether time alone may change something.
pub fn Watcher.is_waiting(self, now: MonotonicTime) -> Bool {
  not @held.is_empty() or (@prompt is none and not @is_starting) or now - @last_activity <= patience
}

// Notices that a prompt has opened, or has been left by a single key.
pub fn Watcher.update(edit self, now: MonotonicTime) {
  if @is_starting and not @is_overdue(now) { return }
  @is_starting = false

  is_settled = now - @last_activity >= settle_time
  if is_settled and @prompt is some(prompt) and @has_moved_on(prompt) { @prompt = none }
  if @prompt is not none { return }

  is_asking = is_settled and (@is_unprompted or @screen.shows_prompt())
  if is_asking or now - @last_activity >= patience or @is_overdue(now) {
    var heard = copy @conversation
    question = heard.hear(@screen.speech())
    @prompt = Prompt {
      question,
      heard,
      draft: Draft.new(@screen.line()),
      line_feeds: @screen.line_feeds,
    }
  }
}

fn Watcher.has_moved_on(self, prompt: Prompt) -> Bool {
  if not prompt.draft.is_read_by_key() { return false }
  line = @screen.line()
  is_new_bare_line = @screen.line_feeds > prompt.line_feeds and not phrases.has_letters(line.before)
  shown = prompt.draft.shown(line) else return true

  // A pause may wait on an empty line, where the next prompt then appears.
  is_new_prompt =
    prompt.heard.is_paused() and phrases.has_letters(shown) and not prompt.draft.is_echoed(line)
  is_new_bare_line or is_new_prompt
}

fn Watcher.is_overdue(self, now: MonotonicTime) -> Bool {
  limit = if @is_starting { startup_patience } else { patience }
  not @held.is_empty() and (@is_hurried or now - @waiting_since >= limit)
}

// Returns the open question, and the answers that have been accepted before it.
pub fn Watcher.question(self) -> (Str, [Answer])? {
  prompt = try @prompt
  (prompt.question, prompt.heard.accepted())
}

pub fn Watcher.needs_advice(self) -> Bool { @prompt is some(prompt) and prompt.advice is none }

pub fn Watcher.set_advice(edit self, take advice: Advice) {
  edit prompt = @prompt else panic("advice is for an open question")

  // If another window has just changed the suggestion, a Tab on its way was meant for the old one.
  has_changed = prompt.advice is some(had)
    and (had.best?.text != advice.best?.text
      or (prompt.draft.typed is some(typed)
        and had.offer(typed)?.text != advice.offer(typed)?.text))
  if has_changed and prompt.picker is none and @held.first()?.meaning is some(:accept) {
    prompt.is_tab_stale = true
  }

  prompt.advice = advice
}

pub fn Watcher.set_invoices(edit self, take invoices: List<Row>?) {
  edit prompt = @prompt else panic("a list is for an open question")
  if prompt.picker is not none and prompt.invoices != invoices {
    prompt.set_picker(Picker {}, @held.size)
  }

  prompt.invoices = invoices
}

pub fn Watcher.close_list(edit self) {
  if edit @prompt is some(prompt) { prompt.set_picker(none, @held.size) }
}

// Returns what should be on the screen now, besides the program's output.
pub fn Watcher.hint(self, mode: Mode) -> Hint {
  claim if mode is :hidden_lines or @prompt?.draft.is_invisible == true { result == Hint {} }

  // What Tab would send is at least partly shown, and can't press Enter for her.
  claim result.completion.is_empty() or not result.ghost.is_empty()
  claim every byte in result.completion.bytes { byte != '\r' and byte != '\n' }

  // There's only a number to pick while the list is open, and then there's no dim suggestion.
  claim if result.pick is some(rest) {
    @prompt?.picker is not none
      and not result.list.is_empty()
      and every byte in rest.bytes { byte != '\r' and byte != '\n' }
  }

  claim if @prompt?.picker is not none { result.ghost.is_empty() }

  prompt = @prompt else return Hint {}
  advice = prompt.advice else return Hint {}
  if prompt.draft.is_hidden(mode) { return Hint {} }

  line = @screen.line()
  is_at_end = prompt.draft.is_echoed(line) and line.after.is_empty()
  if prompt.picker is some(picker) {
    return match (prompt.draft.typed, prompt.invoices) {
      (some(typed), some(rows)) if is_at_end => picker.hint(rows, typed, @screen.size())
      (_, none) => hints.lay_out("", "No list: the history is out of reach.", 0, @screen.size())
      else => hints.lay_out("", "No list: the line has been edited.", 0, @screen.size())
    }
  }

  (completion, reason) = match prompt.draft.typed {
    some(typed) if is_at_end => advice.completion(typed)
    else => ("", "No suggestion: the line has been edited.")
  }

  hints.lay_out(
    completion,
    if prompt.is_explaining { reason } else { "" },
    line.room,
    @screen.size(),
  )
}

// Returns what to do about her next key, or none if there's none or it has to wait. `drawn` is the
// hint that's on her screen.
pub fn Watcher.next(edit self, now: MonotonicTime, mode: Mode, drawn: Hint) -> Action? {
  // What's sent is her next key, or else that key accepts a suggestion and it's the one that's
  // drawn, or it picks the number that's drawn with the mark in the open list.
  claim if result is some(:send(bytes)) {
    (old @held).first() is some(key)
      and (bytes == key.bytes
        or (key.meaning is :accept and bytes == drawn.completion.bytes)
        or ((old self).picks() and drawn.pick is some(rest) and bytes == rest.bytes))
  }

  // Only Ctrl-O opens the list.
  claim if @prompt?.picker is not none and (old @prompt)?.picker is none {
    (old @held).first()?.meaning is some(:list)
  }

  // That suggestion was already on the screen at an earlier call, and no key from before is left.
  claim if result is some(:send(bytes)) and (old @held).first()?.bytes != bytes {
    old @prompt is some(prompt)
      and prompt.offered == prompt.line_with(drawn)
      and prompt.early_keys == 0
  }

  // Every key that's waiting when a suggestion first appears, or the list opens, moves or closes,
  // stays early until it's dealt with.
  claim if old @prompt is some(was) and @prompt is some(prompt) {
    if prompt.picker != was.picker {
      prompt.offered.is_empty() and prompt.early_keys == @held.size
    } else if drawn.offer() is not none and was.offered != was.line_with(drawn) {
      prompt.offered == was.line_with(drawn) and prompt.early_keys == @held.size
    } else {
      prompt.offered == was.offered
        and prompt.early_keys >= was.early_keys - ((old @held).size - @held.size)
    }
  }

  // The line remembers how the terminal was set for each key that's sent.
  claim if result is some(:send(_)) and @prompt is some(prompt) { prompt.draft.modes.has(mode) }

  // Her keys are dealt with one at a time and in order, and only the wrapper's own are kept back.
  claim if result is not some(:ring) {
    @held.items() == (old @held).items()[if result is none { 0 } else { 1 }..]
      and @drops_enter == old @drops_enter
  }

  claim if result is some(:keep) {
    old @prompt is some(prompt)
      and (old @held).first() is some(key)
      and (key.meaning is :explain
        or (key.meaning is :list and roles.of(prompt.question).can_number_form())
        or (prompt.picker is not none and key.meaning is :up | :down | :escape | :accept | :enter))
  }

  // A Tab or a pick that's dropped leaves just Ctrl-C waiting, and her next key is dropped if it's
  // Enter.
  claim if result is some(:ring) {
    ((old @held).first()?.meaning is some(:accept) or (old self).picks())
      and @held.items() == (old @held).items().filter(key => key.meaning is :interrupt)
      and @drops_enter
  }

  // Only her own Enter gives the program an answer, and a hidden one isn't passed on to be saved.
  claim if result is some(:submit(_, bytes)) {
    mode is not :hidden_lines
      and not (old self).picks()
      and (old @held).first() is some(key)
      and key.meaning is :enter
      and bytes == key.bytes
  }

  // It's for the open question. Where the program could be masking it, it's only what's shown.
  claim if result is some(:submit(given, _)) {
    old @prompt is some(prompt)
      and given.answer.question == prompt.question
      and not prompt.draft.modes.has(:hidden_lines)
      and not prompt.draft.is_invisible
      and if mode is :keys or prompt.draft.modes.has(:keys) {
        prompt.draft.shown((old @screen).line()) is some(shown)
          and given.answer.text == unicode.trim(shown)
      }
  }

  // The conversation is told of that answer and no other, so it never has a hidden one either.
  claim if result is some(:submit(given, _)) {
    every Conversation.answer(_, text, _) returned _ { text == given.answer.text }
  } else {
    Conversation.answer never called
  }

  // Ctrl-C abandons the session for good.
  claim if old @is_abandoned
      or (result is not none and (old @held).first()?.meaning is some(:interrupt)) {
    @is_abandoned
  }

  // So does Ctrl-D, unless her keys or the screen show that the line has something on it.
  claim if result is not none
      and (old @held).first()?.meaning is some(:end_of_input)
      and old @prompt is some(prompt) {
    @is_abandoned
      or (prompt.draft.typed is some(typed) and not typed.is_empty())
      or (mode is :keys and has_text(prompt.draft, (old @screen).line()))
  }

  // No other key does. The answers so far are then forgotten, even if the program carries on.
  claim if @is_abandoned and not old @is_abandoned {
    (old @held).first()?.meaning is some(:interrupt | :end_of_input)
      and @conversation == PauseFilter.new()
  }

  if edit @prompt is some(open) { open.notice(drawn, @held.size) }
  if not @is_ready(try @prompt, try @held.first(), now, mode) { return none }
  key = @held.pop_front() else panic("there's a first key")
  edit prompt = @prompt else panic("a key waits for a prompt")
  is_early = prompt.early_keys > 0
  if is_early { prompt.early_keys -= 1 }
  prompt.is_explaining = key.meaning is :explain and not prompt.is_explaining
  is_visible = not prompt.draft.is_hidden(mode)
  if is_visible and prompt.picker is not none and key.meaning is :accept | :enter {
    return if is_early { @drop_tab() } else { @pick(drawn, now, mode) }
  }

  (picker, is_for_list) = if is_visible { prompt.steer(key.meaning) } else { (none, false) }
  prompt.set_picker(picker, @held.size)
  if is_for_list or (key.meaning is :explain and is_visible) { return :keep }

  // Ctrl-C doesn't wait for a suggestion to appear, so it can hurry a Tab past one.
  accepts = key.meaning is :accept and drawn.pick is none and not drawn.completion.is_empty()
  is_too_soon = if accepts { is_early } else { @held.any(it => it.meaning is :interrupt) }
  if key.meaning is :accept and (is_too_soon or prompt.is_tab_stale) { return @drop_tab() }

  (@last_activity, @waiting_since) = (now, now)
  if accepts {
    @press(Key { meaning: :text(drawn.completion), bytes: drawn.completion.bytes }, mode)
  } else {
    @press(key, mode)
  }
}

// Whether her next key is one that picks from the open list.
spec fn Watcher.picks(self) -> Bool {
  @prompt?.picker is not none and @held.first()?.meaning is some(:accept | :enter)
}

// Closes the list, and types the rest of any number that's marked.
fn Watcher.pick(edit self, drawn: Hint, now: MonotonicTime, mode: Mode) -> Action {
  @close_list()
  rest = drawn.pick else return :keep
  if rest.is_empty() { return :keep }
  (@last_activity, @waiting_since) = (now, now)
  @press(Key { meaning: :text(rest), bytes: rest.bytes }, mode)
}

// Returns the list as a key that doesn't pick leaves it, and whether that's all that the key does.
fn Prompt.steer(self, key: Meaning) -> (Picker?, Bool) {
  if key is :list and roles.of(@question).can_number_form() { return (Picker {}, true) }
  picker = @picker else return (none, false)
  if key is not :up | :down { return (none, key is :escape) }
  (some(rows), some(typed)) = (@invoices, @draft.typed) else return (picker, true)
  (picker.moved(if key is :up { -1 } else { 1 }, rows, typed), true)
}

// The `held_count` keys that are waiting were pressed before she could see the change.
fn Prompt.set_picker(edit self, picker: Picker?, held_count: Size) {
  if picker != @picker { (@picker, @offered, @early_keys) = (picker, "", held_count) }
}

// The keys after a Tab were typed as if it had filled the line in.
fn Watcher.drop_tab(edit self) -> Action {
  edit prompt = @prompt else panic("a key waits for a prompt")
  waiting = @held.size
  @held.retain(key => key.meaning is :interrupt)
  prompt.early_keys = max(prompt.early_keys - (waiting - @held.size), 0)
  prompt.is_tab_stale = false
  @drops_enter = true
  :ring
}

// If the suggestion or the mark that's drawn is new, the `held_count` keys that are waiting came
// before it.
fn Prompt.notice(edit self, drawn: Hint, held_count: Size) {
  if drawn.offer() is none or @offered == @line_with(drawn) { return }
  @offered = @line_with(drawn)
  @early_keys = held_count
}

fn Prompt.line_with(self, hint: Hint) -> Text { (@draft.typed else "") + (hint.offer() else "") }

spec fn has_text(draft: Draft, line: Line) -> Bool {
  not line.after.is_empty() or (draft.shown(line) is some(shown) and not shown.is_empty())
}

fn Watcher.is_ready(self, prompt: Prompt, key: Key, now: MonotonicTime, mode: Mode) -> Bool {
  if @is_overdue(now) { return true }

  // The first key may have been a whole answer, as at a menu.
  is_second_key = prompt.draft.is_read_by_key() and prompt.draft.key_count == 1
  quiet = now - @last_activity
  if is_second_key and quiet < settle_time { return false }

  // These depend on what the line says, so they wait for the echo of the keys before them.
  draft = prompt.draft
  is_edited = draft.typed is none
  match key.meaning {
    :enter => draft.is_known(@screen.line(), mode)
      or quiet >= (if is_edited { redraw_time } else { patience })
    :list if not roles.of(prompt.question).can_number_form() => true
    :accept | :list =>
      is_edited or draft.is_hidden(mode) or draft.is_echoed(@screen.line()) or quiet >= patience
    :end_of_input => not is_edited or quiet >= settle_time
    else => true
  }
}

fn Watcher.press(edit self, take key: Key, mode: Mode) -> Action {
  edit prompt = @prompt else panic("a key waits for a prompt")
  if prompt.draft.key_count == 0 {
    @conversation = prompt.heard
    @is_unprompted = prompt.question.is_empty()
    @screen.await_reply()
  }

  gives_up = key.meaning is :interrupt
    or (key.meaning is :end_of_input and prompt.draft.may_be_empty(@screen.line(), mode))
  prompt.draft.press(key.meaning, mode)
  may_be_answer = prompt.draft.is_read_by_key() and key.meaning is not :enter
  @conversation.note_keys(if may_be_answer { prompt.draft.typed else "" } else { "" })
  if gives_up {
    @is_abandoned = true
    @conversation = PauseFilter.new()
    @close_prompt()
  } else if key.meaning is :enter {
    answer = prompt.draft.answer(@screen.line(), mode)
      .map(text => Answer { question: prompt.question, text })
    clients = copy prompt.advice?.clients else []
    @close_prompt()
    if answer is some(given) {
      @conversation.answer(given.text, clients)
      @has_answers = true
      return :submit(Submission { answer: given, prompt: @conversation.prompt() }, key.bytes)
    }
  }

  :send(key.bytes)
}

fn Watcher.close_prompt(edit self) {
  @prompt = none
  @screen.await_reply()
}

// Returns the answers to learn from a program that has exited with 0, or none if she gave up.
pub fn Watcher.finish(self) -> List<Answer>? {
  claim if @is_abandoned { result is none }

  if @is_abandoned { none } else { (copy @conversation).finish(@screen.last_words()) }
}
