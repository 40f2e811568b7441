// Turns a prompt into the question that it asks, and reads the defaults that it shows.
import unicode
import ../serials
import ./phrases { has_letters, spaced_words, starts_with_word }

// Returns the part of a prompt that stays the same from month to month, which names the question.
// So "Address for Acme [1 High St]: " becomes "Address for …", if Acme is among the `answers`.
pub fn question_in(prompt: Str, answers: [Text]) -> Text {
  var steady = without_defaults(prompt)
  for answer in answers.filter(it => is_name(it)).sorted_by(it => -it.size) {
    steady = without_name(steady, answer)
  }

  words = unicode.words(steady).map(word => if is_figure(word) { "…" } else { word })
  words.join(" ").trim_chars(ascii_set(" :?>"))
}

// Drops what's in square brackets, and what's in parentheses if it has a digit and doesn't count
// lines.
fn without_defaults(prompt: Str) -> Text {
  var kept = "", rest = prompt
  while rest.find_in(ascii_set("[(")) is some(start) {
    is_square = rest[start] == '['
    size = rest[start..].find(if is_square { ']' } else { ')' }) else break
    end = start + size + 1
    inside = rest[start..end]
    is_default = is_square or (inside.bytes.any(b => b.is_digit()) and not counts_lines(inside))
    kept.add(rest[..if is_default { start } else { end }])
    rest = rest[end..]
  }

  kept.add(rest)
  if has_letters(kept) { kept } else { prompt }
}

const line_words: List<Text> = ["line", "item", "row"]

// As "(line 2 of 3)" does, which tells one question from the next.
fn counts_lines(text: Str) -> Bool {
  words = spaced_words(text)
  line_words.any(word => words.cut_text(" {word} ").1?.bytes.first() is some('0'..='9'))
}

// An answer in lower case, such as "invoice" at a menu, is likely to be in a prompt by chance.
fn is_name(answer: Str) -> Bool {
  serials.is_distinctive(answer) and answer != unicode.lower(answer)
}

// The prompt's first word is left, as it has a capital whether or not it's a name.
fn without_name(prompt: Str, name: Str) -> Text {
  (before, some(after)) = prompt.cut_text(" {name}") else return prompt
  if starts_with_word(after) { prompt } else { "{before} …{after}" }
}

// A date, an amount or an invoice number. The 2 of "Address line 2" isn't one.
fn is_figure(word: Str) -> Bool { word.bytes.count(b => b.is_digit()) >= 3 }

// Returns what the prompt has in each pair of square brackets.
pub fn defaults_in(prompt: Str) -> List<Str> {
  prompt.split('[').list()[1..].filter(it => it.has(']')).map(it => unicode.trim(it.cut(']').0))
}

// Returns each way to read a number out of a prompt, any of which may be its default. So
// "[Enter for INV 43]" gives "43", "INV 43" and all that's in the brackets.
pub fn numbers_in(prompt: Str) -> List<Text> {
  var found = Set<Text>()
  for piece in prompt.split_in(ascii_set("[]():=")) {
    words = unicode.words(piece)
    for at, word in words {
      if serials.parse(word) is none { continue }
      found.add(word)
      if at > 0 { found.add("{words[at - 1]} {word}") }
      found.add(words.join(" "))
    }
  }

  found.keys()
}
