// Finds words and phrases in text, and takes them out. The other modules in this folder have the
// English that it looks for. The rest of the wrapper's English, for dates, is in src/dates.stet.
import unicode

// Returns the words in lower case, with one space before and after each.
internal fn spaced_words(text: Str) -> Text { " {words_in(unicode.lower(text)).join(" ")} " }

internal fn words_in(text: Str) -> List<Str> {
  unicode.split_where(text, c => not is_word_char(c)).filter(word => not word.is_empty())
}

fn is_word_char(c: Char) -> Bool { unicode.is_letter(c) or c.is_digit() }

pub fn has_letters(text: Str) -> Bool { text.char_list().any(c => unicode.is_letter(c)) }

internal fn says_any(text: Str, phrases: [Text]) -> Bool {
  words = spaced_words(text)
  phrases.any(phrase => words.contains(" {phrase} "))
}

internal fn begins_with_any(text: Str, phrases: [Text]) -> Bool {
  words = spaced_words(text)
  phrases.any(phrase => words.starts_with(" {phrase} "))
}

// Each clause keeps the mark that ends it.
internal fn clauses(text: Str) -> List<Str> {
  var found = List<Str>(), rest = text
  while rest.find_in(ascii_set(".,;:!?")) is some(end) {
    found.push(rest[..end + 1])
    rest = rest[end + 1..]
  }

  found + [rest]
}

// Blanks out `phrase` wherever it's not part of a longer word, as "Inv" is of "Invalid".
pub fn without_phrase(line: Str, phrase: Str) -> Text {
  require not phrase.is_empty()

  var kept = "", rest = line
  while rest.cut_text(phrase) is (before, some(after)) {
    kept.add(before)
    kept.add(if ends_with_word(kept) or starts_with_word(after) { phrase } else { " " })
    rest = after
  }

  kept + rest
}

// Puts … for `name` in any case, but not in a longer word, nor for a plain word such as "next" if
// the name is Next.
pub fn without_mentions(question: Str, name: Str) -> Text {
  require not name.is_empty()

  var kept = "", rest = question
  while rest.lower_ascii().find_bytes(name.lower_ascii()) is some(start) {
    end = start + name.size
    shown = rest[start..end]
    kept.add(rest[..start])
    is_by_chance = ends_with_word(kept)
      or starts_with_word(rest[end..])
      or (shown != name and shown.bytes.all(byte => byte is 'a'..='z'))
    kept.add(if is_by_chance { shown } else { "…" })
    rest = rest[end..]
  }

  kept + rest
}

internal fn starts_with_word(text: Str) -> Bool {
  text.char_list().first() is some(c) and is_word_char(c)
}

fn ends_with_word(text: Str) -> Bool { text.char_list().last() is some(c) and is_word_char(c) }
