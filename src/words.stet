// Splits what the cook wrote into words, numerals and punctuation.
import unicode

// `text` is in lower case. `start` and `end` are byte offsets in the text that was split.
pub data Word { text: Text, start: Size, end: Size }

// Spaces and dashes only separate words, so "stir-fry" is two. A numeral is split from its unit, as
// in "180C", and keeps the punctuation inside it, as in "1.5", "1/2" and "7:30".
pub fn split(text: Str) -> List<Word> {
  var words = List<Word>(), end = 0
  for (start, char) in unicode.char_indices(text) {
    if start < end or char.is_space() or char is '-' | '\u{2010}'..='\u{2014}' | '\u{a0}' {
      continue
    }

    follows_word = start > 0 and start == end
    end = if char.is_digit()
        or (char == '.' and not follows_word and has_digit_at(text, start + 1)) {
      numeral_end(text, start + 1)
    } else if is_letter(char) {
      letters_end(text, start)
    } else {
      start + char.utf8_size()
    }

    words.push(Word { text: unicode.lower(text[start..end]), start, end })
  }

  words
}

// Unicode calls º a letter, but cooks type it for degrees.
fn is_letter(char: Char) -> Bool { unicode.is_letter(char) and char != 'º' }

fn has_digit_at(text: Str, at: Size) -> Bool { text.get(at) is some(byte) and byte.is_digit() }

fn numeral_end(text: Str, from: Size) -> Size {
  var end = from
  while has_digit_at(text, end)
      or (text.get(end) is some('.' | ',' | '/' | ':') and has_digit_at(text, end + 1)) {
    end += 1
  }

  end
}

fn letters_end(text: Str, start: Size) -> Size {
  for (offset, char) in unicode.char_indices(text[start..]) {
    if not is_letter(char) { return start + offset }
  }

  text.size
}

// Returns the word at a position, or "" beyond either end, so that a reader can look around freely.
pub fn text_at(words: [Word], at: Int) -> Str {
  if 0 <= at < words.size { words[at].text } else { "" }
}

// Returns the position after `optional` if that's the word at `at`, and otherwise `at`.
pub fn skip(words: [Word], at: Size, optional: [Str]) -> Size {
  if optional.has(text_at(words, at)) { at + 1 } else { at }
}

// Returns the position of a word such as "about" that leads up to `at`, and otherwise `at`.
pub fn before_hedge(words: [Word], at: Size) -> Size {
  match (text_at(words, at - 2), text_at(words, at - 1)) {
    (_, "about" | "around" | "roughly" | "approximately" | "approx") => at - 1
    ("approx", ".") => at - 2
    else => at
  }
}

// Returns true for a food that's heated in a pan, or mixed in warm.
pub fn is_liquid(word: Str) -> Bool {
  word is "oil" | "fat" | "butter" | "water" | "stock" | "milk" | "cream" | "custard" | "syrup"
    | "sugar" | "caramel" | "chocolate" | "jam" | "mixture"
}

pub fn has_any(words: [Word], wanted: [Str]) -> Bool { words.any(word => wanted.has(word.text)) }

pub fn is_punctuation(word: Word) -> Bool {
  not word.text.chars.any(char => char.is_digit() or unicode.is_letter(char))
}

// Returns false for punctuation, and for a word that only joins others.
pub fn is_content(word: Word) -> Bool {
  not is_punctuation(word)
    and word.text is not "and" | "then" | "but" | "or" | "so" | "also" | "now" | "next" | "first"
      | "finally" | "meanwhile" | "only" | "just" | "by" | "until"
}

fn texts(text: Str) -> Text { split(text).map(word => word.text).join("|") }

expect texts("Stir-fry, 2–3 min.") == "stir|fry|,|2|3|min|."
expect texts("SAUTÉ at 180ºC for 1½h") == "sauté|at|180|º|c|for|1|½|h"
expect texts("1.5 1/2 7:30pm .5 end.5") == "1.5|1/2|7:30|pm|.5|end|.|5"
