// Splits a line into steps. A step is a sentence, or a part of one that has several times.
import unicode
import ./times { find_times }
import ./words { Word, text_at }

// Byte offsets in a text, from `start` up to `end`.
pub data Span { start: Size, end: Size } where start <= end

pub fn Span.of(self, text: Str) -> Str {
  require text.slice(@start, @end) is not none

  text[@start..@end]
}

// Returns the part from `start` to `end` without the spaces around it, or none if it's blank.
pub fn trimmed(text: Str, start: Size, end: Size) -> Span? {
  part = text[start..end]
  size = unicode.trim(part).size
  if size == 0 { return none }
  (spaces, _) = unicode.split_prefix_where(part, char => char.is_space())
  Span { start: start + spaces.size, end: start + spaces.size + size }
}

// Returns the sentences in one line of `text`.
pub fn sentences(text: Str, line: Span) -> List<Span> {
  written = line.of(text)
  all = words.split(written)
  var cuts = List<Size>()
  for at, word in all {
    if ends_sentence(written, all, at) { cuts.push(word.end) }
  }

  cut_up(text, line, cuts)
}

fn ends_sentence(line: Str, all: [Word], at: Size) -> Bool {
  next = all.get(at + 1) else return false
  mark_at = if text_at(all, at) is ")" | "\"" | "”" { at - 1 } else { at }
  if text_at(all, mark_at) is not "." | "!" | "?" { return false }

  // A capital starts a sentence even if the space was left out, but not in "P.M.".
  is_capital = line[next.start..].chars.first() is some(char) and unicode.is_upper(char)
  if next.start == all[at].end { return is_capital and next.text.size > 1 }
  is_capital or not is_abbreviation(all, mark_at - 1)
}

fn is_abbreviation(all: [Word], at: Int) -> Bool {
  text_at(all, at) is "approx" | "tbsp" | "tsp" | "oz" | "lb" | "lbs" | "deg" | "etc"
    or (text_at(all, at).size == 1 and text_at(all, at - 1) == ".")
    or (text_at(all, at) is "min" | "mins" | "hr" | "hrs"
      and (text_at(all, at + 2) is "at" | "in" | "on" | "or" | "to" | "per" | "each" | "until"
        | "and"))
}

// Splits a sentence so that each part has at most one time, as in "chop for five minutes, then
// simmer for an hour".
pub fn steps(text: Str, sentence: Span) -> List<Span> {
  all = words.split(sentence.of(text))
  found = find_times(all)
  var cuts = List<Size>()
  for at in 1..found.size {
    cuts.push(all[next_step_at(all, found[at - 1].end, found[at].first)].start)
  }

  cut_up(text, sentence, cuts)
}

// Chooses where the next step begins, from the word after one time to the first word of the next.
fn next_step_at(all: [Word], from: Size, to: Size) -> Size {
  for at in from..=to {
    if text_at(all, at - 1) == ";" or text_at(all, at) == "then" { return at }
    if text_at(all, at) == "and" and text_at(all, at + 1) == "then" { return at }
  }

  for at in from..=to {
    word = text_at(all, at)
    is_aside = word.ends_with("ing") or word is "at" | "until" | "or" | "covered" | "uncovered"
    if word == "and" or (text_at(all, at - 1) == "," and not is_aside) { return at }
  }

  // With nothing to go by, the words between stay with the first time, apart from "rest for".
  if text_at(all, to - 1) == "for" { max(from, to - 2) } else { to }
}

// `cuts` are offsets within `whole`.
fn cut_up(text: Str, whole: Span, cuts: [Size]) -> List<Span> {
  var parts = List<Span>(), start = whole.start
  for cut in cuts {
    if trimmed(text, start, whole.start + cut) is some(part) { parts.push(part) }
    start = whole.start + cut
  }

  if trimmed(text, start, whole.end) is some(part) { parts.push(part) }
  parts
}
