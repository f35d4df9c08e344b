// Finds where a step turns the oven or the heat up or down, or to a level such as "low".
import ./times { find_phrases }
import ./words { Word, has_any, is_content, is_punctuation, text_at }

// The words from `first` up to `end`. If they don't name the oven, the heat may be a burner's.
pub data Turn { first: Size, end: Size, names_oven: Bool }

pub fn last_turn(words: [Word]) -> Turn? {
  for at in reverse 0..words.size {
    if turn_at(words, at) is some(turn) { return turn }
  }

  none
}

// Returns whether a step is a turn with no other job and no temperature, as "after 10 minutes,
// reduce the heat if it's browning" is.
pub fn only_turns(words: [Word]) -> Bool {
  turn = last_turn(words) else return false
  times = find_phrases(words)
  for at, word in words {
    if at >= turn.end and word.text == "if" { return not has_any(words[at..], [",", "and"]) }
    is_known = turn.first <= at < turn.end
      or times.any(time => time.first <= at < time.end)
      or not is_content(word)
      or is_part_of_turn(word.text)
      or word.text is "after" | "for" | "about" | "last" | "final" | "further"
      or word.text is "halfway" | "through" | "again" | "immediately" | "half" | "more" | "keep"
    if not is_known { return false }
  }

  true
}

// The verbs that say which way the oven goes. Each of the three readers below adds words of its
// own.
fn raises_or_lowers(word: Str) -> Bool {
  word is "lower" | "lowering" | "reduce" | "reducing"
    or word is "raise" | "raising" | "increase" | "increasing"
}

// Between two temperatures, this makes the second a change, and not the first said another way.
// "Turn" alone doesn't, since it may be the food that's turned.
pub fn hints_at_change(word: Str) -> Bool {
  raises_or_lowers(word) or word is "then" | "up" | "down"
}

// Before "to 160" or "by 20 degrees", this makes the number the oven's. "Up" alone doesn't, since
// the food may come "up to 75C".
pub fn leads_to_new_setting(word: Str) -> Bool {
  raises_or_lowers(word)
    or word is "turn" | "turning" | "drop" | "dropping" | "set" | "switch" | "down"
}

// Reads "turn the oven down", "reducing the heat", "oven turned up" or "set the oven to low", whose
// verb is at `at`.
fn turn_at(words: [Word], at: Size) -> Turn? {
  verb = words[at].text
  has_direction = match verb {
    "turn" | "turning" | "turned" => false
    _ if raises_or_lowers(verb) => true
    "lowered" | "reduced" | "raised" | "increased" => true
    "set" | "switch" | "put" | "heat" | "preheat" => return setting_at(words, at)
    else => return none
  }

  // "The lower oven" is a place.
  if text_at(words, at - 1) == "the" { return none }

  first = if verb.ends_with("ed") and is_control(text_at(words, at - 1)) { at - 1 } else { at }
  phrase = words[first..phrase_end(words, at)]
  level = level_end(words, first + phrase.size)
  if not has_direction and level is none and not has_any(phrase, ["up", "down"]) { return none }

  end = level else (first + phrase.size)
  is_turn = if phrase.any(word => is_control(word.text)) {
    not is_equipment(text_at(words, end))
  } else {
    is_about_it(phrase, words.get(end))
  }

  if is_turn { Turn { first, end, names_oven: has_any(phrase, ["oven"]) } } else { none }
}

// A verb such as "set" makes a turn only with a level, and only if it says what's set.
fn setting_at(words: [Word], at: Size) -> Turn? {
  object = words[at + 1..phrase_end(words, at)]
  end = try level_end(words, at + 1 + object.size)
  if not object.any(word => is_control(word.text)) { return none }
  Turn { first: at, end, names_oven: has_any(object, ["oven"]) }
}

fn phrase_end(words: [Word], verb_at: Size) -> Size {
  var end = verb_at + 1
  while is_part_of_turn(text_at(words, end)) { end += 1 }
  end
}

// Reads "to low", "on high" or "to its lowest setting", and returns the position after it.
fn level_end(words: [Word], from: Size) -> Size? {
  var end = from
  while text_at(words, end) is "to" | "on" | "a" | "its" | "the" | "very" { end += 1 }
  if not is_level(text_at(words, end)) { return none }
  while is_level(text_at(words, end)) or text_at(words, end) is "heat" | "setting" | "temperature" {
    end += 1
  }

  end
}

pub fn is_level(word: Str) -> Bool {
  word is "low" | "medium" | "moderate" | "high" | "hot" | "lowest" | "highest" | "minimum"
    | "maximum"
}

fn is_control(word: Str) -> Bool { word is "oven" | "heat" | "temperature" | "temp" }

fn is_part_of_turn(word: Str) -> Bool {
  is_control(word)
    or word is "up" | "down" | "it" | "the" | "your" | "fan" | "of" | "'" | "’" | "s"
    or word is "back" | "right" | "all" | "way" | "a" | "bit" | "little" | "slightly"
}

// As in "raise the oven rack".
fn is_equipment(word: Str) -> Bool {
  word is "rack" | "racks" | "shelf" | "shelves" | "door" | "dish" | "tray" | "tin" | "pan"
    | "proof" | "safe"
}

// "It" is the heat in "turn it down and bake", but the food in "lower it into the tin" and "turn it
// right way up".
fn is_about_it(phrase: [Word], next: Word?) -> Bool {
  if text_at(phrase, 1) != "it" or has_any(phrase, ["way"]) { return false }
  word = next else return true
  is_punctuation(word) or word.text is "and" | "for" | "if" | "when" | "after" | "halfway"
}
