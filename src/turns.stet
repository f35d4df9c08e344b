// Finds where a step turns the oven or the heat up or down.
import ./words { Word, has_any, is_punctuation, text_at }

// The words from `first` up to `end`. If they don't name the oven, the heat may be a burner's.
pub data Turn { first: Size, end: Size, names_oven: Bool }

pub fn last_turn(words: [Word]) -> Turn? {
  for at in reverse 0..words.size {
    if turn_at(words, at) is some(turn) { return turn }
  }

  none
}

// Reads "turn the oven down", "reducing the heat" or "oven turned up", whose verb is at `at`.
fn turn_at(words: [Word], at: Size) -> Turn? {
  verb = words[at].text
  has_direction = match verb {
    "turn" | "turning" | "turned" => false
    "lower" | "lowering" | "lowered" | "reduce" | "reducing" | "reduced" => true
    "raise" | "raising" | "raised" | "increase" | "increasing" | "increased" => true
    else => return none
  }

  // "The lower oven" is a place.
  if text_at(words, at - 1) == "the" { return none }

  first = if verb.ends_with("ed") and is_control(text_at(words, at - 1)) { at - 1 } else { at }
  var end = at + 1
  while is_part_of_turn(text_at(words, end)) { end += 1 }
  phrase = words[first..end]
  if not has_direction and not has_any(phrase, ["up", "down"]) { return none }

  is_turn = if phrase.any(word => is_control(word.text)) {
    not is_equipment(text_at(words, end))
  } else {
    is_about_it(phrase, words.get(end))
  }

  if is_turn { Turn { first, end, names_oven: has_any(phrase, ["oven"]) } } else { none }
}

fn is_control(word: Str) -> Bool { word is "oven" | "heat" | "temperature" | "temp" }

fn is_part_of_turn(word: Str) -> Bool {
  is_control(word)
    or word is "up" | "down" | "it" | "the" | "your" | "fan" | "of" | "'" | "’" | "s"
    or word is "back" | "right" | "all" | "way" | "a" | "bit" | "little" | "slightly"
}

// As in "raise the oven rack".
fn is_equipment(word: Str) -> Bool {
  word is "rack" | "racks" | "shelf" | "shelves" | "door" | "dish" | "tray" | "tin" | "pan"
    | "proof" | "safe"
}

// "It" is the heat in "turn it down and bake", but the food in "lower it into the tin" and "turn it
// right way up".
fn is_about_it(phrase: [Word], next: Word?) -> Bool {
  if text_at(phrase, 1) != "it" or has_any(phrase, ["way"]) { return false }
  word = next else return true
  is_punctuation(word) or word.text is "and" | "for" | "if" | "when" | "after" | "halfway"
}
