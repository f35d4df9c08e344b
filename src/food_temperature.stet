// Tells the food's temperature from the oven's.
import ./places { is_oven_named_at, oven_or_grill_in }
import ./temperatures { after_degrees, find_temperature, is_celsius, is_fahrenheit }
import ./times { find_phrases }
import ./turns { leads_to_new_setting }
import ./words { Word, before_hedge, has_any, is_liquid, text_at }

// The food's temperature is known in two ways: by an "until" or "check" earlier in its step, or by
// the words right before it.
pub fn is_of_food(words: [Word], at: Size) -> Bool {
  is_doneness(words, at) or is_called_the_foods(words, at)
}

// Returns whether the words have the oven's temperature, or one that the food is checked for, as
// "Check it's at 75C" does. The words on either side of a "check" are read as neighbors, so "the
// oven – check 180" has one too.
pub fn has_oven_or_checked_temperature(words: [Word]) -> Bool {
  find_temperature(words.filter(word => not opens_doneness(word))) is not none
}

// As in "the middle reads 75C", "heat the cream to 80C" and "rotate 180 degrees".
fn is_called_the_foods(words: [Word], at: Size) -> Bool {
  first = before_hedge(words, at)
  before = text_at(words, first - 1)
  if before == "at" or has_any(words[at..].first_items(4), ["oven"]) { return false }
  if before == "to" and is_liquid(text_at(words, first - 2)) { return true }

  for back in reverse 0..first {
    match words[back].text {
      "," | "and" | "&" | "for" | "oven" | "bake" | "roast" => break
      "reads" | "reaches" | "registers" | "shows" | "hits" => {
        return text_at(words, back - 1) != "oven"
      }
      "internal" | "core" | "thermometer" | "probe" => return true
      "rotate" | "rotating" | "turn" | "turning" if before != "to" => {
        return not has_any(words[back..first], ["heat", "temperature", "up", "down", "on"])
      }
      else => {}
    }
  }

  before is "until" | "is" and text_at(words, first - 2) != "oven"
}

fn opens_doneness(word: Word) -> Bool { word.text is "until" | "check" | "checking" }

// The temperature at `at` says when the food is done, as in "until it has reached 75C", if it's
// after "until" or "check", and the words haven't come back to the oven.
pub fn is_doneness(words: [Word], at: Size) -> Bool {
  opening = words[..at].find_last_where(word => opens_doneness(word)) else return false
  var is_about_food = not only_heats_oven(words[..opening])
  for later in opening + 1..at {
    if comes_back_at(words, later) { is_about_food = false }
    if words[later].text is "if" | "when" | "unless" { is_about_food = true }
  }

  is_about_food and not is_oven_setting(words[opening..], at - opening)
}

// After "heat the oven", it's the oven that's waited for.
fn only_heats_oven(lead: [Word]) -> Bool {
  last = text_at(lead, lead.size - 1)
  last == "preheat"
    or (last == "oven" and has_any(lead, ["heat", "preheat"]) and oven_or_grill_in(lead) is none)
}

// As in "and bake" or "until the oven is", but not "until the roast in the oven is".
fn comes_back_at(words: [Word], at: Size) -> Bool {
  before = text_at(words, at - 1)
  if is_oven_named_at(words, at) {
    return text_at(words, at - 2) != "in" or not is_linking(text_at(words, at + 1))
  }

  words[at].text is "bake" | "baking" | "roast" | "roasting" | "grill" | "broil" | "preheat"
    and (is_joint(before)
      or before.ends_with("ly")
      or before is "to" | "continue" | "finish" | "keep" | "blind" | "slow")
}

// Returns whether the words around one temperature make it the oven's, as in "a 180 oven", "20
// minutes at 180" or "and lower it to 160". `words` begin with the "until" or "check".
fn is_oven_setting(words: [Word], at: Size) -> Bool {
  scale_at = after_degrees(words, at + 1)
  scale = text_at(words, scale_at)
  end = if is_celsius(scale) or is_fahrenheit(scale) { scale_at + 1 } else { scale_at }
  if words[at].text == "gas" or text_at(words, end) == "fan" or is_oven_named_at(words, end) {
    return true
  }

  lead = before_hedge(words, at) - 1
  joint = words[..lead].find_last_where(word => is_joint(word.text))
  clause = words[(joint else 0)..lead]
  is_job = joint is not none and not clause.any(word => is_linking(word.text))
  match words[lead].text {
    "at" if words[lead - 1].text == "," => not is_below_boiling(words[at].text, scale)
    "at" | "on" | "@" =>
      ends_in_time(words[..lead]) or (is_job and clause.any(word => cooks_at(word.text)))
    "to" | "by" => is_job and clause.any(word => leads_to_new_setting(word.text))
    else => false
  }
}

// As in "20 minutes or so", but not "after 20 minutes that it is" or "it has been 2 minutes".
fn ends_in_time(lead: [Word]) -> Bool {
  time = find_phrases(lead).last() else return false
  text_at(lead, time.first - 1) != "been"
    and not lead[time.end..].any(word => is_joint(word.text) or is_linking(word.text))
}

fn is_joint(word: Str) -> Bool { word is "and" | "&" | "," | "(" | "then" | "before" | "by" }

fn is_linking(word: Str) -> Bool {
  word is "is" | "are" | "s" | "has" | "have" | "reads" | "reaches" | "registers" | "shows" | "hits"
}

// "Until cooked through, at 75C" is still about the food.
fn is_below_boiling(number: Str, scale: Str) -> Bool {
  degrees = number.to_int() else return false
  (is_celsius(scale) and degrees < 100) or (is_fahrenheit(scale) and degrees < 212)
}

fn cooks_at(word: Str) -> Bool {
  word is "cook" | "cooking" | "braise" | "stew" | "toast" | "reheat" | "continue" | "leave"
    or word is "put" | "place" | "pop" | "return" | "slide" | "transfer"
}
