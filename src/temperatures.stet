// Finds the oven temperature in a step.
import ./amounts { fraction_at, spelled_at }
import ./food_temperature { is_of_food }
import ./kitchen { Temperature }
import ./times { phrase_at }
import ./turns { hints_at_change }
import ./words { Word, before_hedge, skip, text_at }

// No home oven reaches 300°C, so from there up a number with no scale is in Fahrenheit.
const lowest_bare_fahrenheit = 300

// A smaller number with no scale is something else, as in "bake in 2 to 3 batches".
pub const lowest_bare_celsius = 50

// Returns the first temperature, since "200C (400F)" says one thing twice. If the step goes on to
// change the oven, there's no one temperature that another dish could share, so it's `unstated`.
pub fn find_temperature(words: [Word]) -> Temperature? {
  var first: Temperature? = none, is_changing = false
  mentions_fan = words.any(word => word.text is "fan" | "convection")
  for at, word in words {
    if first is not none and hints_at_change(word.text) { is_changing = true }

    if temperature_at(words, at) is some(found) and not is_of_food(words, at) {
      if first is some(earlier) and earlier != found {
        is_conversion = not is_same_scale(earlier, found) or mentions_fan
        if is_changing or not is_conversion { return :unstated }
      }

      first = first else found
    }
  }

  first
}

// Returns whether the words from `first` on say what the oven is changed to, as "from 220C"
// doesn't.
pub fn gives_new_temperature(words: [Word], first: Size) -> Bool {
  for at in first..words.size {
    is_old = text_at(words, before_hedge(words, at) - 1) == "from"
    if not is_old and temperature_at(words, at) is not none and not is_of_food(words, at) {
      return true
    }
  }

  false
}

fn is_same_scale(a: Temperature, b: Temperature) -> Bool {
  (a, b) is (:celsius(_), :celsius(_))
    | (:fahrenheit(_), :fahrenheit(_))
    | (:gas_mark(_), :gas_mark(_))
}

pub fn temperature_at(words: [Word], at: Size) -> Temperature? {
  if text_at(words, at) == "gas" { return gas_mark_at(words, at + 1) }

  lead = text_at(words, before_hedge(words, at) - 1)
  (number, end) = try number_at(words, at, may_be_spelled: lead is "at" | "to" | "on" | "by")
  scale_at = after_degrees(words, end)
  unit = text_at(words, skip(words, scale_at, ["more", "further"]))
  has_scale = scale_at > end or is_celsius(unit) or is_fahrenheit(unit)

  // "Lower it by 20 degrees" says that the oven changes, but not to what.
  if lead == "by" and has_scale { return :unstated }

  // "A 90 degree turn" is an angle, where "at 180 degrees – turn once" is the oven's.
  if unit == "turn" and lead is not "at" | "to" | "on" | "@" | "oven" { return none }

  // In "200/400F", the scale is the second number's.
  is_pair = words[at].text.has('/')
  match unit {
    _ if is_pair and has_scale => {}
    _ if is_celsius(unit) and number >= lowest_bare_celsius => return :celsius(number)
    _ if is_fahrenheit(unit) => return :fahrenheit(number)
    "minutes" | "minute" | "mins" | "min" | "seconds" | "%" => return none
    "g" | "grams" | "grammes" | "ml" | "millilitres" | "milliliters" | "cl" | "oz" | "ounces" | "mm"
      | "cm" | "centimetres" | "centimeters" | "inches" | "percent" => return none
    else => {}
  }

  // "Up to 50-60 minutes", "48 to 72 hours" and "turning at 50-60 minutes" are times.
  if phrase_at(words, at) is some(time) and (lead == "to" or time.only_says_when(words)) {
    return none
  }

  is_temperature = has_scale
    or lead is "at" | "to" | "@" | "oven"
    or unit is "oven" | "fan"
    or (lead == "on" and unit is "" | "." | "," | "for" | "until" | "and")
  if not is_temperature or number < lowest_bare_celsius { return none }
  if number >= lowest_bare_fahrenheit { :fahrenheit(number) } else { :celsius(number) }
}

fn is_degrees(word: Str) -> Bool { word is "°" | "º" | "degrees" | "degree" | "deg" }

// Returns the position after a word for degrees if there's one at `at`, and otherwise `at`.
pub fn after_degrees(words: [Word], at: Size) -> Size {
  if is_degrees(text_at(words, at)) { at + 1 } else { at }
}

// Returns whether a word is one that a temperature commonly ends with. It knows fewer than
// `temperature_at` does: not "degree" or "deg", and a scale only by its letter.
pub fn ends_temperature(word: Str) -> Bool {
  word[0].is_digit()
    or word is "c" | "f" | "fan"
    or (is_degrees(word) and word is not "degree" | "deg")
}

pub fn is_celsius(word: Str) -> Bool { word is "c" | "℃" | "celsius" | "centigrade" }

pub fn is_fahrenheit(word: Str) -> Bool { word is "f" | "℉" | "fahrenheit" }

// `at` is just after "gas". A mark that isn't a whole number is no temperature to share.
fn gas_mark_at(words: [Word], at: Size) -> Temperature? {
  mark_at = skip(words, at, ["mark"])
  if fraction_at(words, mark_at) is not none { return :unstated }
  if number_at(words, mark_at, may_be_spelled: true) is some((mark, end))
      and text_at(words, end) is not "minutes" | "mins" | "min" {
    return :gas_mark(mark)
  }

  if mark_at > at { :unstated } else { none }
}

// Returns a whole number and the position after it. Of "200/180", that's the first.
fn number_at(words: [Word], at: Size, may_be_spelled: Bool) -> (Int, Size)? {
  word = text_at(words, at)
  if word.cut('/').0.to_int() is some(number) { return (number, at + 1) }
  if not may_be_spelled { return none }

  spelled = try spelled_at(words, at)
  if spelled.end == at + 1 and word is "a" | "an" | "another" | "couple" { return none }
  (try spelled.value.to_int(), spelled.end)
}
