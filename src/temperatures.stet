// Finds the oven temperature in a step.
import ./kitchen { Temperature }
import ./times { phrase_at }
import ./words { Word, before_hedges, has_any, is_liquid, skip, text_at }

// No home oven reaches 300°C, so from there up a number with no scale is in Fahrenheit.
const lowest_bare_fahrenheit = 300

// A smaller number with no scale is something else, as in "bake in 2 to 3 batches".
const lowest_bare_celsius = 50

// Returns the first temperature, since "200C (400F)" says one thing twice. If the step goes on to
// change the oven, there's no one temperature that another dish could share, so it's `unstated`.
pub fn find_temperature(words: [Word]) -> Temperature? {
  var first: Temperature? = none, is_changing = false
  mentions_fan = words.any(word => word.text is "fan" | "convection")
  for at, word in words {
    if first is not none
        and word.text is "then" | "reduce" | "reducing" | "lower" | "lowering" | "raise" | "raising"
          | "increase" | "increasing" | "down" | "up" {
      is_changing = true
    }

    if temperature_at(words, at) is some(found) and not is_of_food(words, at) {
      if first is some(earlier) and earlier != found {
        is_conversion = not is_same_scale(earlier, found) or mentions_fan
        if is_changing or not is_conversion { return :unstated }
      }

      first = first else found
    }
  }

  first
}

fn is_same_scale(a: Temperature, b: Temperature) -> Bool {
  (a, b) is (:celsius(_), :celsius(_))
    | (:fahrenheit(_), :fahrenheit(_))
    | (:gas_mark(_), :gas_mark(_))
}

// "Until the middle reads 75C", "heat the cream to 80C" and "rotate 180 degrees" are about the
// food.
fn is_of_food(words: [Word], at: Size) -> Bool {
  first = before_hedges(words, at)
  before = text_at(words, first - 1)
  if before == "at" or has_any(words[at..].first_items(4), ["oven"]) { return false }
  if before == "to" and is_liquid(text_at(words, first - 2)) { return true }

  for back in reverse 0..first {
    match words[back].text {
      "," | "and" | "oven" => break
      "reads" | "reaches" | "registers" | "shows" | "hits" => {
        return text_at(words, back - 1) != "oven"
      }
      "internal" | "core" | "thermometer" | "probe" => return true
      "rotate" | "rotating" | "turn" | "turning" if before != "to" => {
        return not has_any(words[back..first], ["heat", "temperature", "up", "down", "on"])
      }
      else => {}
    }
  }

  before is "until" | "is" and text_at(words, first - 2) != "oven"
}

fn temperature_at(words: [Word], at: Size) -> Temperature? {
  if text_at(words, at) == "gas" {
    return :gas_mark(try text_at(words, skip(words, at + 1, ["mark"])).to_int())
  }

  number = try text_at(words, at).to_int()
  scale_at = skip(words, at + 1, ["°", "º", "degrees", "degree", "deg"])
  match text_at(words, skip(words, scale_at, ["more", "further"])) {
    "c" | "℃" | "celsius" | "centigrade" if number >= lowest_bare_celsius => return :celsius(number)
    "f" | "℉" | "fahrenheit" => return :fahrenheit(number)
    "minutes" | "minute" | "mins" | "min" | "seconds" | "%" => return none
    "g" | "grams" | "grammes" | "ml" | "millilitres" | "milliliters" | "cl" | "oz" | "ounces" | "mm"
      | "cm" | "centimetres" | "centimeters" | "inches" | "percent" => return none
    else => {}
  }

  // "Up to 50-60 minutes" and "48 to 72 hours" are times.
  if text_at(words, at - 1) == "to" and phrase_at(words, at) is not none { return none }

  is_temperature = scale_at > at + 1
    or text_at(words, at - 1) is "at" | "to" | "@" | "oven"
    or text_at(words, at + 1) is "oven" | "fan"
  if not is_temperature or number < lowest_bare_celsius { return none }
  if number >= lowest_bare_fahrenheit { :fahrenheit(number) } else { :celsius(number) }
}
