// Reads the serving time, and tells the time of day some minutes before it.
import ./amounts { amount_at }
import ./times { find_phrases }
import ./verbs { opening_verb }
import ./words { Word, has_any, is_content, skip, text_at }

const minutes_in_day = 24 * 60

pub type MinuteOfDay = Int where 0 <= it < minutes_in_day

// The plan tells the time the way that the cook wrote it.
pub data ServingTime { minute: MinuteOfDay, uses_am_pm: Bool }

// Returns whether a sentence is meant to give the serving time. On the page's first line that may
// be unfinished or wrong. Below a heading it has to be plain, since it could be a dish's first
// step.
pub fn is_about_serving(sentence: [Word], is_first_line: Bool = true) -> Bool {
  // "Check at 10 minutes" has no time that counts, but it has no time of day either.
  if find_phrases(sentence).any(time => not time.is_within_another(sentence)) { return false }

  has_clock = read(sentence) is not none
  names_meal = is_meal(text_at(sentence, 0))
  if not is_first_line { return has_clock and names_meal }
  if is_job(sentence) { return false }

  is_begun = sentence.size == 1 or sentence.any(word => word.text is "at" | ":" | "time")
  has_clock or (names_meal and is_begun)
}

fn is_meal(word: Str) -> Bool {
  word is "dinner" | "supper" | "lunch" | "brunch" | "breakfast" | "serve" | "serving" | "eat"
}

// As in "put the oven on at 6", but not "roast dinner at 7" or "sit down at 7".
fn is_job(sentence: [Word]) -> Bool {
  opening_verb(sentence) is some(verb)
    and verb is not "sit" | "plate"
    and not sentence.any(word => is_meal(word.text))
}

// A number with a point is an amount of what follows it, as in "1.25 litres", unless that could
// follow a time.
fn is_quantity(sentence: [Word], at: Size) -> Bool {
  sentence[at].text.has('.')
    and text_at(sentence, at - 1) is not "at" | "@" | "by"
    and sentence.get(at + 1) is some(next)
    and is_content(next)
    and not is_meal(text_at(sentence, at - 1))
    and not is_meal(next.text)
    and not next.text.ends_with("day")
    and next.text is not "sharp" | "ish" | "o" | "tonight" | "tomorrow" | "this" | "in" | "on"
      | "at" | "for" | "with"
}

// Of several times, as in "guests at 6, dinner at 7:30", this reads the meal's.
pub fn read(sentence: [Word]) -> ServingTime? {
  meal = sentence.first_where(
    word => word.text is "breakfast" | "brunch" | "lunch" | "dinner" | "supper"
  )?.text else ""
  parts = sentence.split_where(word => word.text is "," | ";" | "and")
  part = try (parts.first_where(part => gives_meal_time(part))
    else parts.first_where(part => find_clock(part) is not none))

  at = try find_clock(part)
  if has_spoken_minutes(part, at) { none } else { clock_at(part, at, meal) }
}

// The time may be one that can't be read, as in "dinner at seven".
fn gives_meal_time(part: [Word]) -> Bool {
  if not part.any(word => is_meal(word.text)) { return false }
  find_clock(part) is not none
    or (part.find_where(word => word.text == "at") is some(at) and is_count_at(part, at + 1))
}

// A time after "at" comes first, since "14.02" in "dinner 14.02 at 7" is a date.
fn find_clock(part: [Word]) -> Size? {
  var first: Size? = none
  for at in 0..part.size {
    if clock_at(part, at) is none { continue }
    if text_at(part, at - 1) is "at" | "@" { return at }
    first = first else at
  }

  first
}

fn is_count_at(part: [Word], at: Int) -> Bool {
  at >= 0 and text_at(part, at) is not "a" | "an" and amount_at(part, at) is not none
}

// Returns whether the clock at `at` is only a piece of "quarter to 7pm", "20 past 7" or "7 15pm".
fn has_spoken_minutes(part: [Word], at: Size) -> Bool {
  follows_minutes = match text_at(part, at - 1) {
    "past" | "half" => true
    "to" | "after" => is_count_at(part, at - 2)
    else => text_at(part, at - 2) == "at" and is_count_at(part, at - 1)
  }

  follows_minutes
    or (part[at].text.to_int() is not none
      and is_count_at(part, skip(part, at + 1, ["past", "to", "after"])))
}

fn clock_at(part: [Word], at: Size, meal: Str = "") -> ServingTime? {
  match text_at(part, at) {
    "noon" | "midday" => return ServingTime { minute: 12 * 60, uses_am_pm: true }
    "midnight" => return ServingTime { minute: 0, uses_am_pm: true }
    else => {}
  }

  written = text_at(part, at).replace(".", ":")
  (hours, minutes) = written.cut(':')
  hour = try hours.to_int()
  minute = if minutes is some(digits) {
    if digits.size == 2 { try digits.to_int() } else { return none }
  } else {
    0
  }

  if hour > 23 or minute > 59 { return none }

  is_pm = if half_of_day(part, at + 1) is some(stated) {
    if hour == 0 or (hour > 12 and not stated) { return none }
    stated
  } else {
    // A bare number is a time in "dinner at 7", but not in "dinner for 7".
    is_bare_hour = text_at(part, at - 1) is "at" | "@"
    if (minutes is none and not is_bare_hour) or is_quantity(part, at) { return none }
    if hour > 12 or hours.starts_with("0") {
      return ServingTime { minute: hour * 60 + minute, uses_am_pm: false }
    }

    not is_before_noon(part, meal, hour)
  }

  ServingTime { minute: (hour % 12 + if is_pm { 12 } else { 0 }) * 60 + minute, uses_am_pm: true }
}

// Returns true for "pm" or "p.m.", and false for "am" or "a.m.".
fn half_of_day(sentence: [Word], at: Size) -> Bool? {
  match (text_at(sentence, at), text_at(sentence, skip(sentence, at + 1, ["."]))) {
    ("pm", _) | ("p", "m") => true
    ("am", _) | ("a", "m") => false
    else => none
  }
}

// With no am or pm, the meal decides, or else the part of the day. With neither, 7:30 is in the
// evening and 11:30 isn't.
fn is_before_noon(part: [Word], meal: Str, hour: Int) -> Bool {
  if hour == 12 { return has_any(part, ["tonight", "midnight"]) }
  match meal {
    "breakfast" => 4 <= hour <= 11
    "brunch" | "lunch" => 9 <= hour <= 11
    "dinner" | "supper" => false
    _ if has_any(part, ["morning"]) => true
    _ if has_any(part, ["afternoon", "evening", "tonight", "night"]) => false
    else => 10 <= hour <= 11
  }
}

// What a clock reads at `offset` minutes from the serving time, on whichever day that is.
pub spec fn clock_reading(serving: ServingTime, offset: Int) -> [u8] {
  since_midnight = (serving.minute + offset).floor_mod(1440)
  hour = since_midnight / 60
  minutes = ":" + zero_padded(since_midnight - 60 * hour, 2)
  if not serving.uses_am_pm { return zero_padded(hour, 2) + minutes }
  if hour == 0 { return "12" + minutes + "am" }
  if hour < 12 { return signed_decimal(hour) + minutes + "am" }
  if hour == 12 { return "12" + minutes + "pm" }
  signed_decimal(hour - 12) + minutes + "pm"
}

// `offset` is in minutes from the serving time, as a slot's start is.
pub fn ServingTime.clock(self, offset: Int) -> Text {
  claim result == clock_reading(self, offset)

  minute_of_day = (@minute + offset).floor_mod(minutes_in_day)
  (hour, minute) = (minute_of_day / 60, (minute_of_day % 60).zero_pad(2))
  if not @uses_am_pm { return "{hour.zero_pad(2)}:{minute}" }
  "{(hour + 11) % 12 + 1}:{minute}{if hour < 12 { "am" } else { "pm" }}"
}

pub fn ServingTime.days_before(self, offset: Int) -> Int {
  // Going forward by that many days lands on the day of the meal.
  claim 0 <= @minute + offset + result * 1440 < 1440

  -(@minute + offset).floor_div(minutes_in_day)
}
