// Finds the phrases in a sentence that say how long something takes.
import ./amounts { Amount, amount_at, fraction_at, spelled_at }
import ./choices { Aside, choice_around, choice_right_after }
import ./kitchen { Minutes }
import ./limits { is_distant_limit }
import ./temperatures { lowest_bare_celsius }
import ./verbs { verbs_up_to }
import ./words { Word, before_hedge, has_any, is_punctuation, skip, text_at }

// The words from `first` up to `end`. `minutes` is none if they speak of a time but don't give one
// that a plan can use, as in "a few minutes" or "20 minutes per pound".
pub data TimePhrase { first: Size, end: Size, minutes: Minutes? }

// Returns the same phrase, once this many words before it are left out.
pub fn TimePhrase.moved_back(self, count: Int) -> TimePhrase {
  TimePhrase { ..self, first: @first - count, end: @end - count }
}

// A time is a job's own, or it goes with the time before: as a limit on how long the food can be
// left, or as a choice for another case.
pub type Role = own | limit | choice(Aside)

// `end` is after the time, and after any choice's aside that it's in.
pub data Timing { phrase: TimePhrase, role: Role, end: Size }

// A length of time that has been read up to the word at `end`. `unit` is its last, in seconds.
data Length { seconds: F64, unit: F64, end: Size }

const minute = 60.0
const hour = 3600.0

table seconds_in(unit: Str) -> F64? {
  "s" or "sec" or "secs" or "second" or "seconds" => 1.0
  "m" or "min" or "mins" or "minute" or "minutes" => minute
  "h" or "hr" or "hrs" or "hour" or "hours" => hour
  "day" or "days"                           => 24.0 * hour
  "week" or "weeks"                         => 7.0 * 24.0 * hour
  else                                      => none
}

// Returns the times that count. A limit counts only where there's no usable time before it, and a
// choice only if it's longer. A rate could come to any length, so no choice is known to be longer.
pub fn find_times(words: [Word]) -> List<TimePhrase> {
  var found = List<TimePhrase>()
  for timing in find_timings(words) {
    if timing.role is :own {
      found.push(timing.phrase)
      continue
    }

    edit own = found[found.size - 1]
    if timing.role is :limit {
      if own.minutes is none { own = timing.phrase }
    } else if timing.phrase.minutes is some(other) {
      is_longer = if own.minutes is some(minutes) {
        other > minutes
      } else {
        is_vague_at(words, own.first)
      }

      if is_longer { own.minutes = other }
    }
  }

  found
}

// Returns the times that aren't within another, and the part that each plays.
pub fn find_timings(words: [Word]) -> List<Timing> {
  var found = List<Timing>()
  for phrase in find_phrases(words) {
    if phrase.is_within_another(words) or phrase.only_says_when(words) { continue }
    (role, end): (Role, Size) = if found.last() is some(earlier) {
      (phrase.role_after(earlier, words), max(earlier.end, phrase.end))
    } else {
      (:own, phrase.end)
    }

    found.push(Timing { phrase, role, end: if role is :choice(aside) { aside.end } else { end } })
  }

  found
}

fn TimePhrase.role_after(self, earlier: Timing, words: [Word]) -> Role {
  shares_aside = @first < earlier.end
  if @is_limit_after(if shares_aside { earlier.phrase.end } else { earlier.end }, words) {
    return :limit
  }

  if shares_aside {
    return :choice(Aside { first: earlier.phrase.end, end: earlier.end })
  }

  if @is_extra(words) and not earlier.phrase.is_extra(words) { return :own }
  if choice_around(words, earlier.end, self) is some(aside) { return :choice(aside) }
  if is_distant_limit(words, earlier.end, self) { return :limit }
  if earlier.role is not :limit and choice_right_after(words, earlier.end, self) is some(aside) {
    return :choice(aside)
  }

  :own
}

// As in "5 minutes more if frozen", which comes on top of the time before and doesn't replace it.
fn TimePhrase.is_extra(self, words: [Word]) -> Bool {
  has_any(words[max(before_hedge(words, @first) - 1, 0)..min(@end + 1, words.size)], [
    "more", "longer", "extra", "further", "another", "additional", "add", "plus",
  ])
}

// Returns every mention of a time, whether or not it counts.
pub fn find_phrases(words: [Word]) -> List<TimePhrase> {
  var found = List<TimePhrase>(), at = 0
  while at < words.size {
    phrase = phrase_at(words, at) else {
      at += 1
      continue
    }

    found.push(phrase)
    at = phrase.end
  }

  found
}

// As in "stirring every 5 minutes" or "for the final 5 minutes". "A final 5 minutes" is more time,
// and so is "bake for the first 5 minutes".
pub fn TimePhrase.is_within_another(self, words: [Word]) -> Bool {
  lead = before_hedge(words, @first)
  match (text_at(words, lead - 2), text_at(words, lead - 1)) {
    (_, "every" | "after" | "last") | ("the", "final") => true
    ("the", "first") => ends_in_aside(words[..lead])
    else => text_at(words, @end) == "intervals"
  }
}

// As in "checking at 30 minutes" or "10 minutes before the end".
pub fn TimePhrase.only_says_when(self, words: [Word]) -> Bool {
  (text_at(words, @end), text_at(words, @end + 1), text_at(words, @end + 2))
      is ("before", "the", "end")
    or (text_at(words, before_hedge(words, @first) - 1) == "at" and not @has_temperature(words))
}

// "Bake at 100 120 minutes" only looks like a range.
fn TimePhrase.has_temperature(self, words: [Word]) -> Bool {
  lead = words[..@first]
  words[@first].text.to_int() is some(number)
    and number >= lowest_bare_celsius
    and amount_at(words, @first + 1) is not none
    and verbs_up_to(lead, lead.size).last()?.action is some(:bake | :heat)
    and find_phrases(lead).is_empty()
}

// As in "bake for an hour, covering it for the first".
fn ends_in_aside(words: [Word]) -> Bool {
  joint = words.find_last_where(word => word.text is "," | "(" | "and") else -1
  opening = text_at(words, joint + 1)
  is_aside = (opening.ends_with("ing") and opening != "bring") or opening is "covered" | "uncovered"
  is_aside and find_phrases(words[joint + 1..]).is_empty()
}

// A limit says how long the food can be left, as in "chill for an hour, covered, or up to 2 days"
// or "marinate for an hour, preferably overnight". The time before it ends at `from`.
fn TimePhrase.is_limit_after(self, from: Size, words: [Word]) -> Bool {
  (text_at(words, @first - 3), text_at(words, @first - 2), text_at(words, @first - 1))
      is ("and" | "or", "up", "to")
    or only_offers_limit(words, from, @first)
}

// Returns whether the words between two times offer the second instead, and say nothing else.
pub fn only_offers_limit(words: [Word], from: Size, to: Size) -> Bool {
  var is_offered = false
  for at in from..to {
    match (text_at(words, at - 1), text_at(words, at), text_at(words, at + 1)) {
      (_, "preferably" | "ideally", _) | (_, "up", "to") | ("up", "to", _) => is_offered = true
      (_, "and" | "or" | "for", _) | (_, "a", "few") => {}
      else => if not is_punctuation(words[at]) { return false }
    }
  }

  is_offered
}

fn is_vague_at(words: [Word], at: Size) -> Bool {
  text_at(words, at) is "few" | "several" and seconds_in(text_at(words, at + 1)) is not none
}

pub fn phrase_at(words: [Word], first: Size) -> TimePhrase? {
  if is_vague_at(words, first) { return TimePhrase { first, end: first + 2, minutes: none } }

  length = try range_at(words, first)
  if per_side_end(words, length.end) is some(end) {
    return TimePhrase { first, end, minutes: whole_minutes(length.seconds * 2.0) }
  }

  if rate_end(words, length.end) is some(end) { return TimePhrase { first, end, minutes: none } }

  lead = before_hedge(words, first)
  follows_sides = (text_at(words, lead - 3), text_at(words, lead - 2), text_at(words, lead - 1))
    is ("each", "side", "for")
  sides = if follows_sides { 2.0 } else { 1.0 }
  TimePhrase { first, end: length.end, minutes: whole_minutes(length.seconds * sides) }
}

// Reads "per side" or "on each side", and returns the position after it.
fn per_side_end(words: [Word], at: Size) -> Size? {
  per = skip(words, skip(words, at, [","]), ["on", "for"])
  if (text_at(words, per), text_at(words, per + 1)) is ("per" | "each" | "a", "side") {
    per + 2
  } else {
    none
  }
}

// Reads the words that make a time a rate, such as "per", "for every" or "a pound".
fn rate_end(words: [Word], at: Size) -> Size? {
  per = skip(words, at, [","])
  match (text_at(words, per), text_at(words, per + 1)) {
    ("per" | "a" | "/", "pound" | "lb" | "kilo" | "kilogram" | "kg" | "day")
      if per == at or words[per].text == "per" => per + 2
    ("for", "each" | "every") if per == at => per + 2
    ("per", _) if per == at => per + 1
    else => none
  }
}

// Rounds up, so that a job of 30 seconds has its minute to itself.
fn whole_minutes(seconds: F64) -> Minutes? {
  Minutes.of((try seconds.round().to_int()).ceil_div(60))
}

// Reads a length, or a range such as "20-25 minutes" or "45 minutes to an hour". A range counts as
// its longer end, so that dinner isn't late.
fn range_at(words: [Word], at: Size) -> Length? {
  low = length_at(words, at) else {
    bare = try amount_at(words, at)

    // Any other number before a time, such as the 180 in "at 180, 20 minutes", isn't part of it.
    high = try length_at(words, skip(words, bare.end, ["to", "or"]))
    return if bare.value * high.unit < high.seconds { high } else { none }
  }

  if rate_end(words, low.end) is not none { return low }

  // "An hour or two" leaves its unit out the second time.
  if low.seconds == low.unit
      and (text_at(words, low.end), text_at(words, low.end + 1)) is ("or", "two" | "2")
      and length_at(words, low.end + 1) is none {
    return Length { ..low, seconds: 2.0 * low.unit, end: low.end + 2 }
  }

  joins: List<Str> = if text_at(words, at - 1) == "between" { ["and"] } else { ["to", "or"] }
  high = length_at(words, skip(words, low.end, joins)) else return low
  Length { ..high, seconds: max(low.seconds, high.seconds) }
}

// Reads "10 minutes", "an hour and a half", "1 hour and 20 minutes" or "1h20".
fn length_at(words: [Word], at: Size) -> Length? {
  var length = try one_unit_at(words, at)
  loop {
    next = skip(words, length.end, ["and"])
    if one_unit_at(words, next) is some(part) {
      if part.unit >= length.unit { return length }
      length = Length { ..part, seconds: length.seconds + part.seconds }
    } else if next > length.end and added_fraction_at(words, next, length.unit) is some(part) {
      return Length { ..length, seconds: length.seconds + part.value * length.unit, end: part.end }
    } else if length.unit == hour and bare_minutes_at(words, length.end) is some(part) {
      return Length { seconds: length.seconds + part.value * minute, unit: minute, end: part.end }
    } else {
      return length
    }
  }
}

// Reads the fraction in "an hour and three quarters", but not in "an hour and half the stock".
fn added_fraction_at(words: [Word], at: Size, unit: F64) -> Amount? {
  fraction = try fraction_at(words, at)
  is_part = text_at(words, at) == "a"
    or (unit == hour
      and text_at(words, at) != "quarter"
      and text_at(words, fraction.end) is not "the" | "of" | "way" | "cup" | "tsp" | "tbsp")
  if is_part { fraction } else { none }
}

// Reads the minutes in "1h20" or "one hour fifteen".
fn bare_minutes_at(words: [Word], at: Size) -> Amount? {
  if text_at(words, at).to_int() is some(count) {
    return if count < 60 { Amount { value: F64(count), end: at + 1 } } else { none }
  }

  spelled = try spelled_at(words, at)
  if 5.0 <= spelled.value < 60.0 { spelled } else { none }
}

fn one_unit_at(words: [Word], at: Size) -> Length? {
  if text_at(words, at) == "overnight" {
    return Length { seconds: 8.0 * hour, unit: hour, end: at + 1 }
  }

  amount = try amount_at(words, at)
  var unit_at = skip(words, amount.end, ["of"])
  if amount.value < 1.0 { unit_at = skip(words, unit_at, ["a", "an"]) }
  unit_at = skip(words, unit_at, ["more", "further", "extra", "full", "good"])
  name = text_at(words, unit_at)
  unit = try seconds_in(name)

  // These aren't times: "a day-old loaf", "a second egg", "an S shape".
  if text_at(words, unit_at + 1) == "old" { return none }
  if text_at(words, unit_at - 1) is "a" | "an" and (name == "second" or name.size == 1) {
    return none
  }

  // "2/3 minutes" is a range, where "1/2 minute" and "3/4 hour" are fractions.
  if name is "minutes" | "mins" | "min"
      and text_at(words, at).cut('/') is (low, some(high))
      and low != "1" {
    return Length {
      seconds: max(try low.to_float(), try high.to_float()) * unit,
      unit,
      end: unit_at + 1,
    }
  }

  Length { seconds: amount.value * unit, unit, end: unit_at + 1 }
}
