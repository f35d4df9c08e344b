// Splits a line into steps. A step is a sentence, or a part of one that has several jobs.
import unicode
import ./choices { only_names_case }
import ./food_temperature { is_doneness }
import ./limits { is_only_limit }
import ./temperatures { ends_temperature, find_temperature, temperature_at }
import ./times { TimePhrase, Timing, find_phrases, find_times, find_timings, only_offers_limit }
import ./turns { last_turn }
import ./verbs { added_job_at, next_job_at, opening_verb }
import ./words { Word, is_content, skip, text_at }

// Byte offsets in a text, from `start` up to `end`.
pub data Span { start: Size, end: Size } where start <= end

pub fn Span.of(self, text: Str) -> Str {
  require text.slice(@start, @end) is not none

  text[@start..@end]
}

// Returns the part from `start` to `end` without the spaces around it, or none if it's blank.
pub fn trimmed(text: Str, start: Size, end: Size) -> Span? {
  part = text[start..end]
  size = unicode.trim(part).size
  if size == 0 { return none }
  (spaces, _) = unicode.split_prefix_where(part, char => char.is_space())
  Span { start: start + spaces.size, end: start + spaces.size + size }
}

// Returns a line's sentences, with one such as "Preferably overnight." joined to the timed step
// before it.
pub fn passages(text: Str, line: Span) -> List<Span> {
  all = sentences(text, line)
  var found = List<Span>()
  for at, sentence in all {
    if at > 0 and opens_with_limit(sentence.of(text)) and ends_in_timed_step(text, all[at - 1]) {
      edit passage = found[found.size - 1]
      passage = Span { start: passage.start, end: sentence.end }
    } else {
      found.push(sentence)
    }
  }

  found
}

fn ends_in_timed_step(text: Str, sentence: Span) -> Bool {
  steps(text, sentence).last() is some(step)
    and not find_times(words.split(step.of(text))).is_empty()
}

fn opens_with_limit(sentence: Str) -> Bool {
  all = words.split(sentence)
  is_only_limit(all[..clause_ends(all)[0]])
}

// Returns the sentences in one line of `text`.
pub fn sentences(text: Str, line: Span) -> List<Span> {
  written = line.of(text)
  all = words.split(written)
  var cuts = List<Size>()
  for at, word in all {
    if ends_sentence(written, all, at) { cuts.push(word.end) }
  }

  cut_up(text, line, cuts)
}

fn ends_sentence(line: Str, all: [Word], at: Size) -> Bool {
  next = all.get(at + 1) else return false
  mark_at = if text_at(all, at) is ")" | "\"" | "”" { at - 1 } else { at }
  if text_at(all, mark_at) is not "." | "!" | "?" { return false }

  // A capital starts a sentence even if the space was left out, but not in "P.M.".
  is_capital = line[next.start..].chars.first() is some(char) and unicode.is_upper(char)
  if next.start == all[at].end { return is_capital and next.text.size > 1 }
  is_capital or not is_abbreviation(all, mark_at - 1)
}

fn is_abbreviation(all: [Word], at: Int) -> Bool {
  text_at(all, at) is "approx" | "tbsp" | "tsp" | "oz" | "lb" | "lbs" | "deg" | "etc"
    or (text_at(all, at).size == 1 and text_at(all, at - 1) == ".")
    or (text_at(all, at) is "min" | "mins" | "hr" | "hrs"
      and (text_at(all, at + 2) is "at" | "in" | "on" | "or" | "to" | "per" | "each" | "until"
        | "and"))
}

// Splits a sentence into its clauses, and those so that each part has at most one time
// that counts.
pub fn steps(text: Str, sentence: Span) -> List<Span> {
  all = words.split(sentence.of(text))
  var cuts = List<Size>(), start = 0
  for end in clause_ends(all) {
    clause = all[start..end]
    if start > 0 { cuts.push(clause[0].start) }
    for at in later_steps_at(clause) { cuts.push(clause[at].start) }
    start = end
  }

  parts = cut_up(text, sentence, cuts)
  if parts.size == 1 { return parts }

  // A step is timed by its own words, so one that has lost the words which made its second time a
  // choice is split again.
  parts.flat_map(part => if find_times(words.split(part.of(text))).size > 1 {
    steps(text, part)
  } else {
    [part]
  })
}

// A clause ends at "then" or a semicolon, unless that would leave one side with nothing to do.
fn clause_ends(all: [Word]) -> List<Size> {
  last_content = all.find_last_where(word => is_content(word)) else return [all.size]
  timings = find_timings(all)
  var ends = List<Size>(), has_content = false
  for at in 0..=last_content {
    if has_content and begins_clause(all, at) and not only_leads_to_time(all, at, timings) {
      ends.push(at)
      has_content = false
    }

    if is_content(all[at]) { has_content = true }
  }

  ends.push(all.size)
  ends
}

fn begins_clause(all: [Word], at: Size) -> Bool {
  text_at(all, at - 1) == ";"
    or (text_at(all, skip(all, at, ["and"])) == "then" and not is_in_now_and_then(all, at))
}

// No job is set apart in "; preferably overnight" or "(if frozen, then 25 minutes)".
fn only_leads_to_time(all: [Word], at: Size, timings: [Timing]) -> Bool {
  next = timings.get(timings.partition_point(timing => timing.phrase.first < at)) else return false
  if is_limit_after_semicolon(all, at, next.phrase) { return true }
  next.role is :choice(aside) and aside.first < at and only_names_case(all[at..next.phrase.first])
}

// In "; for up to 10 minutes knead", the time is the next job's.
fn is_limit_after_semicolon(all: [Word], at: Size, time: TimePhrase) -> Bool {
  text_at(all, at - 1) == ";"
    and only_offers_limit(all, at, time.first)
    and opening_verb(all[time.end..].first_items(1)) is none
}

fn is_in_now_and_then(all: [Word], at: Size) -> Bool {
  [at - 2, at - 1, at].any(
    first => (text_at(all, first), text_at(all, first + 1), text_at(all, first + 2))
      is ("now", "and", "then")
  )
}

// Returns where a clause's steps begin, apart from its first. One may begin after each time.
fn later_steps_at(clause: [Word]) -> List<Size> {
  found = find_timings(clause)
  var starts = List<Size>(), follows_semicolon = false
  for index, time in found {
    if time.role is :own { follows_semicolon = false }
    for at in (found.get(index - 1)?.end else 0)..time.phrase.first {
      if is_limit_after_semicolon(clause, at, time.phrase) { follows_semicolon = true }
    }

    next = found.get(index + 1)
    to = next?.phrase.first else clause.size
    start = match next?.role {
      some(:own) => next_step_at(clause, time.end, to)
      some(:choice(_)) => continue
      _ if follows_semicolon => job_after_limit_at(clause, time.end, to) else continue
      some(:limit) | none => added_job_at(clause, time.end, to) else continue
    }

    starts.push(start)
  }

  starts
}

// A semicolon before a limit still sets apart a job after it, as in "; or up to 2 days, and drain"
// or "; up to an hour later, add the peas".
fn job_after_limit_at(all: [Word], from: Size, to: Size) -> Size? {
  if text_at(all, from) is "later" | "earlier" | "ahead" | "before" | "beforehand" {
    for at in from..to {
      if all[at - 1].text == "," and all[at..].any(word => is_content(word)) { return at }
    }
  }

  next_job_at(all, from, to)
}

// Chooses where the next step begins, from the word after one time to the first word of the next.
fn next_step_at(all: [Word], from: Size, to: Size) -> Size {
  job_at = added_job_at(all, from, to)
  inner_times = find_phrases(all[from..to])
  for at in from..=to {
    if is_in_now_and_then(all, at) or inner_times.any(time => time.first <= at - from < time.end) {
      continue
    }

    word = text_at(all, at)
    is_join = word == "and" and (job_at is none or job_at == at)
    is_aside = word.ends_with("ing") or word is "at" | "until" | "or" | "covered" | "uncovered"
    is_start = is_join or (text_at(all, at - 1) is "," | ";" and not is_aside)
    if is_start and not carries_on_doneness(all, at, to) { return at }
  }

  earliest = from + (inner_times.last()?.end else 0)
  if new_temperature_at(all, earliest, to) is some(at) { return at }

  // With nothing to go by, the words between stay with the first time, apart from "rest for".
  // Any "then" here belongs to "now and then".
  var start = to
  if text_at(all, start - 1) == "between" { start -= 1 }
  if text_at(all, start - 1) == "for" {
    start -= if text_at(all, start - 2) == "then" { 1 } else { 2 }
  }

  max(start, earliest)
}

// As in "until between 120°F and 130°F, roast" or "until brown and the thigh is at 75C, roast". A
// step that began at `at` would take the food's temperature for the oven's.
fn carries_on_doneness(all: [Word], at: Size, to: Size) -> Bool {
  size = all[at..to].find_last_where(word => word.text is "," | "and") else return false
  for later in at..at + size {
    word = all[later].text
    only_describes = word is "and" | "the" | "it" | "its" | "a" | "an" | "at" | "about"
      or word.ends_with("ed")
      or word[0].is_digit()
    if all[later - 1].text is "," | ";" | "and" and not only_describes { return false }
    if temperature_at(all, later) is not none and is_doneness(all, later) { return true }
  }

  false
}

// In "lowering to 180 for 30 minutes" and "lowering the heat for 30 minutes", the change goes with
// the time after it. Returns where the words about it begin, if the words from `from` to `to` end
// that way.
fn new_temperature_at(all: [Word], from: Size, to: Size) -> Size? {
  var end = to
  while end > from and text_at(all, end - 1) is "a" | "further" | "another" | "about" { end -= 1 }
  if end == from or all[end - 1].text != "for" { return none }

  lead = all[from..end - 1]
  last = try lead.last()
  ends_in_temperature = find_temperature(lead) is not none and ends_temperature(last.text)
  turn_at = if last_turn(lead) is some(turn) and turn.end == lead.size { turn.first } else { none }
  if not ends_in_temperature and turn_at is none { return none }

  at = try (lead.find_last_where(word => word.text is "," | "before" | "followed")
    else turn_at
    else lead.find_last_where(word => word.text.ends_with("ing"))
    else lead.find_last_where(word => word.text is "at" | "to"))
  from + if lead[at].text == "," { at + 1 } else { at }
}

// `cuts` are offsets within `whole`.
fn cut_up(text: Str, whole: Span, cuts: [Size]) -> List<Span> {
  var parts = List<Span>(), start = whole.start
  for cut in cuts {
    if trimmed(text, start, whole.start + cut) is some(part) { parts.push(part) }
    start = whole.start + cut
  }

  if trimmed(text, start, whole.end) is some(part) { parts.push(part) }
  parts
}
