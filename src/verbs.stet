// Finds the cooking verbs in a step.
import ./words { Word, is_content, is_liquid, skip, text_at }

pub type Action =
  | work  // with the hands
  | fry   // on a burner, with the cook standing over it
  | boil  // on a burner, by itself
  | bake
  | grill  // in the oven, but not at the oven's temperature
  | heat   // on a burner or in the oven
  | place  // somewhere that says what happens next
  | wait

pub data Verb { action: Action, at: Size }

const vocabulary: List<(Action, Text)> = [
  (
    :work,
    """
      arrange assemble baste beat blend blitz brush carve chop coat combine core cream crush cube cut
      debone decorate dice drain dress fill flip fold form garnish grate grind juice knead layer mash
      massage mince mix pat peel pick pipe plate pound prep prepare puree purée rinse roll rub scrub
      season serve shape shell shred sift skewer slice spread stir strain stretch stuff toss trim wash
      whip whisk wrap zest
      """,
  ),
  (
    :fry,
    """
      brown caramelise caramelize char deglaze fry griddle melt saute sauté scramble sear soften sweat
      toast
      """,
  ),
  (:boil, "blanch boil braise bubble parboil poach simmer steam stew"),
  (:bake, "bake roast"),
  (:grill, "broil grill"),
  (:place, "place pop put return slide transfer"),
  (:heat, "cook heat preheat reduce reheat warm"),
  (
    :wait,
    """
      allow brine chill cool defrost ferment freeze infuse leave let marinade marinate microwave proof
      prove refrigerate rest rise set sit soak stand steep thaw wait
      """,
  ),
]

const actions: Map<Text, Action> = index_vocabulary()

fn index_vocabulary() -> Map<Text, Action> {
  var index = Map<Text, Action>()
  for (action, verbs) in vocabulary {
    for verb in verbs.words() { index[verb] = action }
  }

  index
}

// Returns the verbs before the word at `time_at`, or else the first one after it. The time belongs
// to the last of them, as it does to "simmer" in "stir and simmer for ten minutes".
pub fn verbs_up_to(words: [Word], time_at: Size) -> List<Verb> {
  var found = List<Verb>(), is_describing = false
  for at, word in words {
    if at >= time_at and not found.is_empty() { break }

    // There's no verb in "until crisp and brown".
    if word.text is "until" | "then" | ";" { is_describing = word.text == "until" }
    if not is_describing and verb_at(words, at, found.last()) is some(action) {
      found.push(Verb { action, at })
    }
  }

  found
}

// After an "and", these verbs bring in a job, where others may only describe the food, as "brown"
// does in "until crisp and brown".
fn is_always_job(word: Str) -> Bool {
  word is "bake" | "roast" | "grill" | "broil" | "fry" | "boil" | "simmer" | "leave"
}

// "And chill" ends a description too, but unlike the others it begins no step of its own.
fn ends_description(word: Str) -> Bool { is_always_job(word) or word == "chill" }

// Leaves out each "until" and its description that a job follows, before the word at `time_at`. So
// "toss until coated and roast" is read as "toss and roast".
pub fn without_descriptions(words: [Word], time_at: Size) -> List<Word> {
  var last_job = 0
  for at in 1..time_at {
    if words[at - 1].text is "and" | "," and ends_description(words[at].text) { last_job = at }
  }

  var kept = List<Word>(), is_describing = false
  for at, word in words {
    // In "until soft and the pan is dry", the description goes on.
    if word.text == "," or (word.text == "and" and text_at(words, at + 1) is not "the" | "it") {
      is_describing = false
    }

    if word.text == "until" and at < last_job { is_describing = true }
    if not is_describing { kept.push(word) }
  }

  kept
}

// Finds the "and" in "knead for ten minutes and leave to rise", but not in "until crisp and brown".
pub fn added_job_at(words: [Word], from: Size, to: Size) -> Size? {
  for at in from..to {
    if text_at(words, at) == "and" and is_always_job(text_at(words, at + 1)) { return at }
  }

  none
}

// Finds where any job is joined on, by an "and" or a comma before a cooking verb.
pub fn next_job_at(words: [Word], from: Size, to: Size) -> Size? {
  var is_describing = false
  for at in from..to {
    word = words[at].text
    if word is "until" | "," { is_describing = word == "until" }
    is_job = if is_describing {
      added_job_at(words, at, at + 1) is not none
    } else {
      (word == "and" or text_at(words, at - 1) == ",")
        and verb_at(words, skip(words, at, ["and"]), none) is not none
    }

    if is_job { return at }
  }

  none
}

// Returns the cooking verb that the words begin with, after any joining words.
pub fn opening_verb(words: [Word]) -> Str? {
  word = text_at(words, try words.find_where(word => is_content(word)))
  if actions.has(word) { word } else { none }
}

// As "rest" and "resting" are.
pub fn is_waiting(word: Str) -> Bool { action_of_stem(word.trim_suffix("ing")) is some(:wait) }

// A bare step, such as "then leave it for an hour", names no food of its own. Returns its verb.
pub fn bare_verb(words: [Word]) -> Str? {
  at = try words.find_where(word => is_content(word))
  verb = text_at(words, at)
  is_bare = verb is "cook" | "leave" | "braise" | "stew" | "toast" | "brown"
    and text_at(words, skip(words, at + 1, ["it", "them"])) is "for" | "until"
  if is_bare { verb } else { none }
}

// Returns the parts of a step that put food somewhere, each from its verb up to the next job. So in
// "put on a tray and bake in the oven", only the tray is where it's put.
pub fn puttings(words: [Word]) -> List<[Word]> {
  var found = List<[Word]>(), start: Size? = none
  for at, word in words {
    if start is some(first) and begins_job(words, at) {
      found.push(words[first..at])
      start = none
    }

    if actions.get(word.text) is some(:place) or word.text is "move" | "set" | "stick" | "lay" {
      start = start else at
    }
  }

  if start is some(first) { found.push(words[first..]) }
  found
}

// As in "and brown under the grill", but not "and brown rice".
fn begins_job(words: [Word], at: Size) -> Bool {
  text_at(words, at - 1) is "and" | ","
    and actions.has(text_at(words, at))
    and text_at(words, at + 1) is "in" | "under" | "at" | "for" | "until" | "it" | "them" | "the"
      | ","
}

// Many cooking words are also nouns and adjectives, as in "carve the roast" and "add brown rice",
// so one counts as a verb only where a verb would stand.
fn verb_at(words: [Word], at: Size, earlier: Verb?) -> Action? {
  word = text_at(words, at)
  before = text_at(words, at - 1)
  if before is "keep" | "continue" | "finish" | "start" and word.strip_suffix("ing") is some(stem) {
    return action_of_stem(stem)
  }

  action = try actions.get(word)
  next = text_at(words, at + 1)

  // These are things: "an oven-proof pan", "yeast and warm water". Setting the table is work.
  if (before, word) is ("oven", "proof")
      or (word is "warm" | "cool" and before is "and" | "," and at > 1 and is_liquid(next)) {
    return none
  }

  if (word, next, text_at(words, at + 2)) is ("set", "the", "table") { return :work }
  if before is "the" | "a" {
    return if word is "boil" | "simmer" { action } else { none }
  }

  // In "let it simmer" and "leave to simmer", the second verb says what happens.
  if earlier is some(verb) and text_at(words, verb.at) is "let" | "leave" | "allow" {
    return action
  }

  if earlier?.action is some(:place) and before == "to" { return action }
  is_only_verb = earlier is none
    and (next == "for" or (action is :bake | :grill and next is "it" | "them" | "the"))
  if is_only_verb or opens_clause(before) { action } else { none }
}

fn opens_clause(before: Str) -> Bool {
  before.ends_with("ly")
    or before is "" | "," | ";" | ":" | "(" | "&" | "and" | "then" | "now" | "next" | "first"
      | "meanwhile"
    or before is "stir" | "deep" | "shallow" | "pan" | "dry" | "slow" | "blind" | "hard" | "oven"
}

// The stems of "roasting", "baking" and "chopping" are "roast", "bak" and "chopp".
fn action_of_stem(stem: Str) -> Action? {
  if actions.get(stem) is some(action) { return action }
  if actions.get("{stem}e") is some(action) { return action }
  try actions.get(try stem.slice(0, stem.size - 1))
}
