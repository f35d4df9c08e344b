// Finds the steps that turn the oven off, and those that leave the dish in it afterwards.
//
// Turning off is read twice, for two questions. `find_switch` asks whether it's the oven that's
// turned off, which changes the plan for every dish, so it looks hard at the words.
// `only_turns_off` asks whether a step cooks nothing, for a dish that's served at once. There a
// burner counts as much as the oven, so it doesn't look at what's turned off.
import ./places {
  is_oven_at, mentions_oven, may_be_on_burner, names_resting_place, oven_or_grill_in,
}
import ./temperatures { find_temperature }
import ./times { TimePhrase }
import ./verbs { Verb, bare_verb, puttings, verbs_up_to, without_descriptions }
import ./words { Word, has_any, skip, text_at }

// `at` is the position of the verb. If the words don't name the oven, the heat may be a burner's.
pub data Switch { at: Size, names_oven: Bool }

// Finds "turn the oven off", "switch off the heat" or "with the oven turned off".
pub fn find_switch(words: [Word]) -> Switch? {
  var found: Switch? = none
  for at in 0..words.size {
    if found?.names_oven != true { found = switch_at(words, at) else found }
  }

  found
}

fn switch_at(words: [Word], at: Size) -> Switch? {
  is_off_first = text_at(words, at + 1) == "off"
  if words[at].text is "turned" | "switched" and is_off_first {
    before = if text_at(words, at - 1) is "," | "(" { at - 2 } else { at - 1 }
    names_oven = text_at(words, before) == "oven" or text_at(words, at + 2) == "oven"
    return if names_oven { Switch { at, names_oven } } else { none }
  }

  if words[at].text is not "turn" | "turning" | "switch" | "switching"
      or has_any(words[..at].last_items(2), ["not", "t", "never", "without"]) {
    return none
  }

  first = skip(words, at + 1, ["off"])
  var end = first, names_oven = false
  while is_part_of_object(text_at(words, end)) {
    next = text_at(words, skip(words, skip(words, end + 1, ["'", "’"]), ["s"]))
    if words[end].text == "oven" and next is not "light" | "timer" | "fan" | "dish" | "tray" {
      names_oven = true
    }

    end += 1
  }

  if not is_off_first and text_at(words, end) != "off" { return none }

  // These are something else: "turn it off the tray", "turn off the heat under the sauce".
  is_heat = has_any(words[first..end].first_items(2), ["it", "heat"])
    and text_at(words, skip(words, end, ["off"])) is not "the" | "under" | "on" | "onto" | "into"
  if names_oven or is_heat { Switch { at, names_oven } } else { none }
}

// As in "turn the hob and the fan oven right off".
fn is_part_of_object(word: Str) -> Bool {
  word is "the" | "your" | "fan" | "oven" | "'" | "’" | "s" | "heat" | "it" | "both" | "and" | "hob"
    or word is "stove" | "burner" | "grill" | "right" | "back" | "completely"
}

// "It" or "the heat" is the oven's where the dish was just baked, and isn't put in to cook.
pub fn Switch.is_ovens(self, words: [Word], follows_oven_step: Bool) -> Bool {
  verbs = verbs_up_to(words, words.size)
  is_after_oven = follows_oven_step
    or has_any(words[..@at], ["oven"])
    or verbs.any(verb => verb.at < @at and verb.action is :bake)
  is_after_oven
    and not may_be_on_burner(words)
    and verbs.all(verb => verb.action is not :fry | :boil)
    and not verbs.any(verb => verb.at > @at and verb.action is :bake | :grill | :heat | :place)
}

// Returns whether the step cooks in the oven too, as "bake for an hour and turn the oven off" does.
// `is_bake` says whether its time was read as baking.
pub fn Switch.needs_heat(self, words: [Word], time: TimePhrase?, is_bake: Bool) -> Bool {
  before = words[..@at]
  is_done_first = not words[@at].text.ends_with("ed")
    and (puttings(before).any(putting => oven_or_grill_in(putting) is not none)
      or (time is some(phrase) and phrase.first < @at and (is_bake or mentions_oven(before))))
  is_done_first
    or find_temperature(before) is not none
    or verbs_up_to(words, words.size).any(
      verb => verb.action is :grill
        or (verb.action is :bake | :heat and (verb.at < @at or find_temperature(words) is not none))
    )
}

// Returns whether a step turns anything off and cooks nothing, as "switch off the hob and serve"
// does.
pub fn only_turns_off(written: [Word]) -> Bool {
  if not has_any(written, ["off"]) { return false }
  words = without_descriptions(written, written.size)
  at = words.find_where(word => word.text is "turn" | "switch") else return false
  has_any(words[at..].first_items(4), ["off"])
    and verbs_up_to(words, words.size).all(verb => verb.action is :work | :wait)
}

pub fn takes_dish_out(words: [Word]) -> Bool {
  has_any(words, ["remove", "removing", "out", "transfer"])
}

// Returns whether a step after the oven is turned off leaves the dish there, and cooks nothing. If
// the dish is still inside, the oven goes without saying in "leave for an hour" or "open the door".
pub fn leaves_in_oven(words: [Word], is_inside: Bool) -> Bool {
  verbs = verbs_up_to(words, words.size)
  cooks = find_temperature(words) is not none
    or turns_oven_on(words)
    or verbs.any(verb => verb.action is not :wait | :work and not is_left_to(words, verb))

  is_understood = bare_verb(words) is some("leave")
    or has_any(words, ["door"])
    or (verbs.first()?.action is some(:wait) and says_inside(words))
  not cooks
    and (mentions_oven(words) or (is_inside and is_understood and not names_resting_place(words)))
}

fn turns_oven_on(words: [Word]) -> Bool {
  for at, word in words {
    if word.text is "turn" | "switch" | "set" and is_oven_at(words, skip(words, at + 1, ["on"])) {
      return true
    }
  }

  false
}

// The heat that's left does the work in "keep warm", "leave to cook" and "let it finish baking".
fn is_left_to(words: [Word], verb: Verb) -> Bool {
  before = text_at(words, verb.at - 1)
  (before, words[verb.at].text) is ("keep", "warm")
    or (has_any(words[..verb.at], ["leave", "let", "allow"]) and before is not "and" | ",")
}

// As in "let it cool inside" or "leave it in for an hour".
fn says_inside(words: [Word]) -> Bool {
  for at, word in words {
    if word.text is "inside" | "there"
        or (word.text == "in" and text_at(words, at + 1) is "for" | "until" | "overnight" | "to") {
      return true
    }
  }

  false
}
