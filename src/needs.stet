// Works out whether a step needs hands, a burner or the oven.
import ./kitchen { Needs, Temperature }
import ./temperatures { find_temperature }
import ./verbs { Action, Verb, verbs_up_to }
import ./words { Word, skip, text_at }

// Reads one dish's steps in order, since "bake for ten minutes more" depends on what came before.
pub type NeedsReader {
  temperature: Temperature = :unstated,
  last_action: Action = :work,
  is_in_oven: Bool = false,
}

pub fn NeedsReader.new() -> NeedsReader { NeedsReader {} }

// `time_at` is the position of the step's time, or the number of words if it has none.
pub fn NeedsReader.read(edit self, words: [Word], time_at: Size) -> Needs {
  stated = find_temperature(words)
  found = verbs_up_to(words, time_at)
  action = @action(words, found.last(), time_at, stated)
  uses_oven =
    action is :bake | :grill or mentions_oven(words) or found.any(verb => verb.action is :bake)
  uses_burner = action is :fry | :boil or (not uses_oven and mentions_burner(words))

  if uses_oven and stated is some(temperature) { @temperature = temperature }
  temperature = if action is :grill { stated else :unstated } else { @temperature }

  // Preheating the oven doesn't put the dish in it.
  if uses_oven or uses_burner {
    @is_in_oven = uses_oven and not has_any(words, ["preheat", "heat"])
  }

  @last_action = action

  Needs {
    hands: action is :work | :fry or needs_watching(words),
    burner: uses_burner,
    oven: if uses_oven { temperature } else { none },
  }
}

// A step that isn't understood is taken to be hands-on, so that the cook is never double-booked.
fn NeedsReader.action(
  self,
  words: [Word],
  main_verb: Verb?,
  time_at: Size,
  stated: Temperature?,
) -> Action {
  is_oven_named = mentions_oven(words)
    or (stated is not none and not has_any(words, ["oil", "water", "milk", "syrup", "sugar"]))

  verb = main_verb else {
    if action_of_place(words, is_oven_named) is some(action) { return action }
    return if continues_last_step(words, time_at) { @last_action } else { :work }
  }

  stays_in_oven = @is_in_oven and not has_object(words, verb) and not mentions_burner(words)
  match verb.action {
    :place => action_of_place(words, is_oven_named) else :work
    :heat => if is_oven_named or stays_in_oven { :bake } else { :boil }
    :boil if mentions_oven(words) and text_at(words, verb.at) is "braise" | "stew" => :bake
    :fry if mentions_oven(words) and text_at(words, verb.at) is "brown" | "toast" => :bake
    else => verb.action
  }
}

fn action_of_place(words: [Word], is_oven_named: Bool) -> Action? {
  if has_any(words, ["grill", "broiler"]) { return :grill }
  if has_any(words, ["fridge", "refrigerator", "freezer", "aside"]) { return :wait }
  if is_oven_named { :bake } else { none }
}

// As in "then 10 minutes uncovered", or "give it five more minutes".
fn continues_last_step(words: [Word], time_at: Size) -> Bool {
  time_at < words.size
    and (words[..time_at].all(word => word.text is "and" | "then" | "for" | "about")
      or has_any(words[time_at..], ["more", "another", "longer"])
      or has_any(words, ["further"]))
}

// "Cook the pasta" starts something new, where "cook for ten minutes" carries on.
fn has_object(words: [Word], verb: Verb) -> Bool {
  next = text_at(words, skip(words, verb.at + 1, ["it", "them"]))
  next is not "for" | "until" | "another" | "uncovered" | "covered" | "through" | ","
    and next.to_int() is none
}

fn mentions_oven(words: [Word]) -> Bool {
  for at, word in words {
    is_leaving = text_at(words, at - 1) == "from"
      or text_at(words, at - 2) is "from" | "out"
      or (text_at(words, at - 3) == "out" and text_at(words, at - 2) == "of")
    if word.text == "oven" and text_at(words, at - 1) != "dutch" and not is_leaving { return true }
  }

  false
}

fn mentions_burner(words: [Word]) -> Bool {
  for at, word in words {
    is_flame = word.text is "heat" | "flame"
      and text_at(words, at - 1) is "low" | "medium" | "high" | "gentle"
    if is_flame or word.text is "hob" | "burner" | "stove" | "saucepan" | "skillet" | "wok" {
      return true
    }
  }

  false
}

// "Simmer, stirring" keeps the cook at the pan, but "stirring occasionally" doesn't.
fn needs_watching(words: [Word]) -> Bool {
  if has_any(words, ["constantly", "continuously", "continually"]) { return true }
  has_any(words, ["stirring", "whisking"])
    and not has_any(words, ["occasionally", "every", "once", "twice", "halfway", "now", "without"])
}

fn has_any(words: [Word], wanted: [Str]) -> Bool { words.any(word => wanted.has(word.text)) }
