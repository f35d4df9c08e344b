// Finds the places to cook that a step names.
import ./kitchen { Temperature }
import ./words { Word, has_any, skip, text_at }

// Where a dish cooks. The oven's temperature isn't here, since a later step may change it.
pub type Place = burner | oven | grill(Temperature)

pub fn mentions_oven(words: [Word]) -> Bool {
  for at in 0..words.size {
    if is_oven_named_at(words, at) { return true }
  }

  false
}

// The oven that a dish is taken out of doesn't count.
pub fn is_oven_named_at(words: [Word], at: Size) -> Bool {
  is_leaving = text_at(words, at - 1) == "from"
    or text_at(words, at - 2) is "from" | "out"
    or (text_at(words, at - 3) == "out" and text_at(words, at - 2) == "of")
  text_at(words, at) == "oven" and not is_utensil_at(words, at) and not is_leaving
}

pub fn mentions_grill(words: [Word]) -> Bool { has_any(words, ["grill", "broiler"]) }

// As in "a baking tray", "the roasting tins" or "an oven-proof dish".
pub fn mentions_tray(words: [Word]) -> Bool {
  for at, word in words {
    if word.text is "baking" | "roasting"
        and text_at(words, at + 1) is "tray" | "tin" | "sheet" | "dish" | "pan" | "trays" | "tins"
          | "sheets" | "dishes" | "pans" {
      return true
    }
  }

  mentions_oven_dish(words)
}

// An oven-proof pan isn't one, since it's as often on a burner.
pub fn mentions_oven_dish(words: [Word]) -> Bool {
  for at, word in words {
    if word.text == "oven"
        and text_at(words, skip(words, at + 1, ["proof", "safe"])) is "dish" | "tray" | "tin"
          | "casserole" | "dishes" | "trays" | "tins" {
      return true
    }
  }

  false
}

pub fn mentions_cookware(words: [Word]) -> Bool {
  for at in 0..words.size {
    if is_cookware_at(words, at) { return true }
  }

  false
}

// As in "in a frying pan", but not "in its roasting pan" or "in the pan juices".
fn is_cookware_at(words: [Word], at: Size) -> Bool {
  words[at].text is "pan" | "pot" | "griddle" | "steamer" | "microwave" | "barbecue"
    and has_any(words[max(at - 3, 0)..at], ["in", "into", "on", "to"])
    and text_at(words, at - 1) is not "roasting" | "baking"
    and text_at(words, at + 1) != "juices"
}

// These words are enough to put a step on a burner, whatever its verb.
pub fn is_surely_on_burner(words: [Word]) -> Bool {
  for at, word in words {
    is_flame = word.text is "heat" | "flame"
      and text_at(words, at - 1) is "low" | "medium" | "high" | "gentle"
    if is_flame or word.text is "hob" | "burner" | "stove" | "saucepan" | "skillet" | "wok" {
      return true
    }
  }

  false
}

// These words are only enough to stop a step from being taken for the oven's, so there are more of
// them. "A pan" counts, but "the pan" is the one that the dish is already in.
pub fn may_be_on_burner(words: [Word]) -> Bool {
  for at, word in words {
    is_own_pan = word.text is "pan" | "pot" and text_at(words, at - 1) is "the" | "its" | "same"
    if not is_own_pan and is_cookware_at(words, at) { return true }
    if word.text is "stovetop" | "cooktop" | "hotplate" | "hobs" | "burners" { return true }
    if word.text is "over" | "on" and names_appliance(object_at(words, at + 1), ["heat", "flame"]) {
      return true
    }
  }

  is_surely_on_burner(words)
}

// As in "in the fridge" or "on a wire rack", but not in what follows, such as "and set aside".
pub fn names_resting_place(words: [Word]) -> Bool {
  for at, word in words {
    if word.text is "and" | "before" { return false }
    if word.text is "fridge" | "refrigerator" | "freezer" | "counter" | "worktop" | "board"
          | "plate" | "room" | "wire" | "cooling" | "outside"
        or (text_at(words, at - 1), word.text) is ("out", "of")
          | ("a", "rack")
          | ("the", "side")
          | ("warm" | "cool", "place") {
      return true
    }
  }

  false
}

// Finds "in the oven", "to a hot oven", "on the top shelf of the oven" or "under the grill".
pub fn oven_or_grill_in(words: [Word]) -> Place? {
  for at, word in words {
    if word.text is not "in" | "into" | "inside" | "to" | "on" | "onto" | "under" | "beneath"
        or text_at(words, at - 1) is "next" | "close" {
      continue
    }

    object = object_at(words, at + 1)
    if names_appliance(object, ["grill", "broiler"]) { return :grill(:unstated) }
    is_inside = word.text is "in" | "into" | "inside" | "to" or has_any(object, ["shelf", "rack"])
    if is_inside and names_appliance(object, ["oven"]) { return :oven }
  }

  none
}

// "On the grill" isn't enough, since that may be a barbecue.
pub fn is_under_grill(words: [Word]) -> Bool {
  for at, word in words {
    if word.text is "under" | "beneath"
        and text_at(words, at - 1) != "from"
        and names_appliance(object_at(words, at + 1), ["grill", "broiler"]) {
      return true
    }
  }

  false
}

pub fn is_oven_at(words: [Word], at: Size) -> Bool {
  names_appliance(object_at(words, at), ["oven"])
}

// Returns the words from `first` on that name one thing, such as "the top of a hot, preheated
// oven".
fn object_at(words: [Word], first: Size) -> [Word] {
  for at in first..words.size {
    is_over = match words[at].text {
      "," => text_at(words, at + 1) is not "preheated" | "hot" | "fan"
      "and" | "until" | "while" | "before" | "as" | "with" | "for" | "at" => true
      "in" | "into" | "inside" | "to" | "on" | "onto" | "under" | "beneath" => true
      "over" | "above" | "from" | "out" | "off" | "near" | "by" | "beside" | "front" => true
      else => false
    }

    if is_over { return words[first..at] }
  }

  words[first..]
}

fn names_appliance(words: [Word], names: [Str]) -> Bool {
  for at, word in words {
    if names.has(word.text) and not is_utensil_at(words, at) { return true }
  }

  false
}

// A Dutch oven, a heat-proof dish and a grill pan are only things to cook with.
fn is_utensil_at(words: [Word], at: Size) -> Bool {
  text_at(words, at - 1) is "dutch" | "microwave"
    or text_at(words, at + 1) is "proof" | "safe" | "dish" | "tray" | "tin" | "pan" | "gloves"
      | "dishes" | "trays" | "tins"
}
