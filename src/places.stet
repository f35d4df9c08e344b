// Finds the places to cook that a step names.
import ./kitchen { Temperature }
import ./words { Word, has_any, text_at }

// Where a dish cooks. The oven's temperature isn't here, since a later step may change it.
pub type Place = burner | oven | grill(Temperature)

pub fn mentions_oven(words: [Word]) -> Bool {
  for at, word in words {
    is_leaving = text_at(words, at - 1) == "from"
      or text_at(words, at - 2) is "from" | "out"
      or (text_at(words, at - 3) == "out" and text_at(words, at - 2) == "of")
    if word.text == "oven" and text_at(words, at - 1) != "dutch" and not is_leaving { return true }
  }

  false
}

pub fn mentions_grill(words: [Word]) -> Bool { has_any(words, ["grill", "broiler"]) }

// As in "in a frying pan", but not "in its roasting pan" or "in the pan juices".
pub fn mentions_cookware(words: [Word]) -> Bool {
  for at, word in words {
    if word.text is "pan" | "pot" | "griddle" | "steamer" | "microwave" | "barbecue"
        and has_any(words[max(at - 3, 0)..at], ["in", "into", "on", "to"])
        and text_at(words, at - 1) is not "roasting" | "baking"
        and text_at(words, at + 1) != "juices" {
      return true
    }
  }

  false
}

pub fn mentions_burner(words: [Word]) -> Bool {
  for at, word in words {
    is_flame = word.text is "heat" | "flame"
      and text_at(words, at - 1) is "low" | "medium" | "high" | "gentle"
    if is_flame or word.text is "hob" | "burner" | "stove" | "saucepan" | "skillet" | "wok" {
      return true
    }
  }

  false
}
