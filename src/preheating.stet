// Tells a step that only heats the oven from one that has another job too.
//
// The cook is told to skip such a step, so a word that isn't known here is taken for a job.
import ./amounts { spelled_at }
import ./turns { is_level }
import ./words { Word, has_any, is_content, text_at }

const known_words = """
  pre preheat heat warm set put turn switch on up
  the your a an it its oven s fan forced assisted convection conventional electric regular
  to at for of if is using with about around roughly approx approximately very
  temperature temp setting degrees degree deg c f celsius centigrade fahrenheit gas mark
  please back again few several minutes
  """

// `words` are those of a step that heats the oven.
pub fn has_no_other_job(words: [Word]) -> Bool {
  // Turning it up, and not saying to what, is only a change.
  if has_any(words, ["turn"]) and has_any(words, ["up"]) and not has_any(words, ["to"]) {
    return false
  }

  var at = lead_in_size(words)
  while words.get(at) is some(word) {
    if spelled_at(words, at) is some(number) {
      at = number.end
    } else if is_about_heating(word) {
      at += 1
    } else {
      return false
    }
  }

  true
}

fn is_about_heating(word: Word) -> Bool {
  not is_content(word)
    or word.text[0].is_digit()
    or is_level(word.text)
    or known_words.words().has(word.text)
}

// Counts the words that only say when, as "Step 2:" and "While the dough rises," do.
fn lead_in_size(words: [Word]) -> Size {
  end = words.find_where(word => word.text is "," | ":") else return 0
  match (text_at(words, 0), text_at(words, 1)) {
    ("step", _) | ("to", "serve" | "finish" | "assemble") if end == 2 => end
    ("while" | "when" | "once", "the" | "it" | "that" | "they" | "ready") => end
    ("in", "the") if text_at(words, 2) == "meantime" and end == 3 => end
    else => 0
  }
}
