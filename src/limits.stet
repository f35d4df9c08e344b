// Finds a limit that's some way from its step's time, as in "for 2 hours in the fridge, preferably
// overnight".
import ./times { TimePhrase, find_phrases, only_offers_limit }
import ./verbs { next_job_at }
import ./words { Word, has_any, is_punctuation, text_at }

// Returns whether `time` is such a limit, with no job of its own. The time before it ends at
// `from`.
pub fn is_distant_limit(words: [Word], from: Size, time: TimePhrase) -> Bool {
  for at in from..time.first {
    if only_offers_limit(words, at, time.first) {
      return is_set_off(words, at, time)
        and only_describes(words[from..at])
        and ends_limit(words, time)
    }
  }

  false
}

// Returns whether a clause is nothing but a limit, as "Ideally overnight, soak the beans" isn't.
pub fn is_only_limit(words: [Word]) -> Bool {
  time = find_phrases(words).first() else return false
  only_offers_limit(words, 0, time.first)
    and ends_limit(words, time)
    and only_describes(words[time.end..])
}

// In "before resting for up to 10 minutes", the time belongs to the words before it. A dash is no
// word, and shows only as a gap.
fn is_set_off(words: [Word], at: Size, time: TimePhrase) -> Bool {
  for next in at..time.first {
    if words[next].start - words[next - 1].end > 1 { return true }
  }

  has_any(words[at..time.first], [
    ",", ";", ":", ".", "!", "(", "[", "or", "and", "preferably", "ideally",
  ])
}

// Anything else makes the time more than a limit, as in "up to 30 minutes at 180" or "up to an hour
// later".
fn ends_limit(words: [Word], time: TimePhrase) -> Bool {
  next = words.get(time.end) else return true
  is_punctuation(next) or next.text is "and" | "or" | "then" | "if" | "so" | "for"
}

// Returns whether the words after a time add no job, whether or not its verb is known.
fn only_describes(words: [Word]) -> Bool {
  for at, word in words {
    adds_job = match word.text {
      ";" => true
      "then" => text_at(words, at - 2) != "now"
      "," => not opens_description(words, at + 1)
      "and" => text_at(words, at - 1) != "now" and not joins_things(words, at)
      else => false
    }

    if adds_job { return false }
  }

  next_job_at(words, 0, words.size) is none
}

// As in "in the fridge", "tightly covered" or "turning once".
fn opens_description(words: [Word], at: Size) -> Bool {
  first = text_at(words, at)
  word = if first.ends_with("ly") or first == "well" { text_at(words, at + 1) } else { first }
  word is "" | "in" | "on" | "at" | "under" | "over" | "with" | "until" | "or" | "if"
    or word.ends_with("ed")
    or word.ends_with("ing")
}

// As in "in oil and lemon juice", but not "in a bowl and keep in the fridge".
fn joins_things(words: [Word], at: Size) -> Bool {
  has_any(words[..at], ["in", "with", "until"])
    and text_at(words, at - 1) != ","
    and text_at(words, at + 2) is not "in" | "into" | "on" | "to" | "with" | "the" | "a" | "it"
      | "them"
}
