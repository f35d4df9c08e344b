// Finds the asides that give a step's time for another case, as in "(25 minutes if frozen)".
import ./times { TimePhrase, only_offers_limit, phrase_at }
import ./verbs { is_waiting, next_job_at, opening_verb, verbs_up_to }
import ./words { Word, before_hedge, has_any, is_content, skip, text_at }

// The words from `first` up to `end`.
pub data Aside { first: Size, end: Size }

// Returns the aside that offers `time` as a choice. The time before it ends at `from`. In "boil for
// 10 minutes and chill (2 hours if you can)" there's none, since the hours are the chilling's.
pub fn choice_around(words: [Word], from: Size, time: TimePhrase) -> Aside? {
  aside = try (in_own_brackets(words, from, time)
    else after_or(words, from, time)
    else in_shared_brackets(words, from, time))
  if next_job_at(words, from, aside.first) is none { aside } else { none }
}

// Brackets that open at `from`, right after the time before, need no "if", as in "90 minutes (1½
// hours)". The aside ends early if more work follows in them.
pub fn choice_right_after(words: [Word], from: Size, time: TimePhrase) -> Aside? {
  if words[from].text is not "(" | "[" { return none }
  end = bracket_end(words, from + 1) else words.size
  if end < time.end
      or adds_work(words[from + 1..before_hedge(words, time.first)])
      or names_job(words[time.end..end]) {
    return none
  }

  job_at = next_job_at(words, time.end, end) else end
  size = words[time.end..job_at].find_where(word => word.text == "plus") else job_at - time.end
  Aside { first: from, end: time.end + size }
}

// As in "plus", "rest for" or "make the sauce for". "Allow 25 minutes" is no job.
fn adds_work(lead: [Word]) -> Bool {
  has_object = text_at(lead, 1) is "the" | "it" | "them"
    and text_at(lead, 0) is not "for" | "in" | "on" | "with" | "or"
  has_object
    or has_any(lead.first_items(1), ["and", "+"])
    or has_any(lead, ["plus", "add", "extra", "another", "further", "then", "meanwhile"])
    or verbs_up_to(lead, lead.size)
      .any(verb => verb.at < lead.size - 1 or lead[verb.at].text != "allow")
}

// As in the words after the time in "5 minutes to cool" or "5 minutes resting".
fn names_job(rest: [Word]) -> Bool {
  if text_at(rest, 0) == "to" { return opening_verb(rest[1..].first_items(1)) is not none }
  is_waiting(text_at(rest, skip(rest, 0, ["of", "for"])))
}

// Returns whether the words before a time say no more than which case it's for.
pub fn only_names_case(lead: [Word]) -> Bool {
  without_condition(lead).all(word => not is_content(word) or word.text is "for" | "about")
}

// Leaves out an opening "if frozen,".
fn without_condition(lead: [Word]) -> [Word] {
  first = lead.find_where(word => is_content(word)) else return lead
  if lead[first].text != "if" { return lead }
  comma = lead[first..].find_where(word => word.text == ",") else return lead
  lead[first + comma + 1..]
}

// As in "20 minutes (if frozen, 25 minutes)". A bracket that's still open runs to the end.
fn in_own_brackets(words: [Word], from: Size, time: TimePhrase) -> Aside? {
  var at = from
  while at < time.first {
    if words[at].text is not "(" | "[" {
      at += 1
      continue
    }

    end = bracket_end(words, at + 1) else words.size
    if end > time.first { return with_if(words, Aside { first: at, end }) }
    at = end
  }

  none
}

// As in "(20 minutes if fresh, 25 minutes if frozen)".
fn in_shared_brackets(words: [Word], from: Size, time: TimePhrase) -> Aside? {
  joint = from + try words[from..time.first].find_last_where(word => word.text is "," | ";")
  if not only_names_case(words[joint..time.first]) { return none }
  end = try bracket_end(words, from)
  if end > time.first { with_if(words, Aside { first: from, end }) } else { none }
}

// Returns the position after the bracket that closes one that's open at `from`.
fn bracket_end(words: [Word], from: Size) -> Size? {
  var depth = 1
  for at in from..words.size {
    if words[at].text is "(" | "[" { depth += 1 }
    if words[at].text is ")" | "]" { depth -= 1 }
    if depth == 0 { return at + 1 }
  }

  none
}

// As in "20 minutes, or 25 minutes if frozen", but not "or until golden, rest for 5 minutes if
// hot".
fn after_or(words: [Word], from: Size, time: TimePhrase) -> Aside? {
  for at in reverse from..time.first {
    // A semicolon before words such as "or ideally" acts as a comma.
    is_comma =
      words[at].text == "," or (words[at].text == ";" and only_offers_limit(words, at, time.first))
    if not is_comma or text_at(words, at + 1) != "or" { continue }
    lead = words[skip(words, at + 2, [","])..time.first]
    if has_any(lead, [";", "then", "until"]) or has_any(without_condition(lead), [",", "and"]) {
      return none
    }

    return with_if(words, Aside { first: at, end: unbracketed_end(words, time.end) })
  }

  none
}

// With no brackets, an aside ends where another job or time could begin.
fn unbracketed_end(words: [Word], from: Size) -> Size {
  for at in from..words.size {
    is_over = match words[at].text {
      "," => text_at(words, at + 1) != "if"
      ";" | "(" | ")" | "[" | "]" | "and" | "then" | "before" | "or" => true
      else => phrase_at(words, at) is not none
    }

    if is_over { return at }
  }

  words.size
}

fn with_if(words: [Word], aside: Aside) -> Aside? {
  if has_any(words[aside.first..aside.end], ["if"]) { aside } else { none }
}
