// What one step's words say by themselves, whatever came before in the dish.
import ./kitchen { Temperature }
import ./places { is_oven_at, is_surely_on_burner, mentions_grill, mentions_tray }
import ./temperatures { find_temperature, gives_new_temperature }
import ./times { TimePhrase }
import ./turns { last_turn }
import ./verbs { Action, Verb, opening_verb, verbs_up_to, without_descriptions }
import ./words { Word, has_any, skip, text_at }

// A description, as in "toss until coated and roast", says nothing of what's needed. So `words`
// leaves it out, and positions are in `words`. But it may have the oven's temperature.
pub type StepWords {
  written: [Word],
  pub readonly words: List<Word>,
  pub readonly time: TimePhrase?,
  pub readonly verbs: List<Verb>,
  pub readonly temperature: Temperature?,
  // Its job is "cook", which could be anywhere.
  pub readonly is_cook: Bool,
}

pub fn StepWords.new(written: [Word], written_time: TimePhrase?) -> StepWords {
  claim result.time?.minutes == written_time?.minutes

  // Descriptions are only cut before the time.
  words = without_descriptions(written, written_time?.first else written.size)
  time = written_time.map(phrase => phrase.moved_back(written.size - words.size))
  time_at = time?.first else words.size
  verbs = verbs_up_to(words, time_at)
  is_cook = is_cook_step(words, verbs.last(), time_at)
  StepWords { written, words, time, verbs, temperature: find_temperature(written), is_cook }
}

// In "baste and continue to cook", "cook" doesn't stand where a verb is looked for.
fn is_cook_step(words: [Word], main_verb: Verb?, time_at: Size) -> Bool {
  if main_verb is some(verb) and text_at(words, verb.at) is "cook" | "cooking" { return true }
  for at in (main_verb?.at else 0)..time_at {
    if words[at].text == "cook" and (main_verb is none or text_at(words, at - 2) == "continue") {
      return true
    }
  }

  false
}

// The verb that the time belongs to.
pub fn StepWords.main_verb(self) -> Verb? { @verbs.last() }

pub fn StepWords.has_minutes(self) -> Bool { @time?.minutes is not none }

pub fn StepWords.only_serves(self) -> Bool {
  not @has_minutes() and opening_verb(@words) is some("serve")
}

// Returns the words from the verb up to any "and" after the time, which may add another job.
pub fn StepWords.job_words(self) -> [Word] {
  first = @main_verb()?.at else return @words
  from = max(first, @time?.end else @words.size)
  added = @words[from..].find_where(word => word.text == "and") else return @words[first..]
  @words[first..from + added]
}

pub fn StepWords.cooks_on_tray(self) -> Bool {
  @is_cook and mentions_tray(@words[..@afterwards_at()])
}

pub fn StepWords.goes_on_tray_afterwards(self) -> Bool {
  @is_cook and mentions_tray(@words[@afterwards_at()..])
}

// Finds the "and" in "cook for 10 minutes and tip into a dish", or else the step's end. The ones in
// "and up to 20 minutes" and "now and then" are still about the cooking.
fn StepWords.afterwards_at(self) -> Size {
  for at in (@time?.end else @words.size)..@words.size {
    if @words[at].text == "and"
        and text_at(@words, at - 1) != "now"
        and text_at(@words, at + 1) != "up" {
      return at
    }
  }

  @words.size
}

// The word has to go with the time, which it doesn't in "cook with more salt for 5 minutes".
pub fn StepWords.is_further_cooking(self) -> Bool {
  if not @is_cook { return false }
  phrase = @time else {
    more_at = @words.find_last_where(word => word.text == "more") else return false
    return text_at(@words, more_at - 1) is "few" | "several"
      and text_at(@words, more_at + 1) is "minutes" | "mins" | "hours" | "seconds"
  }

  var first = phrase.first
  while text_at(@words, first - 1) is "about" | "good" | "full" | "further" | "another" {
    first -= 1
  }

  has_any(@words[first..phrase.end], ["further", "more", "another"])
    or text_at(@words, phrase.end) is "more" | "further"
}

// As in "then 10 minutes uncovered", "give it five more minutes" or "reducing the heat for an
// hour".
pub fn StepWords.continues_last_step(self) -> Bool {
  time_at = @time?.first else return false
  @words[..time_at].all(word => word.text is "and" | "then" | "for" | "about")
    or has_any(@words[time_at..], ["more", "another", "longer"])
    or has_any(@words, ["further"])
    or (last_turn(@words[..time_at]) is some(turn) and @words[turn.first].text.ends_with("ing"))
}

// "Cook the pasta" starts something new, where "cook for ten minutes" carries on.
pub fn StepWords.has_object(self, verb: Verb) -> Bool {
  next = text_at(@words, skip(@words, verb.at + 1, ["it", "them"]))
  next is not "for" | "until" | "another" | "uncovered" | "covered" | "through" | ","
    and next.to_int() is none
}

// "Simmer, stirring" keeps the cook at the pan, but "stirring occasionally" doesn't.
pub fn StepWords.needs_watching(self) -> Bool {
  if has_any(@words, ["constantly", "continuously", "continually"]) { return true }
  has_any(@words, ["stirring", "whisking"])
    and not has_any(@words, ["occasionally", "every", "once", "twice", "halfway", "now", "without"])
}

// The temperature is the oil's in "add oil and heat to 180" and "cook in oil at 180". It isn't in
// "add oil and cook at 180" or "cook with oil at 180".
pub fn StepWords.heats_liquid(self) -> Bool {
  liquids = ["oil", "water", "milk", "syrup", "sugar"]
  job = @job_words()
  if not has_any(job, ["at"]) { return has_any(@words, liquids) }
  end = job.find_where(word => word.text == "with") else job.size
  has_any(job[..end], liquids)
}

// As in "heat up the oven" or "switch on the oven", and "preheat to 200", where it goes unsaid.
pub fn StepWords.heats_oven(self, action: Action) -> Bool {
  is_understood = action is :bake and not mentions_grill(@words) and not is_surely_on_burner(@words)
  for at, word in @words {
    if word.text is not "heat" | "preheat" | "warm" | "set" | "put" | "turn" | "switch" { continue }
    next = skip(@words, at + 1, ["on", "up", "down"])
    if is_oven_at(@words, next) { return true }
    if is_understood and word.text is "heat" | "preheat" and text_at(@words, next) == "to" {
      return true
    }
  }

  false
}

// "Heat the oven" and "turn down the heat" cook nothing.
pub fn StepWords.only_sets_heat(self) -> Bool {
  at = @main_verb()?.at
    else @words.find_where(word => word.text is "turn" | "switch")
    else return false
  object_at = skip(@words, skip(@words, at + 1, ["on", "off", "up", "down"]), ["the", "your"])
  @words[at].text == "preheat"
    or (@words[at].text is "heat" | "reduce" | "set" | "put" | "turn" | "switch"
      and text_at(@words, object_at) is "oven" | "grill" | "broiler" | "heat" | "temperature")
}

// Returns whether a step that's in the oven turns it up or down, and doesn't say to what. In "heat
// the oven to 200, reduce the heat and simmer", the second heat is the burner's.
pub fn StepWords.turns_oven_to_unknown(self, uses_burner: Bool) -> Bool {
  turn = last_turn(@written) else return false
  is_burners = uses_burner and not turn.names_oven and @temperature is not none
  not is_burners and not gives_new_temperature(@written, turn.first)
}
