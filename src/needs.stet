// Works out whether a step needs hands, a burner or the oven.
import ./kitchen { Needs, Temperature }
import ./oven_off { find_switch, leaves_in_oven, takes_dish_out }
import ./places {
  Place, is_oven_at, is_under_grill, mentions_burner, mentions_cookware, mentions_grill,
  mentions_oven, mentions_oven_dish, mentions_tray, names_burner, names_resting_place,
  oven_or_grill_in,
}
import ./preheating { has_no_other_job }
import ./temperatures { find_temperature, gives_new_temperature }
import ./times { TimePhrase }
import ./turns { last_turn, only_turns }
import ./verbs {
  Action, Verb, bare_verb, opening_verb, puttings, verbs_up_to, without_descriptions,
}
import ./words { Word, has_any, is_content, skip, text_at }

table action_at(place: Place) -> Action {
  :burner   => :boil
  :oven     => :bake
  :grill(_) => :grill
}

// What a step with no time, or the words after a step's time, leave ready for the next one.
type Preparation = put(Place) | tray_or_hot_oven

// Where the dish is, just after a step that leaves the oven off.
type Cooling = inside | taken_out

// Reads one dish's steps in order, since "bake for ten minutes more" depends on what came before.
pub type NeedsReader {
  temperature: Temperature = :unstated,
  last_action: Action = :work,
  is_in_oven: Bool = false,
  follows_oven_step: Bool = false,
  last_cooked: Place? = none,
  preparation: Preparation? = none,
  cooling: Cooling? = none,
}

pub fn NeedsReader.new() -> NeedsReader { NeedsReader {} }

// Returns none for a step that only heats the oven, which the plan sees to.
pub fn NeedsReader.read(edit self, written: [Word], written_time: TimePhrase?) -> Needs? {
  claim if result is none { written_time?.minutes is none }

  // A description says nothing of what's needed, but may have the oven's temperature.
  var stated = find_temperature(written)
  words = without_descriptions(written, written_time?.first else written.size)
  cut = written.size - words.size
  time = written_time.map(phrase => TimePhrase {
    ..phrase,
    first: phrase.first - cut,
    end: phrase.end - cut,
  })

  time_at = time?.first else words.size
  found = verbs_up_to(words, time_at)
  is_cook = is_cook_step(words, found.last(), time_at)
  is_oven_turn = @follows_oven_step and only_turns(words)
  implied_place: Place? = if is_oven_turn {
    :oven
  } else if is_cook and is_further_time(words, time) {
    if stated is none { @place_to_carry_on(words) } else { none }
  } else {
    @place_made_ready(words, time, stated, is_cook)
  }

  action =
    implied_place.map(place => action_at(place)) else @action(words, found.last(), time, stated)
  uses_grill = action is :grill or is_under_grill(words)
  uses_oven =
    action is :bake or uses_grill or mentions_oven(words) or found.any(verb => verb.action is :bake)
  uses_burner = action is :fry | :boil or (not uses_oven and mentions_burner(words))

  // Serving needs only hands, whatever it mentions. But no dish may be in an oven that it turns
  // off.
  only_serves = time?.minutes is none and opening_verb(words) is some("serve")
  if only_serves { @cooling = none }
  (uses_heat, oven_off) = @read_oven_off(words, time, action, uses_oven, uses_burner)

  if uses_oven and turns_oven_to_unknown(written, uses_burner) { stated = :unstated }
  if uses_oven and stated is some(temperature) {
    @temperature = temperature
    if temperature is :unstated and @last_cooked is some(:grill(_)) {
      @last_cooked = :grill(:unstated)
    }
  }

  temperature = match implied_place {
    some(:grill(as_before)) => stated else as_before
    _ if uses_grill => stated else :unstated
    else => @temperature
  }

  // Preheating the oven doesn't put the dish in it.
  if uses_oven or uses_burner {
    @is_in_oven = is_oven_turn or (uses_oven and not has_any(words, ["preheat", "heat"]))
    if not is_oven_turn and not only_sets_heat(words, found.last()) {
      @last_cooked = if uses_burner {
        :burner
      } else if uses_grill {
        :grill(temperature)
      } else {
        :oven
      }
    }
  }

  is_skipped = time?.minutes is none
    and not @follows_oven_step
    and heats_oven(words, action)
    and has_no_other_job(words)

  @last_action = action
  @follows_oven_step = uses_oven and not is_skipped and not only_serves
  @preparation = if time?.minutes is none {
    preparation_in(words, found.last(), action, stated)
  } else if is_cook and mentions_tray(words[afterwards_at(words, time)..]) {
    :tray_or_hot_oven
  } else {
    none
  }

  if is_skipped { return none }
  if only_serves {
    return Needs { hands: true, oven: if oven_off { :off } else { :unused } }
  }

  Needs {
    hands: action is :work | :fry or needs_watching(words),
    burner: uses_burner,
    oven: match (uses_heat, oven_off) {
      (true, true) => :on_then_off(temperature)
      (true, false) => :on(temperature)
      (false, true) => :off
      (false, false) => :unused
    },
  }
}

// Returns whether a step needs the oven's heat, and whether it leaves the oven off.
fn NeedsReader.read_oven_off(
  edit self,
  words: [Word],
  time: TimePhrase?,
  action: Action,
  uses_oven: Bool,
  uses_burner: Bool,
) -> (Bool, Bool) {
  was_cooling = @cooling.take()
  is_after_baking = @follows_oven_step and @last_cooked is not some(:burner)
  uses_heat = if find_switch(words) is some(switch)
      and (switch.names_oven or (not uses_burner and switch.is_ovens(words, is_after_baking))) {
    uses_oven and switch.needs_heat(words, time, is_bake: action is :bake)
  } else if was_cooling is not none
      and action is not :grill
      and leaves_in_oven(words, is_inside: was_cooling is some(:inside)) {
    false
  } else {
    return (uses_oven, false)
  }

  @cooling = if takes_dish_out(words) { :taken_out } else { was_cooling else :inside }
  (uses_heat, true)
}

// Returns whether a step that's in the oven turns it up or down, and doesn't say to what. In "heat
// the oven to 200, reduce the heat and simmer", the second heat is the burner's.
fn turns_oven_to_unknown(words: [Word], uses_burner: Bool) -> Bool {
  turn = last_turn(words) else return false
  is_burners = uses_burner and not turn.names_oven and find_temperature(words) is not none
  not is_burners and not gives_new_temperature(words, turn.first)
}

// A step that isn't understood is taken to be hands-on, so that the cook is never double-booked.
fn NeedsReader.action(
  self,
  words: [Word],
  main_verb: Verb?,
  time: TimePhrase?,
  stated: Temperature?,
) -> Action {
  job = job_words(words, main_verb, time)
  is_oven_heat = stated is not none and not heats_liquid(words, job)
  is_oven_named = mentions_oven(words) or is_oven_heat

  verb = main_verb else {
    if action_of_place(words, is_oven_named) is some(action) { return action }
    return if continues_last_step(words, time?.first else words.size) {
      @last_action
    } else {
      :work
    }
  }

  // Browning and braising can be done on a burner or in the oven, so the job's own words decide.
  word = text_at(words, verb.at)
  if verb.action is :heat or word is "braise" | "stew" | "brown" | "toast" | "melt" | "char" {
    if is_under_grill(job) { return :grill }
    if verb.action is not :fry and mentions_oven_dish(job) { return :bake }
    if mentions_oven(job)
        or (is_oven_heat
          and word != "melt"
          and find_temperature(job) is not none
          and not names_burner(job)) {
      return :bake
    }
  }

  stays_in_oven = @is_in_oven and not has_object(words, verb) and not mentions_burner(words)
  match verb.action {
    :place => action_of_place(
      words,
      is_oven_named or (time is not none and mentions_oven_dish(job)),
    ) else :work
    :heat => if is_oven_named or stays_in_oven { :bake } else { :boil }
    else => verb.action
  }
}

// Returns the words from a step's verb up to any "and" after its time, which may add another job.
fn job_words(words: [Word], main_verb: Verb?, time: TimePhrase?) -> [Word] {
  first = main_verb?.at else return words
  from = max(first, time?.end else words.size)
  added = words[from..].find_where(word => word.text == "and") else return words[first..]
  words[first..from + added]
}

// The temperature is the oil's in "add oil and heat to 180" and "cook in oil at 180". It isn't in
// "add oil and cook at 180" or "cook with oil at 180".
fn heats_liquid(words: [Word], job: [Word]) -> Bool {
  liquids = ["oil", "water", "milk", "syrup", "sugar"]
  if not has_any(job, ["at"]) { return has_any(words, liquids) }
  end = job.find_where(word => word.text == "with") else job.size
  has_any(job[..end], liquids)
}

// Further cooking is where the step says, or else where the dish last cooked.
fn NeedsReader.place_to_carry_on(self, words: [Word]) -> Place? {
  if mentions_grill(words) {
    return if @last_cooked is some(:grill(_)) { @last_cooked } else { :grill(:unstated) }
  }

  if mentions_oven(words) { return :oven }
  if mentions_burner(words) or mentions_cookware(words) { :burner } else { @last_cooked }
}

// A bare step is where the dish was just put, and "cook" is in the oven if there's a tray or the
// oven was just heated. A step's own place comes first. Returns none if the step is to be read by
// itself.
fn NeedsReader.place_made_ready(
  self,
  words: [Word],
  time: TimePhrase?,
  stated: Temperature?,
  is_cook: Bool,
) -> Place? {
  bare = bare_verb(words)
  ready: Place = match (@preparation, bare) {
    (some(:put(place)), some(_)) => place
    (some(:tray_or_hot_oven), some("cook")) => :oven
    _ if is_cook and mentions_tray(words[..afterwards_at(words, time)]) => :oven
    else => return none
  }

  match oven_or_grill_in(words) {
    some(:grill(_)) if ready is :grill(_) => return ready
    some(own) => return own
    none => {}
  }

  if names_burner(words) {
    return if is_cook and stated is none and not mentions_oven(words) { :burner } else { none }
  }

  if bare is some("leave") and names_resting_place(words[time?.end else 0..]) {
    none
  } else {
    ready
  }
}

// Finds the "and" in "cook for 10 minutes and tip into a dish", or else the step's end. The ones in
// "and up to 20 minutes" and "now and then" are still about the cooking.
fn afterwards_at(words: [Word], time: TimePhrase?) -> Size {
  for at in (time?.end else words.size)..words.size {
    if words[at].text == "and"
        and text_at(words, at - 1) != "now"
        and text_at(words, at + 1) != "up" {
      return at
    }
  }

  words.size
}

fn preparation_in(
  words: [Word],
  main_verb: Verb?,
  action: Action,
  stated: Temperature?,
) -> Preparation? {
  if place_put(words, main_verb, action, stated) is some(place) { return :put(place) }
  is_ready = if mentions_tray(words) { not names_burner(words) } else { heats_oven(words, action) }
  if is_ready { :tray_or_hot_oven } else { none }
}

// As in "heat up the oven" or "switch on the oven", and "preheat to 200", where it goes unsaid.
fn heats_oven(words: [Word], action: Action) -> Bool {
  is_understood = action is :bake and not mentions_grill(words) and not mentions_burner(words)
  for at, word in words {
    if word.text is not "heat" | "preheat" | "warm" | "set" | "put" | "turn" | "switch" { continue }
    next = skip(words, at + 1, ["on", "up", "down"])
    if is_oven_at(words, next) { return true }
    if is_understood and word.text is "heat" | "preheat" and text_at(words, next) == "to" {
      return true
    }
  }

  false
}

// Returns the oven or the grill if the step puts the dish there.
fn place_put(words: [Word], main_verb: Verb?, action: Action, stated: Temperature?) -> Place? {
  for putting in puttings(words) {
    place = oven_or_grill_in(putting) else continue
    is_grill = place is :grill(_) or action is :grill
    return if is_grill { :grill(stated else :unstated) } else { :oven }
  }

  // The oven goes without saying in "heat the oven and put the pie in", or "put it in at 180".
  if main_verb?.action is not some(:place) or action is not :bake { return none }
  is_understood = if has_any(words, ["oven"]) {
    words.last_where(word => is_content(word))?.text == "in"
  } else {
    not only_sets_heat(words, main_verb)
  }

  if is_understood { :oven } else { none }
}

// In "baste and continue to cook", "cook" doesn't stand where a verb is looked for.
fn is_cook_step(words: [Word], main_verb: Verb?, time_at: Size) -> Bool {
  if main_verb is some(verb) and text_at(words, verb.at) is "cook" | "cooking" { return true }
  for at in (main_verb?.at else 0)..time_at {
    if words[at].text == "cook" and (main_verb is none or text_at(words, at - 2) == "continue") {
      return true
    }
  }

  false
}

// The word has to go with the time, which it doesn't in "cook with more salt for 5 minutes".
fn is_further_time(words: [Word], time: TimePhrase?) -> Bool {
  phrase = time else {
    more_at = words.find_last_where(word => word.text == "more") else return false
    return text_at(words, more_at - 1) is "few" | "several"
      and text_at(words, more_at + 1) is "minutes" | "mins" | "hours" | "seconds"
  }

  var first = phrase.first
  while text_at(words, first - 1) is "about" | "good" | "full" | "further" | "another" {
    first -= 1
  }

  has_any(words[first..phrase.end], ["further", "more", "another"])
    or text_at(words, phrase.end) is "more" | "further"
}

// "Heat the oven" and "turn down the heat" cook nothing.
fn only_sets_heat(words: [Word], main_verb: Verb?) -> Bool {
  at = main_verb?.at else words.find_where(word => word.text is "turn" | "switch") else return false
  object =
    text_at(words, skip(words, skip(words, at + 1, ["on", "off", "up", "down"]), ["the", "your"]))
  words[at].text == "preheat"
    or (words[at].text is "heat" | "reduce" | "set" | "put" | "turn" | "switch"
      and object is "oven" | "grill" | "broiler" | "heat" | "temperature")
}

fn action_of_place(words: [Word], is_oven_named: Bool) -> Action? {
  if mentions_grill(words) { return :grill }
  if has_any(words, ["fridge", "refrigerator", "freezer", "aside"]) { return :wait }
  if is_oven_named { :bake } else { none }
}

// As in "then 10 minutes uncovered", "give it five more minutes" or "reducing the heat for an
// hour".
fn continues_last_step(words: [Word], time_at: Size) -> Bool {
  time_at < words.size
    and (words[..time_at].all(word => word.text is "and" | "then" | "for" | "about")
      or has_any(words[time_at..], ["more", "another", "longer"])
      or has_any(words, ["further"])
      or (last_turn(words[..time_at]) is some(turn) and words[turn.first].text.ends_with("ing")))
}

// "Cook the pasta" starts something new, where "cook for ten minutes" carries on.
fn has_object(words: [Word], verb: Verb) -> Bool {
  next = text_at(words, skip(words, verb.at + 1, ["it", "them"]))
  next is not "for" | "until" | "another" | "uncovered" | "covered" | "through" | ","
    and next.to_int() is none
}

// "Simmer, stirring" keeps the cook at the pan, but "stirring occasionally" doesn't.
fn needs_watching(words: [Word]) -> Bool {
  if has_any(words, ["constantly", "continuously", "continually"]) { return true }
  has_any(words, ["stirring", "whisking"])
    and not has_any(words, ["occasionally", "every", "once", "twice", "halfway", "now", "without"])
}
