// Works out whether a step needs hands, a burner or the oven.
import ./kitchen { Needs, Temperature }
import ./oven_off { find_switch, leaves_in_oven, takes_dish_out }
import ./places {
  Place, is_oven_at, is_under_grill, mentions_burner, mentions_cookware, mentions_grill,
  mentions_oven, mentions_oven_dish, mentions_tray, names_burner, names_resting_place,
  oven_or_grill_in,
}
import ./preheating { has_no_other_job }
import ./step_words { StepWords }
import ./temperatures { find_temperature }
import ./times { TimePhrase }
import ./turns { last_turn, only_turns }
import ./verbs {
  Action, Verb, bare_verb, opening_verb, puttings, verbs_up_to, without_descriptions,
}
import ./words { Word, has_any, is_content, skip, text_at }

table action_at(place: Place) -> Action {
  :burner   => :boil
  :oven     => :bake
  :grill(_) => :grill
}

// What a step with no time, or the words after a step's time, leave ready for the next one.
type Preparation = put(Place) | tray_or_hot_oven

// Where the dish is, just after a step that leaves the oven off.
type Cooling = inside | taken_out

// Reads one dish's steps in order, since "bake for ten minutes more" depends on what came before.
pub type NeedsReader {
  temperature: Temperature = :unstated,
  last_action: Action = :work,
  is_in_oven: Bool = false,
  follows_oven_step: Bool = false,
  last_cooked: Place? = none,
  preparation: Preparation? = none,
  cooling: Cooling? = none,
}

pub fn NeedsReader.new() -> NeedsReader { NeedsReader {} }

// Returns none for a step that only heats the oven, which the plan sees to.
pub fn NeedsReader.read(edit self, written: [Word], written_time: TimePhrase?) -> Needs? {
  claim if result is none { written_time?.minutes is none }

  step = StepWords.new(written, written_time)
  words = step.words
  var stated = step.temperature
  is_oven_turn = @follows_oven_step and only_turns(words)
  implied_place: Place? = if is_oven_turn {
    :oven
  } else if step.is_further_cooking() {
    if stated is none { @place_to_carry_on(words) } else { none }
  } else {
    @place_made_ready(step)
  }

  action = implied_place.map(place => action_at(place)) else @action(step)
  uses_grill = action is :grill or is_under_grill(words)
  uses_oven = action is :bake
    or uses_grill
    or mentions_oven(words)
    or step.verbs.any(verb => verb.action is :bake)
  uses_burner = action is :fry | :boil or (not uses_oven and mentions_burner(words))

  // Serving needs only hands, whatever it mentions. But no dish may be in an oven that it turns
  // off.
  only_serves = step.only_serves()
  if only_serves { @cooling = none }
  (uses_heat, oven_off) = @read_oven_off(words, step.time, action, uses_oven, uses_burner)

  if uses_oven and step.turns_oven_to_unknown(uses_burner) { stated = :unstated }
  if uses_oven and stated is some(temperature) {
    @temperature = temperature
    if temperature is :unstated and @last_cooked is some(:grill(_)) {
      @last_cooked = :grill(:unstated)
    }
  }

  temperature = match implied_place {
    some(:grill(as_before)) => stated else as_before
    _ if uses_grill => stated else :unstated
    else => @temperature
  }

  // Preheating the oven doesn't put the dish in it.
  if uses_oven or uses_burner {
    @is_in_oven = is_oven_turn or (uses_oven and not has_any(words, ["preheat", "heat"]))
    if not is_oven_turn and not step.only_sets_heat() {
      @last_cooked = if uses_burner {
        :burner
      } else if uses_grill {
        :grill(temperature)
      } else {
        :oven
      }
    }
  }

  is_skipped = not step.has_minutes()
    and not @follows_oven_step
    and step.heats_oven(action)
    and has_no_other_job(words)

  @last_action = action
  @follows_oven_step = uses_oven and not is_skipped and not only_serves
  @preparation = if not step.has_minutes() {
    preparation_in(step, action, stated)
  } else if step.goes_on_tray_afterwards() {
    :tray_or_hot_oven
  } else {
    none
  }

  if is_skipped { return none }
  if only_serves {
    return Needs { hands: true, oven: if oven_off { :off } else { :unused } }
  }

  Needs {
    hands: action is :work | :fry or step.needs_watching(),
    burner: uses_burner,
    oven: match (uses_heat, oven_off) {
      (true, true) => :on_then_off(temperature)
      (true, false) => :on(temperature)
      (false, true) => :off
      (false, false) => :unused
    },
  }
}

// Returns whether a step needs the oven's heat, and whether it leaves the oven off.
fn NeedsReader.read_oven_off(
  edit self,
  words: [Word],
  time: TimePhrase?,
  action: Action,
  uses_oven: Bool,
  uses_burner: Bool,
) -> (Bool, Bool) {
  was_cooling = @cooling.take()
  is_after_baking = @follows_oven_step and @last_cooked is not some(:burner)
  uses_heat = if find_switch(words) is some(switch)
      and (switch.names_oven or (not uses_burner and switch.is_ovens(words, is_after_baking))) {
    uses_oven and switch.needs_heat(words, time, is_bake: action is :bake)
  } else if was_cooling is not none
      and action is not :grill
      and leaves_in_oven(words, is_inside: was_cooling is some(:inside)) {
    false
  } else {
    return (uses_oven, false)
  }

  @cooling = if takes_dish_out(words) { :taken_out } else { was_cooling else :inside }
  (uses_heat, true)
}

// A step that isn't understood is taken to be hands-on, so that the cook is never double-booked.
fn NeedsReader.action(self, step: StepWords) -> Action {
  words = step.words
  job = step.job_words()
  is_oven_heat = step.temperature is not none and not step.heats_liquid()
  is_oven_named = mentions_oven(words) or is_oven_heat

  verb = step.main_verb() else {
    if action_of_place(words, is_oven_named) is some(action) { return action }
    return if step.continues_last_step() { @last_action } else { :work }
  }

  // Browning and braising can be done on a burner or in the oven, so the job's own words decide.
  word = text_at(words, verb.at)
  if verb.action is :heat or word is "braise" | "stew" | "brown" | "toast" | "melt" | "char" {
    if is_under_grill(job) { return :grill }
    if verb.action is not :fry and mentions_oven_dish(job) { return :bake }
    if mentions_oven(job)
        or (is_oven_heat
          and word != "melt"
          and find_temperature(job) is not none
          and not names_burner(job)) {
      return :bake
    }
  }

  stays_in_oven = @is_in_oven and not step.has_object(verb) and not mentions_burner(words)
  match verb.action {
    :place => action_of_place(
      words,
      is_oven_named or (step.time is not none and mentions_oven_dish(job)),
    ) else :work
    :heat => if is_oven_named or stays_in_oven { :bake } else { :boil }
    else => verb.action
  }
}

// Further cooking is where the step says, or else where the dish last cooked.
fn NeedsReader.place_to_carry_on(self, words: [Word]) -> Place? {
  if mentions_grill(words) {
    return if @last_cooked is some(:grill(_)) { @last_cooked } else { :grill(:unstated) }
  }

  if mentions_oven(words) { return :oven }
  if mentions_burner(words) or mentions_cookware(words) { :burner } else { @last_cooked }
}

// A bare step is where the dish was just put, and "cook" is in the oven if there's a tray or the
// oven was just heated. A step's own place comes first. Returns none if the step is to be read by
// itself.
fn NeedsReader.place_made_ready(self, step: StepWords) -> Place? {
  words = step.words
  bare = bare_verb(words)
  ready: Place = match (@preparation, bare) {
    (some(:put(place)), some(_)) => place
    (some(:tray_or_hot_oven), some("cook")) => :oven
    _ if step.cooks_on_tray() => :oven
    else => return none
  }

  match oven_or_grill_in(words) {
    some(:grill(_)) if ready is :grill(_) => return ready
    some(own) => return own
    none => {}
  }

  if names_burner(words) {
    is_plain = step.is_cook and step.temperature is none and not mentions_oven(words)
    return if is_plain { :burner } else { none }
  }

  if bare is some("leave") and names_resting_place(words[step.time?.end else 0..]) {
    none
  } else {
    ready
  }
}

fn preparation_in(step: StepWords, action: Action, stated: Temperature?) -> Preparation? {
  words = step.words
  if place_put(step, action, stated) is some(place) { return :put(place) }
  is_ready = if mentions_tray(words) { not names_burner(words) } else { step.heats_oven(action) }
  if is_ready { :tray_or_hot_oven } else { none }
}

// Returns the oven or the grill if the step puts the dish there.
fn place_put(step: StepWords, action: Action, stated: Temperature?) -> Place? {
  words = step.words
  for putting in puttings(words) {
    place = oven_or_grill_in(putting) else continue
    is_grill = place is :grill(_) or action is :grill
    return if is_grill { :grill(stated else :unstated) } else { :oven }
  }

  // The oven goes without saying in "heat the oven and put the pie in", or "put it in at 180".
  if step.main_verb()?.action is not some(:place) or action is not :bake { return none }
  is_understood = if has_any(words, ["oven"]) {
    words.last_where(word => is_content(word))?.text == "in"
  } else {
    not step.only_sets_heat()
  }

  if is_understood { :oven } else { none }
}

fn action_of_place(words: [Word], is_oven_named: Bool) -> Action? {
  if mentions_grill(words) { return :grill }
  if has_any(words, ["fridge", "refrigerator", "freezer", "aside"]) { return :wait }
  if is_oven_named { :bake } else { none }
}
