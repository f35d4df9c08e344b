// Works out whether a step needs hands, a burner or the oven.
import ./kitchen { Needs, OvenNeed, Temperature }
import ./oven_off { Switch, find_switch, leaves_in_oven, takes_dish_out }
import ./places {
  Place, is_under_grill, is_surely_on_burner, mentions_cookware, mentions_grill, mentions_oven,
  mentions_oven_dish, mentions_tray, may_be_on_burner, names_resting_place, oven_or_grill_in,
}
import ./preheating { has_no_other_job }
import ./step_words { StepWords }
import ./temperatures { find_temperature }
import ./times { TimePhrase }
import ./turns { only_turns }
import ./verbs { Action, bare_verb, puttings }
import ./words { Word, has_any, is_content, text_at }

table action_at(place: Place) -> Action {
  :burner   => :boil
  :oven     => :bake
  :grill(_) => :grill
}

// What a step with no time, or the words after a step's time, leave ready for the next one.
type Preparation = put(Place) | tray_or_hot_oven

// Where the dish is, just after a step that leaves the oven off.
type Cooling = inside | taken_out

// What matters of a step only to the one right after it.
type PreviousStep {
  action: Action = :work,
  // It named the oven or cooked there, and wasn't skipped or only serving. After that, "reduce the
  // heat" and "turn it off" are about the oven.
  was_oven_step: Bool = false,
  preparation: Preparation? = none,
  cooling: Cooling? = none,
}

// Reads one dish's steps in order, since "bake for ten minutes more" depends on what came before.
// Apart from `previous`, what it remembers outlasts steps that use no heat, such as "Baste".
pub type NeedsReader {
  previous: PreviousStep = PreviousStep {},
  oven_temperature: Temperature = :unstated,
  // Where "cook the beef for a further 10 minutes" goes, which is where the dish last cooked.
  // Heating or turning the oven cooks nothing, and so leaves this as it was.
  further_cooking_place: Place? = none,
  // Whether "cook for 10 minutes", with no food named, stays in the oven. That goes by the last
  // step to use any heat, so here turning the oven down says yes, and preheating it says no.
  plain_cooking_is_in_oven: Bool = false,
}

// What a step does and where, before the rules for serving, skipping and turning the oven off.
type Work {
  action: Action,
  uses_burner: Bool,
  // The grill counts as the oven too.
  uses_oven: Bool,
  uses_grill: Bool,
  only_turns_oven: Bool,
  // The temperature that the step gives, if any, and the one that it's at if it uses the oven.
  new_temperature: Temperature?,
  temperature: Temperature,
}

// What a step comes to after those rules. `needs` is none if it's skipped.
type Reading { needs: Needs?, is_oven_step: Bool, cooling: Cooling? }

pub fn NeedsReader.new() -> NeedsReader { NeedsReader {} }

// Returns none for a step that only heats the oven, which the plan sees to.
pub fn NeedsReader.read(edit self, written: [Word], time: TimePhrase?) -> Needs? {
  claim if result is none { time?.minutes is none }

  step = StepWords.new(written, time)
  work = @work_in(step)
  reading = if step.only_serves() { @read_serving(step, work) } else { @read_job(step, work) }

  @remember_heat(step, work)
  @previous = PreviousStep {
    action: work.action,
    was_oven_step: reading.is_oven_step,
    preparation: preparation_in(step, work),
    cooling: reading.cooling,
  }

  reading.needs
}

// Serving needs only hands, whatever it mentions. But no dish may be in an oven that it turns off.
fn NeedsReader.read_serving(self, step: StepWords, work: Work) -> Reading {
  turns_off = @oven_switch(step, work) is not none
  Reading {
    needs: Needs { hands: true, oven: if turns_off { :off } else { :unused } },
    is_oven_step: false,
    cooling: if turns_off { cooling_after(step, before: none) } else { none },
  }
}

fn NeedsReader.read_job(self, step: StepWords, work: Work) -> Reading {
  oven = @oven_need(step, work)
  cooling: Cooling? = if oven.ends_off() { cooling_after(step, @previous.cooling) } else { none }
  if @is_skipped(step, work) { return Reading { needs: none, is_oven_step: false, cooling } }

  hands = work.action is :work | :fry or step.needs_watching()
  needs = Needs { hands, burner: work.uses_burner, oven }
  Reading { needs, is_oven_step: work.uses_oven, cooling }
}

fn NeedsReader.is_skipped(self, step: StepWords, work: Work) -> Bool {
  not step.has_minutes()
    and not @previous.was_oven_step
    and step.heats_oven(work.action)
    and has_no_other_job(step.words)
}

fn NeedsReader.oven_need(self, step: StepWords, work: Work) -> OvenNeed {
  if @oven_switch(step, work) is some(switch) {
    cooks_first =
      work.uses_oven and switch.needs_heat(step.words, step.time, is_bake: work.action is :bake)
    return if cooks_first { :on_then_off(work.temperature) } else { :off }
  }

  is_left_in = @previous.cooling is some(cooling)
    and work.action is not :grill
    and leaves_in_oven(step.words, is_inside: cooling is :inside)
  if is_left_in { return :off }
  if work.uses_oven { :on(work.temperature) } else { :unused }
}

// Finds the words that turn the oven off, and not a burner.
fn NeedsReader.oven_switch(self, step: StepWords, work: Work) -> Switch? {
  switch = try find_switch(step.words)
  is_after_baking = @previous.was_oven_step and @further_cooking_place is not some(:burner)
  is_ovens =
    switch.names_oven or (not work.uses_burner and switch.is_ovens(step.words, is_after_baking))
  if is_ovens { switch } else { none }
}

fn cooling_after(step: StepWords, before: Cooling?) -> Cooling {
  if takes_dish_out(step.words) { :taken_out } else { before else :inside }
}

fn NeedsReader.remember_heat(edit self, step: StepWords, work: Work) {
  if not work.uses_oven and not work.uses_burner { return }

  if work.uses_oven and work.new_temperature is some(temperature) {
    @oven_temperature = temperature
    if temperature is :unstated and @further_cooking_place is some(:grill(_)) {
      @further_cooking_place = :grill(:unstated)
    }
  }

  if not work.only_turns_oven and not step.only_sets_heat() {
    @further_cooking_place = work.place()
  }

  @plain_cooking_is_in_oven =
    work.only_turns_oven or (work.uses_oven and not has_any(step.words, ["preheat", "heat"]))
}

// Where a step that uses some heat cooks the dish.
fn Work.place(self) -> Place {
  if @uses_burner { :burner } else if @uses_grill { :grill(@temperature) } else { :oven }
}

fn NeedsReader.work_in(self, step: StepWords) -> Work {
  only_turns_oven = @previous.was_oven_step and only_turns(step.words)
  implied: Place? = if only_turns_oven { :oven } else { @implied_place(step) }
  action = implied.map(place => action_at(place)) else @action(step)

  uses_grill = action is :grill or is_under_grill(step.words)
  uses_oven = action is :bake
    or uses_grill
    or mentions_oven(step.words)
    or step.verbs.any(verb => verb.action is :bake)
  uses_burner = action is :fry | :boil or (not uses_oven and is_surely_on_burner(step.words))

  is_unknown = uses_oven and step.turns_oven_to_unknown(uses_burner)
  new_temperature: Temperature? = if is_unknown { :unstated } else { step.temperature }
  temperature = new_temperature else @temperature_as_before(implied, uses_grill)
  Work { action, uses_burner, uses_oven, uses_grill, only_turns_oven, new_temperature, temperature }
}

// The grill isn't at the oven's temperature, but keeps its own if the dish is still under it.
fn NeedsReader.temperature_as_before(self, implied: Place?, uses_grill: Bool) -> Temperature {
  if implied is some(:grill(temperature)) { return temperature }
  if uses_grill { :unstated } else { @oven_temperature }
}

// Returns none if the step is to be read by its verb.
fn NeedsReader.implied_place(self, step: StepWords) -> Place? {
  if not step.is_further_cooking() { return @place_made_ready(step) }
  if step.temperature is none { @place_to_carry_on(step.words) } else { none }
}

// A step that isn't understood is taken to be hands-on, so that the cook is never double-booked.
fn NeedsReader.action(self, step: StepWords) -> Action {
  words = step.words
  job = step.job_words()
  is_oven_heat = step.temperature is not none and not step.heats_liquid()
  is_oven_named = mentions_oven(words) or is_oven_heat

  verb = step.main_verb() else {
    if action_of_place(words, is_oven_named) is some(action) { return action }
    return if step.continues_last_step() { @previous.action } else { :work }
  }

  // Browning and braising can be done on a burner or in the oven, so the job's own words decide.
  word = text_at(words, verb.at)
  if verb.action is :heat or word is "braise" | "stew" | "brown" | "toast" | "melt" | "char" {
    if is_under_grill(job) { return :grill }
    if verb.action is not :fry and mentions_oven_dish(job) { return :bake }
    if mentions_oven(job)
        or (is_oven_heat
          and word != "melt"
          and find_temperature(job) is not none
          and not may_be_on_burner(job)) {
      return :bake
    }
  }

  stays_in_oven =
    @plain_cooking_is_in_oven and not step.has_object(verb) and not is_surely_on_burner(words)
  match verb.action {
    :place => action_of_place(
      words,
      is_oven_named or (step.time is not none and mentions_oven_dish(job)),
    ) else :work
    :heat => if is_oven_named or stays_in_oven { :bake } else { :boil }
    else => verb.action
  }
}

// Further cooking is where the step says, or else where the dish last cooked.
fn NeedsReader.place_to_carry_on(self, words: [Word]) -> Place? {
  last_cooked = @further_cooking_place
  if mentions_grill(words) {
    return if last_cooked is some(:grill(_)) { last_cooked } else { :grill(:unstated) }
  }

  if mentions_oven(words) { return :oven }
  if is_surely_on_burner(words) or mentions_cookware(words) { :burner } else { last_cooked }
}

// A bare step is where the dish was just put, and "cook" is in the oven if there's a tray or the
// oven was just heated. A step's own place comes first. Returns none if the step is to be read by
// itself.
fn NeedsReader.place_made_ready(self, step: StepWords) -> Place? {
  words = step.words
  bare = bare_verb(words)
  ready: Place = match (@previous.preparation, bare) {
    (some(:put(place)), some(_)) => place
    (some(:tray_or_hot_oven), some("cook")) => :oven
    _ if step.cooks_on_tray() => :oven
    else => return none
  }

  match oven_or_grill_in(words) {
    some(:grill(_)) if ready is :grill(_) => return ready
    some(own) => return own
    none => {}
  }

  if may_be_on_burner(words) {
    is_plain = step.is_cook and step.temperature is none and not mentions_oven(words)
    return if is_plain { :burner } else { none }
  }

  if bare is some("leave") and names_resting_place(words[step.time?.end else 0..]) {
    none
  } else {
    ready
  }
}

fn preparation_in(step: StepWords, work: Work) -> Preparation? {
  if step.has_minutes() {
    return if step.goes_on_tray_afterwards() { :tray_or_hot_oven } else { none }
  }

  words = step.words
  if place_put(step, work) is some(place) { return :put(place) }
  is_ready = if mentions_tray(words) {
    not may_be_on_burner(words)
  } else {
    step.heats_oven(work.action)
  }

  if is_ready { :tray_or_hot_oven } else { none }
}

// Returns the oven or the grill if the step puts the dish there.
fn place_put(step: StepWords, work: Work) -> Place? {
  words = step.words
  for putting in puttings(words) {
    place = oven_or_grill_in(putting) else continue
    is_grill = place is :grill(_) or work.action is :grill
    return if is_grill { :grill(work.new_temperature else :unstated) } else { :oven }
  }

  // The oven goes without saying in "heat the oven and put the pie in", or "put it in at 180".
  if step.main_verb()?.action is not some(:place) or work.action is not :bake { return none }
  is_understood = if has_any(words, ["oven"]) {
    words.last_where(word => is_content(word))?.text == "in"
  } else {
    not step.only_sets_heat()
  }

  if is_understood { :oven } else { none }
}

fn action_of_place(words: [Word], is_oven_named: Bool) -> Action? {
  if mentions_grill(words) { return :grill }
  if has_any(words, ["fridge", "refrigerator", "freezer", "aside"]) { return :wait }
  if is_oven_named { :bake } else { none }
}
