// Writes recipes from jobs whose meaning is known, in the ways that a cook might, and expects to
// read the same jobs back.
import ./kitchen { Job, Needs }
import ./recipes {
  Break, Cooking, Degrees, Heating, History, Putting, Task, after, expect_last_step, grill, oven,
  oven_after_hot_start, steps_in,
}

fn last_is_skipped(recipe: Str) -> Bool { steps_in(recipe).last()?.is_skipped == true }

test "a step that only heats the oven is skipped, and still gives its temperature" (
  history: History,
  heating: Heating,
) {
  lead = each("", "Meanwhile, ", "Step 2: ", "While the dough rises, ", "Chop, then ")
  start = "{each("", after(history))}{lead}{heating.words}."
  expect last_is_skipped(start) == (heating is not :among_jobs)
  expect_last_step(
    start,
    if heating is :among_jobs { Needs { ..oven(200), hands: true } } else { Needs {} },
  )
  expect_last_step("{start} Peel. Bake for 5 minutes.", oven(200))
}

test "right after an oven step, heating the oven holds it" (heating: Heating, before: Break) {
  recipe =
    "{each("Bake at 160 for 5 minutes", "Put in the oven", "Grill")}{before.words}{heating.words}."
  expect not last_is_skipped(recipe)
  expect_last_step(recipe, Needs { ..oven(200), hands: heating is :among_jobs })
}

test "a skipped step keeps its minute, and is flagged only for having no time" {
  step = each(
    "Preheat the oven.",
    "Turn on the oven.",
    "Put the oven on.",
    "Turn the oven to low.",
    "Heat the oven for a few minutes.",
    "Preheat your oven to 350 degrees F (175 degrees C).",
    "Heat the oven to 200°C/180°C fan/gas mark six.",
    "Heat the oven to one hundred and eighty, or 160 for a fan oven.",
    "Switch the oven on and set it to its highest setting.",
    "Set the oven's heat to low.",
    "Preheat the oven. Set the oven to 200.",
  )

  expect steps_in(step)
    .all(read => read.is_skipped and read.flags() == [:no_time] and read.job.minutes == 1)
}

test "a step with a time, another job or another purpose isn't skipped" {
  step = each(
    "Heat the oven to 200 for ten minutes.",
    "Heat the oven to 200 and grease a tin.",
    "Line a tin, preheat the oven to 200.",
    "Heat the oven to 200 – spatchcock the bird.",
    "Heat the oven to 200 and put it in.",
    "While you chop the onions, preheat the oven.",
    "Heat it in the oven.",
    "Set the oven timer.",
    "Put the oven chips on.",
    "Preheat the grill to 200.",
    "Turn the oven {each("off", "up", "down", "down to 160")}.",
  )

  expect steps_in(step).map(read => (read.is_skipped, not read.job.needs.holds_oven()))
    == [(false, false)]
}

// The words around what's turned up or down.
table Turn    | before: Str  | after: Str {
  down        | "turn"       | " down"
  up          | "turn"       | " up a little"
  down_first  | "turn down"  | ""
  back_up     | "turn"       | " back up"
  right_down  | "turning"    | " right down"
  lower       | "lower"      | ""
  reduce      | "reduce"     | " slightly"
  raise       | "raise"      | ""
  increase    | "increase"   | ""
  lowering    | "lowering"   | ""
  increasing  | "increasing" | ""
  turned      | "keep"       | " turned down"
  from_before | "turn"       | " down from 220C"
  to_low      | "turn"       | " to low"
  to_high     | "set"        | " to high"
  to_level    | "reduce"     | " to medium-low"
  to_lowest   | "switch"     | " to its lowest setting"
}

table Control  | words: Str                    | names_oven: Bool {
  the_oven     | "the oven"                    | true
  no_article   | "oven"                        | true
  oven_heat    | "your oven temperature"       | true
  ovens_heat   | "the oven's heat"             | true
  heat_of_oven | "the temperature of the oven" | true
  heat         | "the heat"                    | false
  temperature  | "the temperature"             | false
}

fn Turn.of(self, control: Control) -> Text { "{@before} {control.words}{@after}" }

test "once the oven is turned up or down, the dish has it alone until I give a temperature" (
  history: History,
  last: Cooking,
  turn: Turn,
  control: Control,
) {
  words = turn.of(control)
  step = each(
    "Now {words} and roast for 40 minutes.",
    "Now {words} and cook in the oven until tender.",
    "Roast at 220 for 20 minutes, {words} halfway.",
    "Put in the oven and {words}, then leave for an hour.",
    if control.names_oven { "Now {words}." } else { "Now {words} and bake." },
  )

  start = "{after(history)}{last.words} {step}"
  is_skipped =
    step == "Now {words}." and turn is :to_low | :to_high | :to_lowest and last.place.oven is none
  expect steps_in(start).last()?.job.needs.oven == if is_skipped { none } else { :unstated }
  expect_last_step("{start} Rest. Bake for 5 minutes.", Needs { oven: :unstated })
  expect steps_in("{start} Cook for 5 more minutes.").last()?.job.needs.oven is none
    | some(:unstated)
  expect_last_step("{start} Bake at 150 for 5 minutes. Bake for 5 minutes.", oven(150))
}

test "a turn of the oven is where a turn by some degrees would be" (control: Control) {
  (before, turn) = each((", ", "turning"), (" before ", "turning"), (", ", "reducing"))
  start = "Roast at 220 for 20 minutes{before}{turn} {control.words}"
  lowered = if turn == "turning" { "{start} down" } else { start }
  time = each("for 30 minutes", "for a further 30 minutes")
  expect steps_in("{lowered} {time}.").map(step => step.job)
    == steps_in("{lowered} by 20 degrees {time}.").map(step => step.job)
}

test "a turn that gives its temperature sets that" (
  turn: Turn,
  control: Control,
  degrees: Degrees,
) {
  if turn is :from_before { return }  // That step has two temperatures, so it's flagged.
  step = each("to {degrees} and bake", "and bake at {degrees}")
  expect oven_after_hot_start("Now {turn.of(control)} {step}. Bake.") == :celsius(degrees)
}

test "turning a burner, or moving the food, leaves the oven alone" (turn: Turn) {
  heat = turn.of(each(Control.heat, :temperature)).trim_suffix(" from 220C")
  step = each(
    "Now {heat} and simmer for 5 minutes.",
    "Fry for 5 minutes, then {heat} and cook for 5 minutes.",
    "Preheat the oven to 295, {heat} under the pan and simmer for 5 minutes.",
    "Bake on the lower oven shelf.",
    "Bake in the lower oven.",
    "Raise the oven rack and bake.",
    "Lower the oven dish into a tray of water and bake.",
    "Lower it into the tin and bake.",
    "Turn it upside down and bake.",
    "Turn the oven on and put the pie cut side down.",
    "Reduce the sauce and bake.",
    "Put it on a high shelf and bake.",
    "Set the oven rack to its lowest setting and bake.",
  )

  expect oven_after_hot_start("{step} Bake for 20 minutes.") == :celsius(295)
}

test "a turn by itself is the oven's, right after an oven step" (
  history: History,
  turn: Turn,
  control: Control,
  before: Break,
) {
  if turn is :from_before { return }  // Its temperature already puts that step in the oven.
  words = turn.of(control)
  step =
    each(words, "after 5 minutes, {words}", "{words} for 10 minutes", "{words} if it's browning")
  start =
    "{after(history)}{each("Roast at 220", "Grill at 240")} for 20 minutes{before.words}{step}."
  unknown = Needs { oven: :unstated }
  expect_last_step(start, unknown)
  expect_last_step("{start} {each("Roast", "Cook")} for 40 minutes.", unknown)
  expect_last_step("{start} Bake at 150 for 5 minutes. Bake for 5 minutes.", oven(150))
}

test "after any other step, or with another job, that heat isn't the oven's" (turn: Turn) {
  heat = turn.of(each(Control.heat, :temperature)).trim_suffix(" from 220C")
  steps = each(
    "Baste. Now {heat}.",
    "Simmer for 5 minutes, then {heat}.",
    "Now {heat} under the pan.",
    "Now {heat} and add the cream.",
    "Add the cream and {heat}.",
    "Now {heat} if it spits, and add the cream.",
  )

  expect oven_after_hot_start(steps) is none
  expect oven_after_hot_start("{steps} Bake for 20 minutes.") == :celsius(295)
}

test "\"it\" is the heat, in a step that's in the oven" {
  turn =
    each("Turn it down", "Turn it up a bit", "Lower it", "Increase it slightly", "Turn it to low")
  expect oven_after_hot_start("{turn} and bake for 20 minutes.") == :unstated
  expect oven_after_hot_start("{turn}. Bake for 20 minutes.") == :unstated
  expect oven_after_hot_start("{turn} and simmer. Bake for 20 minutes.") == :celsius(295)
}

const off = Needs { oven_off: true }

table SwitchingOff | words: Str {
  turn             | "turn the oven off"
  off_first        | "switch off your fan oven"
  no_article       | "turn oven off"
  with_hob         | "turn off the hob and the oven"
  ovens_heat       | "turn the oven's heat right off"
}

test "turning the oven off holds it, and so does leaving the dish there" (
  history: History,
  switch: SwitchingOff,
  before: Break,
) {
  start = "{after(history)}Now {switch.words}"
  stay = each(
    "leave in the oven for 2 hours",
    "let it cool in the oven with the door ajar",
    "keep warm for 10 minutes in the oven",
    "leave to cook in the oven's residual heat",
    "leave it in the warm oven to finish cooking",
    "leave for an hour",
  )

  expect_last_step("{start}.", off)
  expect_last_step("{start} and {stay}.", off)
  expect_last_step("{start}{before.words}{stay}{before.words}{stay}.", off)
  expect_last_step("{start}. {stay}. Bake for 5 minutes.", oven(160))
}

test "any other step after that is read as it would be anyway" (switch: SwitchingOff) {
  (step, needs) = each(
    ("Cool for 30 minutes.", Needs {}),
    ("Leave for an hour on a wire rack.", Needs {}),
    ("Take it out. Leave for an hour.", Needs {}),
    ("Return to the oven for 10 minutes.", oven(160)),
    ("Leave in the oven at 100 for an hour.", oven(100)),
    ("Turn the oven back on.", oven(160)),
    ("Heat the oven again.", oven(160)),
    ("Leave in the oven and bake for 10 minutes.", oven(160)),
    ("Finish under the grill.", grill),
  )

  expect_last_step("{after([])}Now {switch.words}. {step}", needs)
  expect_last_step("{after([])}Take it out and {switch.words}. Leave for an hour.", Needs {})
}

test "a step that cooks and then turns the oven off has its heat too" (switch: SwitchingOff) {
  cooking =
    each("Bake for 30 minutes", "Roast until golden", "Put in the oven", "Give it 5 minutes")
  words = each(switch.words, "turn it off")
  if cooking == "Give it 5 minutes" and words == "turn it off" { return }  // That names no oven.
  expect_last_step("{after([])}{cooking}{each(" and", ",")} {words}.", Needs {
    ..oven(160),
    oven_off: true,
  })
}

test "the oven is only turned off where the words mean that" {
  (steps, is_off) = each(
    ("Bake. Turn off the heat.", true),
    ("Bake. Remove from the oven and switch it off.", true),
    ("Bake. Cool for an hour with the oven turned off.", true),
    ("Bake. Turn the oven off. Let it cool inside overnight.", true),
    ("Bake. Do not turn the oven off.", false),
    ("Bake. Turn off the oven timer.", false),
    ("Bake. Turn it off the tray.", false),
    ("Bake. Turn off the heat under the sauce.", false),
    ("Bake. Simmer for 5 minutes and turn off the heat.", false),
    ("Bake. Turn off the heat and return to the oven for 5 minutes.", false),
    ("Simmer. Turn off the heat.", false),
    ("Turn the oven on and take the pan off the heat.", false),
  )

  expect steps_in(steps).last()?.job.needs.oven_off == is_off
}

test "with no time, a step that begins with \"serve\" needs only hands" (
  history: History,
  putting: Putting,
  task: Task,
) {
  lead = each("Serve", "Then serve at once", "SERVE")
  rest = each(
    "straight from the skillet",
    "from the hot oven in a few minutes",
    "with salad, {task.words}",
    "hot – {putting.words}",
  )
  steps = steps_in("{after(history)}{lead} {rest}.")
  expect steps.last()?.job == Job { minutes: 1, needs: Needs { hands: true } }
}

test "serving doesn't hold an oven that's off, but can't turn it off on another dish" {
  expect_last_step("Turn the oven off. Serve straight from the hot oven.", Needs { hands: true })
  expect_last_step("Serve and turn the oven off.", Needs { hands: true, oven_off: true })
}
