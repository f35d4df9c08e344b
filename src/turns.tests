// Turning the oven up or down, and not saying to what, leaves its temperature unknown.
import ./kitchen { Needs }
import ./recipes {
  Break, Cooking, Degrees, History, after, expect_last_step, jobs_in, oven, oven_after_hot_start,
  steps_in,
}
import ./running_orders { last_step, step_rows_for }

test "no other dish shares an oven that I've turned down" {
  turn = each("Turn the oven down", "Reduce the heat")
  beef = "Beef\nRoast at 220 for 20 minutes. {turn} and roast for 40 minutes."
  expect step_rows_for("{beef}\n\nTart\nBake at 220 for 30 minutes.") == [
    "5:40pm  Tart: Bake at 220 for 30 minutes. [oven 220°C until 6:10pm]",
    "6:00pm  Beef: Roast at 220 for 20 minutes. [oven 220°C until 6:20pm]",
    "6:20pm  Beef: {turn} and roast for 40 minutes. [oven until 7:00pm] ? no single oven temperature",
  ]
}

test "reducing the heat under a pan leaves the oven alone" {
  pie = "Bake at 180 for 20 minutes. Reduce the heat and simmer for 5 minutes. Bake for 10 minutes."
  expect last_step("Pie\n{pie}") == "6:50pm [oven 180°C until 7:00pm]"
}

// The words around what's turned up or down.
table Adjustment | before: Str  | after: Str {
  down           | "turn"       | " down"
  up             | "turn"       | " up a little"
  down_first     | "turn down"  | ""
  back_up        | "turn"       | " back up"
  right_down     | "turning"    | " right down"
  lower          | "lower"      | ""
  reduce         | "reduce"     | " slightly"
  raise          | "raise"      | ""
  increase       | "increase"   | ""
  lowering       | "lowering"   | ""
  increasing     | "increasing" | ""
  turned         | "keep"       | " turned down"
  from_before    | "turn"       | " down from 220C"
  to_low         | "turn"       | " to low"
  to_high        | "set"        | " to high"
  to_level       | "reduce"     | " to medium-low"
  to_lowest      | "switch"     | " to its lowest setting"
}

table Control  | words: Str                    | names_oven: Bool {
  the_oven     | "the oven"                    | true
  no_article   | "oven"                        | true
  oven_heat    | "your oven temperature"       | true
  ovens_heat   | "the oven's heat"             | true
  heat_of_oven | "the temperature of the oven" | true
  heat         | "the heat"                    | false
  temperature  | "the temperature"             | false
}

fn Adjustment.of(self, control: Control) -> Text { "{@before} {control.words}{@after}" }

test "once the oven is turned up or down, the dish has it alone until I give a temperature" (
  history: History,
  last: Cooking,
  turn: Adjustment,
  control: Control,
) {
  words = turn.of(control)
  step = each(
    "Now {words} and roast for 40 minutes.",
    "Now {words} and cook in the oven until tender.",
    "Roast at 220 for 20 minutes, {words} halfway.",
    "Put in the oven and {words}, then leave for an hour.",
    if control.names_oven { "Now {words}." } else { "Now {words} and bake." },
  )

  start = "{after(history)}{last.words} {step}"
  is_skipped = step == "Now {words}."
    and turn is :to_low | :to_high | :to_lowest
    and last.place.oven is :unused
  expect steps_in(start).last()?.needs.oven == if is_skipped { :unused } else { :on(:unstated) }
  expect_last_step("{start} Rest. Bake for 5 minutes.", Needs { oven: :on(:unstated) })
  expect steps_in("{start} Cook for 5 more minutes.").last()?.needs.oven
    is some(:unused | :on(:unstated))
  expect_last_step("{start} Bake at 150 for 5 minutes. Bake for 5 minutes.", oven(150))
}

test "a turn of the oven is where a turn by some degrees would be" (control: Control) {
  (before, turn) = each((", ", "turning"), (" before ", "turning"), (", ", "reducing"))
  start = "Roast at 220 for 20 minutes{before}{turn} {control.words}"
  lowered = if turn == "turning" { "{start} down" } else { start }
  time = each("for 30 minutes", "for a further 30 minutes")
  expect jobs_in("{lowered} {time}.") == jobs_in("{lowered} by 20 degrees {time}.")
}

test "a turn that gives its temperature sets that" (
  turn: Adjustment,
  control: Control,
  degrees: Degrees,
) {
  if turn is :from_before { return }  // That step has two temperatures, so it's flagged.
  step = each("to {degrees} and bake", "and bake at {degrees}")
  expect oven_after_hot_start("Now {turn.of(control)} {step}. Bake.") == :celsius(degrees)
}

test "turning a burner, or moving the food, leaves the oven alone" (turn: Adjustment) {
  heat = turn.of(each(Control.heat, :temperature)).trim_suffix(" from 220C")
  step = each(
    "Now {heat} and simmer for 5 minutes.",
    "Fry for 5 minutes, then {heat} and cook for 5 minutes.",
    "Preheat the oven to 295, {heat} under the pan and simmer for 5 minutes.",
    "Bake on the lower oven shelf.",
    "Bake in the lower oven.",
    "Raise the oven rack and bake.",
    "Lower the oven dish into a tray of water and bake.",
    "Lower it into the tin and bake.",
    "Turn it upside down and bake.",
    "Turn the oven on and put the pie cut side down.",
    "Reduce the sauce and bake.",
    "Put it on a high shelf and bake.",
    "Set the oven rack to its lowest setting and bake.",
  )

  expect oven_after_hot_start("{step} Bake for 20 minutes.") == :celsius(295)
}

test "a turn by itself is the oven's, right after an oven step" (
  history: History,
  turn: Adjustment,
  control: Control,
  before: Break,
) {
  if turn is :from_before { return }  // Its temperature already puts that step in the oven.
  words = turn.of(control)
  step =
    each(words, "after 5 minutes, {words}", "{words} for 10 minutes", "{words} if it's browning")
  start =
    "{after(history)}{each("Roast at 220", "Grill at 240")} for 20 minutes{before.words}{step}."
  unknown = Needs { oven: :on(:unstated) }
  expect_last_step(start, unknown)
  expect_last_step("{start} {each("Roast", "Cook")} for 40 minutes.", unknown)
  expect_last_step("{start} Bake at 150 for 5 minutes. Bake for 5 minutes.", oven(150))
}

test "turning the heat isn't the oven's after a step outside it, or with another job" (
  turn: Adjustment,
) {
  heat = turn.of(each(Control.heat, :temperature)).trim_suffix(" from 220C")
  steps = each(
    "Baste. Now {heat}.",
    "Simmer for 5 minutes, then {heat}.",
    "Now {heat} under the pan.",
    "Now {heat} and add the cream.",
    "Add the cream and {heat}.",
    "Now {heat} if it spits, and add the cream.",
  )

  expect oven_after_hot_start(steps) is none
  expect oven_after_hot_start("{steps} Bake for 20 minutes.") == :celsius(295)
}

test "\"it\" is the heat, in a step that's in the oven" {
  turn =
    each("Turn it down", "Turn it up a bit", "Lower it", "Increase it slightly", "Turn it to low")
  expect oven_after_hot_start("{turn} and bake for 20 minutes.") == :unstated
  expect oven_after_hot_start("{turn}. Bake for 20 minutes.") == :unstated
  expect oven_after_hot_start("{turn} and simmer. Bake for 20 minutes.") == :celsius(295)
}
