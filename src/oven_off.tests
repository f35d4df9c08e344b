// Which steps turn the oven off, or leave the dish in it. src/oven_off_plan.tests has their plans.
import ./kitchen { Needs }
import ./recipes { Break, History, after, expect_last_step, grill, oven, steps_in }

const off = Needs { oven: :off }

table SwitchingOff | words: Str {
  turn             | "turn the oven off"
  off_first        | "switch off your fan oven"
  no_article       | "turn oven off"
  with_hob         | "turn off the hob and the oven"
  ovens_heat       | "turn the oven's heat right off"
}

test "turning the oven off holds it, and so does leaving the dish there" (
  history: History,
  switch: SwitchingOff,
  before: Break,
) {
  start = "{after(history)}Now {switch.words}"
  stay = each(
    "leave in the oven for 2 hours",
    "let it cool in the oven with the door ajar",
    "keep warm for 10 minutes in the oven",
    "leave to cook in the oven's residual heat",
    "leave it in the warm oven to finish cooking",
    "leave for an hour",
  )

  expect_last_step("{start}.", off)
  expect_last_step("{start} and {stay}.", off)
  expect_last_step("{start}{before.words}{stay}{before.words}{stay}.", off)
  expect_last_step("{start}. {stay}. Bake for 5 minutes.", oven(160))
}

test "once the oven is off, a step that doesn't leave the dish in it is read as usual" (
  switch: SwitchingOff,
) {
  (step, needs) = each(
    ("Cool for 30 minutes.", Needs {}),
    ("Leave for an hour on a wire rack.", Needs {}),
    ("Take it out. Leave for an hour.", Needs {}),
    ("Return to the oven for 10 minutes.", oven(160)),
    ("Leave in the oven at 100 for an hour.", oven(100)),
    ("Turn the oven back on.", oven(160)),
    ("Heat the oven again.", oven(160)),
    ("Leave in the oven and bake for 10 minutes.", oven(160)),
    ("Finish under the grill.", grill),
  )

  expect_last_step("{after([])}Now {switch.words}. {step}", needs)
  expect_last_step("{after([])}Take it out and {switch.words}. Leave for an hour.", Needs {})
}

test "a step that cooks and then turns the oven off has its heat too" (switch: SwitchingOff) {
  cooking =
    each("Bake for 30 minutes", "Roast until golden", "Put in the oven", "Give it 5 minutes")
  words = each(switch.words, "turn it off")
  if cooking == "Give it 5 minutes" and words == "turn it off" { return }  // That names no oven.
  expect_last_step("{after([])}{cooking}{each(" and", ",")} {words}.", Needs {
    oven: :on_then_off(:celsius(160)),
  })
}

test "the oven is only turned off where the words mean that" {
  (steps, is_off) = each(
    ("Bake. Turn off the heat.", true),
    ("Bake. Remove from the oven and switch it off.", true),
    ("Bake. Cool for an hour with the oven turned off.", true),
    ("Bake. Turn the oven off. Let it cool inside overnight.", true),
    ("Bake. Do not turn the oven off.", false),
    ("Bake. Turn off the oven timer.", false),
    ("Bake. Turn it off the tray.", false),
    ("Bake. Turn off the heat under the sauce.", false),
    ("Bake. Simmer for 5 minutes and turn off the heat.", false),
    ("Bake. Turn off the heat and return to the oven for 5 minutes.", false),
    ("Simmer. Turn off the heat.", false),
    ("Turn the oven on and take the pan off the heat.", false),
  )

  expect steps_in(steps).last()?.needs.oven.ends_off() == is_off
}
