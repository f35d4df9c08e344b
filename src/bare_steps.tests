// A bare step, such as "then leave for 2 hours", names no food, and is where the dish was just put.
import ./kitchen { Needs }
import ./recipes {
  Bare, BareVerb, Break, History, Putting, after, expect_last_step, grill, oven, steps_in,
}
import ./running_orders { last_step, step_rows_for }

test "a stew that's put in the oven keeps it" {
  stew = "Stew\nPut in the oven at 160, then leave for 2 hours."
  expect step_rows_for("{stew}\n\nPotatoes\nRoast at 220 for 40 minutes.") == [
    "4:09pm  Stew: Put in the oven at 160, [oven 160°C until 4:10pm] ? no time found",
    "4:10pm  Stew: then leave for 2 hours. [oven 160°C until 6:10pm]",
    "6:20pm  Potatoes: Roast at 220 for 40 minutes. [oven 220°C until 7:00pm]",
  ]
}

test "a bare step is where the step before put the dish" {
  (recipe, expected) = each(
    (
      "Heat the oven to 160. Transfer to the oven, then braise for 2 hours.",
      "5:00pm [oven 160°C until 7:00pm]",
    ),
    ("Put in the oven at 160. Leave it for 2 hours.", "5:00pm [oven 160°C until 7:00pm]"),
    (
      "Heat the oven to 200. Put the nuts in the oven, then toast for 8 minutes.",
      "6:52pm [oven 200°C until 7:00pm]",
    ),
    (
      "Place under the grill, then brown for 3 minutes.",
      "6:57pm [oven until 7:00pm] ? no single oven temperature",
    ),
  )

  expect last_step(recipe) == expected
}

test "a dish that wasn't just put in the oven is left to wait" {
  before = each(
    "Bake at 180 until golden",
    "Put in the oven at 180 for 20 minutes",
    "Take out of the oven",
    "Heat the oven to 200",
  )

  expect last_step("{before}, then leave for 10 minutes.") == "6:50pm [waiting until 7:00pm]"
}

test "browning something else needs hands and a burner" {
  expect last_step("Put in the oven at 180, then brown the mince for 10 minutes.")
    == "6:50pm [hands + burner until 7:00pm]"
}

// Steps after which the dish isn't waiting in the oven, however much they sound like it.
table NotPutting | words: Str {
  baked          | "Bake in the oven until golden"
  baked_in_tin   | "Put in a tin and bake at 180 until golden"
  timed          | "Put in the oven for 20 minutes"
  earlier        | "Put in the oven. Baste"
  taken_out      | "Take out of the oven and put on a rack"
  moved_out      | "Transfer from the oven to a board"
  off_grill      | "Remove from the grill and put on a plate"
  switched_on    | "Put the oven on at 200"
  set            | "Set the oven to 200"
  turned_up      | "Put the heat up to 200"
  heating        | "Put in a bowl and preheat oven to 200"
  nearby         | "Put next to the oven"
  on_top         | "Place on top of the oven"
  dutch          | "Put in a Dutch oven"
  ovenproof      | "Transfer to an oven-proof dish"
  baked_in_oven  | "Put on a tray and bake in the oven until golden"
  browned        | "Place on a tray, brown it under the grill"
  grill_pan      | "Put in a grill pan"
}

test "a bare step keeps the place where the dish was just put" (
  history: History,
  putting: Putting,
  bare: Bare,
  verb: BareVerb,
) {
  expect_last_step("{after(history)}{putting.words}{bare.words(verb)}.", putting.place)
}

test "a bare step's own place or temperature comes first" (
  putting: Putting,
  before: Break,
  verb: BareVerb,
) {
  start = "{after([])}{putting.words}{before.words}{verb.name} for 5 minutes"
  expect_last_step("{start} at 140.", oven(140))
  expect_last_step("{start} in the oven at 140.", oven(140))
  expect_last_step(
    "{start} under the grill.",
    if putting is :under_hot { oven(240) } else { grill },
  )
  expect_last_step("{start} on the hob.", Needs { hands: verb is :toast | :brown, burner: true })
  expect steps_in("{start} in a frying pan.").last()?.needs.oven is some(:unused)
}

test "a dish that's left somewhere else isn't in the oven" (putting: Putting, before: Break) {
  place = each("in the fridge", "on a wire rack", "out of the oven", "at room temperature")
  expect_last_step("{putting.words}{before.words}leave for 10 minutes {place}.", Needs {})
}

test "a bare step is read by itself if the dish wasn't just put in" (
  history: History,
  step: NotPutting,
  bare: Bare,
) {
  words = bare.words(each(BareVerb.leave, :braise, :stew, :toast, :brown))
  alone = steps_in("Baste{words}.")[1].needs
  expect_last_step("{after(history)}{step.words}{words}.", alone)
}
