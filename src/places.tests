// A step is in the oven or under the grill if it says so, or if it cooks on a tray or in a hot
// oven.
import ./kitchen { Needs }
import ./recipes {
  Bare, BareVerb, Heating, HeatingVerb, History, Tray, after, burner, expect_last_step, grill, oven,
  steps_in,
}
import ./running_orders { last_step, step_rows_for }

test "a step that says it's in the oven or under the grill has the oven" {
  step = each(
    "Cook under the grill for 10 minutes.",
    "Melt the cheese under the grill for 10 minutes.",
    "Braise for 10 minutes at 160.",
    "Toss with oil and cook at 160 for 10 minutes.",
    "Once risen bake the loaf for 10 minutes.",
  )

  rows = step_rows_for("Dish\n{step}\n\nPotatoes\nRoast at 220 for 40 minutes.")
  expect rows[0].starts_with("6:00pm") and rows.all(row => row.contains("[oven"))
}

table Food | words: Str {
  unnamed  | ""
  nuts     | " the nuts"
  oiled    | " the peppers with oil and sugar"
}

test "a step that names the oven or the grill is there, whatever came before" (
  history: History,
  verb: HeatingVerb,
  food: Food,
) {
  (place, needs) = each(
    ("under the grill", grill),
    ("under a hot broiler at 240", oven(240)),
    ("in the oven at 140", oven(140)),
    ("at 140", oven(140)),
  )

  start = "{after(history)}{each("", "Toss with oil and ")}{verb.name}{food.words}"
  if verb is :melt and place == "at 140" { return }  // That could be in a pan.
  expect_last_step(each("{start} {place} for 5 minutes.", "{start} for 5 minutes {place}."), needs)
}

test "a job at the stove keeps its needs when the dish goes on to the oven or the grill" {
  (place, temperature) =
    each(("in the oven", Temperature.celsius(160)), ("under the grill", :unstated))
  job = each("Fry the chops", "Brown the mince", "Toast the spices")
  expect_last_step("{after([])}{job} for 5 minutes and finish {place}.", Needs {
    hands: true,
    burner: true,
    oven: :on(temperature),
  })
}

test "cooking on a tray, or right after heating the oven, is in the oven" {
  potatoes = "Tip the potatoes into a roasting tin{each(" and", ", then")} cook for 40 minutes."
  expect last_step("Heat the oven to 200. {potatoes}") == "6:20pm [oven 200°C until 7:00pm]"
  expect last_step(potatoes) == "6:20pm [oven until 7:00pm] ? no single oven temperature"
  expect last_step("Heat the oven to 160, then cook for 2 hours.")
    == "5:00pm [oven 160°C until 7:00pm]"
}

test "salmon on a tray keeps the oven" {
  salmon = "Salmon\nHeat the oven to 200. Put the salmon on a baking tray and cook for 12 minutes."
  expect step_rows_for("{salmon}\n\nPie\nBake for 30 minutes at 160.") == [
    "6:08pm  Pie: Bake for 30 minutes at 160. [oven 160°C until 6:38pm]",
    "6:47pm  Salmon: Heat the oven to 200. [skip: the plan heats the oven] ? no time found",
    "6:48pm  Salmon: Put the salmon on a baking tray and cook for 12 minutes. [oven 200°C until 7:00pm]",
  ]
}

test "other cooking is on a burner, though the oven is hot or the tin is for roasting" {
  recipe = each(
    "Heat the oven to 200. Cook the pasta for 10 minutes.",
    "Heat the oven to 200. Put the onions in a pan and cook for 10 minutes.",
    "Put the roasting tin on the hob and cook for 10 minutes.",
    "Put the roasting tin on the hob, then cook for 10 minutes.",
  )

  expect last_step(recipe) == "6:50pm [burner until 7:00pm]"
}

test "pasta that goes into a baking dish afterwards is cooked on a burner" {
  cook = "Cook the pasta for 10 minutes and tip into a baking dish."
  expect step_rows_for("Pasta\n{cook} Bake at 180 for 20 minutes.") == [
    "6:30pm  Pasta: {cook} [burner until 6:40pm]",
    "6:40pm  Pasta: Bake at 180 for 20 minutes. [oven 180°C until 7:00pm]",
  ]

  step =
    each("Tip into a baking dish and cook for 10 minutes.", "Cook for 10 minutes on a baking tray.")
  expect last_step(step) == "6:50pm [oven until 7:00pm] ? no single oven temperature"
}

test "cooking on a tray is in the oven, at the dish's last temperature" (
  history: History,
  tray: Tray,
  bare: Bare,
) {
  recipe = each(
    "Put the salmon on {tray.words()} and cook{bare.time.words}.",
    "Cook the salmon in {tray.words()}{bare.time.words}.",
    "Arrange on {tray.words()}{bare.words(:cook)}.",
  )

  expect_last_step("{after(history)}Fry. {recipe}", oven(160))
  expect_last_step(recipe, Needs { oven: :on(:unstated) })
}

test "a bare \"cook\" is in the oven that was just heated" (
  history: History,
  heating: Heating,
  bare: Bare,
) {
  expect_last_step("{after(history)}Fry. {heating.words}{bare.words(:cook)}.", oven(200))
}

test "a \"cook\" step's own place or temperature comes before a tray or a hot oven" (
  tray: Tray,
  heating: Heating,
) {
  start = each("Put on {tray.words()} and", "Put on {tray.words()}, then", "{heating.words}, then")
  expect_last_step("{start} cook for 5 minutes at 140.", oven(140))
  expect_last_step("{start} cook for 5 minutes under the grill.", grill)
  expect_last_step("{start} cook for 5 minutes on the hob.", burner)
  expect_last_step("{start} cook for 5 minutes in a frying pan.", burner)
}

test "a tray on a burner stays there" (tray: Tray, bare: Bare) {
  flame = each("on the hob", "over a medium heat", "on the stovetop", "over the heat")
  start = "Heat the oven to 200. Put {tray.words()} {flame}"
  expect_last_step("{start} and cook for 10 minutes.", burner)
  expect steps_in("{start}{bare.words(:cook)}.").last()?.needs.oven is some(:unused)
}

test "a tray or a hot oven changes no other step" (tray: Tray, heating: Heating, verb: BareVerb) {
  ready = each("Line {tray.words()}", "Heat the oven to 200")
  step = "{verb.name} for 10 minutes"
  alone = steps_in(step)[0].needs
  expect_last_step("{ready} for 5 minutes, then {step}.", alone)
  expect_last_step("{ready}. Chop, then {step}.", alone)
  if verb is not :cook { expect_last_step("{ready}, then {step}.", alone) }

  expect_last_step("{heating.words}. Cook the chicken for 25 minutes.", burner)
  expect_last_step("Fry. {ready}, then cook for another 10 minutes.", burner)
  expect_last_step("Fry. Put on {tray.words()} and cook for 10 minutes more.", burner)
}

test "an oven dish is the oven only for cooking in it" (history: History) {
  dish = each("an oven dish", "an oven tray", "an oven-proof dish")
  expect_last_step("{after(history)}Grease {dish} for 5 minutes.", Needs { hands: true })
  cooking = each("Cook in {dish}", "Transfer to {dish} and cook", "Transfer to {dish}. Cook")
  expect_last_step("{after(history)}Fry. {cooking} for 20 minutes.", oven(160))
}

test "a tray that the food goes on afterwards doesn't change where it's cooked" (
  history: History,
  tray: Tray,
  verb: HeatingVerb,
) {
  dish = each("{tray.words()}", "an oven dish", "two oven dishes", "an oven-proof casserole")
  step = "{after(history)}{verb.name} the pasta for {each("10", "a few")} minutes"
  added = each(" and tip into", ", drain and put in", " until soft, and spread on")
  expect steps_in("{step}{added} {dish}.").last()?.needs
    == steps_in("{step}{added} a bowl.").last()?.needs
}

test "a tray that the food is cooked on is the oven, whatever is joined on" (tray: Tray) {
  step = each(
    "Cook on {tray.words()} for 10 minutes and tip into a baking dish.",
    "Cook for 1 hour and 10 minutes on {tray.words()} and drain.",
    "Cook for 10 minutes and up to 20 minutes on {tray.words()}.",
    "Cook for 10 minutes, turning now and then, on {tray.words()}.",
    "Cook the fish and chips for 10 minutes on {tray.words()}.",
    "Cook the pasta for 10 minutes and tip into {tray.words()}. Cook for 20 minutes.",
    "Cook in two oven dishes for 10 minutes.",
  )

  expect_last_step("{after([])}Fry. {step}", oven(160))
}
