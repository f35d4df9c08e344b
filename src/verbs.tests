// A step's verb says what it needs. Its ingredients don't, and nor does a description after
// "until".
import ./kitchen { Needs }
import ./recipes { History, Task, after, burner, expect_last_step, jobs_in, steps_in }
import ./running_orders { rows_for, step_rows_for }

test "a hands-on job keeps the hands, whatever it's done with" {
  step = each(
    "Knead the flour, yeast and warm water for 10 minutes.",
    "Brown the chicken in an oven-proof pan for 10 minutes.",
    "Grease an oven dish for 10 minutes.",
    "Set the table for 10 minutes.",
  )

  rows = step_rows_for("Dish\n{step}\n\nSalad\nChop for 30 minutes.")
  expect rows[0].starts_with("6:20pm") and rows.all(row => row.contains("[hands"))
}

// What a job is done with. None of it says what the job needs.
table Thing  | words: Str {
  warm_water | "the flour, yeast and warm water"
  cool_milk  | "the eggs, cool milk and sugar"
  warm_stock | "the rice and warm stock"
  proof_pan  | "the onions in an oven-proof pan"
  safe_pot   | "the onions in a large oven safe pot"
  gloves     | "the onions, using oven gloves,"
}

test "what a job is done with doesn't change what it needs" (history: History, thing: Thing) {
  verb = each("Knead", "Whisk", "Work", "Fry", "Brown", "Simmer", "Cook", "Chill")
  plain = steps_in("{after(history)}{verb} the onions for 5 minutes.").last()?.needs
  expect steps_in("{after(history)}{verb} {thing.words} for 5 minutes.").last()?.needs == plain
}

test "warming and cooling are still jobs after another" {
  (step, needs) = each(
    ("Chop the chocolate and warm the milk for 5 minutes.", burner),
    ("Warm milk for 5 minutes.", burner),
    ("Stir in the peas and warm through for 5 minutes.", burner),
    ("Drain and cool completely for an hour.", Needs {}),
    ("Shape and proof for an hour.", Needs {}),
  )

  expect_last_step(step, needs)
}

test "an oven's verb with its object is found behind other words" {
  verb = each("bake", "roast", "grill", "broil")
  opening = each("Once risen", "When it's ready", "You can")
  step = "{verb} {each("it", "them", "the dough")} for 5 minutes."
  expect_last_step("{after([])}{opening} {step}", steps_in("{after([])}{step}")[2].needs)
}

test "a roast after \"until\" has its turn in the oven" {
  veg = "Toss until coated and roast at 200 for 30 minutes."
  expect rows_for("Veg\n{veg}\n\nCustard\nBake at 150 for 30 minutes. Cool for 40 minutes.") == [
    "5:35pm  Heat the oven to 150°C. [ready at 5:50pm]",
    "5:50pm  Custard: Bake at 150 for 30 minutes. [oven 150°C until 6:20pm]",
    "6:20pm  Turn the oven to 200°C. [ready at 6:30pm]",
    "6:20pm  Custard: Cool for 40 minutes. [waiting until 7:00pm]",
    "6:30pm  Veg: {veg} [oven 200°C until 7:00pm]",
  ]
}

test "other jobs after \"until\" get what they need, and a description is no job" {
  (step, needs) = each(
    ("Mix until smooth, pour into the tin and bake at 180 for 30 minutes.", "oven 180°C"),
    ("Stir until smooth and simmer for 30 minutes.", "burner"),
    ("Mix until smooth and chill for 30 minutes.", "waiting"),
    ("Fry until soft and brown, about 10 minutes.", "hands + burner"),
  )

  expect rows_for("Pie\n{step}").last()?.ends_with("Pie: {step} [{needs} until 7:00pm]") == true
}

// What a job goes on until. None of it says what the next job needs.
table Until | words: Str {
  smooth    | "smooth"
  brown     | "soft and brown"
  set       | "thick and set"
  saucepan  | "it leaves the sides of the saucepan"
  hot_oven  | "ready and the oven is hot"
  bubbling  | "it bubbles constantly"
  thermal   | "it is at 80C"
}

test "a job after \"until\" needs what it would without the description" (
  history: History,
  until: Until,
  task: Task,
) {
  first = each("Toss", "Fry", "Cook", "Simmer", "Leave", "Spatchcock")
  joint = each(" and", ",", ", and", ", pour into the tin and", ", put in the oven at 160 and")
  job = if task.can_follow_and { task.words } else { "chill" }
  rest = "{joint} {job}{each(" for 30 minutes", "")}. Cook for a further 5 minutes. Bake."
  start = "{after(history)}{first}"
  expect jobs_in("{start} until {until.words}{rest}") == jobs_in("{start}{rest}")
}
