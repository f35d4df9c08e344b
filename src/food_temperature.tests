// A temperature that's about the food, as in "until it has reached 75C", doesn't set the oven.
import ./kitchen { Job }
import ./recipes {
  Degrees, History, after, jobs_in, oven, oven_after_hot_start, steps_in, temperature_in,
}
import ./running_orders { last_step, rows_for }

test "a thermometer's words reach its own reading, and no further" {
  expect temperature_in("roast until it reads 75C (165F)") is none
  text = each("core the apples & bake 180C", "roast with a thermometer in it for an hour (180C)")
  expect temperature_in(text) == :celsius(180)
}

test "after \"until\", \"at\" by itself doesn't come back to the oven" {
  text = each(
    "until cooked through at 165 degrees",
    "until cooked through, at 75C",
    "until done, turning once (75C inside)",
    "until it has been 2 minutes at 70C",
    "check after 30 minutes that it's at 75C",
    "check it and remove from the oven at 75C",
    "roast in the oven until 75C",
  )

  expect temperature_in(text) is none
  expect temperature_in("until the top is golden – 20 minutes at 180") == :celsius(180)
  expect temperature_in("until golden, at 180C") == :celsius(180)
  expect temperature_in("until golden at gas mark 4") == :gas_mark(4)
}

test "the food's temperature isn't the oven's" {
  step = each(
    "Roast for 20 minutes to an internal temperature of 75C.",
    "Roast for 20 minutes, until it reaches about 75C.",
    "Heat the cream to 80C. Bake for 20 minutes.",
    "Roll out to 50 cm and bake for 20 minutes.",
  )

  expect last_step("Heat the oven to 200. {step}") == "6:40pm [oven 200°C until 7:00pm]"
}

const chicken_is_done: List<Text> = [
  "until it has reached 75C",
  "until the internal temperature is at 75C",
  "until it has reached 165 degrees",
  "until the chicken is cooked to 165°F",
  "until a thermometer reads between 120°F and 130°F",
]

test "a chicken isn't roasted at its own temperature" {
  roast = "Roast for 40 minutes, {each(chicken_is_done)}."
  expect rows_for("Chicken\nPreheat the oven to 200C. {roast}") == [
    "6:05pm  Heat the oven to 200°C. [ready at 6:20pm]",
    "6:19pm  Chicken: Preheat the oven to 200C. [skip: the plan heats the oven] ? no time found",
    "6:20pm  Chicken: {roast} [oven 200°C until 7:00pm]",
  ]

  expect rows_for("Chicken\n{roast}")[1].ends_with("7:00pm] ? no single oven temperature")
  expect rows_for("Chicken\n{roast.replace("Roast", "Roast at 200")}")[1]
    .ends_with("[oven 200°C until 7:00pm]")
}

test "checking the food's temperature leaves the oven as it was" {
  check = "Check that the thigh is at 75C."
  expect rows_for(
    "Chicken\nRoast at 200 for 30 minutes. {check} Return to the oven for 10 minutes."
  )
    == [
      "6:04pm  Heat the oven to 200°C. [ready at 6:19pm]",
      "6:19pm  Chicken: Roast at 200 for 30 minutes. [oven 200°C until 6:49pm]",
      "6:49pm  Chicken: {check} [hands until 6:50pm] ? no time found",
      "6:50pm  Chicken: Return to the oven for 10 minutes. [oven 200°C until 7:00pm]",
    ]
}

test "a turn of the dough doesn't set the oven" {
  turn = "Give the dough a 90 degree turn."
  expect rows_for("Bread\nPreheat the oven to 180. {turn} Bake for 30 minutes.")[2..] == [
    "6:29pm  Bread: {turn} [hands until 6:30pm] ? no time found",
    "6:30pm  Bread: Bake for 30 minutes. [oven 180°C until 7:00pm]",
  ]
}

test "the words can come back to the oven after \"until\"" {
  expect rows_for("Pie\nBake until golden, 20 minutes at 180.")[1]
    == "6:40pm  Pie: Bake until golden, 20 minutes at 180. [oven 180°C until 7:00pm]"
}

// Words around a number that says nothing about the oven.
table Other | before: Str                                       | after: Str {
  internal  | "roast to an internal temperature of"             | "C"
  core      | "check that the core temperature is about"        | "°C"
  shows     | "roast until a thermometer shows"                 | " degrees"
  thigh     | "roast until a probe in the thigh reads at least" | "F"
  reaches   | "bake until it reaches around"                    | "C"
  rotate    | "rotate the tray"                                 | " degrees"
  turn      | "turn the dough by"                               | "°"
  cream     | "heat the cream to"                               | "C"
  custard   | "warm the custard to about"                       | ""
  length    | "roll out to"                                     | " cm"
  weight    | "add up to"                                       | " grams of cheese"
  volume    | "reduce the stock to"                             | " millilitres"
}

test "only the oven's own number sets its temperature" (
  other: Other,
  number: Degrees,
  degrees: Degrees,
) {
  words = "{other.before} {number}{other.after}"
  recipe = each(
    "Heat the oven to {degrees}. Now {words}. Bake for 5 minutes.",
    "Heat the oven to {degrees}. Now {words} and bake for 5 minutes.",
    "Now {words} and bake at {degrees} for 5 minutes.",
    "Bake at {degrees} for 5 minutes, and {words}.",
  )

  expect steps_in(recipe).last()?.needs.oven == :on(:celsius(degrees))
}

test "the oven's number is read beside a thermometer or a turn" (degrees: Degrees) {
  step = each(
    "Insert a thermometer and roast at {degrees}.",
    "Roast with a probe in at {degrees}.",
    "Bake until it reaches the rim, at {degrees}.",
    "Wait until the oven reaches {degrees}C.",
    "Turn the oven down to {degrees} degrees.",
    "Turn the tray and bake at {degrees} degrees.",
    "Turn the potatoes in a {degrees} degree oven.",
    "Bake in milk at {degrees}.",
  )

  expect steps_in(step)[0].needs.oven == :on(:celsius(degrees))
}

// Words from which to make up how the food should be. Their order doesn't have to make sense.
table Doneness | words: Str {
  it_has       | " it has"
  reached      | " reached"
  thigh        | " the thigh is"
  roast        | " the roast is"
  inside       | " the meat in the oven is"
  temperature  | " the temperature is"
  probe        | " an oven-safe probe reads"
  cooked       | " cooked through"
  golden       | " golden and crisp"
  thickest     | " done, at the thickest part"
  at           | " at"
  to           | " to"
  about        | " about"
  at_least     | " at least"
}

table Reading | before: Str           | after: Str {
  celsius     | " "                   | "C"
  fahrenheit  | " "                   | "°F"
  degrees     | " "                   | " degrees"
  bare        | " up to "             | ""
  bracketed   | " ("                  | "°C)"
  set_off     | ", "                  | "C"
  between     | " between 120°F and " | "°F"
  twice       | " 75C or "            | "F"
}

test "no temperature of the food's changes a time or the oven" (
  history: History,
  doneness: List<Doneness>,
  reading: Reading,
  degrees: Degrees,
) {
  (start, end) = each(
    ("Roast for 40 minutes, until", "."),
    ("Roast at 200 until", ", about 40 minutes."),
    ("Roast for 40 minutes or until", " and roast for 10 minutes more."),
    ("Cook the beef for a further 5 minutes until", "."),
    ("Cook the custard for 5 minutes, checking that", "."),
    ("Whisk until", " and bake at 150 for an hour."),
    ("Check that", "."),
    ("Check it and return to the oven for 5 minutes if", "."),
  )

  lead = "{history.map(cooking => "{cooking.words} ").join("")}{start} it is"
  words = "{lead}{doneness.map(part => part.words).join("")}"
  expect jobs_in("{words}{reading.before}{degrees}{reading.after}{end} Bake for 5 minutes.")
    == jobs_in("{words} done{end} Bake for 5 minutes.")
}

test "the food's temperature isn't cut off into the next step" (
  reading: Reading,
  degrees: Degrees,
) {
  food = each("it is", "brown and the thigh is at", "golden and cooked to")
  temperature = "{reading.before}{degrees}{reading.after}"
  expect jobs_in(
    "Roast at 200 for 40 minutes until {food}{temperature}, roast for 10 minutes more."
  ) == [Job { minutes: 40, needs: oven(200) }, Job { minutes: 10, needs: oven(200) }]

  // Words that may be a job still begin the next step, so there they aren't after "until".
  turn = "take the heat to {degrees}, roast for 10 minutes."
  expect jobs_in("Roast at 200 for 40 minutes until brown, {turn}")[1].needs == oven(degrees)
}

test "words that come back to the oven set it, whatever the food's temperature" (degrees: Degrees) {
  food = each("golden", "it is at 75C", "cooked through (165°F)")
  back = each(
    " and bake at {degrees}",
    ", roast {degrees}C",
    ", 20 minutes at {degrees}",
    " (about an hour at {degrees}°C)",
    " in a {degrees} degree oven",
    " in the oven at {degrees}",
    " and cook it at {degrees}",
    " and put in the oven for an hour at {degrees}",
    " and lower the heat to {degrees}",
    ", bring it down to {degrees}",
    ", turning it up to {degrees} halfway",
  )

  expect oven_after_hot_start("Roast {each("until", "and check that it's")} {food}{back}. Bake.")
    == :celsius(degrees)
}

test "a turn by some degrees is no temperature, though one at them is" (degrees: Degrees) {
  angle = "{degrees}{each(" degree", "-degree", "°")}"
  expect jobs_in("{after([])}Give it a {angle} turn. Bake.")
    == jobs_in("{after([])}Give it a turn. Bake.")
  expect oven_after_hot_start("Bake at {angle} – turn once.") == :celsius(degrees)
}
