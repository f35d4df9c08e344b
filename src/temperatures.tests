import ./recipes {
  Degrees, Task, burner, expect_last_step, needs_of, oven, oven_after_hot_start, temperature_in,
}
import ./running_orders { last_step, step_rows_for }

test "the usual ways to write 180 Celsius" {
  text =
    each("at 180", "180C", "180 °C", "180 degrees", "a 180 oven", "to 180", "180C (350F) gas 4")
  expect temperature_in(text) == :celsius(180)
}

test "a temperature can be in Fahrenheit, or a gas mark" {
  expect temperature_in("at 350") == :fahrenheit(350)
  expect temperature_in("at 250°F") == :fahrenheit(250)
  expect temperature_in("at gas mark 4") == :gas_mark(4)
}

test "a time, a count or a measure isn't the oven's temperature" {
  text = each("60 to 90 minutes", "2 to 3 trays", "200 g flour", "2 c milk", "until it reads 75C")
  expect temperature_in(text) is none
}

test "a step that changes the oven has no one temperature" {
  expect temperature_in("bake at 220, reducing to 180 halfway") == :unstated
  expect temperature_in("bake at 220, and at 180 for the last 5 minutes") == :unstated
  expect temperature_in("bake at 200C (180C fan)") == :celsius(200)
  expect temperature_in("heat to 200, then bake at 200") == :celsius(200)
}

test "a step that gives a new temperature doesn't keep the old one" {
  (step, needs) = each(
    ("Bake at about 160 for 20 minutes.", "oven 160°C"),
    ("Bake at 160/140 fan for 20 minutes.", "oven 160°C"),
    ("Bake at gas mark four for 20 minutes.", "oven gas 4"),
    ("Bake at gas mark ½ for 20 minutes.", "oven"),
    ("Reduce the oven by 20 degrees. Bake for 20 minutes.", "oven"),
  )

  expect last_step("Bake at 220 for 10 minutes. {step}").starts_with("6:40pm [{needs} until")
}

test "a number in a time isn't an oven temperature" {
  expect last_step("Bake at 180 for 40 minutes, up to 50-60 minutes.")
    == "6:20pm [oven 180°C until 7:00pm]"
  expect last_step("Put in the oven at 160, then leave for up to 50-60 minutes.")
    == "6:00pm [oven 160°C until 7:00pm]"
}

test "a number that isn't the oven's doesn't let a cooler dish in" {
  hen = "Hen\nHeat the oven to 220. Rotate the tray 180 degrees and roast for 30 minutes."
  rows = step_rows_for("{hen}\n\nPie\nBake for 30 minutes at 180.")
  expect rows.count(row => row.contains("[oven 180°C")) == 1 and rows[0].starts_with("5:50pm")
}

type LargeCount = Int where 2 <= it <= 500

test "no number in a time changes where a step is, or how hot" (task: Task, count: LargeCount) {
  unit = each("secs", "minutes", "min", "hours", "h", "days")
  time = each(
    "1 to {count} {unit}",
    "up to {count} {unit}",
    "up to {count}-{count + 10} {unit}",
    "1 minute, or up to {count} or {count + 10} {unit}",
  )

  expect_last_step("{task.words} for {time}.", needs_of(task))
  expect_last_step("Cook for {time}.", burner)
  expect_last_step("Put in the oven at 160, then leave for {time}.", oven(160))
}

type GasMark = Int where 1 <= it <= 9

test "a new temperature replaces the old one, however it's written" (
  degrees: Degrees,
  mark: GasMark,
) {
  spelled = ["one", "two", "three", "four", "five", "six", "seven", "eight", "nine"][mark - 1]
  (words, temperature) = each(
    ("{degrees}", Temperature.celsius(degrees)),
    ("{degrees}/{degrees - 20} fan", :celsius(degrees)),
    ("{degrees}/{degrees * 2}F", :celsius(degrees)),
    ("{degrees}/{degrees - 20} fan/gas {mark}", :celsius(degrees)),
    ("one hundred and {spelled}", :celsius(100 + mark)),
    ("gas mark {spelled}", :gas_mark(mark)),
  )

  lead = each("at", "on", "at about", "at roughly")
  expect oven_after_hot_start("Bake {lead} {words} for 20 minutes.") == temperature
}

test "a change of temperature that can't be read is flagged" (degrees: Degrees) {
  step = each(
    "Set the oven to gas mark ½.",
    "Set the oven to gas 1/4.",
    "Set the oven to gas mark",
    "Turn the oven down by {degrees / 5} degrees.",
    "Raise the heat by about {degrees}C.",
  )

  expect oven_after_hot_start("{step}\nBake for 20 minutes.") == :unstated
}

test "a count or a gas ring is no change of temperature" (count: Degrees) {
  step = each(
    "Put on {count} grams of cheese.",
    "Scatter on {count} almonds.",
    "Warm on the gas.",
    "Cut to about {count} mm.",
    "Roll out 30 by {count}.",
    "Bake for up to about {count} minutes.",
  )

  expect oven_after_hot_start("{step} Bake for 20 minutes.") == :celsius(295)
}
