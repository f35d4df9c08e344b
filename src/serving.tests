import ./running_orders { lines_for }
import ./wording { no_serving_time }

fn clock_in(text: Str) -> Text? { read(words.split(text)).map(time => time.clock(0)) }

test "the usual ways to write a serving time" {
  (text, clock) = each(
    ("Dinner at 7:30 pm", "7:30pm"),
    ("Serve at 19:30", "19:30"),
    ("7.15 p.m.", "7:15pm"),
    ("Dinner for 6 at 8", "8:00pm"),
    ("07:30", "07:30"),
    ("Breakfast at 8", "8:00am"),
    ("Lunch at 11:30", "11:30am"),
    ("Lunch at 12:30", "12:30pm"),
    ("Lunch at 1", "1:00pm"),
    ("Serve at 10:00", "10:00am"),
    ("Dinner at 10:00", "10:00pm"),
    ("12am", "12:00am"),
    ("Eat at noon", "12:00pm"),
    ("Dinner 7.30 no-wait", "7:30pm"),
    ("7.30 Saturday", "7:30pm"),
    ("Pizza night at 12:30", "12:30pm"),
    ("Serve at 12 tonight", "12:00am"),
  )

  expect clock_in(text) == clock
}

test "a serving time that's wrong or unfinished isn't guessed" {
  text = each(
    "Dinner at 25:00",
    "Dinner at 7:60",
    "Dinner at 7:3",
    "Serve at 13am",
    "Dinner at 7 30",
    "Dinner at",
  )
  expect clock_in(text) is none and is_about_serving(words.split(text))
}

test "a title or a step isn't a serving time" {
  text = each("Dinner rolls", "Chicken 65", "Roast at 180", "Bake for 1:30 hours")
  expect not is_about_serving(words.split(text))
}

test "the clock runs back past midnight" {
  time = ServingTime { minute: 30, uses_am_pm: false }
  expect (time.clock(-30), time.days_before(-30)) == ("00:00", 0)
  expect (time.clock(-31), time.days_before(-31)) == ("23:59", 1)
  expect (time.clock(-1471), time.days_before(-1471)) == ("23:59", 2)
}

test "every time that the plan shows reads back as that time" (time: ServingTime) {
  expect read(words.split(time.clock(0)))?.minute == time.minute
}

type Hour = Int where 1 <= it <= 11

table Minutes | figures: Int | words: Str {
  five        | 5            | "five"
  ten         | 10           | "ten"
  quarter     | 15           | "quarter"
  twenty_five | 25           | "twenty-five"
}

test "a time that's said aloud is read whole or not at all" (hour: Hour, minutes: Minutes) {
  count = each("{minutes.figures}", "{minutes.words}")
  (said, offset) = each(
    ("{count} past {hour}", minutes.figures),
    ("{count} after {hour}", minutes.figures),
    ("{count} to {hour}", -minutes.figures),
    ("{hour} {count}", minutes.figures),
    ("half past {hour}", 30),
    ("half {hour}", 30),
  )

  pm = if said.bytes.last()?.is_digit() == true { "pm" } else { " pm" }
  sentence = words.split("Dinner at {said}{each("", pm, " p.m.")}")
  expect is_about_serving(sentence)
  minute = read(sentence)?.minute
  expect minute is none or minute == (12 + hour) * 60 + offset
}

test "words for the part of the day count as am or pm" (hour: Hour) {
  (part, half) = each(
    ("in the morning", "am"),
    ("this afternoon", "pm"),
    ("in the evening", "pm"),
    ("tonight", "pm"),
  )

  expect clock_in(each("Serve at {hour} {part}", "{part} at {hour}")) == "{hour}:00{half}"
}

test "no other time or number on the line is taken for the meal's" (hour: Hour, other: Hour) {
  line = each(
    "Guests at {other}, dinner at {hour}",
    "Drinks at {other}pm and eat at {hour}pm",
    "Dinner at {hour}, guests at {other}:30",
    "Dinner {hour}:00; guests at {other}",
    "Serve at {hour}pm, shop at {other} in the morning",
    "Dinner {other}.02 at {hour}",
    "Dinner for {other} {hour}pm",
    "Midday meal at {hour}pm",
    "Dinner at {hour} after the morning walk",
    "Dinner moved to {hour}pm",
    "Dinner at {hour} to celebrate",
  )

  expect clock_in(line) == "{hour}:00pm"
}

test "a first step isn't taken for the serving time" {
  step = each("Boil 1.25 litres of water.", "Add 1.50 kg of potatoes.", "Put the oven on at 6.")
  lines = lines_for(step)
  expect lines[1] == no_serving_time and lines[lines.size - 2].contains("First dish: {step} [")
}

test "dinner isn't planned for a time that I didn't mean" {
  (line, served) = each(
    ("Dinner at 10 to 7", "0:00"),
    ("Dinner at quarter to 7pm", "0:00"),
    ("Dinner at 7 15pm", "0:00"),
    ("Serve at 10 tonight", "10:00pm"),
    ("Guests at 6, dinner at 7:30", "7:30pm"),
    ("Dinner 14.02 at 7pm", "7:00pm"),
  )

  expect lines_for("{line}\nEgg\nBoil for 6 minutes.").last()?.trim() == "{served}  Serve."
}
