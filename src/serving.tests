fn clock_in(text: Str) -> Text? { read(words.split(text)).map(time => time.clock(0)) }

test "the usual ways to write a serving time" {
  (text, clock) = each(
    ("Dinner at 7:30 pm", "7:30pm"),
    ("Serve at 19:30", "19:30"),
    ("7.15 p.m.", "7:15pm"),
    ("Dinner for 6 at 8", "8:00pm"),
    ("07:30", "07:30"),
    ("Breakfast at 8", "8:00am"),
    ("Lunch at 11:30", "11:30am"),
    ("Lunch at 12:30", "12:30pm"),
    ("Lunch at 1", "1:00pm"),
    ("Serve at 10:00", "10:00am"),
    ("Dinner at 10:00", "10:00pm"),
    ("12am", "12:00am"),
    ("Eat at noon", "12:00pm"),
  )

  expect clock_in(text) == clock
}

test "a serving time that's wrong or unfinished isn't guessed" {
  text = each(
    "Dinner at 25:00",
    "Dinner at 7:60",
    "Dinner at 7:3",
    "Serve at 13am",
    "Dinner at 7 30",
    "Dinner at",
  )
  expect clock_in(text) is none and is_about_serving(words.split(text))
}

test "a title or a step isn't a serving time" {
  text = each("Dinner rolls", "Chicken 65", "Roast at 180", "Bake for 1:30 hours")
  expect not is_about_serving(words.split(text))
}

test "the clock runs back past midnight" {
  time = ServingTime { minute: 30, uses_am_pm: false }
  expect (time.clock(-30), time.days_before(-30)) == ("00:00", 0)
  expect (time.clock(-31), time.days_before(-31)) == ("23:59", 1)
  expect (time.clock(-1471), time.days_before(-1471)) == ("23:59", 2)
}

test "every time that the plan shows reads back as that time" (time: ServingTime) {
  expect read(words.split(time.clock(0)))?.minute == time.minute
}
