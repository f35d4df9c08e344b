import ./running_orders { lines_for }

test "the running order weaves the dishes' sentences together" {
  text = """
    Dinner at 7

    Pie
    Chop for five minutes. Bake for an hour at 180.

    Greens
    Wash. Fry for 4 minutes.

    Rice
    Simmer for 12 minutes, then rest for 5 minutes.
    """

  expect lines_for(text) == [
    "Running order",
    "Start at 5:45pm, forced by Pie: Bake for an hour at 180.",
    "",
    "5:45pm  Heat the oven to 180°C. [ready at 6:00pm]",
    "5:55pm  Pie: Chop for five minutes. [hands until 6:00pm]",
    "6:00pm  Pie: Bake for an hour at 180. [oven 180°C until 7:00pm]",
    "6:43pm  Rice: Simmer for 12 minutes, [burner until 6:55pm]",
    "6:55pm  Greens: Wash. [hands until 6:56pm] ? no time found",
    "6:55pm  Rice: then rest for 5 minutes. [waiting until 7:00pm]",
    "6:56pm  Greens: Fry for 4 minutes. [hands + burner until 7:00pm]",
    "7:00pm  Serve.",
  ]
}

test "a plan that starts on an earlier day says so" {
  expect lines_for("Lunch at 13:00\nHam\nBrine 2 days. Soak 20 hours. Bake 1 hour.")[1..] == [
    "Start at 16:00 (3 days before), forced by Ham: Brine 2 days.",
    "",
    "(3 days before)",
    "16:00  Ham: Brine 2 days. [waiting until 16:00]",
    "(the day before)",
    "16:00  Ham: Soak 20 hours. [waiting until 12:00]",
    "(on the day)",
    "11:45  Heat the oven for Ham. [ready at 12:00]",
    "12:00  Ham: Bake 1 hour. [oven until 13:00] ? no single oven temperature",
    "13:00  Serve.",
  ]
}

test "with no serving time, the plan counts down" {
  lines = lines_for("Tart\nBake 65 minutes at 350.")
  expect lines[1] == no_serving_time
  expect lines[4..] == [
    "-1:20  Heat the oven to 350°F. [ready at -1:05]",
    "-1:05  Tart: Bake 65 minutes at 350. [oven 350°F until 0:00]",
    " 0:00  Serve.",
  ]
}

test "each title with no steps is named" {
  expect lines_for("7pm\nSoup\n\nPie\nChop.\n\n# Tart")[2..5]
    == ["\"Soup\" is a title with no steps.", "\"Tart\" is a title with no steps.", ""]
}

const sample: [u8] = embed "../sample.txt"

test "the sample page is planned around its roast chicken" {
  lines = lines_for(sample.utf8() else panic("the sample is text"))
  expect lines[1]
    == "Start at 5:10pm, forced by Roast chicken: Roast for an hour and a quarter at 200."
  expect lines.filter(line => line.contains("oven")) == [
    "5:10pm  Heat the oven to 200°C. [ready at 5:25pm]",
    "5:25pm  Roast chicken: Roast for an hour and a quarter at 200. [oven 200°C until 6:40pm]",
    "6:40pm  Turn the oven to 180°C. [ready at 6:50pm]",
    "6:50pm  Potato gratin: Bake for 40 minutes at 180. [oven 180°C until 7:30pm]",
  ]

  [flagged] = lines.filter(line => line.contains(" ? ")) else panic("one step is flagged")
  expect flagged.contains("Green beans: Season to taste.")
}
