import ./running_orders { lines_for, step_rows_for }

test "the running order weaves the dishes' sentences together" {
  text = """
    Dinner at 7

    Pie
    Chop for five minutes. Bake for an hour at 180.

    Greens
    Wash. Fry for 4 minutes.

    Rice
    Simmer for 12 minutes, then rest for 5 minutes.
    """

  expect lines_for(text) == [
    "Running order",
    "Start at 5:45pm, forced by Pie: Bake for an hour at 180.",
    "",
    "5:45pm  Heat the oven to 180°C. [ready at 6:00pm]",
    "5:55pm  Pie: Chop for five minutes. [hands until 6:00pm]",
    "6:00pm  Pie: Bake for an hour at 180. [oven 180°C until 7:00pm]",
    "6:43pm  Rice: Simmer for 12 minutes, [burner until 6:55pm]",
    "6:55pm  Greens: Wash. [hands until 6:56pm] ? no time found",
    "6:55pm  Rice: then rest for 5 minutes. [waiting until 7:00pm]",
    "6:56pm  Greens: Fry for 4 minutes. [hands + burner until 7:00pm]",
    "7:00pm  Serve.",
  ]
}

test "a plan that starts on an earlier day says so" {
  expect lines_for("Lunch at 13:00\nHam\nBrine 2 days. Soak 20 hours. Bake 1 hour.")[1..] == [
    "Start at 16:00 (3 days before), forced by Ham: Brine 2 days.",
    "",
    "(3 days before)",
    "16:00  Ham: Brine 2 days. [waiting until 16:00]",
    "(the day before)",
    "16:00  Ham: Soak 20 hours. [waiting until 12:00]",
    "(on the day)",
    "11:45  Heat the oven for Ham. [ready at 12:00]",
    "12:00  Ham: Bake 1 hour. [oven until 13:00] ? no single oven temperature",
    "13:00  Serve.",
  ]
}

test "with no serving time, the plan counts down" {
  lines = lines_for("Tart\nBake 65 minutes at 350.")
  expect lines[1] == no_serving_time
  expect lines[4..] == [
    "-1:20  Heat the oven to 350°F. [ready at -1:05]",
    "-1:05  Tart: Bake 65 minutes at 350. [oven 350°F until 0:00]",
    " 0:00  Serve.",
  ]
}

test "a first step isn't taken for the serving time" {
  step = each("Boil 1.25 litres of water.", "Add 1.50 kg of potatoes.", "Put the oven on at 6.")
  lines = lines_for(step)
  expect lines[1] == no_serving_time and lines[lines.size - 2].contains("First dish: {step} [")
}

test "a small number that's wrapped onto a new line stays in the plan" {
  (first, number) = each(("Bake for an hour at gas mark", "4."), ("Dry for 2 hours at", "90."))
  expect step_rows_for("{first}\n{number} Cool for 5 minutes.")
    .any(row => row.contains("  {number} ["))
}

test "dinner isn't planned for a time that I didn't mean" {
  (line, served) = each(
    ("Dinner at 10 to 7", "0:00"),
    ("Dinner at quarter to 7pm", "0:00"),
    ("Dinner at 7 15pm", "0:00"),
    ("Serve at 10 tonight", "10:00pm"),
    ("Guests at 6, dinner at 7:30", "7:30pm"),
    ("Dinner 14.02 at 7pm", "7:00pm"),
  )

  expect lines_for("{line}\nEgg\nBoil for 6 minutes.").last()?.trim() == "{served}  Serve."
}

test "finishing and serving a dish come after its other steps" {
  pie = "Pie\nBake at 180 for 40 minutes.\n\nTo finish:\nGlaze for 2 minutes."
  expect step_rows_for("{pie}\n\nTo serve: slice for 3 minutes.") == [
    "6:15pm  Pie: Bake at 180 for 40 minutes. [oven 180°C until 6:55pm]",
    "6:55pm  Pie: Glaze for 2 minutes. [hands until 6:57pm]",
    "6:57pm  Pie: To serve: slice for 3 minutes. [hands until 7:00pm]",
  ]
}

test "each title with no steps is named" {
  expect lines_for("7pm\nSoup\n\nPie\nChop.\n\n# Tart")[2..5]
    == ["\"Soup\" is a title with no steps.", "\"Tart\" is a title with no steps.", ""]
}

test "a step with no period is planned, or else named as a title with no steps" {
  pie = "Pie\nChop for 5 minutes.\n\nBake at 180 until golden\nRest for 10 minutes."
  expect lines_for("Dinner at 7\n\n{pie}\n\nSeason well") == [
    "Running order",
    "Start at 6:34pm, forced by Pie: Rest for 10 minutes.",
    "\"Season well\" is a title with no steps.",
    "",
    "6:34pm  Heat the oven to 180°C. [ready at 6:49pm]",
    "6:44pm  Pie: Chop for 5 minutes. [hands until 6:49pm]",
    "6:49pm  Pie: Bake at 180 until golden [oven 180°C until 6:50pm] ? no time found",
    "6:50pm  Pie: Rest for 10 minutes. [waiting until 7:00pm]",
    "7:00pm  Serve.",
  ]
}

const sample: [u8] = embed "../sample.txt"

test "the sample page is planned around its roast chicken" {
  lines = lines_for(sample.utf8() else panic("the sample is text"))
  expect lines[1]
    == "Start at 5:10pm, forced by Roast chicken: Roast for an hour and a quarter at 200."
  expect lines.filter(line => line.contains("oven")) == [
    "5:10pm  Heat the oven to 200°C. [ready at 5:25pm]",
    "5:25pm  Roast chicken: Roast for an hour and a quarter at 200. [oven 200°C until 6:40pm]",
    "6:40pm  Turn the oven to 180°C. [ready at 6:50pm]",
    "6:50pm  Potato gratin: Bake for 40 minutes at 180. [oven 180°C until 7:30pm]",
  ]

  [flagged] = lines.filter(line => line.contains(" ? ")) else panic("one step is flagged")
  expect flagged.contains("Green beans: Season to taste.")
}
