import ./page

fn lines_for(text: Str) -> List<Text> {
  running_order(Plan.new(page.read(text))).lines().map(line => "{line}")
}

test "the running order weaves the dishes' sentences together" {
  text = """
    Dinner at 7

    Pie
    Chop for five minutes. Bake for an hour at 180.

    Greens
    Wash. Fry for 4 minutes.

    Rice
    Simmer for 12 minutes, then rest for 5 minutes.
    """

  expect lines_for(text) == [
    "Running order",
    "Start at 5:55pm, forced by Pie: Bake for an hour at 180.",
    "",
    "5:55pm  Pie: Chop for five minutes. [hands until 6:00pm]",
    "6:00pm  Pie: Bake for an hour at 180. [oven 180°C until 7:00pm]",
    "6:43pm  Rice: Simmer for 12 minutes, [burner until 6:55pm]",
    "6:55pm  Greens: Wash. [hands until 6:56pm] ? no time found",
    "6:55pm  Rice: then rest for 5 minutes. [waiting until 7:00pm]",
    "6:56pm  Greens: Fry for 4 minutes. [hands + burner until 7:00pm]",
    "7:00pm  Serve.",
  ]
}

test "a plan that starts on an earlier day says so" {
  expect lines_for("Lunch at 13:00\nHam\nBrine 2 days. Soak 20 hours. Bake 1 hour.")[1..] == [
    "Start at 16:00 (3 days before), forced by Ham: Brine 2 days.",
    "",
    "(3 days before)",
    "16:00  Ham: Brine 2 days. [waiting until 16:00]",
    "(the day before)",
    "16:00  Ham: Soak 20 hours. [waiting until 12:00]",
    "(on the day)",
    "12:00  Ham: Bake 1 hour. [oven until 13:00] ? no single oven temperature",
    "13:00  Serve.",
  ]
}

test "with no serving time, the plan counts down" {
  lines = lines_for("Tart\nBake 65 minutes at 350.")
  expect lines[1] == no_serving_time
  expect lines[4..]
    == ["-1:05  Tart: Bake 65 minutes at 350. [oven 350°F until 0:00]", " 0:00  Serve."]
}
