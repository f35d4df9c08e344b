// Pages whose running orders are known to the letter, for how the plan heats the oven.
import ./running_orders { lines_for, oven_rows_for, rows_for, start_line_for }

const pie_and_greens =
  "Pie\nChop for five minutes. Bake for an hour at 180.\n\nGreens\nFry for 4 minutes."

test "the oven is heated in time for the first dish" {
  expect start_line_for(pie_and_greens)
    == "Start at 5:45pm, forced by Pie: Bake for an hour at 180."
  expect rows_for(pie_and_greens) == [
    "5:45pm  Heat the oven to 180°C. [ready at 6:00pm]",
    "5:55pm  Pie: Chop for five minutes. [hands until 6:00pm]",
    "6:00pm  Pie: Bake for an hour at 180. [oven 180°C until 7:00pm]",
    "6:56pm  Greens: Fry for 4 minutes. [hands + burner until 7:00pm]",
  ]
}

test "an oven row has countdown times and day headings" {
  expect lines_for(pie_and_greens)[4] == "-1:15  Heat the oven to 180°C. [ready at -1:00]"
  expect lines_for("Dinner at 1:05am\n\n{pie_and_greens}")[1..7] == [
    "Start at 11:50pm (the day before), forced by Pie: Bake for an hour at 180.",
    "",
    "(the day before)",
    "11:50pm  Heat the oven to 180°C. [ready at 12:05am]",
    "(on the day)",
    "12:00am  Pie: Chop for five minutes. [hands until 12:05am]",
  ]
}

test "an oven that's turned just before dinner is ready after it" {
  tart = "Tart\nBake at 180 for 20 minutes. Grill for 3 minutes."
  expect oven_rows_for(tart)[1] == "6:57pm  Set the oven for Tart. [ready at 7:07pm]"
  expect lines_for(tart)[6] == "-0:03  Set the oven for Tart. [ready at 0:07]"
}

test "dishes swap their turns if that lets the cook start later" {
  fish = "Fish\nSeason for 12 minutes. Bake at 200 for 20 minutes. Rest for 5 minutes."
  expect rows_for("{fish}\n\nCake\nBake at 180 for 20 minutes.") == [
    "5:55pm  Heat the oven to 200°C. [ready at 6:10pm]",
    "5:58pm  Fish: Season for 12 minutes. [hands until 6:10pm]",
    "6:10pm  Fish: Bake at 200 for 20 minutes. [oven 200°C until 6:30pm]",
    "6:30pm  Turn the oven to 180°C. [ready at 6:40pm]",
    "6:40pm  Cake: Bake at 180 for 20 minutes. [oven 180°C until 7:00pm]",
    "6:55pm  Fish: Rest for 5 minutes. [waiting until 7:00pm]",
  ]
}

fn beef_and_carrots(minutes: Int) -> Text {
  beef = "Beef\nRoast at 220 for 20 minutes, then roast at 160 for an hour."
  "{beef}\n\nCarrots\nRoast at 160 for {minutes} minutes."
}

test "a dish doesn't wait for its own change, but another dish does" {
  expect rows_for(beef_and_carrots(50)) == [
    "5:25pm  Heat the oven to 220°C. [ready at 5:40pm]",
    "5:40pm  Beef: Roast at 220 for 20 minutes, [oven 220°C until 6:00pm]",
    "6:00pm  Turn the oven to 160°C. [ready at 6:10pm]",
    "6:00pm  Beef: then roast at 160 for an hour. [oven 160°C until 7:00pm]",
    "6:10pm  Carrots: Roast at 160 for 50 minutes. [oven 160°C until 7:00pm]",
  ]
}

test "the chain runs through the oven's change" {
  expect start_line_for(beef_and_carrots(55))
    == "Start at 5:20pm, forced by Carrots: Roast at 160 for 55 minutes."
  expect rows_for(beef_and_carrots(55)) == [
    "5:20pm  Heat the oven to 220°C. [ready at 5:35pm]",
    "5:35pm  Beef: Roast at 220 for 20 minutes, [oven 220°C until 5:55pm]",
    "5:55pm  Turn the oven to 160°C. [ready at 6:05pm]",
    "6:00pm  Beef: then roast at 160 for an hour. [oven 160°C until 7:00pm]",
    "6:05pm  Carrots: Roast at 160 for 55 minutes. [oven 160°C until 7:00pm]",
  ]
}

fn pavlova_and_fish(cooling: Int, degrees: Int) -> Text {
  "Pavlova\nBake at 120 for an hour. Cool for {cooling} minutes.\n\nFish\nBake at {degrees} for 20 minutes."
}

test "the oven is heated again after an hour with no step" {
  expect rows_for(pavlova_and_fish(80, 200)) == [
    "4:25pm  Heat the oven to 120°C. [ready at 4:40pm]",
    "4:40pm  Pavlova: Bake at 120 for an hour. [oven 120°C until 5:40pm]",
    "5:40pm  Pavlova: Cool for 80 minutes. [waiting until 7:00pm]",
    "6:25pm  Heat the oven to 200°C. [ready at 6:40pm]",
    "6:40pm  Fish: Bake at 200 for 20 minutes. [oven 200°C until 7:00pm]",
  ]

  expect oven_rows_for(pavlova_and_fish(79, 200))[1..]
    == ["5:41pm  Turn the oven to 200°C. [ready at 5:51pm]"]
  expect oven_rows_for(pavlova_and_fish(80, 120))[1..]
    == ["6:25pm  Heat the oven to 120°C. [ready at 6:40pm]"]
  expect oven_rows_for(pavlova_and_fish(79, 120))[1..].is_empty()
}

fn beef_and_tart(heat: Int, change: Int) -> Text {
  oven = "The oven takes {heat} minutes to heat.\nthe oven takes {change} minutes to change"
  "{oven}\n\nBeef\nRoast at gas 6 for 40 minutes. Rest for 30 minutes.\n\nTart\nBake at 350 for 28 minutes."
}

test "the plan uses my own oven's times" {
  expect rows_for(beef_and_tart(25, 5)) == [
    "5:22pm  Heat the oven to gas 6. [ready at 5:47pm]",
    "5:47pm  Beef: Roast at gas 6 for 40 minutes. [oven gas 6 until 6:27pm]",
    "6:27pm  Turn the oven to 350°F. [ready at 6:32pm]",
    "6:30pm  Beef: Rest for 30 minutes. [waiting until 7:00pm]",
    "6:32pm  Tart: Bake at 350 for 28 minutes. [oven 350°F until 7:00pm]",
  ]
}

test "an oven that takes no time still has its rows" {
  expect rows_for(beef_and_tart(0, 0)) == [
    "5:50pm  Heat the oven to gas 6. [ready at 5:50pm]",
    "5:50pm  Beef: Roast at gas 6 for 40 minutes. [oven gas 6 until 6:30pm]",
    "6:30pm  Turn the oven to 350°F. [ready at 6:30pm]",
    "6:30pm  Beef: Rest for 30 minutes. [waiting until 7:00pm]",
    "6:32pm  Tart: Bake at 350 for 28 minutes. [oven 350°F until 7:00pm]",
  ]
}

test "reducing the heat between two roasts turns the oven" {
  turn = each("Reduce the heat.", "Turn the oven to low.")
  beef = "Beef\nRoast at 220 for 20 minutes. {turn} Roast for 40 minutes."
  expect rows_for("{beef}\n\nTart\nBake at 220 for 30 minutes.") == [
    "5:24pm  Heat the oven to 220°C. [ready at 5:39pm]",
    "5:39pm  Tart: Bake at 220 for 30 minutes. [oven 220°C until 6:09pm]",
    "5:59pm  Beef: Roast at 220 for 20 minutes. [oven 220°C until 6:19pm]",
    "6:19pm  Set the oven for Beef. [ready at 6:29pm]",
    "6:19pm  Beef: {turn} [oven until 6:20pm] ? no time found ? no single oven temperature",
    "6:20pm  Beef: Roast for 40 minutes. [oven until 7:00pm] ? no single oven temperature",
  ]
}

test "two dishes with one title still take turns at the grill" {
  expect rows_for("Toast\nGrill for 5 minutes.\n\nToast\nGrill for 3 minutes.") == [
    "6:27pm  Heat the oven for Toast. [ready at 6:42pm]",
    "6:42pm  Toast: Grill for 5 minutes. [oven until 6:47pm] ? no single oven temperature",
    "6:47pm  Set the oven for Toast. [ready at 6:57pm]",
    "6:57pm  Toast: Grill for 3 minutes. [oven until 7:00pm] ? no single oven temperature",
  ]
}
