// Pages whose running orders are known to the letter, for dishes that are served at once.
import ./running_orders { lines_for, rows_for, start_line_for, time_of }

const stew = "Stew\nChop for 30 minutes. Bake at 160 for an hour."

fn souffle(ending: Str) -> Text {
  "Soufflé\nWhisk for 5 minutes. Bake at 200 for 20 minutes. {ending}"
}

test "a soufflé comes out of the oven for dinner, though I have to start earlier" {
  expect lines_for("Dinner at 7\n\n{souffle("Serve immediately.")}\n\n{stew}") == [
    "Running order",
    "Start at 4:59pm, forced by Stew: Bake at 160 for an hour.",
    "",
    "4:59pm  Stew: Chop for 30 minutes. [hands until 5:29pm]",
    "5:14pm  Heat the oven to 160°C. [ready at 5:29pm]",
    "5:29pm  Stew: Bake at 160 for an hour. [oven 160°C until 6:29pm]",
    "6:29pm  Turn the oven to 200°C. [ready at 6:39pm]",
    "6:34pm  Soufflé: Whisk for 5 minutes. [hands until 6:39pm]",
    "6:39pm  Soufflé: Bake at 200 for 20 minutes. [oven 200°C until 6:59pm]",
    "6:59pm  Soufflé: Serve immediately. [hands until 7:00pm] ? no time found",
    "7:00pm  Serve.",
  ]
}

test "a soufflé waits if it's only served hot, or has a step after serving" {
  dishes = "{souffle(each("Serve hot.", "Serve immediately. Wash the dish."))}\n\n{stew}"
  expect start_line_for(dishes).starts_with("Start at 5:15pm,")
  expect time_of("Soufflé: Bake", dishes) == "5:30pm"
}

test "a dish of one step can be served at once" {
  dishes = "Fish\nBake at 200 for 20 minutes and SERVE RIGHT AWAY.\n\n{stew}"
  expect start_line_for(dishes).starts_with("Start at 5:00pm,")
  expect time_of("Stew: Bake", dishes) == "5:30pm"
  expect rows_for(dishes).filter(row => row.contains("Fish: "))
    == ["6:40pm  Fish: Bake at 200 for 20 minutes and SERVE RIGHT AWAY. [oven 200°C until 7:00pm]"]
}

fn steak_and_sauce(whisking: Int) -> Text {
  steak = "Steak\nFry for 6 minutes. Rest for 5 minutes. Slice and serve at once."
  "{steak}\n\nSauce\nSimmer for 30 minutes. Whisk for {whisking} minutes."
}

test "another dish has my hands while the steak rests" {
  expect rows_for(steak_and_sauce(5)) == [
    "6:24pm  Sauce: Simmer for 30 minutes. [burner until 6:54pm]",
    "6:48pm  Steak: Fry for 6 minutes. [hands + burner until 6:54pm]",
    "6:54pm  Steak: Rest for 5 minutes. [waiting until 6:59pm]",
    "6:54pm  Sauce: Whisk for 5 minutes. [hands until 6:59pm]",
    "6:59pm  Steak: Slice and serve at once. [hands until 7:00pm] ? no time found",
  ]
}

test "a job that's longer than the steak's rest goes before its frying" {
  expect rows_for(steak_and_sauce(6)) == [
    "6:12pm  Sauce: Simmer for 30 minutes. [burner until 6:42pm]",
    "6:42pm  Sauce: Whisk for 6 minutes. [hands until 6:48pm]",
    "6:48pm  Steak: Fry for 6 minutes. [hands + burner until 6:54pm]",
    "6:54pm  Steak: Rest for 5 minutes. [waiting until 6:59pm]",
    "6:59pm  Steak: Slice and serve at once. [hands until 7:00pm] ? no time found",
  ]
}

test "another dish has the oven while the beef rests, if there's time to change it" {
  (minutes, start, tart) = each((21, "5:34pm", "6:39pm"), (22, "5:02pm", "5:17pm"))
  beef = "Beef\nRoast at 220 for 40 minutes. Rest for 30 minutes. Carve and serve at once."
  dishes = "{beef}\n\nTart\nBake at 180 for {minutes} minutes."
  expect start_line_for(dishes).starts_with("Start at {start},")
  expect ["Beef: Roast", "Beef: Rest", "Beef: Carve", "Tart: Bake"].map(
    step => time_of(step, dishes)
  ) == ["5:49pm", "6:29pm", "6:59pm", tart]
}

test "of a dish that isn't cooked, only the last step is kept for dinner" {
  salad = "Salad\nSlice for 5 minutes. Dress and serve straight away."
  risotto = "Risotto\nBoil the stock for 10 minutes. Simmer for 20 minutes, stirring constantly."
  expect rows_for("{salad}\n\n{risotto}") == [
    "6:29pm  Risotto: Boil the stock for 10 minutes. [burner until 6:39pm]",
    "6:34pm  Salad: Slice for 5 minutes. [hands until 6:39pm]",
    "6:39pm  Risotto: Simmer for 20 minutes, stirring constantly. [hands + burner until 6:59pm]",
    "6:59pm  Salad: Dress and serve straight away. [hands until 7:00pm] ? no time found",
  ]
}

test "of two dishes that need my hands in the last minute, the lower one waits" {
  (steak, salad) = ("Steak\nFry for 6 minutes. Serve at once.", "Salad\nServe at once.")
  expect rows_for("{souffle("Serve immediately.")}\n\n{salad}")[2..] == [
    "6:39pm  Soufflé: Bake at 200 for 20 minutes. [oven 200°C until 6:59pm]",
    "6:58pm  Salad: Serve at once. [hands until 6:59pm] ? no time found",
    "6:59pm  Soufflé: Serve immediately. [hands until 7:00pm] ? no time found",
  ]

  // It does so though the other way round would let me start a minute later.
  expect time_of("Soufflé: Bake", "{salad}\n\n{souffle("Serve immediately.")}") == "6:38pm"

  // Here the salad would have to wait for the frying too, so the steak gives way.
  expect time_of("Salad: Serve", "{steak}\n\n{salad}") == "6:59pm"
}

test "many dishes that are served at once take turns, the first on the page last" {
  dishes =
    List.filled_by(12, dish => "Dish {dish}\nBoil for {1 + dish * 7 % 12} minutes. Serve at once.")
  expect rows_for(dishes.join("\n\n"))
      .filter(row => row.contains("Serve"))
      .map(row => "{row.cut_text(": ").0}")
    == List.filled_by(12, at => "6:{48 + at}pm  Dish {11 - at}")
}

test "of two dishes served at once from different temperatures, the one that waits less goes first" {
  fish = "Fish\nBake at 180 for 10 minutes and serve at once."
  lamb = "Lamb\nRoast at 160 for 3 hours and serve at once."
  dishes = each("{fish}\n\n{lamb}", "{lamb}\n\n{fish}")
  expect (time_of("Lamb: ", dishes), time_of("Fish: ", dishes)) == ("3:40pm", "6:50pm")
}

test "two dishes that are served at once don't wait if they aren't in each other's way" {
  steak = "Steak\nFry for 6 minutes. Rest for 5 minutes and serve at once."
  dishes = "{steak}\n\n{souffle("Serve immediately.")}"
  expect ["Steak: Fry", "Steak: Rest", "Soufflé: Bake", "Soufflé: Serve"].map(
    step => time_of(step, dishes)
  ) == ["6:49pm", "6:55pm", "6:39pm", "6:59pm"]
}

test "the soufflé isn't baked early because I turn the oven off after it" {
  dishes = "{souffle("Turn the oven off. Serve at once.")}\n\n{stew}"
  expect rows_for(dishes).last_items(3) == [
    "6:38pm  Soufflé: Bake at 200 for 20 minutes. [oven 200°C until 6:58pm]",
    "6:58pm  Soufflé: Turn the oven off. [oven off until 6:59pm] ? no time found",
    "6:59pm  Soufflé: Serve at once. [hands until 7:00pm] ? no time found",
  ]
}

test "buns are left in the oven while the beef rests, if turning it off fits there too" {
  (off, minutes, time) = each(
    ("Turn the oven off.", 29, "6:30pm"),
    ("Turn the oven off.", 30, "5:04pm"),
    ("Turn the oven off and cut a slit in each.", 10, "5:24pm"),
  )

  beef = "Beef\nRoast at 200 for 40 minutes. Whisk the gravy for 30 minutes and serve at once."
  buns = "Buns\nBake at 200 for 20 minutes. {off} Leave in the oven for {minutes} minutes."
  expect time_of(off, "{beef}\n\n{buns}") == time
}

test "the soufflé doesn't wait because a later step mentions the oven or a pan" {
  (ending, start, stew_in, souffle_in) = each(
    ("Remove from the hot oven and serve immediately.", "4:59pm", "5:29pm", "6:39pm"),
    ("Serve immediately, straight from the skillet.", "4:59pm", "5:29pm", "6:39pm"),
    ("Open the oven and serve at once.", "4:59pm", "5:29pm", "6:39pm"),
    ("Don't open the oven door. Serve immediately.", "4:58pm", "5:28pm", "6:38pm"),
  )

  dishes = "{souffle(ending)}\n\n{stew}"
  expect start_line_for(dishes).starts_with("Start at {start},")
  expect (time_of("Stew: Bake", dishes), time_of("Soufflé: Bake", dishes)) == (stew_in, souffle_in)
}

test "serving with roast potatoes doesn't heat the oven" {
  expect rows_for("Steak\nFry for 6 minutes. Serve at once with salad and roast potatoes.") == [
    "6:53pm  Steak: Fry for 6 minutes. [hands + burner until 6:59pm]",
    "6:59pm  Steak: Serve at once with salad and roast potatoes. [hands until 7:00pm] ? no time found",
  ]
}

test "noodles don't wait because I take the wok off the heat" {
  noodles = "Noodles\nStir-fry for 3 minutes. Remove the wok from the heat and serve immediately."
  dishes = "{noodles}\n\nMash\nBoil for 25 minutes. Mash for 15 minutes."
  expect ["Mash: Boil", "Mash: Mash", "Noodles: Stir-fry"].map(step => time_of(step, dishes))
    == ["6:16pm", "6:41pm", "6:56pm"]
}
