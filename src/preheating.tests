// The cook is told to skip a step that only heats the oven, since the plan has its own row for
// that.
import ./kitchen { Needs }
import ./recipes { Break, Heating, History, after, expect_last_step, oven, steps_in }
import ./running_orders { rows_for }

test "my own \"Preheat\" doesn't hold the oven" {
  crumble = "Crumble\nPreheat the oven to 200. Peel for 10 minutes. Bake for 20 minutes."
  expect rows_for("{crumble}\n\nLasagne\nBake at 180 for 40 minutes. Rest for 30 minutes.") == [
    "5:35pm  Heat the oven to 180°C. [ready at 5:50pm]",
    "5:50pm  Lasagne: Bake at 180 for 40 minutes. [oven 180°C until 6:30pm]",
    "6:29pm  Crumble: Preheat the oven to 200. [skip: the plan heats the oven] ? no time found",
    "6:30pm  Turn the oven to 200°C. [ready at 6:40pm]",
    "6:30pm  Crumble: Peel for 10 minutes. [hands until 6:40pm]",
    "6:30pm  Lasagne: Rest for 30 minutes. [waiting until 7:00pm]",
    "6:40pm  Crumble: Bake for 20 minutes. [oven 200°C until 7:00pm]",
  ]
}

test "a skipped step still tells the next one where it cooks" {
  expect rows_for("Pie\nHeat the oven to 200, then cook for 20 minutes.") == [
    "6:25pm  Heat the oven to 200°C. [ready at 6:40pm]",
    "6:39pm  Pie: Heat the oven to 200, [skip: the plan heats the oven] ? no time found",
    "6:40pm  Pie: then cook for 20 minutes. [oven 200°C until 7:00pm]",
  ]
}

test "a skipped step promises no heating if no oven step follows" {
  expect rows_for("Chicken\nHeat the oven to 200. Cook the chicken for 25 minutes.") == [
    "6:34pm  Chicken: Heat the oven to 200. [no oven step follows] ? no time found",
    "6:35pm  Chicken: Cook the chicken for 25 minutes. [burner until 7:00pm]",
  ]

  expect rows_for("Chicken\nHeat the oven to 200. Roast the chicken for 25 minutes.")[1]
    == "6:34pm  Chicken: Heat the oven to 200. [skip: the plan heats the oven] ? no time found"
}

test "only a later oven step of its own dish follows a skipped step" {
  (before, after, brackets) = each(
    ("", "", "[no oven step follows]"),
    ("", "Preheat the oven to 220.", "[no oven step follows]"),
    ("", "\n\nTart\nBake at 200 for 1 minute.", "[no oven step follows]"),
    ("Bake at 180 for 5 minutes. Cool for 5 minutes.", "", "[no oven step follows]"),
    ("", "Chop for 5 minutes. Bake for 5 minutes. Slice.", "[skip: the plan heats the oven]"),
    ("", "Grill for 5 minutes.", "[skip: the plan heats the oven]"),
  )

  expect rows_for("Pie\n{before} Heat the oven to 200. {after}")
    .any(row => row.contains("Pie: Heat the oven to 200. {brackets}"))
}

fn last_is_skipped(recipe: Str) -> Bool { steps_in(recipe).last()?.is_skipped == true }

test "a step that only heats the oven is skipped, and still gives its temperature" (
  history: History,
  heating: Heating,
) {
  lead = each("", "Meanwhile, ", "Step 2: ", "While the dough rises, ", "Chop, then ")
  start = "{each("", after(history))}{lead}{heating.words}."
  expect last_is_skipped(start) == (heating is not :among_jobs)
  expect_last_step(
    start,
    if heating is :among_jobs { Needs { ..oven(200), hands: true } } else { Needs {} },
  )
  expect_last_step("{start} Peel. Bake for 5 minutes.", oven(200))
}

test "right after an oven step, heating the oven holds it" (heating: Heating, before: Break) {
  recipe =
    "{each("Bake at 160 for 5 minutes", "Put in the oven", "Grill")}{before.words}{heating.words}."
  expect not last_is_skipped(recipe)
  expect_last_step(recipe, Needs { ..oven(200), hands: heating is :among_jobs })
}

test "a skipped step keeps its minute, and is flagged only for having no time" {
  step = each(
    "Preheat the oven.",
    "Turn on the oven.",
    "Put the oven on.",
    "Turn the oven to low.",
    "Heat the oven for a few minutes.",
    "Preheat your oven to 350 degrees F (175 degrees C).",
    "Heat the oven to 200°C/180°C fan/gas mark six.",
    "Heat the oven to one hundred and eighty, or 160 for a fan oven.",
    "Switch the oven on and set it to its highest setting.",
    "Set the oven's heat to low.",
    "Preheat the oven. Set the oven to 200.",
  )

  expect steps_in(step)
    .all(read => read.is_skipped and read.flags() == [:no_time] and read.minutes == 1)
}

test "a step with a time, another job or another purpose isn't skipped" {
  step = each(
    "Heat the oven to 200 for ten minutes.",
    "Heat the oven to 200 and grease a tin.",
    "Line a tin, preheat the oven to 200.",
    "Heat the oven to 200 – spatchcock the bird.",
    "Heat the oven to 200 and put it in.",
    "While you chop the onions, preheat the oven.",
    "Heat it in the oven.",
    "Set the oven timer.",
    "Put the oven chips on.",
    "Preheat the grill to 200.",
    "Turn the oven {each("off", "up", "down", "down to 160")}.",
  )

  expect steps_in(step).map(read => (read.is_skipped, not read.needs.oven.is_used()))
    == [(false, false)]
}
