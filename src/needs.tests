import ./kitchen { Job }
import ./recipes { History, Putting, Task, after, burner, expect_last_step, jobs_in, oven }
import ./times { find_times }

const hands = Needs { hands: true }
const watched_pan = Needs { hands: true, burner: true }

// Returns what the last of a dish's steps needs. The steps are separated by "|".
fn needs_of(steps: Str) -> Needs {
  var reader = NeedsReader.new(), needs = Needs {}
  for step in steps.split('|') {
    sentence = words.split(step)
    needs = reader.read(sentence, find_times(sentence).first()) else Needs {}
  }

  needs
}

test "a job with no heat, or one that isn't known, needs hands" {
  step = each(
    "chop for five minutes",
    "Carve the roast for 5 minutes",
    "Shred roast chicken for 5 minutes",
    "Mix flour, salt and the rest of the milk for 2 minutes",
    "Take out of the oven and slice for 3 minutes",
    "Spatchcock the bird for ten minutes",
    "Put the layers together for 5 minutes",
    "Add baking powder",
    "For ten minutes, knead",
  )

  expect needs_of(step) == hands
}

test "boiling and simmering need only a burner" {
  step = each(
    "Boil potatoes and carrots for 10 minutes",
    "Stir in the stock and simmer for 20 minutes, stirring occasionally",
    "Let it simmer for an hour in a Dutch oven",
    "Bring to the boil, 5 minutes",
    "Put the pan on to boil for 5 minutes",
    "Keep simmering for 5 minutes",
    "Heat the oil to 180 for 5 minutes",
    "Roast for an hour at 200|Cook the pasta for 10 minutes",
    "Preheat the oven to 200|Add onions and cook for 5 minutes",
  )

  expect needs_of(step) == burner
}

test "frying, or stirring over the heat, needs hands and a burner" {
  step = each(
    "Stir-fry for 3 minutes",
    "Gently sauté for 3 minutes",
    "Deep fry at 180 for 4 minutes",
    "Simmer for 18 minutes, stirring",
    "Whisk over a low heat for 5 minutes",
    "Fry for 2 minutes|then 3 minutes on the other side",
  )

  expect needs_of(step) == watched_pan
}

test "baking and roasting need only the oven" {
  step = each(
    "bake for an hour at 180",
    "Season and roast at 180C for 20 minutes",
    "Put in the oven at 180 and leave for 20 minutes",
    "Braise in the oven for 2 hours at 180",
    "Cook at 180 for 20 minutes",
    "20 minutes at 180",
    "Heat the oven to 180|Dry out in the oven for an hour",
    "Season and put in a 180C oven for an hour",
    "Bake at 180 until crisp and brown, about 30 minutes",
    "Roast at 180 and leave for an hour",
  )

  expect needs_of(step) == oven(180)
}

test "the oven stays at the dish's last temperature" {
  step = each(
    "Bake for 20 minutes",
    "Continue baking for 20 minutes",
    "Uncover and cook for 10 minutes",
    "Give it five more minutes",
  )

  expect needs_of("Bake for 10 minutes at 220|Lower to 160|{step}") == oven(160)
  expect needs_of("Preheat the oven to 200|Fry at 170 for 2 minutes|Bake for an hour") == oven(200)
}

test "a dish stays in the oven after a step that only turns it" {
  turn = each("Reduce the heat", "Keep the oven's heat turned down")
  expect needs_of("Roast for 20 minutes at 220|{turn}|Cook for 40 minutes")
    == Needs { oven: :on(:unstated) }
}

test "cooking carries on only if its time says so" {
  step = each(
    "Cook the pasta with another onion for 5 minutes",
    "Cook the pasta with more salt for 10 minutes",
    "Cook the pasta for 10 minutes or more",
    "Cook the pasta for no more than 10 minutes",
    "Cook the pasta for 10 minutes, adding more water",
    "Cook a few more onions",
    "Simmer the sauce for a further 5 minutes",
  )

  expect needs_of("Roast for an hour at 200|{step}") == burner
}

test "further cooking goes where the step says, or else where the dish was" {
  (steps, needs) = each(
    (
      "Roast at 200|Cook the beef under the grill for 2 more minutes",
      Needs { oven: :on(:unstated) },
    ),
    ("Roast at 200|Cook the beef on the barbecue for 2 more minutes", burner),
    ("Roast at 200|Fry|Cook the beef in the oven for another hour", oven(200)),
    ("Roast at 200|Turn the oven down to 160|Cook the beef for another hour", oven(160)),
    ("Roast at 200|Cook the beef for 50 to 60 more minutes", oven(200)),
    ("Fry|Preheat the oven to 200|Cook the onions for another minute", burner),
    ("Preheat the oven to 200|Cook the onions for another minute", burner),
  )

  expect needs_of(steps) == needs
}

test "a temperature isn't guessed" {
  steps = each(
    "Bake for 20 minutes",
    "Bake for an hour at 180|Grill for 3 minutes",
    "Pop it under the grill for 2 minutes",
  )
  expect needs_of(steps) == Needs { oven: :on(:unstated) }
}

test "resting and chilling need nothing" {
  step = each(
    "Let the roast rest for 10 minutes",
    "Remove from the oven and leave to cool for an hour",
    "Cover and chill overnight",
    "Mix and put in the fridge for an hour",
    "Set aside for 5 minutes",
  )

  expect needs_of(step) == Needs {}
}

test "not every mention of heat is the oven's, or a burner's" {
  (steps, needs) = each(
    ("Pour in the oil and heat to 180|cook for 4 minutes", burner),
    ("Heat the oven to 200 and cut off the stalks|cook for 20 minutes", oven(200)),
    ("Heat the oven to 200|Put on a heat-proof baking sheet and cook for 20 minutes", oven(200)),
    ("Heat the oven to 200|Put on a baking sheet off the heat|cook for 20 minutes", oven(200)),
  )

  expect needs_of(steps) == needs
}

test "a dish that was just put in stays there, however its time is given" {
  (step, needs) = each(
    ("braise for another hour", oven(160)),
    ("leave for 1 hour and 30 minutes", oven(160)),
    ("cook for an hour in the pot", oven(160)),
    ("toast for 5 minutes, stirring constantly", Needs { hands: true, oven: :on(:celsius(160)) }),
  )

  expect needs_of("Put in the oven at 160|{step}") == needs
}

test "taking a dish from under the grill, or using the gas, holds no oven" {
  expect needs_of("Take out from under the grill and rest for 5 minutes") == Needs {}
  expect needs_of("Heat on the gas {each("five", "5")} minutes") == burner
}

test "a dish that's put in or braised in an oven dish has the oven" {
  step =
    each("Put the oven dish in for 20 minutes", "Braise in an oven-proof casserole for 2 hours")
  expect needs_of("Heat the oven to 180|{step}") == oven(180)
}

test "with no time, a step that begins with \"serve\" needs only hands" (
  history: History,
  putting: Putting,
  task: Task,
) {
  lead = each("Serve", "Then serve at once", "SERVE")
  rest = each(
    "straight from the skillet",
    "from the hot oven in a few minutes",
    "with salad, {task.words}",
    "hot – {putting.words}",
  )
  jobs = jobs_in("{after(history)}{lead} {rest}.")
  expect jobs.last() == Job { minutes: 1, needs: Needs { hands: true } }
}

test "serving doesn't hold an oven that's off, but can't turn it off on another dish" {
  expect_last_step("Turn the oven off. Serve straight from the hot oven.", Needs { hands: true })
  expect_last_step("Serve and turn the oven off.", Needs { hands: true, oven: :off })
}
