fn no_wait_steps(recipe: Str) -> List<Text> {
  dish = page.read("Dinner at 7\n\nPie\n{recipe}").dishes[0]
  dish.steps[no_wait_from(dish)..].map(step => step.text)
}

test "the four phrases for serving at once count in any case, anywhere in the last step" {
  phrase = each("serve at once", "Serve Immediately", "SERVE STRAIGHT AWAY", "serve  right-away")
  last = "{each("", "Slice and ", "Slice (")}{phrase}{each("", ".", "!", " with cream.")}"
  expect no_wait_steps("Chop for 5 minutes. {last}") == [last]
}

test "a dish isn't served at once for words that only sound like it" {
  last = each(
    "Serve.",
    "Serve hot.",
    "Serve straightaway.",
    "Serve it immediately.",
    "Serve, at once.",
    "Serve right now.",
    "Serve at",
    "Immediately serve.",
    "Eat at once.",
    "Reserve immediately.",
    "Best served at once.",
  )

  expect no_wait_steps("Fry for 5 minutes. {last}").is_empty()
}

test "a dish isn't served at once for a phrase in an earlier step, or if it has no steps" {
  expect no_wait_steps("Fry for 5 minutes. Serve immediately. Wash the dish.").is_empty()
  expect no_wait_steps("Serve at once, then fry for 5 minutes.").is_empty()
  expect no_wait_steps("").is_empty()
}

test "a dish may not wait from its last step on a burner or in the oven that has a time" {
  cooking = each("Fry for 6 minutes.", "Simmer for 6 minutes.", "Bake at 200 for 6 minutes.")
  expect no_wait_steps(
    "Boil for 5 minutes. Chop. {cooking} Grill briefly. Rest for 5 minutes. Serve at once."
  ) == [cooking, "Grill briefly.", "Rest for 5 minutes.", "Serve at once."]
}

test "if none of its cooking has a time, a dish may not wait from the last of it" {
  cooking = each("Fry.", "Bake at 200.", "Grill briefly.")
  expect no_wait_steps("Boil. Chop. {cooking} Rest for 5 minutes. Serve at once.")
    == [cooking, "Rest for 5 minutes.", "Serve at once."]
}

test "the step that serves at once may be the one that cooks" {
  expect no_wait_steps("Fry for 2 minutes. Bake at 200 for 20 minutes and serve at once.")
    == ["Bake at 200 for 20 minutes and serve at once."]
}

test "a skipped \"Preheat\" doesn't cook" {
  expect no_wait_steps("Preheat the oven to 200. Slice. Serve at once.") == ["Serve at once."]
}

test "with no serving time, a first step that says to serve at once is still a step" {
  dish = page.read("Sorbet\nServe at once.").dishes[0]
  expect dish.steps.size == 1 and no_wait_from(dish) == 0
}

test "turning the heat off doesn't let the cooking before it end early" {
  cooking = each("Bake at 200 for 20 minutes.", "Fry for 6 minutes.", "Bake until golden.")
  off = each("Turn the oven off.", "Switch off the hob.", "Turn off the oven and slice.")
  expect no_wait_steps("Chop. {cooking} {off} Serve at once.") == [cooking, off, "Serve at once."]
  expect no_wait_steps("Chop. {off} Serve at once.") == [off, "Serve at once."]
  expect no_wait_steps("{cooking} Turn the oven off and serve at once.")[0] == cooking
}

test "a step that turns the heat off can still be the last that cooks" {
  last = each(
    "Turn the oven off and leave in the oven for 10 minutes.",
    "Fry until golden and turn off the heat.",
    "Turn off the oven and fry the sage until crisp.",
  )

  expect no_wait_steps("Bake at 200 until golden. {last} Serve at once.")
    == [last, "Serve at once."]
}

test "a dish that may not wait in an oven that's off may not wait from turning it off" {
  ending: List<Text> = ["Turn the oven off.", "Leave in the oven for 10 minutes.", "Serve at once."]
  expect no_wait_steps("Bake at 200 for 20 minutes. {ending.join(" ")}") == ending
}
