// Returns a line's steps, separated by "|".
fn split(line: Str) -> Text {
  passages(line, Span { start: 0, end: line.size })
    .flat_map(passage => steps(line, passage))
    .map(step => "{step.of(line)}")
    .join("|")
}

test "each sentence is a step" {
  expect split("Chop.  Fry it! serve (hot.) Eat") == "Chop.|Fry it!|serve (hot.)|Eat"
  expect split("Bake at 180.Rest 5 min. Carve.") == "Bake at 180.|Rest 5 min.|Carve."
  expect split("chop 5 min. bake 20 min.") == "chop 5 min.|bake 20 min."
}

test "not every period ends a sentence" {
  line = each("Add 1.5 tsp. salt, e.g. rock.", "Bake approx. 20 min. at 180.", "Dinner at 7 P.M.")
  expect split(line) == line
}

test "a sentence with several times is several steps" {
  expected = each(
    "Chop for 5 minutes,|then simmer for an hour.",
    "Bake 20 minutes, covered, at 220|and then 40 minutes at 180.",
    "Fry for 2 minutes;|rest for 3 minutes",
    "Simmer for 10 minutes, stirring,|add the peas and boil for 2 minutes",
    "Fry for a few minutes|and boil for 2 minutes,|cool for 1 hour",
    "bake for 20 minutes at 180|rest for 5 minutes",
    "Bake for 20 minutes until crisp and brown|and leave for 5 minutes",
    "Simmer for 10 minutes, stirring now and then,|drain and fry for 2 minutes",
    "Simmer for 10 minutes, stirring now and then|for 2 minutes",
  )

  expect split(expected.replace("|", " ")) == expected
}

test "a job that's set apart is a step, with or without a time" {
  expected = each(
    "Bring to the boil,|then simmer for 20 minutes, stirring every 5 minutes.",
    "Peel;|chop|AND THEN fry",
    "Simmer, stirring now and then,|then drain",
    "Simmer;|now and then skim it",
    "Knead for 10 minutes, cover|and leave to rise,|then shape and bake for 20 minutes",
    "Knead for 10 minutes|and leave to rise and bake until golden",
    "Fry for a few minutes|and simmer until soft",
  )

  expect split(expected.replace("|", " ")) == expected
}

test "no step begins in the middle of a time" {
  expected = each(
    "Roast for 3 hours, uncovered for the final 1 hour and 15 minutes,|rest for 10 minutes",
    "Fry for 2 minutes, stirring every 5 minutes|for 20 minutes",
    "Roast for 20 minutes before|resting for between 30 minutes and an hour",
    "overnight every 5 and half minutes Dinner at 7 minutes .",
    "overnight every 5 and half minutes Dinner in|7 minutes .",
    "lowering 9 minutes Dinner at 7 minutes the first|overnight",
    "lowering 9 minutes Dinner in|7 minutes the first|overnight",
    "Roast for 10 minutes, turning every 2 to 3 minutes|at 180 for 20 minutes",
  )

  expect split(expected.replace("|", " ")) == expected
}

test "a limit begins no step, but a job before or after it can" {
  expected = each(
    "Rest for a few minutes or up to an hour",
    "Chill for 1 hour and up to 2 days,|slice for 5 minutes",
    "Chill for 1 hour and up to 2 days|and bake until golden",
    "Knead for 10 minutes|and leave until doubled or up to 2 hours|and bake",
  )

  expect split(expected.replace("|", " ")) == expected
}

test "extra minutes keep a step, though the words before the time that they follow are cut off" {
  expected = "Bake for 7 minutes more|5 minutes (if|5 minutes more"
  expect split(expected.replace("|", " ")) == expected
}

test "a time after a semicolon stays with its own job" {
  expected = each(
    "Marinate in the fridge; preferably overnight",
    "Chill for 1 hour; up to 2 days, or ideally a week,|drain",
    "Chill for 1 hour;|freeze until firm or up to 2 days",
    "Chill for 1 hour;|for up to 10 minutes knead the dough",
    "Chill for 1 hour;|ideally knead for 10 minutes",
  )

  expect split(expected.replace("|", " ")) == expected
}

test "a limit that has a job, or no timed step before it, isn't joined to that step" {
  expected = each(
    "Knead for 10 minutes in a bowl|and chill, preferably overnight",
    "Knead for 10 minutes in a bowl|and keep in the fridge, preferably overnight",
    "Knead for 10 minutes,|keep cold, preferably overnight",
    "Roast for 20 minutes at 220,|up to 30 minutes at 180",
    "Chill for 1 hour in the fridge,|then up to 2 days",
    "Chill for 1 hour.|Ideally overnight, soak the beans.",
    "Chill for 1 hour.|Up to 2 days ahead, make the sauce.",
    "Chill.|Preferably overnight.",
    "Boil for 10 minutes|and chill. Preferably overnight.",
    "Chill for 1 hour. Or up to 2 days,|then slice.",
  )

  expect split(expected.replace("|", " ")) == expected
}

test "a dash sets a limit off, even after a bracket" {
  line = "Roast for 20 minutes (covered) – up to 2 hours."
  expect split(line) == line
}

test "other jobs that share a sentence stay one step" {
  line = each(
    "Season and roast for 20 minutes",
    "Boil for 5 minutes and drain",
    "Turn every 5 minutes and bake until golden",
  )

  expect split(line) == line
}

test "joining words and punctuation stay with a job" {
  expected = each(
    "And then, fry.",
    "(Then fry.)",
    "; fry;",
    "Chop for 5 minutes, and then...",
    "Chop;|and; then; fry; then.",
    "Chop;|but only then fry",
    "Until then, chill.",
    "Then.",
  )

  expect split(expected.replace("|", " ")) == expected
}

test "a new job's \"first\" minutes are its own, though they'd fit in the time before" {
  expected = "Simmer for 30 minutes|and bake for the first 10 minutes at 220,|rest for 20 minutes"
  expect split(expected.replace("|", " ")) == expected
}
