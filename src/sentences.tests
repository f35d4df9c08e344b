import ./kitchen { Job }
import ./off_spells { jobs_for }
import ./recipes { Degrees, FewMinutes, Remark, Task, needs_of, oven, steps_in }
import ./running_orders { step_rows_for }

// Returns a line's steps, separated by "|".
fn split(line: Str) -> Text {
  passages(line, Span { start: 0, end: line.size })
    .flat_map(passage => steps(line, passage))
    .map(step => "{step.of(line)}")
    .join("|")
}

test "each sentence is a step" {
  expect split("Chop.  Fry it! serve (hot.) Eat") == "Chop.|Fry it!|serve (hot.)|Eat"
  expect split("Bake at 180.Rest 5 min. Carve.") == "Bake at 180.|Rest 5 min.|Carve."
  expect split("chop 5 min. bake 20 min.") == "chop 5 min.|bake 20 min."
}

test "not every period ends a sentence" {
  line = each("Add 1.5 tsp. salt, e.g. rock.", "Bake approx. 20 min. at 180.", "Dinner at 7 P.M.")
  expect split(line) == line
}

test "a sentence with several times is several steps" {
  expected = each(
    "Chop for 5 minutes,|then simmer for an hour.",
    "Bake 20 minutes, covered, at 220|and then 40 minutes at 180.",
    "Fry for 2 minutes;|rest for 3 minutes",
    "Simmer for 10 minutes, stirring,|add the peas and boil for 2 minutes",
    "Fry for a few minutes|and boil for 2 minutes,|cool for 1 hour",
    "bake for 20 minutes at 180|rest for 5 minutes",
    "Bake for 20 minutes until crisp and brown|and leave for 5 minutes",
    "Simmer for 10 minutes, stirring now and then,|drain and fry for 2 minutes",
    "Simmer for 10 minutes, stirring now and then|for 2 minutes",
  )

  expect split(expected.replace("|", " ")) == expected
}

test "a job that's set apart is a step, with or without a time" {
  expected = each(
    "Bring to the boil,|then simmer for 20 minutes, stirring every 5 minutes.",
    "Peel;|chop|AND THEN fry",
    "Simmer, stirring now and then,|then drain",
    "Simmer;|now and then skim it",
    "Knead for 10 minutes, cover|and leave to rise,|then shape and bake for 20 minutes",
    "Knead for 10 minutes|and leave to rise and bake until golden",
    "Fry for a few minutes|and simmer until soft",
  )

  expect split(expected.replace("|", " ")) == expected
}

test "no step begins in the middle of a time" {
  expected = each(
    "Roast for 3 hours, uncovered for the final 1 hour and 15 minutes,|rest for 10 minutes",
    "Fry for 2 minutes, stirring every 5 minutes|for 20 minutes",
    "Roast for 20 minutes before|resting for between 30 minutes and an hour",
    "overnight every 5 and half minutes Dinner at 7 minutes .",
    "overnight every 5 and half minutes Dinner in|7 minutes .",
    "lowering 9 minutes Dinner at 7 minutes the first|overnight",
    "lowering 9 minutes Dinner in|7 minutes the first|overnight",
    "Roast for 10 minutes, turning every 2 to 3 minutes|at 180 for 20 minutes",
  )

  expect split(expected.replace("|", " ")) == expected
}

test "a limit begins no step, but a job before or after it can" {
  expected = each(
    "Rest for a few minutes or up to an hour",
    "Chill for 1 hour and up to 2 days,|slice for 5 minutes",
    "Chill for 1 hour and up to 2 days|and bake until golden",
    "Knead for 10 minutes|and leave until doubled or up to 2 hours|and bake",
  )

  expect split(expected.replace("|", " ")) == expected
}

test "extra minutes keep a step, though the words before the time that they follow are cut off" {
  expected = "Bake for 7 minutes more|5 minutes (if|5 minutes more"
  expect split(expected.replace("|", " ")) == expected
}

test "a time after a semicolon stays with its own job" {
  expected = each(
    "Marinate in the fridge; preferably overnight",
    "Chill for 1 hour; up to 2 days, or ideally a week,|drain",
    "Chill for 1 hour;|freeze until firm or up to 2 days",
    "Chill for 1 hour;|for up to 10 minutes knead the dough",
    "Chill for 1 hour;|ideally knead for 10 minutes",
  )

  expect split(expected.replace("|", " ")) == expected
}

test "a limit that has a job, or no timed step before it, isn't joined to that step" {
  expected = each(
    "Knead for 10 minutes in a bowl|and chill, preferably overnight",
    "Knead for 10 minutes in a bowl|and keep in the fridge, preferably overnight",
    "Knead for 10 minutes,|keep cold, preferably overnight",
    "Roast for 20 minutes at 220,|up to 30 minutes at 180",
    "Chill for 1 hour in the fridge,|then up to 2 days",
    "Chill for 1 hour.|Ideally overnight, soak the beans.",
    "Chill for 1 hour.|Up to 2 days ahead, make the sauce.",
    "Chill.|Preferably overnight.",
    "Boil for 10 minutes|and chill. Preferably overnight.",
    "Chill for 1 hour. Or up to 2 days,|then slice.",
  )

  expect split(expected.replace("|", " ")) == expected
}

test "a dash sets a limit off, even after a bracket" {
  line = "Roast for 20 minutes (covered) – up to 2 hours."
  expect split(line) == line
}

test "jobs that share a sentence stay one step unless they're set apart" {
  line = each(
    "Season and roast for 20 minutes",
    "Boil for 5 minutes and drain",
    "Turn every 5 minutes and bake until golden",
  )

  expect split(line) == line
}

test "joining words and punctuation stay with a job" {
  expected = each(
    "And then, fry.",
    "(Then fry.)",
    "; fry;",
    "Chop for 5 minutes, and then...",
    "Chop;|and; then; fry; then.",
    "Chop;|but only then fry",
    "Until then, chill.",
    "Then.",
  )

  expect split(expected.replace("|", " ")) == expected
}

test "a new job's \"first\" minutes are its own, though they'd fit in the time before" {
  expected = "Simmer for 30 minutes|and bake for the first 10 minutes at 220,|rest for 20 minutes"
  expect split(expected.replace("|", " ")) == expected
}

test "baking with no time gets the oven and a flag, though it shares a sentence" {
  rolls = "Rolls\nKnead for 10 minutes, then bake at 220 until golden."
  expect step_rows_for("Fish pie\nBake for an hour at 180.\n\n{rolls}") == [
    "5:49pm  Fish pie: Bake for an hour at 180. [oven 180°C until 6:49pm]",
    "6:49pm  Rolls: Knead for 10 minutes, [hands until 6:59pm]",
    "6:59pm  Rolls: then bake at 220 until golden. [oven 220°C until 7:00pm] ? no time found",
  ]
}

test "frying with no time gets the hands and a flag, though it shares a sentence" {
  stew = "Stew\nFry the onions until soft, then simmer for 20 minutes."
  expect step_rows_for("Salad\nChop for 30 minutes.\n\n{stew}") == [
    "6:29pm  Stew: Fry the onions until soft, [hands + burner until 6:30pm] ? no time found",
    "6:30pm  Salad: Chop for 30 minutes. [hands until 7:00pm]",
    "6:40pm  Stew: then simmer for 20 minutes. [burner until 7:00pm]",
  ]
}

test "a job after \"and\" or a semicolon is a step" {
  expect step_rows_for("Knead for 10 minutes and leave to rise.") == [
    "6:49pm  Knead for 10 minutes [hands until 6:59pm]",
    "6:59pm  and leave to rise. [waiting until 7:00pm] ? no time found",
  ]

  expect step_rows_for("Chop for 5 minutes; simmer until soft.") == [
    "6:54pm  Chop for 5 minutes; [hands until 6:59pm]",
    "6:59pm  simmer until soft. [burner until 7:00pm] ? no time found",
  ]
}

test "turning the oven down is a step" {
  expect step_rows_for("Bake at 220 for 20 minutes, then reduce to 180. Bake for 30 minutes.") == [
    "6:09pm  Bake at 220 for 20 minutes, [oven 220°C until 6:29pm]",
    "6:29pm  then reduce to 180. [oven 180°C until 6:30pm] ? no time found",
    "6:30pm  Bake for 30 minutes. [oven 180°C until 7:00pm]",
  ]
}

test "not every \"then\" or \"and\" begins a step" {
  (step, needs) = each(
    ("Simmer for 20 minutes, stirring now and then.", "burner"),
    ("Then simmer for 20 minutes.", "burner"),
    ("Season and roast at 180 for 20 minutes.", "oven 180°C"),
    ("Bake at 180 for 20 minutes until crisp and brown.", "oven 180°C"),
  )

  expect step_rows_for(step) == ["6:40pm  {step} [{needs} until 7:00pm]"]
}

test "a roast keeps the oven when it's turned down in the same sentence" {
  expect step_rows_for("Roast at 220 for 10 minutes, lowering to 180 for 30 minutes.") == [
    "6:20pm  Roast at 220 for 10 minutes, [oven 220°C until 6:30pm]",
    "6:30pm  lowering to 180 for 30 minutes. [oven 180°C until 7:00pm]",
  ]
}

// The words that end one step, and those that begin the next.
table Join       | ending: Str | opening: Str {
  period         | "."         | ""
  period_then    | "."         | "And then "
  then           | ""          | "then "
  comma_then     | ","         | "then "
  and_then       | ""          | "and then "
  semicolon      | ";"         | ""
  semicolon_then | ";"         | "and then, "
  stutter        | ","         | "then; and then "
  bare_and       | ""          | "and "
  comma_and      | ","         | "and "
  comma          | ","         | ""
}

// How a job's time is led up to. The job takes all of that time.
table Lead | words: Str {
  plain    | "for"
  at_least | "for at least"
  up_to    | "for up to"
  range    | "for 0 to"
  a_final  | "for a final"
}

// Words after a time that say how long the food can be left.
table Limit | words: Str {
  unlimited | ""
  and_up_to | " and up to 2 days"
  or_up_to  | ", covered, or up to 1 hour and 30 minutes"
  bracketed | " (or up to overnight)"
  twice     | " and up to 3-4 hours, or up to a week"
  preferred | ", preferably overnight"
  in_turn   | " (up to 2 days), or ideally a few hours"
}

type Time { lead: Lead, minutes: FewMinutes, limit: Limit }

fn Time.words(self) -> Text { " {@lead.words} {@minutes} minutes{@limit.words}" }

type Clause { join: Join, task: Task, time: Time?, remark: Remark }

// "And" sets only some jobs apart, and only after a time. A comma has to be between two times,
// with no "and" before it to begin the step instead.
fn join_between(earlier: Clause, later: Clause) -> Join {
  is_set_apart = match later.join {
    :bare_and | :comma_and => earlier.time is not none and later.task.can_follow_and
    :comma =>
      earlier.time is not none and later.time is not none and earlier.remark is not :until_brown
    else => true
  }

  if is_set_apart { later.join } else { :then }
}

test "each job that's set apart is one step, with its own needs, and its time or a flag" (
  first: Clause,
  rest: List<Clause>,
) {
  clauses = [first] + rest
  var written = List<Text>()
  for at, clause in clauses {
    opening = if at == 0 { "" } else { join_between(clauses[at - 1], clause).opening }
    time = clause.time?.words() else ""
    ending = if clauses.get(at + 1) is some(next) { join_between(clause, next).ending } else { "." }
    written.push("{opening}{clause.task.words}{time}{clause.remark.words}{ending}")
  }

  steps = steps_in(written.join(" "))
  expect steps.map(step => step.text) == written
  jobs = jobs_for(steps)
  for at, clause in clauses {
    expect jobs[at] == Job { minutes: clause.time?.minutes else 1, needs: needs_of(clause.task) }
    expect steps[at].flags().has(:no_time) == (clause.time is none)
  }
}

// The words between a time and the temperature for the next one.
table Turning | ending: Str | opening: Str {
  lowering    | ","         | "lowering to"
  reducing    | ","         | "reducing the heat to"
  before      | ""          | "before turning the oven up to"
  followed    | ""          | "followed by baking at"
  only_at     | ","         | "at"
  no_comma    | ""          | "dropping to"
  bare_at     | ""          | "at"
}

type Stage { turning: Turning, degrees: Degrees, minutes: FewMinutes }
type Stages = List<Stage> where it.size <= 4

test "each time in a sentence keeps the temperature that's written before it" (stages: Stages) {
  scale = each("", "C", " degrees", "°C fan")
  lead = each("for", "for about", "for a further", "for another")
  var written: List<Text> = ["Roast at 220 for 10 minutes"]
  for stage in stages {
    written[written.size - 1].add(stage.turning.ending)
    written.push("{stage.turning.opening} {stage.degrees}{scale} {lead} {stage.minutes} minutes")
  }

  steps = steps_in(written.join(" "))
  expect steps.map(step => step.text) == written
  expect jobs_for(steps)[1..]
    == stages.map(stage => Job { minutes: stage.minutes, needs: oven(stage.degrees) })
}
