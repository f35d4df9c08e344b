// A limit says how long the food can be left, as in "chill for an hour, or up to 2 days".
import ./kitchen { Job }
import ./recipes { FewMinutes, Offer, Task, jobs_in, needs_of, steps_in, texts_and_jobs_in }
import ./running_orders { lines_for, step_rows_for }

test "how long food can be left isn't more work" {
  (step, start) = each(
    ("Chill for at least 1 hour and up to 2 days.", "6:00pm"),
    ("Marinate for 30 minutes or up to 24 hours.", "6:30pm"),
    ("Marinate for 30 minutes (or up to overnight).", "6:30pm"),
  )

  expect step_rows_for(step) == ["{start}  {step} [waiting until 7:00pm]"]
}

test "a longer time that I could choose isn't more work" {
  step = each(
    "Marinate for at least 2 hours, preferably overnight.",
    "Marinate for 2 hours, or ideally overnight.",
    "Chill for 2 hours (up to 2 days).",
    "Chill for at least 2 hours, up to 4 hours.",
    "Chill for 2 hours or for up to 2 days.",
  )

  expect step_rows_for(step) == ["5:00pm  {step} [waiting until 7:00pm]"]
}

test "a step's only time counts in full, though it says \"up to\"" {
  expect step_rows_for("Fry for 2 minutes, then simmer for up to an hour.") == [
    "5:58pm  Fry for 2 minutes, [hands + burner until 6:00pm]",
    "6:00pm  then simmer for up to an hour. [burner until 7:00pm]",
  ]
}

test "another job's \"up to\" time still counts, and so does the end of a range" {
  expect step_rows_for("Fry for 2 minutes, simmer for up to an hour.") == [
    "5:58pm  Fry for 2 minutes, [hands + burner until 6:00pm]",
    "6:00pm  simmer for up to an hour. [burner until 7:00pm]",
  ]

  expect step_rows_for("Marinate for 2 hours or overnight.")
    == ["11:00am  Marinate for 2 hours or overnight. [waiting until 7:00pm]"]
}

test "a semicolon before a limit is like a comma, and before a job begins a step" {
  marinate = "Marinate for 2 hours; {each("preferably overnight", "or up to 2 days")}."
  expect step_rows_for("Lamb\n{marinate} Fry for 10 minutes; rest for 5 minutes.") == [
    "4:45pm  Lamb: {marinate} [waiting until 6:45pm]",
    "6:45pm  Lamb: Fry for 10 minutes; [hands + burner until 6:55pm]",
    "6:55pm  Lamb: rest for 5 minutes. [waiting until 7:00pm]",
  ]
}

test "a limit stays with its step, though other words come between" {
  marinate = "Marinate for 2 hours in the fridge{each(",", ";")} preferably overnight."
  expect lines_for("Dinner at 7\n\nLamb\n{marinate} Fry for 10 minutes.")[3..] == [
    "4:50pm  Lamb: {marinate} [waiting until 6:50pm]",
    "6:50pm  Lamb: Fry for 10 minutes. [hands + burner until 7:00pm]",
    "7:00pm  Serve.",
  ]
}

// Words that can stand between a job's time and one that the cook could choose instead.
table Filler | words: Str {
  and_word   | " and"
  or_word    | " or"
  for_word   | " for"
  comma      | ","
  bracket    | " ("
  dash       | " –"
  colon      | ":"
}

table Longer | words: Str {
  overnight  | " overnight"
  days       | " 2 days"
  mixed      | " 1 hour and 30 minutes"
  range      | " 3-4 hours"
  vague      | " a few hours"
}

type Choice {
  has_semicolon: Bool,
  before: List<Filler>,
  offer: Offer,
  after: List<Filler>,
  time: Longer,
}

fn words_of(fillers: [Filler]) -> Text { fillers.map(filler => filler.words).join("") }

fn Choice.words(self) -> Text {
  mark = if @has_semicolon { ";" } else { "" }
  "{mark}{words_of(@before)}{@offer.words}{words_of(@after)}{@time.words}"
}

test "times that the cook could choose add no step and no minutes" (
  task: Task,
  minutes: FewMinutes,
  choices: List<Choice>,
) {
  step = "{task.words} for {minutes} minutes{choices.map(choice => choice.words()).join("")}."
  expect texts_and_jobs_in(step) == [(step, Job { minutes, needs: needs_of(task) })]
}

// Words after a job's time that add no job.
table Description | words: Str {
  nothing         | ""
  place           | " in a bowl"
  set_off         | ", in a cool place"
  covered         | ", tightly covered"
  bracketed       | " (covered)"
  foods           | " in oil and lemon juice"
  until           | " or until crisp and brown"
  turning         | ", turning now and then"
  before          | " before serving"
}

test "a limit with no job stays with the timed step before it" (
  task: Task,
  minutes: FewMinutes,
  description: Description,
  offer: Offer,
  longer: Longer,
) {
  timed = "{task.words} for {minutes} minutes{description.words}"
  limit = "{offer.words}{longer.words}"
  step = each(
    "{timed},{limit} if you can.",
    "{timed},{limit}.",
    "{timed};{limit}.",
    "{timed} ({limit}).",
    "{timed} –{limit}.",
    "{timed}, or for{limit}.",
    "{timed}.{limit}.",
  )
  expect steps_in("{step} Fry for 5 minutes.").map(read => (read.text, read.minutes))
    == [(step, minutes), ("Fry for 5 minutes.", 5)]
  expect jobs_in(step)[0] == jobs_in(timed)[0]
}

test "words that come between don't turn a choice or extra minutes into a limit" {
  (later, minutes): (Text, List<Int>) =
    each((" (up to 25 minutes if frozen)", [25]), (", up to another 5 minutes", [20, 5]))
  expect steps_in("Bake for 20 minutes until golden{later}.").map(step => Int(step.minutes))
    == minutes
}

test "a later time counts if it has a job of its own, is set apart, or isn't offered as a choice" (
  task: Task,
  fillers: List<Filler>,
  offer: Offer,
) {
  between = each(
    ", {task.words}{words_of(fillers)} for{offer.words}",
    ",{offer.words} {task.words} for",
    ", then{words_of(fillers)}{offer.words}",
    "; {task.words}{words_of(fillers)} or up to",
    ",{words_of(fillers)}",
  )

  expect steps_in("Chill for 2 hours{between} 3 hours.").map(step => step.minutes) == [120, 180]
}

test "a semicolon before a limit acts as a comma does" (task: Task, offer: Offer, longer: Longer) {
  time = each(" for 2 hours", " for a few hours", " for 2 hours in a bowl", " until ready")
  limit = "{each("", " or")}{offer.words}{longer.words}"
  rest = each("", " if you can", ", covered", ", add stock and simmer for an hour", ", then chop")
  expect texts_and_jobs_in("{task.words}{time};{limit}{rest}.")
      .map(((text, job)) => (text.replace(";", ","), job))
    == texts_and_jobs_in("{task.words}{time},{limit}{rest}.")
}

test "a job after a semicolon is still a step, though a limit comes between" (
  offer: Offer,
  longer: Longer,
) {
  (ending, job) = each(
    (",", "drain well."),
    ("", "and slice thinly."),
    (";", "spatchcock the bird."),
    (" later,", "add the peas."),
  )

  first = "Chill for 2 hours;{offer.words}{longer.words}{ending}"
  expect steps_in("{first} {job}").map(step => (step.text, step.minutes))
    == [(first, 120), (job, 1)]
}
