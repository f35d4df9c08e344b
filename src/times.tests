import ./kitchen { Job }
import ./recipes { FewMinutes, Task, burner, jobs_in, needs_of, oven, texts_and_jobs_in }
import ./running_orders { last_step, rows_for, step_rows_for }

fn minutes_in(text: Str) -> List<Minutes?> {
  find_times(words.split(text)).map(phrase => phrase.minutes)
}

test "the usual ways to write a time" {
  (text, minutes) = each(
    ("chop for five minutes", 5),
    ("bake for an hour at 180", 60),
    ("Twenty-five MINUTES", 25),
    ("a hundred and twenty minutes", 120),
    ("90min", 90),
    ("a 10-minute rest", 10),
    ("another minute", 1),
    ("a further 5 minutes", 5),
    ("5 more minutes", 5),
    ("a couple of hours", 120),
    ("half an hour", 30),
    ("a quarter of an hour", 15),
    ("three quarters of an hour", 45),
    ("an hour and a half", 90),
    ("two and a half hours", 150),
    ("1½ hours", 90),
    ("1 1/2 hours", 90),
    ("1.1 hours", 66),
    ("1,5 hours", 90),
    (".5 hours", 30),
    ("1:30 hours", 90),
    ("1h20", 80),
    ("1 hour and 20 minutes", 80),
    ("1,000 minutes", 1000),
    ("overnight", 480),
    ("2 days", 2880),
    ("30 seconds", 1),
    ("2 minutes 10 seconds", 3),
    ("3 minutes on each side", 6),
    ("at 180 20 minutes", 20),
  )

  expect minutes_in(text) == [minutes]
}

test "a range counts as its longer end" {
  (text, minutes) = each(
    ("20-25 minutes", 25),
    ("two or three minutes", 3),
    ("45 minutes to an hour", 60),
    ("between 45 minutes and an hour", 60),
    ("1 hour - 1 hour 15 minutes", 75),
    ("2 hours or overnight", 480),
  )

  expect minutes_in(text) == [minutes]
}

test "a time that a plan can't use isn't guessed" {
  text = each(
    "a few minutes",
    "20 minutes per pound",
    "0 minutes",
    "1/0 hours",
    "0/0 hours",
    "99999999999999999999999 hours",
  )

  expect minutes_in(text) == [none]
}

test "a count, a temperature or a second egg isn't a time" {
  text = each("", "until golden", "add 2 eggs at 180", "add a second egg", "make an S shape")
  expect minutes_in(text).is_empty()
}

test "a time within another time isn't counted" {
  aside =
    each("stirring every 5-10 minutes", "turning after 20 mins", "bare for the last 5 minutes")
  expect minutes_in("bake 40 minutes, {aside}") == [40]
}

test "a limit counts only where there's no time before it" {
  (text, minutes) = each(
    ("chill for 1 hour and up to 2 days", 60),
    ("chill until firm or up to 2 days", 2880),
    ("chill for at least 1 and up to 2 days", 2880),
    ("rest for a few minutes or up to an hour", 60),
  )

  expect minutes_in(text) == [minutes]
  expect minutes_in("chill for 1 hour, up to 2 days") == [60]
  expect minutes_in("chill for 1 hour, brine for up to 2 days") == [60, 2880]
  expect minutes_in("rest for a few minutes, ideally 10 minutes") == [10]
}

test "each time in a sentence is found" {
  expect minutes_in("chop for 5 minutes and simmer for an hour") == [5, 60]
}

test "hours and minutes in figures read back" (hours: u8, minutes: u8) {
  total = Int(hours) * 60 + minutes
  expect minutes_in("for {hours} hours {minutes} minutes") == [Minutes.of(total)]
}

type Count = Int where 2 <= it <= 9

table Extra      | words: Str           | minutes: Int {
  a_half         | "and a half"         | 30
  half           | "and half"           | 30
  figures        | "and 1/2"            | 30
  sign           | "and ¾"              | 45
  three_quarters | "and three quarters" | 45
  spelled        | "fifteen"            | 15
  two_words      | "forty-five"         | 45
}

test "the words after an hour add their minutes to it" (hours: Count, extra: Extra) {
  hyphen = each("-", "\u{2010}", "\u{2011}")
  expect minutes_in("for {hours} hours {extra.words.replace("-", hyphen)} at 180")
    == [hours * 60 + extra.minutes]
}

test "the next job's words add nothing to an hour" (hours: Count) {
  next = each(
    "and half the stock",
    "and 1/2 tsp salt",
    "and half way through",
    "and quarter lengthways",
    "a bit lower",
  )
  expect minutes_in("for {hours} hours {next}")[0] == hours * 60
}

test "a range counts as its longer end, however it's joined" (low: Count, gap: Count) {
  join = each("-", "\u{2011}", " to ", " or ", "/")
  expect minutes_in("{low}{join}{low + gap} minutes") == [low + gap]

  (unit, minutes) = each(("a minute", 1), ("an hour", 60), ("1 day", 1440))
  expect minutes_in("{unit} or {each("two", "2")}") == [2 * minutes]
}

test "a time for each side is doubled, wherever the sides are named" (count: Count) {
  text = each(
    "fry for {count} minutes{each(" per", " on each", " for each", ", each")} side",
    "fry {each("on each", "each")} side for {each("", "about ")}{count} minutes",
  )

  expect minutes_in(text) == [2 * count]
}

test "a time for each weight or day is no time, however it's joined" (count: Count) {
  rate = each(" per ", " a ", " for each ", " for every ", "/", ", per ")
  expect minutes_in("{count} minutes{rate}{each("pound", "lb", "kilo", "kg", "day")}") == [none]
}

test "seconds are doubled for each side before they're rounded up" {
  (seconds, start) = each((20, "6:59pm"), (40, "6:58pm"))
  fry = "Fry for {seconds} seconds per side."
  expect rows_for("Egg\n{fry}") == ["{start}  Egg: {fry} [hands + burner until 7:00pm]"]
}

test "a step gets all of a time that's written in several parts" {
  (time, start) = each(
    ("an hour or two", "5:00pm"),
    ("an hour and three quarters", "5:15pm"),
    ("one hour fifteen", "5:45pm"),
    ("20/25 minutes", "6:35pm"),
    ("forty\u{2011}five minutes", "6:15pm"),
    ("10 minutes for each side", "6:40pm"),
  )

  expect last_step("Roast at 180 for {time}.") == "{start} [oven 180°C until 7:00pm]"
}

test "a time for each pound isn't the whole roast's" {
  expect last_step("Roast at 180 for 20 minutes {each("a pound", "for every 500g")}.")
    == "6:59pm [oven 180°C until 7:00pm] ? no time found"
}

test "the final minutes of a step aren't more work" {
  step = "Simmer for 20 minutes, adding the peas for the final 5 minutes."
  expect step_rows_for(step) == ["6:40pm  {step} [burner until 7:00pm]"]
}

test "a time inside a step, or the age of the bread, isn't more work" {
  step = each(
    "Bake at 180 for 40 minutes, turning after about 20 minutes.",
    "Bake at 180 for 40 minutes, covering for the first 20 minutes.",
    "Bake at 180 for 40 minutes, basting at 10-minute intervals.",
    "Bake a day-old loaf at 180 for 40 minutes.",
  )

  expect step_rows_for(step) == ["6:20pm  {step} [oven 180°C until 7:00pm]"]
}

test "a time within a bake, or one that says it again, isn't added to it" {
  (step, start) = each(
    ("Bake at 180 for 40 minutes, checking at 30 minutes.", "6:20pm"),
    ("Bake at 180 for 60 minutes, adding the tomatoes 10 minutes before the end.", "6:00pm"),
    ("Bake at 180 for 90 minutes (1½ hours).", "5:30pm"),
    ("Bake at 180 for 20 minutes (25 minutes for large ones).", "6:35pm"),
  )

  expect rows_for("Pie\n{step}")[1..] == ["{start}  Pie: {step} [oven 180°C until 7:00pm]"]
}

// Words around a time that falls within the step's own.
table Inner | before: Str              | after: Str {
  later     | "turning after"          | ""
  hedged    | "turning after about"    | ""
  roughly   | "turning after approx."  | ""
  often     | "turning every roughly"  | ""
  first     | "covered for the first"  | ""
  last      | "uncovered for the last" | " or so"
  intervals | "turning at"             | " intervals"
}

test "a time within a step's own adds no step and no minutes" (
  task: Task,
  inner: Inner,
  part: FewMinutes,
  rest: FewMinutes,
) {
  food = each("", " (use a day-old loaf)", " with {rest}-day-old rice")
  aside = "{inner.before} {part} minutes{inner.after}"
  step = "{task.words}{food} for {part + rest} minutes, {aside}."
  expect texts_and_jobs_in(step) == [(step, Job { minutes: part + rest, needs: needs_of(task) })]
}

test "\"the first\" minutes count if they have a job of their own" (minutes: FewMinutes) {
  start = each("Fry for {minutes} minutes, ", "")
  jobs = jobs_in("{start}bake at 220 for the first {minutes + 1} minutes.")
  expect jobs.last() == Job { minutes: minutes + 1, needs: oven(220) }
}

type Offset = Int where 1 <= it <= 200

test "a time that only says when adds no step and no minutes, and sets no oven" (
  task: Task,
  minutes: FewMinutes,
  moment: Offset,
) {
  time = each("{moment} minutes", "about {moment} secs", "{moment}-{moment + 5} min", "an hour")
  aside = each(
    ", checking at {time}",
    " and turn at {time}",
    " (look at {time})",
    ", adding the tomatoes {time} before the end",
    ", and {time} before the end of cooking add the peas",
  )

  step = "{task.words} for {minutes} minutes{aside}"
  job = Job { minutes, needs: needs_of(task) }
  expect texts_and_jobs_in("{step}.") == [("{step}.", job)]
  expect jobs_in("{step}, and simmer for 5 minutes.") == [job, Job { minutes: 5, needs: burner }]
}
