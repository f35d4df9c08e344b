// A choice gives a step's time for another case, as in "bake for 20 minutes (25 minutes if
// frozen)".
import ./kitchen { Job, Needs }
import ./recipes {
  FewMinutes, Offer, Remark, Task, burner, jobs_in, needs_of, steps_in, texts_and_jobs_in,
}
import ./running_orders { rows_for, step_rows_for }

test "a choice of times takes the longer, and not both" {
  step = each(
    "Bake at 180 for 20 minutes (25 minutes if frozen).",
    "Bake at 180 for 20 minutes, or 25 minutes if frozen.",
    "Bake at 180 for 20 minutes (if frozen, 25 minutes).",
    "Bake at 180 for 25 minutes (or 20 minutes if small).",
  )

  expect step_rows_for("Pie\n{step}") == ["6:35pm  Pie: {step} [oven 180°C until 7:00pm]"]
}

test "extra minutes still count, and so does \"at least\"" {
  expect rows_for("Pie\nBake at 180 for 20 minutes (5 minutes more if frozen).")[0]
    == "6:20pm  Heat the oven to 180°C. [ready at 6:35pm]"
  expect rows_for("Pie\nRest for at least 10 minutes.")
    == ["6:50pm  Pie: Rest for at least 10 minutes. [waiting until 7:00pm]"]
}

// The words around a time that's for another case.
table Case        | before: Str                  | after: Str {
  bracketed       | " ("                         | " if frozen)"
  or_inside       | " (or about "                | " if small)"
  if_first        | " (if frozen, "              | ")"
  if_then         | " (if frozen, then "         | ")"
  own_verb        | " (if thick, cover and fry " | ")"
  comma_inside    | " ("                         | ", if large and frozen)"
  nested          | " ("                         | " (covered) if large)"
  square          | " ["                         | " IF FROZEN]"
  or_after        | ", or "                      | " if frozen"
  or_for          | ", or for "                  | ", if small"
  or_if_first     | ", or if frozen, "           | ""
  or_if_set_apart | ", or, if frozen, for "      | ""
}

type Alternative { case: Case, minutes: FewMinutes }
type Alternatives = List<Alternative> where 1 <= it.size <= 3

fn Alternative.words(self) -> Text { "{@case.before}{@minutes} minutes{@case.after}" }

test "times for other cases add no step, and the longest counts" (
  task: Task,
  minutes: FewMinutes,
  remark: Remark,
  others: Alternatives,
) {
  step =
    "{task.words} for {minutes} minutes{remark.words}{others.map(other => other.words()).join("")}"
  longest = max(minutes, others.map(other => other.minutes).max() else minutes)
  job = Job { minutes: longest, needs: needs_of(task) }
  expect texts_and_jobs_in("{step}.") == [("{step}.", job)]

  // A job that comes next keeps its own step and time, whatever it depends on.
  (ending, opening) = each((",", ""), ("", "and "), (",", "then "), (";", ""))
  next = "{opening}simmer for 50 minutes{each("", " if you like")}."
  expect texts_and_jobs_in("{step}{ending} {next}")
    == [("{step}{ending}", job), (next, Job { minutes: 50, needs: burner })]
}

test "several cases can share their brackets" (first: FewMinutes, second: FewMinutes) {
  cases = "({first} minutes if fresh{each(",", ";", ", or")} {second} minutes if frozen)"
  expect steps_in("Bake for 20 minutes {cases}.").map(step => step.minutes)
    == [max(20, max(first, second))]
  expect steps_in("Bake {cases}.").map(step => step.minutes) == [max(first, second)]
}

test "a limit is still a limit, beside an \"if\" or a choice" (offer: Offer, other: Alternative) {
  limit = each(" ({offer.words} 2 days if covered)", ", or{offer.words} 2 days if covered")
  expect steps_in("Chill for 30 minutes{limit}.").map(step => step.minutes) == [30]
  expect steps_in("Chill for 30 minutes{other.words()},{offer.words} 2 days.")
      .map(step => step.minutes)
    == [max(30, other.minutes)]
}

test "a time that's more work isn't taken for a choice" (first: FewMinutes, second: FewMinutes) {
  recipe = each(
    "Boil for {first} minutes, drain and chill ({second} minutes if you can).",
    "Bake for {first} minutes until golden and leave ({second} minutes if hot).",
    "Bake for {first} minutes (longer if frozen), rest for {second} minutes.",
    "Bake for {first} minutes, or longer if frozen, and rest for {second} minutes.",
    "Bake for {first} minutes, or until golden, rest for {second} minutes if you like.",
    "Bake for {first} minutes, or if you like until golden, rest for {second} minutes.",
    "Bake for {first} minutes (if hot, take out; rest for {second} minutes).",
    "Bake for {first} minutes ({second} minutes more if frozen).",
    "Bake for {first} minutes (if frozen, add {second} minutes).",
    "Bake for {first} minutes, or for a further {second} minutes if frozen.",
    "(Chop for {first} minutes and fry for {second} minutes if you like.)",
  )

  expect steps_in(recipe).map(step => step.minutes) == [first, second]
}

test "a choice can give a vague time its minutes, but not a rate" (other: Alternative) {
  expect steps_in("Fry for a few minutes{other.words()}.").map(step => step.minutes)
    == [other.minutes]
  expect steps_in("Roast at 180 for 20 minutes a pound{other.words()}.").map(step => step.flags())
    == [[:no_time]]
}

test "a time in brackets right after a step's own is a choice, with no \"if\"" (
  task: Task,
  minutes: FewMinutes,
  other: FewMinutes,
) {
  lead = each("", "or about ", "for the large ones, ", "small ones take ")
  case = each("", " in all", " for large ones", " from frozen, covered")
  step = "{task.words} for {minutes} minutes ({lead}{other} minutes{case})"
  job = Job { minutes: max(minutes, other), needs: needs_of(task) }
  expect texts_and_jobs_in("{step}.") == [("{step}.", job)]
  expect jobs_in("{step}, rest for 5 minutes.") == [job, Job { minutes: 5, needs: Needs {} }]
}

test "a time in brackets is no choice if it's extra, has a job of its own, or follows another job" (
  first: FewMinutes,
  second: FewMinutes,
) {
  later = each(
    "({second} minutes more for large ones)",
    "(plus {second} minutes)",
    "(+{second} minutes for large ones)",
    "(add on {second} minutes for large ones)",
    "(rest for {second} minutes)",
    "(and cool for {second} minutes)",
    "(then {second} minutes uncovered)",
    "(make the sauce for {second} minutes)",
    "({second} minutes to cool)",
    "({second} minutes resting)",
    "({first} minutes in all, rest for {second} minutes)",
    "and chill ({second} minutes)",
  )

  expect jobs_in("Bake for {first} minutes {later}.").map(job => job.minutes) == [first, second]
}
