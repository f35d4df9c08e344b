// Writes recipes from jobs whose meaning is known, in the ways that a cook might, and expects to
// read the same jobs back.
import ./kitchen { Job, Needs }
import ./page { Step }

type FewMinutes = Int where 1 <= it <= 40

fn steps_in(recipe: Str) -> List<Step> { page.read("# Dish\n{recipe}").dishes[0].steps }

table Task | words: Str                   | can_follow_and: Bool {
  knead    | "knead the flour and butter" | false
  rest     | "rest"                       | false
  bake     | "bake at 220"                | true
  roast    | "roast at 220"               | true
  grill    | "grill at 220"               | true
  broil    | "broil at 220"               | true
  fry      | "fry the onions"             | true
  boil     | "boil"                       | true
  simmer   | "simmer"                     | true
  leave    | "leave to rise"              | true
  season   | "season and roast at 220"    | false
}

table needs_of(task: Task) -> Needs {
  :knead           => Needs { hands: true }
  :fry             => Needs { hands: true, burner: true }
  :boil or :simmer => Needs { burner: true }
  :rest or :leave  => Needs {}
  else             => Needs { oven: :celsius(220) }
}

// The words that end one step, and those that begin the next.
table Join       | ending: Str | opening: Str {
  period         | "."         | ""
  period_then    | "."         | "And then "
  then           | ""          | "then "
  comma_then     | ","         | "then "
  and_then       | ""          | "and then "
  semicolon      | ";"         | ""
  semicolon_then | ";"         | "and then, "
  stutter        | ","         | "then; and then "
  bare_and       | ""          | "and "
  comma_and      | ","         | "and "
  comma          | ","         | ""
}

// Words after a job that add no work to it.
table Aside    | words: Str {
  nothing      | ""
  until_brown  | " until crisp and brown"
  now_and_then | ", turning now and then"
  every_so     | ", turning every 5 minutes"
  last_part    | ", turning for the last 5 minutes"
  final_part   | ", turning for the final 2-3 minutes"
}

// How a job's time is led up to. The job takes all of that time.
table Lead | words: Str {
  plain    | "for"
  at_least | "for at least"
  up_to    | "for up to"
  range    | "for 0 to"
  a_final  | "for a final"
}

// Words after a time that say how long the food can be left.
table Limit | words: Str {
  unlimited | ""
  and_up_to | " and up to 2 days"
  or_up_to  | ", covered, or up to 1 hour and 30 minutes"
  bracketed | " (or up to overnight)"
  twice     | " and up to 3-4 hours, or up to a week"
}

type Time { lead: Lead, minutes: FewMinutes, limit: Limit }

fn Time.words(self) -> Text { " {@lead.words} {@minutes} minutes{@limit.words}" }

type Clause { join: Join, task: Task, time: Time?, aside: Aside }

// "And" sets only some jobs apart, and only after a time. A comma has to be between two times,
// with no "and" before it to begin the step instead.
fn join_between(earlier: Clause, later: Clause) -> Join {
  is_set_apart = match later.join {
    :bare_and | :comma_and => earlier.time is not none and later.task.can_follow_and
    :comma =>
      earlier.time is not none and later.time is not none and earlier.aside is not :until_brown
    else => true
  }

  if is_set_apart { later.join } else { :then }
}

test "each job that's set apart is one step, with its own needs, and its time or a flag" (
  first: Clause,
  rest: List<Clause>,
) {
  clauses = [first] + rest
  var written = List<Text>()
  for at, clause in clauses {
    opening = if at == 0 { "" } else { join_between(clauses[at - 1], clause).opening }
    time = clause.time?.words() else ""
    ending = if clauses.get(at + 1) is some(next) { join_between(clause, next).ending } else { "." }
    written.push("{opening}{clause.task.words}{time}{clause.aside.words}{ending}")
  }

  steps = steps_in(written.join(" "))
  expect steps.map(step => step.text) == written
  for at, clause in clauses {
    expect steps[at].job
      == Job { minutes: clause.time?.minutes else 1, needs: needs_of(clause.task) }
    expect steps[at].flags().has(:no_time) == (clause.time is none)
  }
}
