// Writes recipes from jobs whose meaning is known, in the ways that a cook might, and expects to
// read the same jobs back.
import ./kitchen { Job, Needs }
import ./page { Step }

type FewMinutes = Int where 1 <= it <= 40

fn steps_in(recipe: Str) -> List<Step> { page.read("# Dish\n{recipe}").dishes[0].steps }

table Task | words: Str                   | can_follow_and: Bool {
  knead    | "knead the flour and butter" | false
  rest     | "rest"                       | false
  bake     | "bake at 220"                | true
  roast    | "roast at 220"               | true
  grill    | "grill at 220"               | true
  broil    | "broil at 220"               | true
  fry      | "fry the onions"             | true
  boil     | "boil"                       | true
  simmer   | "simmer"                     | true
  leave    | "leave to rise"              | true
  season   | "season and roast at 220"    | false
}

table needs_of(task: Task) -> Needs {
  :knead           => Needs { hands: true }
  :fry             => Needs { hands: true, burner: true }
  :boil or :simmer => Needs { burner: true }
  :rest or :leave  => Needs {}
  else             => Needs { oven: :celsius(220) }
}

// The words that end one step, and those that begin the next.
table Join       | ending: Str | opening: Str {
  period         | "."         | ""
  period_then    | "."         | "And then "
  then           | ""          | "then "
  comma_then     | ","         | "then "
  and_then       | ""          | "and then "
  semicolon      | ";"         | ""
  semicolon_then | ";"         | "and then, "
  stutter        | ","         | "then; and then "
  bare_and       | ""          | "and "
  comma_and      | ","         | "and "
  comma          | ","         | ""
}

// Words after a job that add no work to it.
table Aside    | words: Str {
  nothing      | ""
  until_brown  | " until crisp and brown"
  now_and_then | ", turning now and then"
  every_so     | ", turning every 5 minutes"
  last_part    | ", turning for the last 5 minutes"
  final_part   | ", turning for the final 2-3 minutes"
}

// How a job's time is led up to. The job takes all of that time.
table Lead | words: Str {
  plain    | "for"
  at_least | "for at least"
  up_to    | "for up to"
  range    | "for 0 to"
  a_final  | "for a final"
}

// Words after a time that say how long the food can be left.
table Limit | words: Str {
  unlimited | ""
  and_up_to | " and up to 2 days"
  or_up_to  | ", covered, or up to 1 hour and 30 minutes"
  bracketed | " (or up to overnight)"
  twice     | " and up to 3-4 hours, or up to a week"
}

type Time { lead: Lead, minutes: FewMinutes, limit: Limit }

fn Time.words(self) -> Text { " {@lead.words} {@minutes} minutes{@limit.words}" }

type Clause { join: Join, task: Task, time: Time?, aside: Aside }

// "And" sets only some jobs apart, and only after a time. A comma has to be between two times,
// with no "and" before it to begin the step instead.
fn join_between(earlier: Clause, later: Clause) -> Join {
  is_set_apart = match later.join {
    :bare_and | :comma_and => earlier.time is not none and later.task.can_follow_and
    :comma =>
      earlier.time is not none and later.time is not none and earlier.aside is not :until_brown
    else => true
  }

  if is_set_apart { later.join } else { :then }
}

test "each job that's set apart is one step, with its own needs, and its time or a flag" (
  first: Clause,
  rest: List<Clause>,
) {
  clauses = [first] + rest
  var written = List<Text>()
  for at, clause in clauses {
    opening = if at == 0 { "" } else { join_between(clauses[at - 1], clause).opening }
    time = clause.time?.words() else ""
    ending = if clauses.get(at + 1) is some(next) { join_between(clause, next).ending } else { "." }
    written.push("{opening}{clause.task.words}{time}{clause.aside.words}{ending}")
  }

  steps = steps_in(written.join(" "))
  expect steps.map(step => step.text) == written
  for at, clause in clauses {
    expect steps[at].job
      == Job { minutes: clause.time?.minutes else 1, needs: needs_of(clause.task) }
    expect steps[at].flags().has(:no_time) == (clause.time is none)
  }
}

const burner = Needs { burner: true }

fn oven(degrees: Int) -> Needs { Needs { oven: :celsius(degrees) } }

// Steps that cook the dish somewhere.
table Cooking      | words: Str                                        | place: Needs {
  roast            | "Roast for 20 minutes at 220."                    | oven(220)
  put_in           | "Put in the oven at 160."                         | oven(160)
  preheat_and_bake | "Preheat the oven to 200 and bake for an hour."   | oven(200)
  turn_down        | "Reduce the heat to 150 and cook for 10 minutes." | oven(150)
  grill_hot        | "Grill at 240 for 5 minutes."                     | oven(240)
  grill            | "Grill for 5 minutes."                            | Needs { oven: :unstated }
  fry              | "Fry for 5 minutes."                              | burner
  simmer           | "Simmer until soft."                              | burner
  further_at       | "Cook the beef for a further 5 minutes at 170."   | oven(170)
  further_on       | "Cook the beef on the hob for another 5 minutes." | burner
  further_in       | "Cook for 5 more minutes in a frying pan."        | burner
}

// Steps that cook nothing, even if they mention the oven.
table Pause | words: Str {
  baste     | "Baste."
  rest      | "Rest for 10 minutes."
  take_out  | "Take out of the oven and turn over."
  lower     | "Reduce the heat."
  preheat   | "Preheat the oven."
  heat      | "Heat the oven for ten minutes."
  turn_on   | "Turn on the grill."
}

table Further  | words: Str {
  a_further    | "Cook the beef for a further 30 minutes."
  no_object    | "Cook for a further half hour."
  another      | "Turn and cook the beef for another 20-30 minutes."
  another_hour | "Cook the beef for another hour, basting with the pan juices."
  more_before  | "Continue cooking the beef for 30 more minutes."
  more_after   | "Cook the beef in its roasting pan for 30 minutes more."
  continue_to  | "Baste and continue to cook for a further 30 minutes."
  vague        | "Cook the beef for a few more minutes."
}

type Move = cook(Cooking) | pause(Pause) | carry_on(Further)

test "further cooking is wherever the dish last cooked" (first: Cooking, moves: List<Move>) {
  var recipe: Text = first.words, place = first.place
  for move in moves {
    match move {
      :cook(cooking) => {
        recipe.add(" {cooking.words}")
        place = cooking.place
      }
      :pause(pause) => recipe.add(" {pause.words}")
      :carry_on(further) => {
        recipe.add(" {further.words}")
        expect steps_in(recipe).last()?.job.needs == place
      }
    }
  }
}
