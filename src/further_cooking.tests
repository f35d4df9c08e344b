// Further cooking, as in "cook the beef for a further 30 minutes", is where the dish last cooked.
import ./kitchen { Needs }
import ./recipes { Cooking, steps_in }
import ./running_orders { step_rows_for }

test "a roast stays in the oven for its further cooking" {
  beef = "Beef\nRoast for 20 minutes at 220. Cook the beef for a further 30 minutes."
  expect step_rows_for("{beef}\n\nPie\nBake for 30 minutes at 180.") == [
    "5:30pm  Beef: Roast for 20 minutes at 220. [oven 220°C until 5:50pm]",
    "5:50pm  Beef: Cook the beef for a further 30 minutes. [oven 220°C until 6:20pm]",
    "6:30pm  Pie: Bake for 30 minutes at 180. [oven 180°C until 7:00pm]",
  ]
}

test "cooking something else starts on a burner" {
  expect step_rows_for("Roast for an hour at 200. Cook the pasta for 10 minutes.") == [
    "5:50pm  Roast for an hour at 200. [oven 200°C until 6:50pm]",
    "6:50pm  Cook the pasta for 10 minutes. [burner until 7:00pm]",
  ]
}

// Steps that cook nothing, even if they mention the oven.
table Pause | words: Str {
  baste     | "Baste."
  rest      | "Rest for 10 minutes."
  take_out  | "Take out of the oven and turn over."
  lower     | "Reduce the heat."
  preheat   | "Preheat the oven."
  heat      | "Heat the oven for ten minutes."
  turn_on   | "Turn on the grill."
}

table Further  | words: Str {
  a_further    | "Cook the beef for a further 30 minutes."
  no_object    | "Cook for a further half hour."
  another      | "Turn and cook the beef for another 20-30 minutes."
  another_hour | "Cook the beef for another hour, basting with the pan juices."
  more_before  | "Continue cooking the beef for 30 more minutes."
  more_after   | "Cook the beef in its roasting pan for 30 minutes more."
  continue_to  | "Baste and continue to cook for a further 30 minutes."
  vague        | "Cook the beef for a few more minutes."
}

type Move = cook(Cooking) | pause(Pause) | carry_on(Further)

test "further cooking is wherever the dish last cooked" (first: Cooking, moves: List<Move>) {
  var recipe: Text = first.words, place = first.place
  var follows_oven_step = place.oven is :on(_)
  for move in moves {
    match move {
      :cook(cooking) => {
        recipe.add(" {cooking.words}")
        place = cooking.place
      }
      :pause(pause) => {
        recipe.add(" {pause.words}")
        if pause is :lower and follows_oven_step and place.oven is :on(_) {
          place = Needs { oven: :on(:unstated) }
        }
      }
      :carry_on(further) => {
        recipe.add(" {further.words}")
        expect steps_in(recipe).last()?.needs == place
      }
    }

    follows_oven_step = match move {
      :pause(:lower | :preheat) => follows_oven_step
      :pause(pause) => pause is :heat | :turn_on
      else => place.oven is :on(_)
    }
  }
}
