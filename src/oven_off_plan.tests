// Pages whose running orders are known to the letter, for steps that turn the oven off.
import ./running_orders { rows_for }

fn pie_and_cake(ending: Str) -> Text {
  "Pie\nBake at 180 for 60 minutes.\n\nCake\nBake at 180 for 30 minutes. {ending}"
}

test "the oven is turned off only once the other dish is out" {
  expect rows_for(pie_and_cake("Turn the oven off. Cool for 30 minutes.")) == [
    "5:14pm  Heat the oven to 180°C. [ready at 5:29pm]",
    "5:29pm  Pie: Bake at 180 for 60 minutes. [oven 180°C until 6:29pm]",
    "5:59pm  Cake: Bake at 180 for 30 minutes. [oven 180°C until 6:29pm]",
    "6:29pm  Cake: Turn the oven off. [oven off until 6:30pm] ? no time found",
    "6:30pm  Cake: Cool for 30 minutes. [waiting until 7:00pm]",
  ]
}

test "an oven that's turned off early is heated again for the other dish" {
  expect rows_for(pie_and_cake("Switch off the oven. Cool for 50 minutes.")) == [
    "4:59pm  Heat the oven to 180°C. [ready at 5:14pm]",
    "5:14pm  Cake: Bake at 180 for 30 minutes. [oven 180°C until 5:44pm]",
    "5:44pm  Cake: Switch off the oven. [oven off until 5:45pm] ? no time found",
    "5:45pm  Heat the oven to 180°C. [ready at 6:00pm]",
    "6:00pm  Pie: Bake at 180 for 60 minutes. [oven 180°C until 7:00pm]",
    "6:10pm  Cake: Cool for 50 minutes. [waiting until 7:00pm]",
  ]
}

fn pavlova_and_lamb(ending: Str) -> Text {
  "Pavlova\nBake at 150 for an hour. {ending}\n\nLamb\nRoast at 150 for 2 hours."
}

test "a dish that's left in the oven once it's off has it to itself" {
  expect rows_for(pavlova_and_lamb("Turn the oven off and leave in the oven for 2 hours.")) == [
    "2:45pm  Heat the oven to 150°C. [ready at 3:00pm]",
    "3:00pm  Lamb: Roast at 150 for 2 hours. [oven 150°C until 5:00pm]",
    "4:00pm  Pavlova: Bake at 150 for an hour. [oven 150°C until 5:00pm]",
    "5:00pm  Pavlova: Turn the oven off and leave in the oven for 2 hours. [oven off until 7:00pm]",
  ]

  expect rows_for(pavlova_and_lamb("Turn the oven off. Leave in the oven for 2 hours.")) == [
    "2:44pm  Heat the oven to 150°C. [ready at 2:59pm]",
    "2:59pm  Lamb: Roast at 150 for 2 hours. [oven 150°C until 4:59pm]",
    "3:59pm  Pavlova: Bake at 150 for an hour. [oven 150°C until 4:59pm]",
    "4:59pm  Pavlova: Turn the oven off. [oven off until 5:00pm] ? no time found",
    "5:00pm  Pavlova: Leave in the oven for 2 hours. [oven off until 7:00pm]",
  ]
}

test "no dish gets the oven between turning it off and leaving the pavlova in it" {
  pavlova = "Pavlova\nBake at 150 for an hour. Turn the oven off. Leave in the oven for 2 hours."
  lamb = "Lamb\nMarinate for 5 hours. Roast at 150 for 30 minutes. Cool for 2 hours."
  expect rows_for("{pavlova}\n\n{lamb}")[3..6] == [
    " 2:14pm  Pavlova: Turn the oven off. [oven off until 2:15pm] ? no time found",
    " 2:15pm  Pavlova: Leave in the oven for 2 hours. [oven off until 4:15pm]",
    " 4:15pm  Heat the oven to 150°C. [ready at 4:30pm]",
  ]
}

test "meringues are left in the oven before it's heated again for a roast dinner" {
  dishes = """
    Meringue
    Whisk until stiff and bake at 120 for an hour. Turn the oven off. Leave in the oven for 2 hours.

    Chicken
    Roast at 200 for 80 minutes, until the thigh is at 75C. Rest for 15 minutes.

    Yorkshires
    Bake at 220 for 20 minutes. Serve at once, straight from the oven.
    """

  expect rows_for(dishes) == [
    "1:38pm  Heat the oven to 120°C. [ready at 1:53pm]",
    "1:53pm  Meringue: Whisk until stiff and bake at 120 for an hour. [oven 120°C until 2:53pm]",
    "2:53pm  Meringue: Turn the oven off. [oven off until 2:54pm] ? no time found",
    "2:54pm  Meringue: Leave in the oven for 2 hours. [oven off until 4:54pm]",
    "4:54pm  Heat the oven to 200°C. [ready at 5:09pm]",
    "5:09pm  Chicken: Roast at 200 for 80 minutes, until the thigh is at 75C. [oven 200°C until 6:29pm]",
    "6:29pm  Turn the oven to 220°C. [ready at 6:39pm]",
    "6:39pm  Yorkshires: Bake at 220 for 20 minutes. [oven 220°C until 6:59pm]",
    "6:45pm  Chicken: Rest for 15 minutes. [waiting until 7:00pm]",
    "6:59pm  Yorkshires: Serve at once, straight from the oven. [hands until 7:00pm] ? no time found",
  ]
}

test "a bake that ends by turning the oven off is heated for, and leaves it cold" {
  dishes = """
    Custard
    Bake at 180 for 30 minutes and turn the oven off. Cool for 20 minutes.

    Pie
    Bake at 180 for 40 minutes.
    """

  expect rows_for(dishes) == [
    "5:20pm  Heat the oven to 180°C. [ready at 5:35pm]",
    "5:35pm  Custard: Bake at 180 for 30 minutes and turn the oven off. [oven 180°C until 6:05pm]",
    "6:05pm  Heat the oven to 180°C. [ready at 6:20pm]",
    "6:20pm  Pie: Bake at 180 for 40 minutes. [oven 180°C until 7:00pm]",
    "6:40pm  Custard: Cool for 20 minutes. [waiting until 7:00pm]",
  ]
}

test "a dish that turns the oven off waits for my own oven's time to heat again" {
  dishes = """
    The oven takes 25 minutes to heat.

    Cake
    Bake at 180 for 30 minutes. Turn the oven off. Cool for 10 minutes. Bake for 5 minutes.
    """

  expect rows_for(dishes) == [
    "5:34pm  Heat the oven to 180°C. [ready at 5:59pm]",
    "5:59pm  Cake: Bake at 180 for 30 minutes. [oven 180°C until 6:29pm]",
    "6:29pm  Cake: Turn the oven off. [oven off until 6:30pm] ? no time found",
    "6:30pm  Heat the oven to 180°C. [ready at 6:55pm]",
    "6:45pm  Cake: Cool for 10 minutes. [waiting until 6:55pm]",
    "6:55pm  Cake: Bake for 5 minutes. [oven 180°C until 7:00pm]",
  ]
}

test "serving that turns the oven off waits for the other dish to come out" {
  dishes = """
    Pie
    Bake at 180 for 30 minutes. Serve and turn the oven off.

    Tart
    Bake at 180 for 20 minutes.
    """

  expect rows_for(dishes) == [
    "6:14pm  Heat the oven to 180°C. [ready at 6:29pm]",
    "6:29pm  Pie: Bake at 180 for 30 minutes. [oven 180°C until 6:59pm]",
    "6:39pm  Tart: Bake at 180 for 20 minutes. [oven 180°C until 6:59pm]",
    "6:59pm  Pie: Serve and turn the oven off. [hands + oven off until 7:00pm] ? no time found",
  ]
}
