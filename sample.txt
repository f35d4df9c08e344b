Dinner at 7:30

Roast chicken
Rub with butter and salt for five minutes.
Roast for an hour and a quarter at 200.
Let it rest for 15 minutes.
Carve for five minutes.

Potato gratin
Peel and slice for 15 minutes.
Simmer in cream for 10 minutes.
Bake for 40 minutes at 180.

Green beans
Trim for five minutes.
Boil 4 minutes, then fry for 2 minutes.
Season to taste.
