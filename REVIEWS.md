# Reviews

## 2027-01-09, of commit 2f2c789

Each page below begins with "Dinner at 7" and a blank line. A "/" is a line break, and "//" is a
blank line. Each plan is the one that the built program saved on Ctrl-S.

### Bugs, worst first

1. **One dish's "Turn the oven off" is planned in the middle of another dish's bake.**
   - Input: `Pie / Bake at 180 for 60 minutes. // Cake / Bake at 180 for 30 minutes. Turn the oven
     off. Cool for 45 minutes.`
   - Right: the pie has its whole hour at 180, so the oven is turned off after it, or heated again
     for it. SPEC.md says that the oven never has two temperatures, and off isn't 180.
   - Seen: the pie bakes from 6:00pm to 7:00pm, and 6:14pm says "Cake: Turn the oven off. [oven
     180°C until 6:15pm]". No row turns it on again, and the only flag is "no time found".
   - There's no flag at all in `Pavlova / Bake at 150 for an hour. Turn the oven off and leave in
     the oven for 2 hours. // Lamb / Roast at 150 for 2 hours.` The oven is turned off at 5:00pm,
     the minute that the lamb goes in. Either the lamb isn't cooked, or the pavlova bakes for three
     hours. NOTES.md calls turning it off an oven step, but no owner could want this plan.

2. **A cooked dish that's served at once waits 80 minutes, if a later step only seems to use the
   oven.**
   - Input: `Soufflé / Whisk for 5 minutes. Bake at 200 for 20 minutes. Remove from the hot oven and
     serve immediately. // Stew / Chop for 30 minutes. Bake at 160 for an hour.`
   - Right: the plan starts at 4:59pm and the soufflé bakes until 6:59pm, as it does without the
     word "hot". Taking it out isn't a step in the oven, and by rule 15 of NOTES.md it never waits
     just so that the cook can start later.
   - Seen: it bakes from 5:19pm to 5:39pm, for a start 5 minutes later. After the stew, the oven is
     turned back to 200°C, only for the soufflé to be removed from it at 6:59pm. Nothing flags the
     wait.
   - It also bakes until 5:38pm or 5:39pm with each of these endings:
     - "Serve at once with salad and roast potatoes." This one is given the oven and no hands.
     - "Serve immediately, as it sinks once it leaves the oven."
     - "Don't open the oven door. Serve immediately."
     - "Open the oven and serve at once."
     - "Turn the oven off and transfer to a plate. Serve at once."

3. **Food that was put in the oven, or put back, is planned as if it were out, and another dish gets
   the oven at another temperature.**
   - Input: `Chicken / Put in the oven at 200. Cook the chicken for 40 minutes. // Custard / Bake at
     150 for 30 minutes.`
   - Right: the chicken holds the oven at 200 for those 40 minutes, and the custard bakes before or
     after it. SPEC.md rules out two temperatures. README.md warns that "Cook the chicken" could
     mean either place after *heating* the oven, but here the page has said where the chicken is.
   - Seen: the chicken goes in at 6:19pm. At 6:20pm the oven is turned to 150°C, and the chicken is
     "[burner until 7:00pm]", with no flag.
   - The oven is also turned to 150°C for the chicken's last 40 minutes if its steps are `Roast at
     200 for 40 minutes. Baste and put back for another 40 minutes.`, or if the second is "Remove
     from the oven, baste and return for 40 minutes." Those minutes are "[hands until 7:00pm]", with
     no flag.

4. **A Fahrenheit temperature below 300 becomes Celsius if its degree sign is ˚ (U+02DA).** That
   sign is common in pasted recipes, and looks like °.
   - Input: `Meringue / Bake at 275˚F for an hour.`
   - Right: 275°F, as for "275°F", or else a flag. The step gives its scale.
   - Seen: "Heat the oven to 275°C.", with no flag.
   - "Bake at 225 deg. F for an hour." is a flagged minute at 225°C, and then an hour of hands-on
     work called "F for an hour."

5. **A fraction with the slash ⁄ (U+2044) is read as its denominator.** It comes with pasted recipes
   too.
   - Input: `Rice / Simmer for 1⁄2 hour. // Oats / Simmer for 3⁄4 hour. // Ham / Simmer for 1 1⁄4
     hours.`
   - Right: 30, 45 and 75 minutes, or else "no time found", as "1⅓ hours" gets.
   - Seen: 2 hours, 4 hours and 4 hours, with no flag.

### Known gaps that could hurt, for the owner to decide

README.md, NOTES.md or the ticket allows each of these.

- **Half-cooked food can wait, with no flag and no row that takes it out of the oven.** In `Soufflé
  / Bake at 200 for 10 minutes, then bake at 180 for 15 minutes. Serve at once. // Stew / Chop for
  30 minutes. Bake at 160 for an hour. Rest for 25 minutes.`, the soufflé's first bake ends at
  5:24pm, and its second begins at 6:44pm. In `Chicken / Put in the oven at 200. Roast for 40
  minutes. // Custard / Whisk for 30 minutes. Bake at 150 for 30 minutes. Cool for 50 minutes.`, the
  chicken goes in at 5:29pm, the custard bakes at 150, and the roasting only begins at 6:20pm.
- **Of two dishes that are served at once, one can wait with no flag.** In `Soufflé / Bake at 200
  for 20 minutes. Serve at once. // Fish / Bake at 180 for 25 minutes. Serve at once.`, the fish is
  done at 6:29pm.
- **Naming a wok or a skillet counts as the last cooking.** In `Noodles / Stir-fry for 3 minutes.
  Remove the wok from the heat and serve immediately. // Mash / Boil for 25 minutes. Mash for 15
  minutes.`, the noodles wait 15 minutes. If bug 2's soufflé ends "Serve immediately, straight from
  the skillet.", it's done at 5:50pm.
- **Anything after the phrase's step cancels it.** That soufflé is also done at 5:50pm if it ends
  "Serve immediately. Serves 4." or "Serve immediately; it will sink."
- **A note on keeping is planned as a step.** If it ends "Serve immediately, or keep in the fridge
  for up to 3 days.", it's baked three days early, and the cook's hands are held from then on.
  "Keeps for 3 days in the fridge." also starts a dish three days early.
- **A title with a period joins the dish above.** "Mrs. Beeton's soup" and "2. Rice" become flagged
  steps of that dish, and their recipes follow it instead of running beside it.
- **Some times and places are misread with no flag.** "Bake at 180 1/2 hour" starts seven days
  early, "Fry for 3 minutes on both sides" gets 3 minutes, and "Heat the grill. Cook for 10 minutes"
  leaves the oven free.

### Also tried, with nothing wrong

- 1,500 random dinners of three dishes, with one served at once. Each started at the time that a
  separate try-everything search gave.
- 2,500 random pages of cooking words, huge numbers and odd characters. None crashed it. A hundred
  dishes of eleven steps, all served at once, took under a second.
- About 80 pages by hand, including the ticket's edges, ranges, pairs of temperatures, the same dish
  twice, and a dozen ways to write the serving time.
- A page behind a symbolic link, replaced or cut short while open, in a missing folder, with CRLF,
  and not in UTF-8. Both names for one file, the names swapped, and a running order with notes in
  it. No writing was lost.
- Ctrl-C, a hang-up, the other control keys, pasting, undo and redo, saving twice, a terminal of
  three columns, and editing a step from the plan at 80 by 24.

## 2027-01-09, a second review, of commit 062bc1c

The code is the same as in the review above, so its bugs are still open, and aren't repeated. Pages
are written as they are there, and each plan is the one that the built program saved.

### Bugs, worst first

1. **The food's own temperature sets the oven, so a chicken is roasted at 75°C.**
   - Input: `Chicken / Preheat the oven to 200C. Roast for 40 minutes, until the internal
     temperature is at 75C.`
   - Right: the oven is heated to 200°C. NOTES.md says that a thermometer's reading doesn't set the
     oven, and nor does a turn.
   - Seen: "Heat the oven to 75°C." The roast has no flag, and the cook's own "Preheat the oven to
     200C" is marked "skip". Following the plan gives raw chicken.
   - The oven is also set to the last temperature in each of these, after a "Preheat" or a roast at
     the right one:
     - "Roast for 40 minutes, until it has reached 75C."
     - "Roast for 40 minutes, until the chicken is cooked to 165°F."
     - "Bake until cooked through (165°F), 40 minutes."
     - "Roast until a thermometer reads between 120°F and 130°F, about 40 minutes."
     - "Check that the thigh is at 75C. Return to the oven for 10 minutes."
   - An angle does it too. `Bread / Preheat the oven to 180. Give the dough a 90 degree turn. Bake
     for 30 minutes.` bakes at 90°C.

2. **A new oven temperature is ignored if its step also bastes or brushes.**
   - Input: `Pork / Roast at 220 for 20 minutes. Reduce the heat to 160 and baste. Roast for 40
     minutes. // Lamb / Roast at 220 for 60 minutes.`
   - Right: the pork's last 40 minutes are at 160, as they are after "Baste and reduce the heat to
     160". So the lamb can't share them. SPEC.md rules out two temperatures.
   - Seen: the lamb roasts at 220°C from 6:00pm to 7:00pm, and 6:19pm tells the cook to reduce the
     heat to 160. The pork's last roast reads "[oven 220°C until 7:00pm]". There's no row for the
     change, and the only flag is "no time found".
   - The pork stays at 220°C after "Baste and turn the heat down to 160C" and "Reduce the
     temperature to 160C and brush with butter" as well.

3. **A time that falls within a bake, or says it again, is added to the bake.**
   - Input: `Pie / Bake at 180 for 40 minutes, checking at 30 minutes.`
   - Right: one step of 40 minutes. NOTES.md splits a sentence at its times, but no owner could want
     the check to be more baking.
   - Seen: "Bake at 180 for 40 minutes, checking at" from 5:50pm, and then an oven step called "30
     minutes." The pie bakes for 70 minutes, with no flag.
   - These have no flag either:
     - "Bake at 180 for 90 minutes (1½ hours)." bakes for three hours.
     - "Bake at 180 for 20 minutes (25 minutes for large ones)." bakes for 45 minutes.
     - "Bake at 180 for 60 minutes, adding the tomatoes 10 minutes before the end." bakes for 70.

4. **Two hands-on jobs share ten minutes, if one also says "set aside" or "without".**
   - Input: `Pie / Make the pastry for 10 minutes and set aside. // Mash / Mash for 10 minutes.`
   - Right: they take turns, as they do for "Chop for 10 minutes and set aside". The ten minutes are
     the making's, and SPEC.md rules out two hands-on jobs at once.
   - Seen: both run from 6:50pm, and the pastry is "[waiting until 7:00pm]", with no flag. So are
     "Pit the cherries for 10 minutes and chill" and "Take the pastry from the fridge and line the
     tin for 10 minutes".
   - NOTES.md gives simmering the hands if it says to keep stirring, and "Simmer for 10 minutes,
     stirring all the time" gets them. But these get only a burner, and run beside the mashing:
     - "Simmer for 10 minutes, and keep stirring without stopping."
     - "Now simmer for 10 minutes, stirring all the time."
     - "Once it boils, simmer for 10 minutes, stirring all the time."

5. **A rate with a slash and a weight is taken for the whole time.**
   - Input: `Pork / Roast at 180 for 20 mins/500g.`
   - Right: "no time found", as "20 minutes/lb" and "20 minutes per 500g" get. NOTES.md says that a
     rate counts as no time.
   - Seen: the joint roasts for 20 minutes, with no flag. So it does with "20 minutes to the pound".

6. **One length of time is cut in two, and another dish gets the oven in between.**
   - Input: `Pie / Bake at 180 for 1 hour, 30 minutes. // Custard / Whisk for 30 minutes. Bake at
     150 for 20 minutes. Cool for 30 minutes.`
   - Right: one bake of 90 minutes, as it is without the comma.
   - Seen: the pie bakes from 4:50pm to 5:50pm, the oven is turned to 150°C for the custard, and a
     step called "30 minutes." begins at 6:30pm. Nothing is flagged. "1 hr. 30 min." does the same.

7. **The guests' time is taken for dinner's.**
   - Input, as the first line: "Guests at 6 for dinner at 7:30", "Drinks at 6 then dinner at 7:30"
     or "Drinks at 6 - dinner at 7:30".
   - Right: 7:30pm, as for "Guests at 6, dinner at 7:30". NOTES.md says that of several times, the
     one beside the meal's name counts.
   - Seen: "6:00pm  Serve.", with no warning.

8. **Mentioning the oven takes it away from the dish that's in it.**
   - Input: `Veg / While the chicken is in the oven, peel the potatoes for 15 minutes. // Chicken /
     Roast at 200 for 60 minutes.`
   - Right: peeling needs only hands, so the plan starts at 5:45pm, as it does without the words
     before the comma.
   - Seen: it starts at 5:20pm, and the chicken is done at 6:35pm. Then comes "Set the oven for
     Veg.", and the peeling is "[hands + oven until 7:00pm]". It's flagged "no single oven
     temperature".

### Known gaps that could hurt, for the owner to decide

README.md or NOTES.md allows each of these, and the review above doesn't list them.

- **A Fahrenheit recipe turns Celsius below 300.** "Preheat the oven to 275°F. Bake at 275 for 60
  minutes." heats the oven to 275°C, and "Bake at 325F for 30 minutes, then at 275 for 60 minutes."
  turns it to 275°C. "Bake at 250-275°F for 3 hours." is at 250°C, though it gives its scale. None
  of those bakes is flagged.
- **A vague oven keeps the last temperature.** In "Bake at 200 for 20 minutes. Keep warm in a low
  oven for 30 minutes.", all 50 minutes are at 200°C, with no flag.
- **A label after a blank line starts a dish, with no warning.** In `Pie / Bake at 180 for 30
  minutes. // Step two: cool for 20 minutes.`, the pie cools while it bakes. "Optional:", "Method"
  and "For the glaze:" start dishes too.
- **A wrapped temperature comes too late.** After baking at 220, `Bake for an hour / at 150.` has
  that hour at 220°C, with no flag on it.
- **The top of the page can give the wrong serving time.** `Sunday breakfast / Serve at 8` is 8pm,
  with no warning. `Saturday 14.02 / Dinner at 7:30` is 14:02, and the only sign is that "Dinner at
  7:30" is called a title with no steps.

### Also tried, with nothing wrong

- About 300 pages by hand in all, with ranges, fractions, gas marks, pairs of temperatures, titles
  and serving times. Most were read rightly or flagged. Only the worst misreadings are given above.
- 120 runs of 250 random keys, with pastes, emoji, combining marks and resizing down to one cell.
  None crashed. Two ignored Ctrl-Q until they were sent a paste's end, and neither did so without
  Ctrl-Z, which in the plan pane suspends the program.
- That Ctrl-Z under a real shell, with unsaved typing, and then `fg` or closing the terminal. The
  typing was saved both times.
- Typing on long pages. A key took at most 21 ms with up to 600 steps, and half a second with 4,500.
- A hard link or a folder as the running order, a folder as the page, a pipe for input, an older
  running order after a restart, a byte order mark and no-break spaces.
