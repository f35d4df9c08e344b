# Notes

## Rules that must always hold
1. Each dish's steps stay in the order that I wrote them, and one is over before the next begins.
   Only a new title lets a step run before those above it.
2. Every step that I wrote is in the plan exactly once, with all of its time, and with all of its
   words in their order.
3. A job that I set apart with "then" or a semicolon is a step of its own.
4. A step with no recognizable time is flagged, on the screen and in the saved running order.
5. Everything is done by dinner.
6. I never have two hands-on jobs in the same minute.
7. The oven is never at two temperatures at once. While a step has my food in it, as the step is
   read, no other dish gets it at another temperature. Once I've changed it to a temperature that I
   didn't give, that dish shares it with no other until I give one.
8. If I do just what the oven rows say, the oven is set to each step's temperature for all of that
   step. No dish goes in before it has had its time to heat, or to change from another dish's
   temperature.
9. The oven is never off while a dish is cooking in it.
10. A temperature that's read as my food's never changes the plan's times or its oven.
11. Once it's cooked, a dish that I serve at once is never left waiting just so that I can start
    later.
12. Saving and leaving never lose what I wrote, in either file, without telling me first.

## Other rules
- The serving time is the first sentence, or follows a heading. Without one, the plan counts down.
- A first sentence that begins with a cooking verb and names no meal is a step, as "Put the oven on
  at 6" is. "Sit down at 7" and "Plate up at 7" are serving times. "1.25 litres" isn't a time.
- An hour with no am or pm is after noon, except at breakfast, from 9 to 11 at lunch or brunch, at
  10 or 11 with no meal named, or with a leading zero. With no meal named, words such as "in the
  morning" or "tonight" decide. "12 tonight" is midnight.
- Of several times in that sentence, the one beside the meal's name is the serving time. One that's
  said aloud, such as "quarter to 7" or "7 thirty", isn't guessed, and the margin asks for a time.
- The plan uses the 24-hour clock if the serving time plainly does. Daylight saving is ignored.
- After a blank line, a line is a title unless it has a sentence's punctuation, a list's bullet, a
  time used as a step uses one, "until", or "at" and an oven temperature. Of "Rice: boil until
  soft", only the words before the colon are judged. Titles are shown in bold.
- There, "To serve", "To finish" and "To assemble", in any case, alone or before a colon, carry on
  the dish above. With no dish above, they're titles. Alone on its line such a label is no step, and
  with a job after it, it stays in that step's words. With no blank line above, "To serve:" alone is
  a flagged step.
- The margin reports the first title with no steps, and the saved running order names each one, on
  a line of its own under the start.
- A list's bullet is "-", "*", "•", or one or two digits with "." or ")", and isn't part of a step.
  Below a line that breaks off with no punctuation, such a number stays in the plan, unless it's 1
  or the dish already has a numbered list. After "at", "to", "gas" or "mark", it always stays.
- A sentence with several times is split into a step for each. Between two times, a comma can begin
  the step before an "and" does, as in "fry for 2 minutes, add stock and simmer for an hour".
- A temperature just before "for" goes with the time after it, as in "roast at 220 for 10 minutes,
  lowering to 180 for 30 minutes". So does a turn of the oven or the heat, as in "lowering the heat
  for 30 minutes", which carries on where the step before was.
- Joining words and punctuation stay with the job after them, or else the one before. A whole
  sentence of them, such as "Then.", has no job to stay with, so it's a flagged step.
- An "and leave" or the like begins a step even after a time that can't be used, such as "a few
  minutes".
- "Meanwhile" changes nothing: a dish's own steps never overlap.
- "Rice: boil for 12 minutes." gives a title and a step. Steps above any title are "First dish".
- A range counts as its longer end, seconds round up to a minute, "per side" or "each side" doubles
  a time, and "overnight" is eight hours. "An hour or two" and "2/3 minutes" are ranges.
- "A few minutes", a rate such as "20 minutes a pound", zero, and over a billion minutes count as no
  time.
- A time after "every", "after", "last" or "the final" falls within another, and isn't counted. "A
  final 5 minutes" is counted. "After about 5 minutes" and "at 5-minute intervals" aren't, and
  neither is "the first" time in an aside ("covered for the first 5 minutes"), or the age in "a
  day-old loaf".
- Nor is a time right after "at" or "at about", or one that "before the end" follows. It begins no
  step, and isn't a serving time or a temperature. "Bake at 100 120 minutes" is still 120 minutes.
- In a step that already has a time, one right after "and up to" or "or up to" only says how long
  the food can be left. It isn't counted and begins no step. The same goes if the words since the
  time before include "up to", "preferably" or "ideally", and are otherwise only "and", "or", "for"
  and punctuation. Several such times can follow one another. "A few minutes or up to an hour" is
  one step of an hour.
- A limit with no job of its own also stays with its timed step across words that describe that
  step, as in "for 2 hours in the fridge, preferably overnight", and as the line's next sentence. If
  another job comes between, as in "and chill, preferably overnight", the time is that job's. A
  choice or extra minutes there aren't a limit, and any other "up to" time counts in full.
- A semicolon that only such words and a time follow acts as a comma. A job that's joined on after
  that time still begins a step, as in "; or up to 2 days, and drain".
- Any other time after a step's own, in brackets or after ", or", with "if" in the same aside, is a
  choice. It begins no step, and the longer counts. It isn't a choice if it's extra ("5 minutes more
  if frozen"), or if another job comes first ("and chill (2 hours if you can)"). A rate with a
  choice still counts as no time. The step's own time is the one that's underlined.
- Brackets that open right after the step's own time, or after a choice, need no "if". Their time
  isn't a choice if it's extra ("plus", "+", "add on"), or has a job: a cooking verb, "then" or
  words such as "make the" before it, or "to cool" or "resting" after it.
- A step with no time stays in the plan as a one-minute job, so that it can't share a minute with a
  job that it clashes with.
- The last cooking verb before the time says what a step needs. A step with none that's known is
  hands-on, unless it names the oven, grill or fridge, or only adds time to the step before.
- After "until", an "and" or a comma that's followed by bake, roast, grill, broil, fry, boil,
  simmer, chill or leave brings in a job. If that's before any time, the step needs what it would
  without the "until" and its description. That ends at a comma, or at an "and" that "the" or "it"
  doesn't follow. An oven's temperature there still counts.
- "And warm water" or "and cool milk" is an ingredient, where "and warm the milk" is a job. An oven
  dish or an oven-proof pan isn't the oven, but such a dish, tray, tin or casserole counts as a
  baking tray. Heating or braising in one is in the oven, and so is putting one in for a time.
- Cooking, warming, braising, stewing, browning, toasting, charring and melting are in the oven or
  under the grill if they say so. All but melting are also in the oven if they give a temperature,
  unless that's of the oil or water that they're in. Any step "under the grill" holds the oven.
- A "cook" step whose time comes with "further", "more" or "another" carries on where its dish last
  cooked, at the dish's last temperature, unless it names a place or a temperature. A pan or a pot
  is a burner there, but a roasting pan isn't. Setting the heat, as in "Preheat the oven", isn't
  cooking. On a burner the step needs no hands, even after frying, unless it says to keep stirring.
- A step is *bare* if, after any joining words, it begins with cook, leave, braise, stew, toast or
  brown, then perhaps "it" or "them", and then "for" or "until". Right after a step with no time
  that puts the dish in the oven or under the grill, a bare step is in that place at that
  temperature. It needs no hands, unless it says to keep stirring.
- Put, place, pop, return, slide, transfer, move, set, stick and lay can put a dish there, whatever
  else the step does. "Put the oven on" and "Put on a tray and bake in the oven" don't, and a Dutch
  oven, an oven-proof dish and a grill pan aren't such places.
- A "cook" step is in the oven, at its dish's last temperature, if it names a baking or roasting
  tray, tin, sheet, dish or pan. So is a bare one right after a step with no time that names such a
  tray or heats the oven, as "Turn the heat up to 200" does. A tray doesn't count in a step that
  also names a burner, such as the hob or "over the heat".
- A tray or dish that's only named after an "and" that follows the step's time doesn't put that step
  in the oven, though a bare "cook" right after such a "cook" step is there. The "and" in "and up
  to" or "now and then" doesn't count.
- In those steps, a place or a temperature in the step itself comes first, and so does further
  cooking. "A pan" is a burner there, but "the pan" is the one that the dish is in. The fridge, a
  wire rack, the counter and the like are places to leave it. Only "cook" is further cooking, so
  "braise for another hour" is read like any bare step.
- Frying needs hands and a burner. Simmering needs only a burner, unless it says to keep stirring.
- Putting a pan on or a tray in takes no time, so it can fall during a hands-on job.
- A temperature with no scale is Celsius below 300, and Fahrenheit from there. Scales aren't
  converted, so 350°F and 180°C don't share the oven.
- A thermometer's reading, a liquid that's heated ("heat the cream to 80C"), a turn ("rotate 180
  degrees") and a measure ("to 50 cm") don't set the oven.
- A temperature after "until", "check" or "checking" in its step is the food's, unless the words
  have come back to the oven. They do by naming it, or by joining on bake, roast, grill, broil or
  preheat, up to any "if", "when" or "unless". In "heat the oven until", they never left it.
- They also come back for one temperature: a gas mark, "180 fan", a time and "at 180", "and cook at
  180" or the like, "and lower it to 160" or the like, and a comma and "at 180". That last one is
  still the food's if it has a C or an F and is below boiling.
- Between two times, no step begins at words that only go on to the food's temperature, as in "until
  between 120°F and 130°F" or "until brown and the thigh is at 75C". After a blank line, "Check it's
  at 75C" is a step and no title.
- "200/180 fan" is 200. "Gas mark ½" and "lower it by 20 degrees" change the oven to a temperature
  that isn't known, so the dish's oven steps are flagged until it states one.
- So does turning the oven up or down, or lowering, reducing, raising or increasing it, with no
  temperature after those words in the step. So does doing that to "the heat", "the temperature" or
  "it" in a step that's in the oven. "Reduce the heat and simmer", "raise the oven rack" and "lower
  it into the tin" leave the oven alone.
- Turning or setting the oven to a level, such as "low", "medium" or "high", is such a change too.
  So is a step that only turns "the heat", "the temperature" or "it", right after an oven step. It's
  then an oven step, even if it has a time.
- An oven step with no temperature keeps its dish's last one. With none, or two in one step, or
  under the grill with none stated, it's flagged and has the oven to itself.
- The oven takes 15 minutes to heat from cold. It's cold at first, once it's turned off, and after
  60 minutes or more with no oven step. A "Heat the oven" row is timed to be ready just as a step
  needs a cold oven.
- After an oven step ends, no other dish starts one at another temperature for 10 minutes, though it
  may turn the oven off at once. An unknown temperature differs from every other. A dish never waits
  for a change from its own.
- A "Turn the oven" row comes at each other change, even within one dish, when the last step at the
  old temperature ends. One dish's unknown steps in a row need none. It may be ready after dinner,
  which a countdown shows with no minus sign.
- Oven rows need no hands, and are listed before steps that start in the same minute. Enter on one
  edits the first step that it's for.
- A step with no time that only preheats, heats, sets or turns on the oven is skipped, unless its
  dish's step before is an oven step. It needs nothing, and isn't an oven step. It keeps its minute
  and its "no time found", and still gives later steps their temperature and place. "Turn the oven
  up to 200" heats it. Turning it down or off, or heating the grill, is never skipped.
- A skipped step's brackets read `[no oven step follows]` if no later step of its own dish holds the
  oven. A grill step does, and another skipped step doesn't, nor one that reads "oven off".
- A step that turns or switches the oven off has it to itself, needs no oven row and isn't flagged
  for a temperature. Afterwards the oven is cold, even for the same dish. "With the oven turned off"
  counts, and "don't turn the oven off" and the oven's light, fan or timer don't.
- So does turning off "it" or "the heat", right after an oven step or after baking in the same step.
  That's a burner's heat if the step uses or names one, or goes on to cook.
- A step that cooks in the oven and turns it off, as "Bake for an hour and turn the oven off" does,
  is heated for and reads "oven 180°C". It has the oven to itself, and leaves it cold.
- Right after any of those, a step leaves the dish in the oven that's off if it names the oven, and
  doesn't cook, put the dish in, heat the oven or give a temperature. Unless the dish was just taken
  out, so does a bare "leave", a wait "inside", and a step about the door. Several can follow.
- No other dish gets the oven between those steps, and if one of them may not wait, nor may those
  before it. If one before the last needs hands or heat, they take the oven before a dish that's
  served at once does, and if they're that dish's own, no other has the oven after them.
- Below any serving time and above the first title, "The oven takes 20 minutes to heat" and "The
  oven takes 5 minutes to change" set those times, in any case, with or without a period. The number
  is in digits, from 0 to 60, and "minute" will do. They aren't steps, and of two alike the last
  counts. They may share a line with each other, the serving time or a step, and are shown in bold.
- There's no limit on burners.
- I serve a dish at once if its last step has "serve at once", "serve immediately", "serve straight
  away" or "serve right away", in any case. They're whole words, with only spaces or dashes between
  them, so "reserve immediately" and "serve, at once" don't count. "Don't serve at once" does.
- From such a dish's last step on a burner or in the oven that has a time, each step begins as the
  one before it ends, and the last ends at dinner. It still waits for an oven that it turned off to
  heat again. Other steps may use my hands or the oven in between, if they fit there whole, with the
  oven's time to change.
- If none of those has a time, the last of them counts, and with none at all, only the dish's last
  step. One that turns or switches something off, and has no verb that cooks or puts the dish
  anywhere, is passed over if there's another. Leaving the dish in the oven for a time once it's off
  counts as its last cooking.
- A step with no time that begins with "serve", after any joining words, needs only my hands. If it
  turns the oven off, it has the oven too, by rule 9.
- Those steps give way only to the same steps of another such dish. The dishes then wait as little
  as they can in total, with no flag, and in a tie the one that's lower on the page waits. When I'd
  have to start plays no part in that.
- Any other food may wait between steps. The plan first starts as late as it can, counting the
  oven's minutes, and then keeps the waiting short. Two oven temperatures can finish a dish early.
- An unbroken chain of steps and the oven's minutes runs from the first row to dinner. If a step
  starts just as the oven is first heated, the chain begins with that step. The margin marks the
  chain's steps, but no oven row, and names the longest as the one that forces the earliest start.
- The page is saved each second. If it was changed in this run, even by an edit that was undone,
  it's saved again on leaving, which writes a missing file anew. If the file holds something else by
  then, or that save fails, the page is printed with the reason, and the exit code is 1. If the page
  wasn't changed, leaving writes and prints nothing.
- If another program changes the page's file, saving stops until Ctrl-O overwrites it.
- Ctrl-S replaces only a file that's empty, or holds what this run saved there, or the running order
  of the page as it was opened. A file that already holds the plan on the screen counts as saved.
  Any other running order isn't replaced until Ctrl-O, and other kinds of file never are.
- One Ctrl-O overwrites one file, which the foot of the screen names. If both files differ, that's
  the running order right after Ctrl-S, and the page after any other key.
