# Notes

## Rules that must always hold
1. Each dish's steps stay in the order that I wrote them, and one is over before the next begins.
   Only a new title lets a step run before those above it.
2. Every step that I wrote is in the plan exactly once, with all of its time, and with all of its
   words in their order.
3. A job that I set apart with "then" or a semicolon is a step of its own.
4. A step with no recognizable time is flagged, on the screen and in the saved running order.
5. Everything is done by dinner.
6. I never have two hands-on jobs in the same minute.
7. The oven is never at two temperatures at once. While a step has my food in it, as the step is
   read, no other dish gets it at another temperature. Once I've changed it to a temperature that I
   didn't give, that dish shares it with no other until I give one.
8. If I do just what the oven rows say, the oven is set to each step's temperature for all of that
   step. No dish goes in before it has had its time to heat, or to change from another dish's
   temperature.
9. The oven is never off while a dish is cooking in it.
10. A temperature that's read as my food's never changes the plan's times or its oven.
11. Once it's cooked, a dish that I serve at once is never left waiting just so that I can start
    later.
12. Saving and leaving never lose what I wrote, in either file, without telling me first.

## Other rules

### The serving time
- The serving time is the first sentence, or follows a heading. Without one, the plan counts down.
- A first sentence that begins with a cooking verb and names no meal is a step, as "Put the oven on
  at 6" is. "Sit down at 7" and "Plate up at 7" are serving times. "1.25 litres" isn't a time.
- An hour with no am or pm is after noon, except at breakfast, from 9 to 11 at lunch or brunch, at
  10 or 11 with no meal named, or with a leading zero. With no meal named, words such as "in the
  morning" or "tonight" decide. "12 tonight" is midnight.
- Of several times in that sentence, the one beside the meal's name is the serving time. One that's
  said aloud, such as "quarter to 7" or "7 thirty", isn't guessed, and the margin asks for a time.
- The plan uses the 24-hour clock if the serving time plainly does. Daylight saving is ignored.

### Titles and steps
- After a blank line, a line is a step if it has a sentence's punctuation, a list's bullet, a time
  used as a step uses one, "until", or "at" and a temperature for the oven or to check. Of "Rice:
  boil until soft", only the words before the colon are judged, so it gives a title and a step.
- There, "To serve", "To finish" and "To assemble", in any case, alone or before a colon, carry on
  the dish above, as "Meanwhile:" and "Step 2:" do. With no dish above, those three are titles.
  Alone on its line one of them is no step, and with a job after it, it stays in that step's words.
  With no blank line above, "To serve:" alone is a flagged step.
- Steps above any title are "First dish". Titles are shown in bold. The margin reports the first
  with no steps, and the saved running order names each one, on a line of its own under the start.
- A list's bullet is "-", "*", "•", or one or two digits with "." or ")", and isn't part of a step.
  Below a line that breaks off with no punctuation, such a number stays in the plan, unless it's 1
  or the dish already has a numbered list. After "at", "to", "gas" or "mark", it always stays.
- After a step's time, even one that can't be used, an "and" begins a step if the next word is bake,
  roast, grill, broil, fry, boil, simmer or leave. "Now and then" begins none.
- A sentence with several times that count is split into a step for each. Between two, a comma can
  begin the step before an "and" does, as in "fry for 2 minutes, add stock and simmer for an hour".
  None begins at words that only go on to the food's temperature, as in "until brown and the thigh
  is at 75C".
- A temperature just before "for" goes with the time after it, as in "roast at 220 for 10 minutes,
  lowering to 180 for 30 minutes". So does a turn of the oven or the heat, as in "lowering the heat
  for 30 minutes", which carries on where the step before was.
- Joining words and punctuation stay with the job after them, or else the one before. A whole
  sentence of them, such as "Then.", has no job to stay with, so it's a flagged step.

### Times
- A range counts as its longer end, and "an hour or two" and "2/3 minutes" are ranges. "Overnight"
  is eight hours. "Per side" or "each side" doubles a time, and then seconds round up to a minute.
- "A few minutes", a rate such as "20 minutes a pound", zero, and over a billion minutes count as no
  time.
- A time that only says when isn't counted, begins no step, and isn't a serving time or a
  temperature. That's one after "every", "after", "last", "the final" or "at", with or without
  "about", one before "intervals" or "before the end", and "the first" in an aside ("covered for the
  first 5 minutes"). Nor is the age in "a day-old loaf". "A final 5 minutes" is counted, and so are
  the minutes in "Bake at 100 120 minutes".
- A *limit* only says how long the food can be left, so it isn't counted and begins no step, even
  after a semicolon. In a step that already has a time, it's one right after "and up to" or "or up
  to". So is one where the words since the time before include "up to", "preferably" or "ideally",
  and are otherwise only "and", "or", "for" and punctuation. Several can follow one another. "A few
  minutes or up to an hour" is one step of an hour.
- A limit with no job of its own also stays with its timed step across words that describe that
  step, as in "for 2 hours in the fridge, preferably overnight", and as the line's next sentence. If
  another job comes between, as in "and chill, preferably overnight", the time is that job's. A
  choice or extra minutes there aren't a limit, and any other "up to" time counts in full. After a
  semicolon, a job that's joined on still begins a step, as in "; or up to 2 days, and drain".
- A *choice* is any other time after a step's own, in brackets or after ", or", with "if" in the
  same aside. Brackets that open right after the step's own time, or after a choice, need no "if". A
  choice begins no step, and the longer time counts, though a rate stays no time. The step's own
  time is the one that's underlined.
- A time is no choice if it's extra ("5 minutes more"), or if another job comes first ("and chill (2
  hours if you can)"). With no "if", nor is one after "plus", "+" or "add on", or one with a job: a
  cooking verb, "then" or words such as "make the" before it, or "to cool" or "resting" after it.

### What a step needs
- The last cooking verb before the time says what a step needs. A step with none that's known is
  hands-on, unless it names the oven, grill or fridge, or only adds time to the step before.
- Frying needs hands and a burner. Simmering needs only a burner, unless it says to keep stirring.
  There's no limit on burners. Putting a pan on or a tray in takes no time, so it can fall during a
  hands-on job.
- A step with no time that begins with "serve", after any joining words, needs only my hands. If it
  turns the oven off, it has the oven too, by rule 9.
- After "until", an "and" or a comma that's followed by bake, roast, grill, broil, fry, boil,
  simmer, chill or leave brings in a job. If that's before any time, the step needs what it would
  without the "until" and its description. That ends at a comma, or at an "and" that "the" or "it"
  doesn't follow. An oven's temperature there still counts.
- "And warm water" or "and cool milk" is an ingredient, where "and warm the milk" is a job.
- Cooking, warming, braising, stewing, browning, toasting, charring and melting are in the oven or
  under the grill if they say so. All but melting are also in the oven if they give a temperature,
  unless that's of the oil or water that they're in. Any step "under the grill" holds the oven.
- A "cook" step whose time comes with "further", "more" or "another" carries on where its dish last
  cooked, at the dish's last temperature, unless it names a place or a temperature. A pan or a pot
  is a burner there, but a roasting pan isn't. Setting the heat, as in "Preheat the oven", isn't
  cooking. On a burner the step needs no hands, even after frying, unless it says to keep stirring.
- A step is *bare* if, after any joining words, it begins with cook, leave, braise, stew, toast or
  brown, then perhaps "it" or "them", and then "for" or "until". Right after a step with no time
  that puts the dish in the oven or under the grill, a bare step is in that place at that
  temperature. It needs no hands, unless it says to keep stirring.
- Put, place, pop, return, slide, transfer, move, set, stick and lay can put a dish there, whatever
  else the step does. "Put the oven on" and "Put on a tray and bake in the oven" don't, and a Dutch
  oven, an oven-proof dish or pan and a grill pan aren't such places.
- A "cook" step is in the oven, at its dish's last temperature, if it names a *tray*: a baking or
  roasting tray, tin, sheet, dish or pan, or an oven dish, tray, tin or casserole. So is heating or
  braising in one of those last four, or putting one in for a time. So is a bare "cook" right after
  a step with no time that names a tray or heats the oven, as "Turn the heat up to 200" does.
- A tray doesn't count in a step that also names a burner, such as the hob or "over the heat". One
  that's only named after an "and" that follows the step's time counts just for a bare "cook" right
  after that "cook" step. The "and" in "and up to" or "now and then" isn't such an "and".
- In a bare step or one with a tray, the step's own place or temperature comes first, and so does
  further cooking, which only "cook" can be. "A pan" is a burner there, but "the pan" is the one
  that the dish is in. The fridge, a wire rack, the counter and the like are places to leave it.

### Temperatures
- A temperature with no scale is Fahrenheit from 300 up. Scales aren't converted, so 350°F and 180°C
  don't share the oven. "200/180 fan" is 200.
- An oven step with no temperature keeps its dish's last one. With none, or two in one step, or
  under the grill with none stated, its temperature is *unknown*. It's then flagged and has the oven
  to itself.
- A thermometer's reading, a liquid that's heated ("heat the cream to 80C"), a turn ("rotate 180
  degrees") and a measure ("to 50 cm") don't set the oven. Nor does a temperature after "until",
  "check" or "checking" in its step, unless the words have come back to the oven.
- They come back by naming it, or by joining on bake, roast, grill, broil or preheat, up to any
  "if", "when" or "unless". In "heat the oven until", they never left it. They also come back for
  one temperature: a gas mark, "180 fan", a time and "at 180", "and cook at 180" or the like, "and
  lower it to 160" or the like, and a comma and "at 180". That last one is the food's if it has a C
  or an F and is below boiling.
- A dish's temperature is unknown, until it states one, after "gas mark ½", "lower it by 20 degrees"
  or a *turn* with no temperature after it in the step. A turn is turning the oven up or down,
  lowering, reducing, raising or increasing it, or turning or setting it to a level such as "low".
- Doing that to "the heat", "the temperature" or "it" is a turn in a step that's in the oven. So is
  a step that does nothing else, right after an oven step, and that's then an oven step even if it
  has a time. "Reduce the heat and simmer", "raise the oven rack" and "lower it into the tin"
  aren't.

### Heating the oven, and turning it off
- The oven is cold at first, once it's turned off, and after 60 minutes or more with no oven step. A
  "Heat the oven" row is timed to be ready just as a step needs a cold oven.
- A "Turn the oven" row comes at each other change, even within one dish, when the last step at the
  old temperature ends. An unknown temperature differs from every other, but one dish's unknown
  steps in a row need no row. It may be ready after dinner, which a countdown shows with no minus
  sign.
- Oven rows need no hands, and are listed before steps that start in the same minute. Enter on one
  edits the first step that it's for.
- My oven's two sentences count in any case, with or without a period. The number is in digits, and
  "minute" will do. They aren't steps, and of two alike the last counts. They may share a line with
  each other, the serving time or a step, and are shown in bold. If one is above the serving time,
  none of them counts.
- A step with no time that only preheats, heats, sets or turns on the oven is skipped, unless its
  dish's step before is an oven step. It needs nothing, and isn't an oven step. It keeps its minute
  and its "no time found", and gives later steps their temperature and place. "Turn the oven up to
  200" heats it. Turning it down or off, or heating the grill, is never skipped, and nor is a step
  with words that aren't known.
- A skipped step's brackets read `[skip: the plan heats the oven]`, or `[no oven step follows]` if
  no later step of its own dish cooks in the oven or under the grill.
- A step that turns or switches the oven off reads `[oven off]`, has the oven to itself, needs no
  oven row or time to change, and isn't flagged for a temperature. "With the oven turned off"
  counts, and "don't turn the oven off" and the oven's light, fan or timer don't. Turning off "it"
  or "the heat" counts right after an oven step, or after baking in the same step, unless the step
  uses or names a burner, or goes on to cook.
- A step that cooks in the oven and turns it off, as "Bake for an hour and turn the oven off" does,
  is heated for and shows its temperature. It has the oven to itself, and leaves it cold.
- Right after any of those, a step leaves the dish in the oven that's off if it names the oven, and
  doesn't cook, put the dish in, heat the oven or give a temperature. Unless the dish was just taken
  out, so does a bare "leave", a wait "inside", and a step about the door. Several can follow.
- No other dish gets the oven between those steps, and if one of them may not wait, nor may those
  before it. If one before the last needs hands or heat, they take the oven before a dish that's
  served at once does, and if they're that dish's own, no other has the oven after them.

### Serving at once, and the start
- The phrases for serving at once count in any case, anywhere in the last step. They're whole words,
  with only spaces or dashes between them, so "reserve immediately" and "serve, at once" don't
  count. "Don't serve at once" does.
- If none of such a dish's steps on a burner or in the oven has a time, the last of them is its last
  cooking, and with none at all, its last step is. One that turns or switches something off, and has
  no verb that cooks or puts the dish anywhere, is passed over if there's another.
- Other steps may use my hands or the oven while such a dish doesn't, if they fit there whole, with
  the oven's time to change.
- Such dishes that clash wait as little as they can in total, and in a tie the one that's lower on
  the page waits. When I'd have to start plays no part in that.
- For other food, the plan first starts as late as it can, counting the oven's minutes, and then
  keeps the waiting short. Two oven temperatures can finish a dish early.
- An unbroken chain of steps and the oven's minutes runs from the first row to dinner. If a step
  starts just as the oven is first heated, the chain begins with that step. The margin marks no oven
  row, and names the chain's longest step as the one that forces the start.

### Saving
- The page is saved each second. If it was changed in this run, even by an edit that was undone,
  it's saved again on leaving, which writes a missing file anew. If the file holds something else by
  then, or that save fails, the page is printed with the reason, and the exit code is 1. If the page
  wasn't changed, leaving writes and prints nothing.
- If another program changes the page's file, saving stops until Ctrl-O overwrites it.
- Ctrl-S replaces only a file that's empty, or holds what this run saved there, or the running order
  of the page as it was opened. A file that already holds the plan on the screen counts as saved.
  Any other running order isn't replaced until Ctrl-O, and other kinds of file never are.
- One Ctrl-O overwrites one file, which the foot of the screen names. If both files differ, that's
  the running order right after Ctrl-S, and the page after any other key.
