# Notes

## Open questions
- **Which step "forces the earliest start"?** The first step starts when it does because of an
  unbroken chain of steps that runs from it to dinner. The margin marks that chain, and names its
  longest step.
- **How long is a step with no time?** It's flagged, and stays in the plan as a one-minute job, so
  that it can't share a minute with a job that it clashes with.
- **How many burners are there?** The spec sets no limit, so the plan sets none. Three dishes never
  need more than three.
- **Does the oven take time to change temperature?** The spec doesn't say so, and the plan allows
  none. A cook who wants it writes a step: "Heat the oven to 220 for ten minutes."

## Rules that must always hold
1. Each dish's steps stay in the order I wrote them, and one is over before the next begins.
2. Every step I wrote is in the plan exactly once, with all of its time.
3. I never have two hands-on jobs in the same minute.
4. The oven is never at two temperatures at once.
5. Everything is done by dinner.
6. A step with no recognizable time is flagged, on the screen and in the saved running order.
7. What I typed isn't lost, and saving never destroys something else that I wrote.
