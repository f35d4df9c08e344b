// Notices any change to the plans for a few hundred generated pages, by their digests.
//
// If a digest changes, first find out which plans did. `trace` the text that's hashed, here and on
// the commit before yours, and compare the two.
// - If you didn't mean to change one of those plans, mend the code and leave the digest.
// - If each is a change that you meant, paste in the digest that the failure prints, and say in the
//   commit which pages changed and why.
//
// Editing the lists below changes the pages, so do that in a commit that changes nothing else.
import codec
import random
import sha256
import ./page
import ./plan { Plan }
import ./wording

const jobs: List<Text> = [
  "Chop",
  "Whisk",
  "Fry",
  "Boil",
  "Rest",
  "Bake at 160",
  "Roast at 220",
  "Grill",
  "Bake at 160, stirring constantly,",
]

const endings: List<Text> = [
  "",
  "Serve.",
  "Serve hot.",
  "Serve straightaway.",
  "Reserve immediately.",
  "Eat at once.",
]

fn random_page(edit rng: random.Rng, dish_count: Int) -> Text {
  var text = "Dinner at 7\n"
  for dish in 0..dish_count {
    text.add("\nDish {dish}\n")
    for _ in 0..=rng.below(5) {
      text.add("{jobs[rng.below(jobs.size)]} for {1 + rng.below(30)} minutes.\n")
    }

    text.add("{endings[rng.below(endings.size)]}\n")
  }

  text
}

// On the longer pages the search is cut short, so its every choice shows in the times.
test "pages with no dish that's served at once keep their times" {
  (dish_count, page_count, digest) = each(
    (2, 100, "6efbc740d918c6fd"),
    (3, 50, "b8dcedd24f0256e9"),
    (6, 10, "6b766a57310cbe77"),
    (40, 2, "ca7342f09af8c8a4"),
  )

  var rng = random.new(1), times = ""
  for _ in 0..page_count {
    plan = Plan.new(page.read(random_page(edit rng, dish_count)))
    for slot in plan.slots { times.add("{slot.dish} {slot.step} {slot.start}\n") }
  }

  expect codec.hex(sha256.sha256(times)[..8]) == digest
}

// These come close to the rules for the food's temperature, a job after "until", turning the oven
// off, a time within another and serving, but none of those rules is about them.
const near_misses: List<Text> = [
  "Preheat the oven to 200.",
  "Heat the oven until it is at 190C.",
  "Wait until the oven reaches 170C and bake for 20 minutes.",
  "Check that the oven is at 210.",
  "Bake until golden, 20 minutes at 180.",
  "Bake for 20 minutes until golden, at 180C.",
  "Roast at 220 for 10 minutes until brown, dropping to 180 for 30 minutes.",
  "Bake at 180 degrees – turn once – for 25 minutes.",
  "Bake at 100 120 minutes.",
  "Fry until soft and brown, about 10 minutes.",
  "Knead until smooth, 10 minutes, and chill.",
  "Stir until smooth and rest for 5 minutes.",
  "Simmer for 5 minutes. Turn off the heat.",
  "Turn off the hob and put in the oven for 15 minutes.",
  "Turn the oven light off.",
  "Don't turn the oven off.",
  "Leave in the oven for 20 minutes.",
  "Rest for at least 10 minutes.",
  "Bake at 180 for 20 minutes (5 minutes more for large ones).",
  "Boil for 10 minutes (then chill for an hour).",
  "Chill for an hour (up to 2 days).",
  "Serve from the hob for 5 minutes.",
  "Slice and serve from the skillet.",
]

test "pages that only come close to a rule keep their running orders" {
  var rng = random.new(1), orders = ""
  for _ in 0..100 {
    var text = "Dinner at 7\n"
    for dish in 0..3 {
      text.add("\nDish {dish}\n")
      for _ in 0..=rng.below(4) { text.add("{near_misses[rng.below(near_misses.size)]}\n") }
    }

    orders.add(wording.running_order(Plan.new(page.read(text))))
  }

  expect codec.hex(sha256.sha256(orders)[..8]) == "b6e601e608827a5c"
}
