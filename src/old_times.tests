// A page that doesn't say to serve at once keeps the times that it had before the program knew
// those phrases. The digests here came from that program.
import codec
import random
import sha256
import ./page
import ./plan { Plan }

const jobs: List<Text> = [
  "Chop",
  "Whisk",
  "Fry",
  "Boil",
  "Rest",
  "Bake at 160",
  "Roast at 220",
  "Grill",
  "Bake at 160, stirring constantly,",
]

const endings: List<Text> = [
  "",
  "Serve.",
  "Serve hot.",
  "Serve straightaway.",
  "Reserve immediately.",
  "Eat at once.",
]

fn random_page(edit rng: random.Rng, dish_count: Int) -> Text {
  var text = "Dinner at 7\n"
  for dish in 0..dish_count {
    text.add("\nDish {dish}\n")
    for _ in 0..=rng.below(5) {
      text.add("{jobs[rng.below(jobs.size)]} for {1 + rng.below(30)} minutes.\n")
    }

    text.add("{endings[rng.below(endings.size)]}\n")
  }

  text
}

// On the longer pages the search is cut short, so its every choice shows in the times.
test "pages with none of the phrases keep their times" {
  (dish_count, page_count, digest) = each(
    (2, 100, "6efbc740d918c6fd"),
    (3, 50, "b8dcedd24f0256e9"),
    (6, 10, "6b766a57310cbe77"),
    (40, 2, "ca7342f09af8c8a4"),
  )

  var rng = random.new(1), times = ""
  for _ in 0..page_count {
    plan = Plan.new(page.read(random_page(edit rng, dish_count)))
    for slot in plan.slots { times.add("{slot.dish} {slot.step} {slot.start}\n") }
  }

  expect codec.hex(sha256.sha256(times)[..8]) == digest
}
