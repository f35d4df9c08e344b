fn plan_for(text: Str) -> Plan { Plan.new(page.read(text)) }

fn chain_texts(plan: Plan) -> List<Text> { plan.chain.map(index => plan.step(index).text) }

test "the longest step on the chain forces the start" {
  plan = plan_for("Pie\nChop 20 min. Bake 60 min at 180.\n\nJelly\nChill 62 min.")
  expect chain_texts(plan) == ["Chop 20 min.", "Bake 60 min at 180."]
  expect plan.forcing_slot().map(index => plan.step(index).text) == "Bake 60 min at 180."
}

test "the chain begins with heating the oven, if that comes before any step" {
  expect chain_texts(plan_for("Pie\nChop 14 min. Bake 5 min at 180.")) == ["Bake 5 min at 180."]
  expect chain_texts(plan_for("Pie\nChop 15 min. Bake 5 min at 180."))
    == ["Chop 15 min.", "Bake 5 min at 180."]
}

test "the chain crosses to another dish that has the oven" {
  plan = plan_for("Pie\nBake 40 min at 180.\n\nRoots\nPeel 5 min. Roast 30 min at 220.")
  expect chain_texts(plan) == ["Bake 40 min at 180.", "Roast 30 min at 220."]
  expect plan.forcing_slot() == 0
}

test "if the named step grows and the dishes can swap turns, another step forces the start" {
  plan = plan_for("Jelly\nChop 2 min. Chill 5 min.\n\nMousse\nChop 2 min. Chill 5 min.")
  expect plan.slots[0].start == -9
  expect plan.forcing_slot().map(index => plan.dish(index).name) == "Jelly"

  // The jelly now goes first, so its extra minute costs nothing.
  longer = plan_for("Jelly\nChop 2 min. Chill 6 min.\n\nMousse\nChop 2 min. Chill 5 min.")
  expect longer.slots[0].start == -9
  expect longer.forcing_slot().map(index => longer.dish(index).name) == "Mousse"
}

test "an empty page has nothing to force" { expect plan_for("").forcing_slot() is none }

type Kind = chop | boil | bake_low | bake_high | rest | untimed
type FewMinutes = Int where 1 <= it <= 9
type Written { dish: u8, kind: Kind, minutes: FewMinutes }
type Recipes = List<Written> where it.size <= 20

fn sentence(written: Written) -> Text {
  time = "for {written.minutes} minutes"
  match written.kind {
    :chop => "Chop {time}."
    :boil => "Boil {time}."
    :bake_low => "Bake {time} at 160."
    :bake_high => "Bake {time} at 220."
    :rest => "Rest {time}."
    :untimed => "Season."
  }
}

// This goes from the cook's words to the plan, and judges it minute by minute from those words.
test "the plan for any three recipes keeps the rules" (recipes: Recipes) {
  dishes = [0, 1, 2].map(dish => recipes.filter(written => written.dish % 3 == dish))
  plan = plan_for(
    dishes.map(steps => "Dish\n{steps.map(step => sentence(step)).join(" ")}").join("\n\n")
  )
  expect plan.slots.size == recipes.size
  expect plan.flagged_count(:no_time) == recipes.count(written => written.kind is :untimed)

  var done = [0, 0, 0], free_at = [-999, -999, -999], in_minute = Map<Int, List<Kind>>()
  var kinds_in_order = List<Kind>()
  for index, slot in plan.slots {
    written = dishes[slot.dish][done[slot.dish]]
    expect plan.step(index).text == sentence(written) and slot.start >= free_at[slot.dish]
    kinds_in_order.push(written.kind)
    done[slot.dish] += 1
    free_at[slot.dish] = slot.start + if written.kind is :untimed { 1 } else { written.minutes }
    for minute in slot.start..free_at[slot.dish] {
      in_minute.get_or_insert(minute, []).push(written.kind)
    }
  }

  for minute, kinds in in_minute {
    expect minute < 0 and kinds.count(kind => kind is :chop | :untimed) <= 1
    expect not (kinds.has(:bake_low) and kinds.has(:bake_high))
  }

  // The chain's steps, and the oven's minutes, fill every minute from the first row to dinner.
  var filled = plan.chain.sum(index => plan.slots[index].job.minutes)
  for at in 1..plan.chain.size {
    (before, index) = (plan.chain[at - 1], plan.chain[at])
    is_change = plan.slots[before].dish != plan.slots[index].dish
      and (kinds_in_order[before], kinds_in_order[index]) is (:bake_low, :bake_high)
        | (:bake_high, :bake_low)
    if is_change { filled += 10 }
  }

  if plan.chain.first() is some(index) and kinds_in_order[index] is :bake_low | :bake_high {
    filled += 15
  }

  expect filled == -(plan.rows.first()?.start else 0)
}
