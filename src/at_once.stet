// Tells which steps a dish may not wait after, because it's served at once. Those are its no-wait
// steps.
import ./off_spells { continues_off_spell, is_left_in_oven }
import ./page { Dish, Step }

// A dish that's served at once doesn't wait from its last cooking on. If that leaves it in an oven
// that's off, nor does it wait from turning the oven off.
pub spec fn may_not_wait(dish: Dish, step: Int) -> Bool {
  steps = dish.steps
  0 <= step < steps.size and steps[steps.size - 1].says_serve_at_once and any at in 0..steps.size {
    is_last_cooking(steps, at)
      and (step >= at or every later in step + 1..at + 1 { is_left_in_oven(steps, later) })
  }
}

// The step that's most plainly cooking wins, and of several such steps, the last.
spec fn is_last_cooking(steps: [Step], at: Int) -> Bool {
  0 <= at < steps.size
    and every earlier in 0..at { cooking_rank(steps[earlier]) <= cooking_rank(steps[at]) }
    and every later in at + 1..steps.size { cooking_rank(steps[later]) < cooking_rank(steps[at]) }
}

// On a burner or in the oven, a step with a time ranks highest, then one with none, and then one
// that only turns the heat off. Any other step ranks lowest.
spec fn cooking_rank(step: Step) -> Int {
  if not step.needs.burner and step.needs.oven is :unused { return 0 }
  if step.time_span is not none { 3 } else if not step.only_turns_off { 2 } else { 1 }
}

// Returns the position of the dish's first no-wait step, or its count of steps if it has none.
pub fn no_wait_from(dish: Dish) -> Size {
  claim result <= dish.steps.size
  claim every step in 0..dish.steps.size { may_not_wait(dish, step) == (step >= result) }

  if dish.steps.last()?.says_serve_at_once != true { return dish.steps.size }
  var first = last_cooking(dish.steps)
  while continues_off_spell(dish.steps, first) { first -= 1 }
  first
}

fn last_cooking(steps: [Step]) -> Size {
  require not steps.is_empty()

  claim is_last_cooking(steps, result)

  steps.find_last_where(step => uses_heat(step) and step.time_span is not none)
    else steps.find_last_where(step => uses_heat(step) and not step.only_turns_off)
    else steps.find_last_where(step => uses_heat(step))
    else steps.size - 1
}

fn uses_heat(step: Step) -> Bool { step.needs.burner or step.needs.oven.is_used() }
