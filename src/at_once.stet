// Tells which steps a dish may not wait after, because it's served at once. Those are called its
// prompt steps.
import ./off_spells { continues_off_spell, is_left_in_oven }
import ./page { Dish, Step }

// The dish is served at once, and from this step on it's cooked, or has no more need of a burner or
// the oven. Its last step is always prompt, and so is one that has the oven off for a prompt step.
pub spec fn is_prompt(dish: Dish, step: Int) -> Bool {
  steps = dish.steps
  0 <= step < steps.size
    and steps[steps.size - 1].says_serve_at_once
    and any at in step..steps.size {
      (ends_timed_cooking(steps, at)
          or is_cooked(steps, at)
          or is_done_with_heat(steps, at)
          or at == steps.size - 1)
        and every later in step + 1..at + 1 { is_left_in_oven(steps, later) }
    }
}

spec fn ends_timed_cooking(steps: [Step], step: Int) -> Bool {
  0 <= step < steps.size
    and any at in 0..step + 1 { is_timed_cooking(steps[at]) }
    and every later in step + 1..steps.size { not is_timed_cooking(steps[later]) }
}

spec fn is_timed_cooking(step: Step) -> Bool { holds_heat(step) and step.time_span is not none }

spec fn is_done_with_heat(steps: [Step], step: Int) -> Bool {
  0 <= step < steps.size
    and any at in 0..step + 1 { holds_heat(steps[at]) }
    and every later in step + 1..steps.size { not holds_heat(steps[later]) }
}

// This comes sooner if the last step that holds the heat only turns it off.
spec fn is_cooked(steps: [Step], step: Int) -> Bool {
  0 <= step < steps.size
    and any at in 0..step + 1 { cooks(steps[at]) }
    and every later in step + 1..steps.size { not cooks(steps[later]) }
}

spec fn holds_heat(step: Step) -> Bool { step.needs.oven is not :unused or step.needs.burner }

spec fn cooks(step: Step) -> Bool { holds_heat(step) and not step.only_turns_off }

// Returns the position of the dish's first prompt step, or its count of steps if none is prompt.
pub fn prompt_from(dish: Dish) -> Size {
  claim result <= dish.steps.size
  claim every step in 0..dish.steps.size { is_prompt(dish, step) == (step >= result) }

  // Once its timed cooking is over, such a dish doesn't wait, whatever its later steps mention.
  claim every step in 0..dish.steps.size {
    if dish.steps[dish.steps.size - 1].says_serve_at_once and ends_timed_cooking(dish.steps, step) {
      result <= step
    }
  }

  if dish.steps.last()?.says_serve_at_once != true { return dish.steps.size }
  var first = dish.steps.find_last_where(step => uses_heat(step) and step.time_span is not none)
    else dish.steps.find_last_where(step => uses_heat(step) and not step.only_turns_off)
    else dish.steps.find_last_where(step => uses_heat(step))
    else dish.steps.size - 1
  while continues_off_spell(dish.steps, first) { first -= 1 }
  first
}

fn uses_heat(step: Step) -> Bool { step.needs.burner or step.needs.oven.is_used() }
