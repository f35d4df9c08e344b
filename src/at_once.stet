// Tells which steps a dish may not wait after, because it's served at once. Those are called its
// prompt steps.
import ./page { Dish, Step }

// The dish is served at once, and this is its last step, or comes no sooner than the last that
// cooks it.
pub spec fn is_prompt(dish: Dish, step: Int) -> Bool {
  steps = dish.steps
  0 <= step < steps.size
    and steps[steps.size - 1].says_serve_at_once
    and every later in step + 1..steps.size { not cooks(steps[later]) }
    and (step == steps.size - 1 or any at in 0..=step { cooks(steps[at]) })
}

spec fn cooks(step: Step) -> Bool { step.job.needs.oven is not none or step.job.needs.burner }

// Returns the position of the dish's first prompt step, or its count of steps if none is prompt.
pub fn prompt_from(dish: Dish) -> Size {
  claim result <= dish.steps.size
  claim every step in 0..dish.steps.size { is_prompt(dish, step) == (step >= result) }

  if dish.steps.last()?.says_serve_at_once != true { return dish.steps.size }
  dish.steps.find_last_where(step => is_cooking(step)) else dish.steps.size - 1
}

fn is_cooking(step: Step) -> Bool { step.job.needs.burner or step.job.needs.oven is not none }
