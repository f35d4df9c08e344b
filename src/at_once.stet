// Tells which steps a dish may not wait after, because it's served at once. Those are called its
// prompt steps.
import ./page { Dish, Step }

// Returns the position of the dish's first prompt step, or its count of steps if none is prompt.
pub fn prompt_from(dish: Dish) -> Size {
  if dish.steps.last()?.says_serve_at_once != true { return dish.steps.size }
  dish.steps.find_last_where(step => is_cooking(step)) else dish.steps.size - 1
}

fn is_cooking(step: Step) -> Bool { step.job.needs.burner or step.job.needs.oven is not none }
