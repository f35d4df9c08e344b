// What the cook should read, stated for wording's claims. There's no code here.
part of wording

// The whole file: a head, then each row of the plan once and in order, and then dinner.
pub spec fn saved_text(plan: Plan, width: Int) -> [u8] {
  head(plan) + rows_up_to(plan, plan.rows.size, width) + last_lines(plan, width)
}

spec fn head(plan: Plan) -> [u8] {
  "Running order\n"
    + (if plan.page.serving is none { no_serving_time + "\n" } else { "" })
    + (if plan.forcing_slot() is some(index) { reason_to_start(plan, index) + "\n" } else { "" })
    + titles_with_no_steps(plan, plan.page.dishes.size)
    + "\n"
}

// Such a title may have been meant as a step, and no row has its words.
spec fn titles_with_no_steps(plan: Plan, end: Int) -> [u8] {
  if end <= 0 or end > plan.page.dishes.size { return [] }
  dish = plan.page.dishes[end - 1]
  titles_with_no_steps(plan, end - 1)
    + (if dish.steps.is_empty() { "\"" + dish.name + "\" is a title with no steps.\n" } else { "" })
}

spec fn rows_up_to(plan: Plan, end: Int, width: Int) -> [u8] {
  if end <= 0 or end > plan.rows.size { return [] }
  rows_up_to(plan, end - 1, width) + day_line(plan, end - 1) + row_line(plan, end - 1, width)
}

spec fn row_line(plan: Plan, at: Int, width: Int) -> [u8] {
  row = plan.rows.get(at) else return []
  time_at(plan, row.start).pad_start(width, ' ') + "  " + entry(plan, row) + "\n"
}

spec fn last_lines(plan: Plan, width: Int) -> [u8] {
  day_line(plan, plan.rows.size) + time_at(plan, 0).pad_start(width, ' ') + "  Serve.\n"
}

// What follows a row's time, both on the screen and in the file.
pub spec fn entry(plan: Plan, row: Row) -> [u8] {
  if row.oven is some(task) {
    return oven_instruction(plan, task) + " " + ready_brackets(plan, task)
  }

  slot = plan.slots.get(row.slot) else return []
  dish = plan.page.dishes[slot.dish]
  step = dish.steps[slot.step]
  dish.name + ": " + step.text + " " + brackets(plan, slot) + flags_on(step)
}

spec fn oven_instruction(plan: Plan, task: OvenRow) -> [u8] {
  slot = plan.slots.get(task.slot) else return []
  opening = if task.is_from_cold { "Heat the oven to " } else { "Turn the oven to " }
  match schedule.oven_temperature(slot) {
    some(:celsius(degrees)) => opening + signed_decimal(degrees) + "°C."
    some(:fahrenheit(degrees)) => opening + signed_decimal(degrees) + "°F."
    some(:gas_mark(mark)) => opening + "gas " + signed_decimal(mark) + "."
    some(:unstated) => (if task.is_from_cold { "Heat the oven for " } else { "Set the oven for " })
      + plan.page.dishes[slot.dish].name
      + "."
    none => []
  }
}

spec fn ready_brackets(plan: Plan, task: OvenRow) -> [u8] {
  "[ready at " + time_at(plan, task.ready) + "]"
}

spec fn brackets(plan: Plan, slot: Slot) -> [u8] {
  steps = plan.page.dishes[slot.dish].steps
  if steps[slot.step].is_skipped {
    is_heated = any later in slot.step + 1..steps.size {
      steps[later].needs.oven is :on(_) | :on_then_off(_)
    }

    return if is_heated { "[skip: the plan heats the oven]" } else { "[no oven step follows]" }
  }

  "[" + needs_words(slot.job.needs) + " until " + time_at(plan, slot.start + slot.job.minutes) + "]"
}

spec fn needs_words(needs: Needs) -> [u8] {
  others = match (needs.hands, needs.burner) {
    (true, true) => "hands + burner"
    (true, false) => "hands"
    (false, true) => "burner"
    (false, false) => ""
  }

  lead = others + (if others == "" { "" } else { " + " })
  match needs.oven {
    :on(temperature) | :on_then_off(temperature) => lead + oven_words(temperature)
    :off => lead + "oven off"
    :unused => if others == "" { "waiting" } else { others }
  }
}

spec fn oven_words(temperature: Temperature) -> [u8] {
  match temperature {
    :celsius(degrees) => "oven " + signed_decimal(degrees) + "°C"
    :fahrenheit(degrees) => "oven " + signed_decimal(degrees) + "°F"
    :gas_mark(mark) => "oven gas " + signed_decimal(mark)
    :unstated => "oven"
  }
}

spec fn flags_on(step: Step) -> [u8] {
  is_unstated = step.needs.oven is :on(:unstated) | :on_then_off(:unstated)
  (if minutes_in(step.text) is none { " ? no time found" } else { "" })
    + (if is_unstated { " ? no single oven temperature" } else { "" })
}

// Gives the first row's time, and names the step at `index`.
pub spec fn reason_to_start(plan: Plan, index: Int) -> [u8] {
  slot = plan.slots.get(index) else return []
  first = plan.rows.first() else return []
  dish = plan.page.dishes[slot.dish]
  days = days_ahead(plan, 0)
  "Start at "
    + time_at(plan, first.start)
    + (if days == 0 { "" } else { " (" + day_words(days) + ")" })
    + ", forced by "
    + dish.name
    + ": "
    + dish.steps[slot.step].text
}

// With no serving time, the plan counts down in hours and minutes.
pub spec fn time_at(plan: Plan, offset: Int) -> [u8] {
  if plan.page.serving is some(time) { return serving.clock_reading(time, offset) }
  if offset >= 0 {
    return signed_decimal(offset / 60) + ":" + zero_padded(offset % 60, 2)
  }

  "-" + signed_decimal(-offset / 60) + ":" + zero_padded(-offset % 60, 2)
}

// How many midnights there are between a row's start and dinner.
spec fn days_ahead(plan: Plan, row: Int) -> Int {
  time = plan.page.serving else return 0
  listed = plan.rows.get(row) else return 0
  (1439 - time.minute - listed.start) / 1440
}

// A row that starts on another day than the one above it has that day's name over it.
spec fn day_line(plan: Plan, row: Int) -> [u8] {
  days = days_ahead(plan, row)
  if days == days_ahead(plan, row - 1) { "" } else { "(" + day_words(days) + ")\n" }
}

spec fn day_words(days: Int) -> [u8] {
  if days == 0 { return "on the day" }
  if days == 1 { "the day before" } else { signed_decimal(days) + " days before" }
}
