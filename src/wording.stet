// Puts a plan into words, for the screen and for the saved running order.
part layout

import ./heating { OvenRow }
import ./kitchen { Needs, Temperature }
import ./listing { Row }
import ./page { Dish, Step, minutes_in }
import ./plan { Plan }
import ./schedule { Slot }
import ./serving

// A saved running order starts with this.
pub const heading = "Running order"

pub const no_serving_time = "No serving time. Put one at the top, such as \"Dinner at 7:30\"."

// With no serving time, this is a countdown, such as "-1:05". An oven that's turned just before
// dinner may be ready after it, at a time such as "0:05".
pub fn clock(plan: Plan, offset: Int) -> Text {
  claim result == time_at(plan, offset)

  time = plan.page.serving else {
    return "{if offset < 0 { "-" } else { "" }}{offset.abs() / 60}:{(offset.abs() % 60).zero_pad(2)}"
  }

  time.clock(offset)
}

// The columns that the widest of the plan's times takes.
pub fn clock_width(plan: Plan) -> Size {
  max(plan.rows.map(row => clock(plan, row.start).size).max() else 0, clock(plan, 0).size)
}

fn days_before(plan: Plan, offset: Int) -> Int { plan.page.serving?.days_before(offset) else 0 }

table day_name(days: Int) -> Text {
  0    => "on the day"
  1    => "the day before"
  else => "{days} days before"
}

// Names the day above the row where it changes. The row after the last is dinner's.
pub fn day_heading(plan: Plan, row: Size) -> Text? {
  claim day_line(plan, row) == if result is some(day) { day + "\n" } else { "" }

  days = days_before(plan, plan.rows.get(row)?.start else 0)
  days_above = if row == 0 { 0 } else { days_before(plan, plan.rows[row - 1].start) }
  if days == days_above { none } else { "({day_name(days)})" }
}

fn setting_text(temperature: Temperature) -> Text? {
  match temperature {
    :celsius(degrees) => "{degrees}°C"
    :fahrenheit(degrees) => "{degrees}°F"
    :gas_mark(mark) => "gas {mark}"
    :unstated => none
  }
}

fn oven_text(temperature: Temperature) -> Text {
  if setting_text(temperature) is some(setting) { "oven {setting}" } else { "oven" }
}

pub fn needs_text(needs: Needs) -> Text {
  claim result == needs_words(needs)

  var parts = List<Text>()
  if needs.hands { parts.push("hands") }
  if needs.burner { parts.push("burner") }
  if needs.oven.temperature() is some(temperature) { parts.push(oven_text(temperature)) }
  if needs.oven is :off { parts.push("oven off") }
  if parts.is_empty() { "waiting" } else { parts.join(" + ") }
}

// What a step needs and for how long, such as "[oven 180°C until 19:20]".
pub fn details(plan: Plan, index: Size) -> Text {
  claim result == brackets(plan, plan.slots[index])

  slot = plan.slots[index]
  if plan.step(index).is_skipped {
    later = plan.dish(index).steps[slot.step + 1..]
    if later.all(step => not step.needs.oven.cooks()) { return "[no oven step follows]" }
    return "[skip: the plan heats the oven]"
  }

  "[{needs_text(slot.job.needs)} until {clock(plan, slot.end)}]"
}

// A step's flags, such as " ? no time found", or nothing.
pub fn warnings(step: Step) -> Text {
  claim result == flags_on(step)

  step.flags().map(flag => " ? {flag.message}").join("")
}

// What an oven row tells the cook to do, such as "Heat the oven to 180°C.".
pub fn instruction(plan: Plan, task: OvenRow) -> Text {
  claim result == oven_instruction(plan, task)

  temperature =
    plan.slots[task.slot].job.needs.oven.temperature() else panic("an oven row is for an oven step")
  if setting_text(temperature) is some(setting) {
    "{if task.is_from_cold { "Heat" } else { "Turn" }} the oven to {setting}."
  } else {
    "{if task.is_from_cold { "Heat" } else { "Set" }} the oven for {plan.dish(task.slot).name}."
  }
}

pub fn readiness(plan: Plan, task: OvenRow) -> Text {
  claim result == ready_brackets(plan, task)

  "[ready at {clock(plan, task.ready)}]"
}

fn entry_text(plan: Plan, row: Row) -> Text {
  claim result == entry(plan, row)

  if row.oven is some(task) { return "{instruction(plan, task)} {readiness(plan, task)}" }
  words = "{plan.dish(row.slot).name}: {plan.step(row.slot).text}"
  "{words} {details(plan, row.slot)}{warnings(plan.step(row.slot))}"
}

// Names the step that forces the earliest start, if there are any steps.
pub fn earliest_start(plan: Plan) -> Text? {
  claim (result is none) == plan.slots.is_empty()
  claim if result is some(text) and plan.forcing_slot() is some(index) {
    text == reason_to_start(plan, index)
  }

  index = try plan.forcing_slot()
  start = plan.rows[0].start
  days = days_before(plan, start)
  day = if days == 0 { "" } else { " ({day_name(days)})" }
  "Start at {clock(plan, start)}{day}, forced by {plan.dish(index).name}: {plan.step(index).text}"
}

// Such a title may have been meant as a step.
pub fn no_steps_warning(dish: Dish) -> Text { "\"{dish.name}\" is a title with no steps." }

pub fn running_order(plan: Plan) -> Text {
  claim result == saved_text(plan, clock_width(plan))

  var text = "{heading}\n"
  if plan.page.serving is none { text.add("{no_serving_time}\n") }
  if earliest_start(plan) is some(reason) { text.add("{reason}\n") }
  spec opening = text
  for at, dish in plan.page.dishes {
    invariant text == opening + titles_with_no_steps(plan, at)

    if dish.steps.is_empty() { text.add("{no_steps_warning(dish)}\n") }
  }

  text.add("\n")

  width = clock_width(plan)
  for at, row in plan.rows {
    invariant text == head(plan) + rows_up_to(plan, at, width)

    if day_heading(plan, at) is some(day) { text.add("{day}\n") }
    text.add("{clock(plan, row.start).pad_start(width)}  {entry_text(plan, row)}\n")
  }

  if day_heading(plan, plan.rows.size) is some(day) { text.add("{day}\n") }
  text.add("{clock(plan, 0).pad_start(width)}  Serve.\n")
  text
}
