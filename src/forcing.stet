// Proves what it means that a step forces the earliest start. There's no code here.
part of plan

// `other` has new times for the same steps. It cuts no step short, is over by dinner, and lets the
// same step go first wherever two must take turns, with the oven's time to change between them.
spec fn is_retiming(other: [Slot], slots: [Slot], oven: OvenTimes) -> Bool {
  other.size == slots.size
    and every index in 0..slots.size {
      other[index].end <= 0 and overrun(other[index], slots[index]) >= 0
    }
    and every a in 0..slots.size {
      every b in a + 1..slots.size {
        if must_take_turns(slots[a], slots[b]) {
          other[a].end + wait_between(slots[a], slots[b], oven) <= other[b].start
        }
      }
    }
}

spec fn overrun(other: Slot, slot: Slot) -> Int { other.end - other.start - slot.job.minutes }

// The cook is there from `start` for each step, and in time to heat the oven for it.
spec fn starts_in_time(start: Int, other: [Slot], slots: [Slot], oven: OvenTimes) -> Bool {
  other.size == slots.size and every index in 0..slots.size {
    start + (if cooks_in_oven(slots[index]) { oven.heat } else { 0 }) <= other[index].start
  }
}

// The step that the margin names really forces the start. However the steps are moved, while they
// take their turns in this order, the cook can't start later than the first row. And each minute
// more that the named step takes has her start a minute earlier.
pub proof fn named_step_forces_the_start(plan: Plan, other: [Slot], start: Int) {
  require is_retiming(other, plan.slots, plan.page.oven.times)
  require starts_in_time(start, other, plan.slots, plan.page.oven.times)

  claim if plan.forcing_slot() is some(index) {
    start <= plan.rows[0].start - overrun(other[index], plan.slots[index])
  }

  if not plan.chain.is_empty() {
    chain_begins_at_first_row(plan)
    overruns_move_the_start(plan, other, 0)
  }
}

// The plan's own times are such a retiming, so that claim is never empty.
pub proof fn plan_is_its_own_retiming(plan: Plan) {
  claim is_retiming(plan.slots, plan.slots, plan.page.oven.times)
  claim if plan.rows.first() is some(row) {
    starts_in_time(row.start, plan.slots, plan.slots, plan.page.oven.times)
  }

  if not plan.chain.is_empty() { chain_begins_at_first_row(plan) }
  prove every a in 0..plan.slots.size {
    every b in a + 1..plan.slots.size {
      if must_take_turns(plan.slots[a], plan.slots[b]) {
        plan.slots[a].end + wait_between(plan.slots[a], plan.slots[b], plan.page.oven.times)
          <= plan.slots[b].start
      }
    }
  } by {
    turn_is_taken(plan, a, b)
  }
}

proof fn chain_begins_at_first_row(plan: Plan) {
  require not plan.chain.is_empty()

  claim plan.rows.size > 0
  claim plan.rows[0].start == needs_cook_by(plan.slots[plan.chain[0]], plan.page.oven.times)

  begins = needs_cook_by(plan.slots[plan.chain[0]], plan.page.oven.times)
  prove every task in plan.oven_rows { begins <= task.start }
  prove every row in plan.rows { begins <= row.start }

  // Some row is that early: the step's own, or the one that first heats the oven.
  if not cooks_in_oven(plan.slots[plan.chain[0]]) {
    step_has_a_row(plan.rows, plan.slots, plan.oven_rows, plan.chain[0])
  } else if plan.slots.find_where(slot => cooks_in_oven(slot)) is some(first) {
    prove heating.finds_oven_cold(plan.slots, first)
    prove any task in plan.oven_rows { task.start == begins }
    if plan.oven_rows.first_where(task => task.start == begins) is some(heat) {
      prove plan.oven_rows.count(other => other == heat) > 0
      prove any row in plan.rows { row.oven == heat }
    }
  }
}

proof fn step_has_a_row(rows: [Row], slots: [Slot], oven_rows: [OvenRow], index: Int) {
  require listing.lists_everything_once(rows, slots, oven_rows), 0 <= index < slots.size

  claim any row in rows { row.start == slots[index].start }
}

proof fn turn_is_taken(plan: Plan, a: Int, b: Int) {
  require 0 <= a < b < plan.slots.size, must_take_turns(plan.slots[a], plan.slots[b])

  claim plan.slots[a].end + wait_between(plan.slots[a], plan.slots[b], plan.page.oven.times)
    <= plan.slots[b].start

  // Otherwise they'd share the minute in which the second begins.
  prove if plan.slots[a].dish != plan.slots[b].dish {
    not schedule.share_minute(plan.slots[a], plan.slots[b], plan.slots[b].start)
  }
}

// The first claim holds for the chain from `at` on, with any step there as the one that's named.
proof fn overruns_move_the_start(plan: Plan, other: [Slot], at: Int) {
  require is_retiming(other, plan.slots, plan.page.oven.times), 0 <= at < plan.chain.size
  decreases plan.chain.size - at

  claim every later in at..plan.chain.size {
    other[plan.chain[at]].start
      <= plan.slots[plan.chain[at]].start
        - overrun(other[plan.chain[later]], plan.slots[plan.chain[later]])
  }

  if at + 1 < plan.chain.size { overruns_move_the_start(plan, other, at + 1) }
}
