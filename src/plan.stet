// A page's steps woven into one timed plan, and the reason that it starts when it does.
part forcing, no_waiting

import ./at_once
import ./heating { OvenRow }
import ./kitchen { OvenTimes }
import ./listing { Row }
import ./off_spells { jobs_for }
import ./page { Dish, Flag, Page, Step }
import ./schedule {
  Slot, cooks_in_oven, must_take_turns, running_order, runs_into, times_listed, wait_between,
}
import ./search { choose_ranks }

// An index is a position in `slots`. `chain` has the steps that lead from the first row to dinner
// with no minute to spare, apart from the oven's.
pub type Plan {
  pub readonly page: Page,
  pub readonly slots: List<Slot>,
  pub readonly rows: List<Row>,
  oven_rows: List<OvenRow>,
  chain: List<Size>,
}
  // The plan has each step of the page exactly once, with the time and needs that were read for it.
  claim every slot in @slots {
    slot.dish < @page.dishes.size
      and slot.step < @page.dishes[slot.dish].steps.size
      and slot.job.minutes == @page.dishes[slot.dish].steps[slot.step].minutes
      and slot.job.needs == @page.dishes[slot.dish].steps[slot.step].needs
      and slot.job == jobs_for(@page.dishes[slot.dish].steps)[slot.step]
  }
  claim every dish in 0..@page.dishes.size {
    every step in 0..@page.dishes[dish].steps.size { times_listed(@slots, dish, step) == 1 }
  }
  // Each step gets all of its time, and is over by dinner.
  claim every slot in @slots { slot.end - slot.start == slot.job.minutes and slot.end <= 0 }
  claim schedule.is_in_time_order(@slots)
  claim schedule.keeps_written_order(@slots)
  claim schedule.never_double_books_hands(@slots)
  claim schedule.never_mixes_temperatures(@slots)
  claim schedule.lists_steps_as_written(@slots)
  claim schedule.lets_oven_change(@slots, @page.oven.times)
  claim schedule.keeps_clear_of_oven_off(@slots, @page.oven.times)
  claim schedule.leaves_room_to_turn_off(@slots)
  claim schedule.leaves_no_slack(@slots, @page.oven.times)
  claim every slot in @slots {
    slot.may_not_wait == at_once.may_not_wait(@page.dishes[slot.dish], slot.step)
  }
  claim schedule.keeps_no_wait_steps_late(@slots, @page.oven.times)
  claim heating.are_for_oven_steps(@oven_rows, @slots, @page.oven.times)
  claim heating.set_oven_for_every_step(@oven_rows, @slots)
  claim heating.heat_a_cold_oven(@oven_rows, @slots)
  claim heating.turn_when_a_step_ends(@oven_rows, @slots)
  claim listing.lists_everything_once(@rows, @slots, @oven_rows)
  claim listing.is_in_reading_order(@rows)
  claim is_unbroken(@chain, @slots, @page.oven.times)

// The latest that the cook could start, for the sake of this step alone.
spec fn needs_cook_by(slot: Slot, oven: OvenTimes) -> Int {
  if cooks_in_oven(slot) { slot.start - oven.heat } else { slot.start }
}

spec fn needs_cook_first(index: Int, slots: [Slot], oven: OvenTimes) -> Bool {
  0 <= index < slots.size and every slot in slots {
    needs_cook_by(slots[index], oven) <= needs_cook_by(slot, oven)
  }
}

// The chain begins with the step that needs the cook first, each of its steps runs into the next,
// and the last one ends at dinner.
spec fn is_unbroken(chain: [Size], slots: [Slot], oven: OvenTimes) -> Bool {
  if chain.is_empty() { return slots.is_empty() }
  is_linked(chain, slots, oven)
    and needs_cook_first(chain[0], slots, oven)
    and slots[chain[chain.size - 1]].end == 0
}

spec fn is_linked(chain: [Size], slots: [Slot], oven: OvenTimes) -> Bool {
  every index in chain { index < slots.size }
    and every at in 1..chain.size { runs_into(slots[chain[at - 1]], slots[chain[at]], oven) }
}

pub fn Plan.new(take page: Page) -> Plan {
  claim result.page == old page

  jobs = page.dishes.map(dish => jobs_for(dish.steps))
  oven = page.oven.times
  no_wait_from = page.dishes.map(dish => at_once.no_wait_from(dish))
  slots = running_order(jobs, no_wait_from, choose_ranks(jobs, no_wait_from, oven), oven)
  oven_rows = heating.oven_rows(slots, oven)
  rows = listing.list_rows(slots, oven_rows)
  Plan { chain: find_chain(slots, oven), page, slots, rows, oven_rows }
}

// Every step is as late as it can be, so it ends at dinner or just in time for a step that it must
// precede.
fn find_chain(slots: [Slot], oven: OvenTimes) -> List<Size> {
  proved require every slot in slots { slot.start < slot.end <= 0 }
  proved require schedule.is_in_time_order(slots)
  proved require schedule.keeps_written_order(slots) and schedule.lists_steps_as_written(slots)
  proved require schedule.leaves_no_slack(slots, oven)
  proved require schedule.keeps_clear_of_oven_off(slots, oven)

  claim never panics
  claim terminates
  claim is_unbroken(result, slots, oven)

  first = slots.find_min_by(
    slot => i128(slot.start) - if slot.job.needs.oven.cooks() { oven.heat } else { 0 }
  ) else return []
  var chain = List<Size>(), index = first
  while slots.get(index) is some(slot) {
    invariant if chain.is_empty() {
      index == first
    } else {
      chain[0] == first
        and index < slots.size
        and runs_into(slots[chain[chain.size - 1]], slots[index], oven)
    }

    decreases slots.size - index

    chain.push(index)
    if slot.end == 0 { break }
    index = slots.find_where(next => next.start == slot.end and next.dish == slot.dish)
      else slots.find_where(
        next => next.start == slot.end + next.gap(slot.dish, slot.job, oven)
          and next.excludes(slot.dish, slot.job)
      )
      else panic("a step ends early for no reason")
  }

  chain
}

pub fn Plan.dish(self, index: Size) -> read Dish { @page.dishes[@slots[index].dish] }

pub fn Plan.step(self, index: Size) -> read Step { @dish(index).steps[@slots[index].step] }

pub fn Plan.is_on_chain(self, index: Size) -> Bool { @chain.has(index) }

// The step that does most to force the earliest start is the longest on the chain.
pub fn Plan.forcing_slot(self) -> Size? {
  claim never panics
  claim (result is none) == @slots.is_empty()
  claim if result is some(forcing) {
    @chain.has(forcing)
      and every index in @chain { @slots[index].job.minutes <= @slots[forcing].job.minutes }
  }

  @chain.max_by(index => (@slots[index].job.minutes, -index))
}

pub fn Plan.flagged_count(self, flag: Flag) -> Size {
  @page.dishes.sum(dish => dish.steps.count(step => step.flags().has(flag)))
}

// Returns the row of the step that includes this offset in the page, or that ends there.
pub fn Plan.row_at(self, offset: Size) -> Size? {
  @rows.find_last_where(row => {
    span = @step(row.slot).span
    row.oven is none and span.start <= offset <= span.end
  })
}
