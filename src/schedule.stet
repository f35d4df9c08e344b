// Gives every step its time, working backward from dinner. Times are minutes from the serving time,
// so -30 is half an hour before it.
//
// The rules of the plan are proved here, whatever order of preference the caller passes.
import ./kitchen { Job, OvenTimes, Temperature }

// A step's place in the plan. It takes the minutes from `start` up to, but not including, `end`.
// After a no-wait step, its dish may not wait, because it's served at once.
pub data Slot { dish: Size, step: Size, job: Job, may_not_wait: Bool, start: Int, end: Int }

// Returns whether two steps have to take turns.
pub fn Slot.excludes(self, dish: Size, job: Job) -> Bool {
  @dish == dish or @job.needs.clashes_with(job.needs)
}

// Returns the minutes that have to pass before this step, if the other one goes first.
pub fn Slot.gap(self, dish: Size, job: Job, oven: OvenTimes) -> Int {
  oven.gap(job, @job, is_same_dish: @dish == dish)
}

// The claims read a step's use of the oven through these four, and not through OvenNeed's methods,
// so that a mistake in those can't hide.
spec fn has_oven(slot: Slot) -> Bool { slot.job.needs.oven is not :unused }

pub spec fn cooks_in_oven(slot: Slot) -> Bool { slot.job.needs.oven is :on(_) | :on_then_off(_) }

pub spec fn leaves_oven_off(slot: Slot) -> Bool { slot.job.needs.oven is :on_then_off(_) | :off }

pub spec fn oven_temperature(slot: Slot) -> Temperature? {
  match slot.job.needs.oven {
    :on(temperature) | :on_then_off(temperature) => temperature
    :off | :unused => none
  }
}

spec fn is_running(slot: Slot, minute: Int) -> Bool { slot.start <= minute < slot.end }

spec fn is_same_step(a: Slot, b: Slot) -> Bool { a.dish == b.dish and a.step == b.step }

pub spec fn share_minute(a: Slot, b: Slot, minute: Int) -> Bool {
  is_running(a, minute) and is_running(b, minute) and not is_same_step(a, b)
}

// The slot is for a step that was written, gives it all of its time, and is over by dinner.
spec fn is_faithful(slot: Slot, dishes: [List<Job>]) -> Bool {
  slot.dish < dishes.size
    and slot.step < dishes[slot.dish].size
    and slot.job == dishes[slot.dish][slot.step]
    and slot.end - slot.start == slot.job.minutes
    and slot.end <= 0
}

pub spec fn times_listed(slots: [Slot], dish: Int, step: Int) -> Int {
  slots.count(slot => slot.dish == dish and slot.step == step)
}

pub spec fn is_in_time_order(slots: [Slot]) -> Bool {
  every i in 0..slots.size {
    every j in i..slots.size { slots[i].start <= slots[j].start }
  }
}

// A dish's step is over before its later ones begin.
pub spec fn keeps_written_order(slots: [Slot]) -> Bool {
  every a in slots {
    every b in slots {
      if a.dish == b.dish and a.step < b.step { a.end <= b.start }
    }
  }
}

// Reading down the list, the cook meets each dish's steps in the order that she wrote them.
pub spec fn lists_steps_as_written(slots: [Slot]) -> Bool {
  every i in 0..slots.size {
    every j in i + 1..slots.size {
      if slots[i].dish == slots[j].dish { slots[i].step < slots[j].step }
    }
  }
}

// In no minute does the cook have two hands-on jobs.
pub spec fn never_double_books_hands(slots: [Slot]) -> Bool {
  every minute: Int {
    every a in slots {
      every b in slots {
        if share_minute(a, b, minute) { not (a.job.needs.hands and b.job.needs.hands) }
      }
    }
  }
}

// Steps that are in the oven in the same minute state the same temperature.
pub spec fn never_mixes_temperatures(slots: [Slot]) -> Bool {
  every minute: Int {
    every a in slots {
      every b in slots {
        if share_minute(a, b, minute)
            and oven_temperature(a) is some(one)
            and oven_temperature(b) is some(other) {
          one == other and one != :unstated
        }
      }
    }
  }
}

// Two dishes want the oven at temperatures that differ, as an unknown one does from every other.
spec fn need_a_change(a: Slot, b: Slot) -> Bool {
  a.dish != b.dish
    and oven_temperature(a) is some(one)
    and oven_temperature(b) is some(other)
    and (one != other or one == :unstated)
}

// No dish goes into the oven before it has had its time to change from another dish's temperature.
pub spec fn lets_oven_change(slots: [Slot], oven: OvenTimes) -> Bool {
  every a in slots {
    every b in slots {
      if need_a_change(a, b) and a.start <= b.start { a.end + oven.change <= b.start }
    }
  }
}

// A step that turns the oven off, or leaves a dish in it then, shares it with no other. Nothing
// cooks after that until the oven has had its full time to heat, even in the same dish.
pub spec fn keeps_clear_of_oven_off(slots: [Slot], oven: OvenTimes) -> Bool {
  every off in slots {
    every other in slots {
      if leaves_oven_off(off) and has_oven(other) and not is_same_step(off, other) {
        other.end <= off.start
          or off.end + (if cooks_in_oven(other) { oven.heat } else { 0 }) <= other.start
      }
    }
  }
}

pub spec fn needs_heat_again(a: Slot, b: Slot) -> Bool { leaves_oven_off(a) and cooks_in_oven(b) }

// Two dishes want the oven, and one of them has it off.
spec fn clash_over_off(a: Slot, b: Slot) -> Bool {
  a.dish != b.dish and has_oven(a) and has_oven(b) and (leaves_oven_off(a) or leaves_oven_off(b))
}

// Another dish is out of the oven in time for the steps that have it off before a dish is left in
// it.
pub spec fn leaves_room_to_turn_off(slots: [Slot]) -> Bool {
  every a in slots {
    every b in slots {
      if clash_over_off(a, b) and b.job.needs.oven is :off and a.start <= b.start {
        a.end + b.job.off_spell.minutes_before <= b.start
      }
    }
  }
}

// By the rules, `a` and `b` can't overlap, and `a` may go first. This doesn't call `excludes`, so
// that a mistake there can't hide.
pub spec fn must_take_turns(a: Slot, b: Slot) -> Bool {
  if a.dish == b.dish { return a.step < b.step }
  (a.job.needs.hands and b.job.needs.hands) or need_a_change(a, b) or clash_over_off(a, b)
}

// The minutes that `b` has to wait after `a`, if they take turns.
pub spec fn wait_between(a: Slot, b: Slot, oven: OvenTimes) -> Int {
  if clash_over_off(a, b) and b.job.needs.oven is :off { return b.job.off_spell.minutes_before }
  max(
    if need_a_change(a, b) { oven.change } else { 0 },
    if needs_heat_again(a, b) { oven.heat } else { 0 },
  )
}

// `a` can't be any later, since `b` has to take turns with it and begins as soon as it may.
pub spec fn runs_into(a: Slot, b: Slot, oven: OvenTimes) -> Bool {
  a.end + wait_between(a, b, oven) == b.start and must_take_turns(a, b)
}

// No step is early without a reason.
pub spec fn leaves_no_slack(slots: [Slot], oven: OvenTimes) -> Bool {
  every slot in slots {
    slot.end == 0 or any next in slots { runs_into(slot, next, oven) }
  }
}

// `slot` can't end at `end`, since `other` is a later step of its dish that would have begun, or
// another dish's no-wait step that needs the hands or the oven. If either is in an off spell that
// may have gaps, the oven can't be used after that step.
pub spec fn rules_out(other: Slot, slot: Slot, end: Int, oven: OvenTimes) -> Bool {
  must_take_turns(slot, other)
    and other.start < end + wait_between(slot, other, oven)
    and (other.dish == slot.dish
      or (other.may_not_wait
        and (end - slot.job.minutes < other.end + wait_between(other, slot, oven)
          or ((slot.job.off_spell.may_have_gaps or other.job.off_spell.may_have_gaps)
            and (clash_over_off(slot, other) or need_a_change(slot, other))))))
}

// None of the no-wait steps could be any later, even if all the other steps were left out.
pub spec fn keeps_no_wait_steps_late(slots: [Slot], oven: OvenTimes) -> Bool {
  every slot in slots {
    every end: Int {
      if slot.may_not_wait and slot.end < end <= 0 {
        any other in slots { rules_out(other, slot, end, oven) }
      }
    }
  }
}

// Returns the steps in the order that they start. A dish's no-wait steps begin at its position in
// `no_wait_from`. Of the steps that compete for a place near dinner, a no-wait one gets it, and
// after that the one with the lowest number in `ranks`.
pub fn running_order(
  dishes: [List<Job>],
  no_wait_from: [Size],
  ranks: [List<Int>],
  oven: OvenTimes,
) -> List<Slot> {
  require no_wait_from.size == dishes.size

  // Every step appears exactly once, and nothing else does.
  claim every slot in result { is_faithful(slot, dishes) }
  claim every dish in 0..dishes.size {
    every step in 0..dishes[dish].size { times_listed(result, dish, step) == 1 }
  }

  claim every slot in result { slot.may_not_wait == (slot.step >= no_wait_from[slot.dish]) }
  claim keeps_no_wait_steps_late(result, oven)

  claim is_in_time_order(result)
  claim keeps_written_order(result)
  claim lists_steps_as_written(result)
  claim never_double_books_hands(result)
  claim never_mixes_temperatures(result)
  claim lets_oven_change(result, oven)
  claim keeps_clear_of_oven_off(result, oven)
  claim leaves_room_to_turn_off(result)
  claim leaves_no_slack(result, oven)

  var slots = place_backward(dishes, no_wait_from, ranks, oven)
  slots.sort_by(slot => (slot.start, slot.dish))

  // A step that's listed once can't be in two rows.
  prove every i in 0..slots.size {
    every j in i + 1..slots.size { not is_same_step(slots[i], slots[j]) }
  }

  slots
}

fn place_backward(
  dishes: [List<Job>],
  no_wait_from: [Size],
  ranks: [List<Int>],
  oven: OvenTimes,
) -> List<Slot> {
  require no_wait_from.size == dishes.size

  var slots = List<Slot>(), steps_left: List<Size> = dishes.map(jobs => jobs.size)
  while next_dish(steps_left, no_wait_from, ranks) is some(dish) {
    invariant every slot in slots {
      is_faithful(slot, dishes) and slot.step >= steps_left[slot.dish]
    }

    invariant every d in 0..dishes.size {
      every s in 0..dishes[d].size {
        times_listed(slots, d, s) == if s >= steps_left[d] { 1 } else { 0 }
      }
    }

    // Each step keeps clear of all the placed ones that it clashes with.
    invariant every a in slots {
      every b in slots {
        if a.job.needs.clashes_with(b.job.needs) and not is_same_step(a, b) {
          a.end <= b.start or b.end <= a.start
        }
      }
    }

    invariant lets_oven_change(slots, oven)
    invariant keeps_clear_of_oven_off(slots, oven)
    invariant leaves_room_to_turn_off(slots)

    // Each step ends at dinner, or just in time for a placed one that it takes turns with.
    invariant leaves_no_slack(slots, oven)

    // The no-wait steps are all placed before any other.
    invariant every slot in slots {
      slot.may_not_wait == (slot.step >= no_wait_from[slot.dish])
        and (slot.may_not_wait or every d in 0..dishes.size { steps_left[d] <= no_wait_from[d] })
    }

    invariant keeps_no_wait_steps_late(slots, oven)

    step = steps_left[dish] - 1
    job = dishes[dish][step]
    end = latest_end(slots, dish, job, oven)
    may_not_wait = step >= no_wait_from[dish]
    slots.push(Slot { dish, step, job, may_not_wait, start: end - job.minutes, end })
    steps_left[dish] = step
  }

  slots
}

// Returns the dish whose last unplaced step is to be placed next, or none once all are placed.
fn next_dish(steps_left: [Size], no_wait_from: [Size], ranks: [List<Int>]) -> Size? {
  require no_wait_from.size == steps_left.size

  claim if result is some(dish) {
    dish < steps_left.size and steps_left[dish] > 0
  } else {
    every left in steps_left { left == 0 }
  }

  claim if result is some(dish) and steps_left[dish] <= no_wait_from[dish] {
    every other in 0..steps_left.size { steps_left[other] <= no_wait_from[other] }
  }

  var best: Size? = none, lowest = 0, best_may_not_wait = false
  for dish, left in steps_left {
    invariant best_may_not_wait
      == (best is some(chosen) and steps_left[chosen] > no_wait_from[chosen])

    if left == 0 { continue }
    (rank, may_not_wait) = (ranks[dish][left - 1], left > no_wait_from[dish])
    if best is none
        or (if may_not_wait == best_may_not_wait { rank < lowest } else { may_not_wait }) {
      (best, lowest, best_may_not_wait) = (dish, rank, may_not_wait)
    }
  }

  best
}

// Returns the latest end, up to `deadline`, at which none of the placed steps is in this one's way.
pub fn latest_end(placed: [Slot], dish: Size, job: Job, oven: OvenTimes, deadline: Int = 0) -> Int {
  claim result <= deadline
  claim every slot in placed { not slot.is_in_way(dish, job, result, oven) }
  claim result == deadline or any slot in placed {
    slot.excludes(dish, job) and result == slot.start - slot.gap(dish, job, oven)
  }

  claim every later: Int {
    if result < later <= deadline {
      any slot in placed { slot.is_in_way(dish, job, later, oven) }
    }
  }

  // Making way for one step can run it into another that it was clear of.
  var end = deadline, has_moved = true
  while has_moved {
    has_moved = false
    for slot in placed {
      if slot.is_in_way(dish, job, end, oven) {
        (end, has_moved) = (slot.start - slot.gap(dish, job, oven), true)
      }
    }
  }

  end
}

// A new step goes ahead of the placed ones that it takes turns with. But another dish's no-wait
// step was placed out of turn, so the time after it can still be used.
fn Slot.is_in_way(self, dish: Size, job: Job, end: Int, oven: OvenTimes) -> Bool {
  if not @excludes(dish, job) or end + @gap(dish, job, oven) <= @start { return false }
  fits_after = @may_not_wait
    and @dish != dish
    and not might_split_off_spell(@job, job)
    and @end + oven.gap(@job, job, is_same_dish: false) <= end - job.minutes
  not fits_after
}

// If a new step had the oven after another dish's placed one, an off spell with gaps could be split
// in two ways. The new step could land in a gap of the placed step's spell. Or an earlier step of
// its own spell, which is still to be placed, could be pushed back to before the placed one.
fn might_split_off_spell(placed: Job, new: Job) -> Bool {
  (placed.off_spell.may_have_gaps or new.off_spell.may_have_gaps)
    and placed.needs.oven.clashes_with(new.needs.oven)
}
