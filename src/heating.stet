// Works out when the cook has to heat the oven or turn it, once the steps have their times.
import ./kitchen { OvenTimes }
import ./schedule { Slot, cooks_in_oven, leaves_oven_off, oven_temperature }

const minutes_to_go_cold = 60

// `slot` is the position of the first step that the row is for.
pub data OvenRow { is_from_cold: Bool, slot: Size, start: Int, ready: Int }

// An oven that's set for `a` is right for `b`. An unknown temperature is right only for its own
// dish.
spec fn is_set_for(a: Slot, b: Slot) -> Bool {
  oven_temperature(a) is some(temperature)
    and oven_temperature(b) == oven_temperature(a)
    and (temperature != :unstated or a.dish == b.dish)
}

// Each row is for a step that cooks in the oven, comes no later than that step, and is given the
// oven's time.
pub spec fn are_for_oven_steps(rows: [OvenRow], slots: [Slot], oven: OvenTimes) -> Bool {
  every row in rows {
    row.slot < slots.size
      and cooks_in_oven(slots[row.slot])
      and row.start <= slots[row.slot].start
      and row.ready == row.start + if row.is_from_cold { oven.heat } else { oven.change }
  }
}

// A row has set the oven for each step by the time it begins, and every other row comes before that
// one or after the step. So does every other step that has the oven off.
pub spec fn set_oven_for_every_step(rows: [OvenRow], slots: [Slot]) -> Bool {
  every slot in slots {
    if cooks_in_oven(slot) {
      any at in 0..rows.size { holds_for(rows, at, slots, slot) }
    }
  }
}

spec fn holds_for(rows: [OvenRow], at: Int, slots: [Slot], slot: Slot) -> Bool {
  0 <= at < rows.size
    and rows[at].slot < slots.size
    and is_set_for(slots[rows[at].slot], slot)
    and rows[at].start <= slot.start
    and every other in 0..rows.size {
      other == at or rows[other].start < rows[at].start or rows[other].start >= slot.end
    }
    and every off in slots {
      if leaves_oven_off(off) and off != slot { off.end <= rows[at].start or off.start >= slot.end }
    }
}

// No step has cooked in the oven in the hour before the one at this position, or it's been off
// since.
pub spec fn finds_oven_cold(slots: [Slot], at: Int) -> Bool {
  0 <= at < slots.size and cooks_in_oven(slots[at]) and every earlier in 0..at {
    if cooks_in_oven(slots[earlier]) {
      slots[earlier].end + 60 <= slots[at].start or is_off_since(slots, earlier, at)
    }
  }
}

spec fn is_off_since(slots: [Slot], from: Int, to: Int) -> Bool {
  0 <= from and to <= slots.size and any at in from..to { leaves_oven_off(slots[at]) }
}

// A step that would find the oven cold has a row that heats it just in time, and no other does.
pub spec fn heat_a_cold_oven(rows: [OvenRow], slots: [Slot]) -> Bool {
  every at in 0..slots.size {
    if finds_oven_cold(slots, at) {
      any row in rows { row.slot == at and row.is_from_cold }
    }
  }
    and every row in rows {
      if row.is_from_cold {
        finds_oven_cold(slots, row.slot) and row.ready == slots[row.slot].start
      }
    }
}

// Any other row comes just as a step at another temperature ends, and never finds the oven off.
pub spec fn turn_when_a_step_ends(rows: [OvenRow], slots: [Slot]) -> Bool {
  every row in rows {
    if not row.is_from_cold {
      row.slot < slots.size and any slot in slots {
        cooks_in_oven(slot)
          and not leaves_oven_off(slot)
          and slot.end == row.start
          and not is_set_for(slot, slots[row.slot])
      }
    }
  }
}

// Returns the rows in order of time.
pub fn oven_rows(slots: [Slot], oven: OvenTimes) -> List<OvenRow> {
  proved require every slot in slots { slot.start < slot.end }
  proved require schedule.is_in_time_order(slots)
  proved require schedule.keeps_written_order(slots) and schedule.lists_steps_as_written(slots)
  proved require schedule.lets_oven_change(slots, oven)
  proved require schedule.keeps_clear_of_oven_off(slots, oven)

  claim are_for_oven_steps(result, slots, oven)
  claim set_oven_for_every_step(result, slots)
  claim heat_a_cold_oven(result, slots)
  claim turn_when_a_step_ends(result, slots)

  var rows = List<OvenRow>(), last_out: Size? = none
  for at, slot in slots {
    // `last_out` is the oven step that ends last since the oven was off, and the latest row has set
    // the oven for it.
    invariant every earlier in 0..at {
      if cooks_in_oven(slots[earlier]) {
        is_off_since(slots, earlier, at)
          or (last_out is some(last) and last < at and slots[earlier].end <= slots[last].end)
      }
    }

    invariant if last_out is some(last) {
      last < at
        and cooks_in_oven(slots[last])
        and rows.size > 0
        and is_set_for(slots[rows[rows.size - 1].slot], slots[last])
        and rows[rows.size - 1].start <= slots[last].start
        and not is_off_since(slots, last, at)
        and every earlier in 0..at {
          if leaves_oven_off(slots[earlier]) { slots[earlier].end <= rows[rows.size - 1].start }
        }
    }

    // The rows so far are for earlier steps, are in order of time, and keep their claims. Without
    // these, the proof needs a much longer search.
    invariant every row in rows { row.slot < at }

    invariant every k in 0..rows.size - 1 { rows[k].start < rows[rows.size - 1].start }

    invariant every row in rows {
      if row.is_from_cold {
        finds_oven_cold(slots, row.slot) and row.ready == slots[row.slot].start
      }
    }

    invariant turn_when_a_step_ends(rows, slots)

    if slot.job.needs.oven.cooks() {
      if row_for(slots, at, last_out, oven) is some(row) { rows.push(row) }
      prove holds_for(rows, rows.size - 1, slots, slot)
      if last_out is not some(last) or slots[last].end < slot.end { last_out = at }
    }

    if slot.job.needs.oven.ends_off() { last_out = none }
  }

  rows
}

// Returns the row that the step at `at` needs. Of the oven's steps since it was last off,
// `last_out` ends last.
fn row_for(slots: [Slot], at: Size, last_out: Size?, oven: OvenTimes) -> OvenRow? {
  start = slots[at].start
  if last_out is some(last) and start - slots[last].end < minutes_to_go_cold {
    if has_same_setting(slots[last], slots[at]) { return none }
    free_at = slots[last].end
    return OvenRow { is_from_cold: false, slot: at, start: free_at, ready: free_at + oven.change }
  }

  OvenRow { is_from_cold: true, slot: at, start: start - oven.heat, ready: start }
}

fn has_same_setting(a: Slot, b: Slot) -> Bool {
  setting = a.job.needs.oven.temperature()
  setting == b.job.needs.oven.temperature() and (a.dish == b.dish or setting != :unstated)
}
