// Proves that a dish that's served at once isn't left waiting. There's no code here.
part of plan

// No other dish that's served at once competes with this step for the hands or the oven.
spec fn has_no_rival(slot: Slot, slots: [Slot]) -> Bool {
  every other in slots {
    if other.may_not_wait and other.dish != slot.dish { not must_take_turns(slot, other) }
  }
}

// The step doesn't turn off an oven that its dish goes on to cook in.
spec fn needs_no_reheating(slot: Slot, slots: [Slot]) -> Bool {
  every other in slots {
    if other.dish == slot.dish and other.step > slot.step {
      not schedule.needs_heat_again(slot, other)
    }
  }
}

// Whatever else is on the page, such a step ends just as its dish's next one begins, or at dinner
// if it's the last.
pub proof fn cooked_dish_never_waits(plan: Plan, slot: Slot) {
  require plan.slots.has(slot), at_once.may_not_wait(plan.page.dishes[slot.dish], slot.step)
  require has_no_rival(slot, plan.slots), needs_no_reheating(slot, plan.slots)

  claim if slot.step == plan.page.dishes[slot.dish].steps.size - 1 { slot.end == 0 }
  claim every next in plan.slots {
    if next.dish == slot.dish and next.step == slot.step + 1 { next.start == slot.end }
  }

  prove slot.end == 0 or any other in plan.slots {
    schedule.rules_out(other, slot, slot.end + 1, plan.page.oven.times)
  }
}
