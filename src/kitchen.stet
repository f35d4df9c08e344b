// What a step asks of the cook and the kitchen, and which steps can't happen at the same time.

pub type Minutes = Int where 1 <= it <= 1_000_000_000

// Different scales count as different temperatures, since 350°F isn't exactly 180°C.
pub type Temperature = celsius(Int) | fahrenheit(Int) | gas_mark(Int) | unstated

pub type OvenNeed =
  | unused
  | on(Temperature)
  | on_then_off(Temperature)  // as in "bake for an hour and turn the oven off"
  | off                       // to turn it off, or to leave the dish in it afterwards

pub fn OvenNeed.is_used(self) -> Bool { self is not :unused }

pub fn OvenNeed.cooks(self) -> Bool { self is :on(_) | :on_then_off(_) }

pub fn OvenNeed.ends_off(self) -> Bool { self is :on_then_off(_) | :off }

pub fn OvenNeed.temperature(self) -> Temperature? {
  match self {
    :on(temperature) | :on_then_off(temperature) => temperature
    :off | :unused => none
  }
}

// A step that needs none of these is just waiting, as when dough rises.
pub data Needs { hands: Bool = false, burner: Bool = false, oven: OvenNeed = :unused }

// No other dish may use the oven between turning it off and leaving a dish in it. `off_before` has
// the minutes of such steps just before this one. They're `loose` if one of them has to wait for
// hands or heat too, so that those minutes may not be room enough.
pub data Job { minutes: Minutes, needs: Needs, off_before: Size = 0, is_loose: Bool = false }

// Ties a dish's next step to this one, if that leaves the dish in the oven that this one has off.
pub fn Job.tie_to(edit self, edit next: Job) {
  if not @needs.oven.ends_off() or next.needs.oven is not :off { return }
  @is_loose = @is_loose or @needs.hands or @needs.oven.cooks()
  (next.off_before, next.is_loose) = (@off_before + @minutes, @is_loose)
}

pub type Allowance = Int where 0 <= it <= 60

// The minutes that the oven takes to heat from cold, and to change its temperature.
pub data OvenTimes { heat: Allowance = 15, change: Allowance = 10 }

// An unstated temperature could be anything, so it shares the oven with nothing.
fn can_share_oven(a: Temperature, b: Temperature) -> Bool { a == b and a != :unstated }

pub fn Needs.clashes_with(self, other: Needs) -> Bool {
  (@hands and other.hands) or @oven.clashes_with(other.oven)
}

// A step that has the oven off, at any point, shares it with no other.
pub fn OvenNeed.clashes_with(self, other: OvenNeed) -> Bool {
  match (self, other) {
    (:unused, _) | (_, :unused) => false
    (:on(mine), :on(theirs)) => not can_share_oven(mine, theirs)
    else => true
  }
}

// Returns the minutes that have to pass between two steps that take turns. A dish's recipe allows
// for its own changes of temperature, but not for heating the oven again. Another dish leaves room
// for the steps that turn the oven off.
pub fn OvenTimes.gap(self, earlier: Job, later: Job, is_same_dish: Bool) -> Int {
  (before, after) = (earlier.needs.oven, later.needs.oven)
  wanted = after.temperature() else {
    is_rival = not is_same_dish and before.is_used() and after is :off
    return if is_rival { later.off_before } else { 0 }
  }

  needs_change =
    not is_same_dish and before.temperature() is some(set) and not can_share_oven(set, wanted)
  change = if needs_change { @change } else { 0 }
  if before.ends_off() { max(change, @heat) } else { change }
}
