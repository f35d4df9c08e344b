// What a step asks of the cook and the kitchen, and which steps can't happen at the same time.

pub type Minutes = Int where 1 <= it <= 1_000_000_000

// Different scales count as different temperatures, since 350°F isn't exactly 180°C.
pub type Temperature = celsius(Int) | fahrenheit(Int) | gas_mark(Int) | unstated

// A step that needs none of these is just waiting, as when dough rises. With `oven_off`, the oven
// is off by the step's end, and for all of it unless `oven` has a temperature too.
pub data Needs {
  hands: Bool = false,
  burner: Bool = false,
  oven: Temperature? = none,
  oven_off: Bool = false,
}

// No other dish may use the oven between turning it off and leaving a dish in it. `off_before` has
// the minutes of such steps just before this one. They're `loose` if one of them has to wait for
// hands or heat too, so that those minutes may not be room enough.
pub data Job { minutes: Minutes, needs: Needs, off_before: Size = 0, is_loose: Bool = false }

// Ties a dish's next step to this one, if that leaves the dish in the oven that this one has off.
pub fn Job.tie_to(edit self, edit next: Job) {
  if not @needs.oven_off or not next.needs.oven_off or next.needs.oven is not none { return }
  @is_loose = @is_loose or @needs.hands or @needs.oven is not none
  (next.off_before, next.is_loose) = (@off_before + @minutes, @is_loose)
}

pub type Allowance = Int where 0 <= it <= 60

// The minutes that the oven takes to heat from cold, and to change its temperature.
pub data OvenTimes { heat: Allowance = 15, change: Allowance = 10 }

// An unstated temperature could be anything, so it shares the oven with nothing.
fn can_share_oven(a: Temperature, b: Temperature) -> Bool { a == b and a != :unstated }

pub fn Needs.holds_oven(self) -> Bool { @oven is not none or @oven_off }

pub fn Needs.clashes_with(self, other: Needs) -> Bool {
  (@hands and other.hands) or @clashes_in_oven_with(other)
}

pub fn Needs.clashes_in_oven_with(self, other: Needs) -> Bool {
  (@oven_off and other.holds_oven()) or (other.oven_off and @holds_oven()) or @differs_from(other)
}

fn Needs.differs_from(self, other: Needs) -> Bool {
  @oven is some(mine) and other.oven is some(theirs) and not can_share_oven(mine, theirs)
}

// Returns the minutes that have to pass between two steps that take turns. A dish's recipe allows
// for its own changes of temperature, but not for heating the oven again. Another dish leaves room
// for the steps that turn the oven off.
pub fn OvenTimes.gap(self, earlier: Job, later: Job, is_same_dish: Bool) -> Int {
  if later.needs.oven is none {
    is_rival = not is_same_dish and earlier.needs.holds_oven() and later.needs.oven_off
    return if is_rival { later.off_before } else { 0 }
  }

  change = if not is_same_dish and earlier.needs.differs_from(later.needs) { @change } else { 0 }
  if earlier.needs.oven_off { max(change, @heat) } else { change }
}
