// What a step asks of the cook and the kitchen, and which steps can't happen at the same time.

pub type Minutes = Int where 1 <= it <= 1_000_000_000

// Different scales count as different temperatures, since 350°F isn't exactly 180°C.
pub type Temperature = celsius(Int) | fahrenheit(Int) | gas_mark(Int) | unstated

// A step that needs none of these is just waiting, as when dough rises.
pub data Needs { hands: Bool = false, burner: Bool = false, oven: Temperature? = none }

pub data Job { minutes: Minutes, needs: Needs }

pub type Allowance = Int where 0 <= it <= 60

// The minutes that the oven takes to heat from cold, and to change its temperature.
pub data OvenTimes { heat: Allowance = 15, change: Allowance = 10 }

// An unstated temperature could be anything, so it shares the oven with nothing.
pub fn can_share_oven(a: Temperature, b: Temperature) -> Bool { a == b and a != :unstated }

pub fn Needs.clashes_with(self, other: Needs) -> Bool {
  (@hands and other.hands) or @clashes_in_oven_with(other)
}

pub fn Needs.clashes_in_oven_with(self, other: Needs) -> Bool {
  @oven is some(mine) and other.oven is some(theirs) and not can_share_oven(mine, theirs)
}
