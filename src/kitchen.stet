// What a step asks of the cook and the kitchen, and which steps can't happen at the same time.

pub type Minutes = Int where 1 <= it <= 1_000_000_000

// Different scales count as different temperatures, since 350°F isn't exactly 180°C.
pub type Temperature = celsius(Int) | fahrenheit(Int) | gas_mark(Int) | unstated

pub type OvenNeed =
  | unused
  | on(Temperature)
  | on_then_off(Temperature)  // as in "bake for an hour and turn the oven off"
  | off                       // to turn it off, or to leave the dish in it afterwards

pub fn OvenNeed.is_used(self) -> Bool { self is not :unused }

pub fn OvenNeed.cooks(self) -> Bool { self is :on(_) | :on_then_off(_) }

pub fn OvenNeed.ends_off(self) -> Bool { self is :on_then_off(_) | :off }

pub fn OvenNeed.temperature(self) -> Temperature? {
  match self {
    :on(temperature) | :on_then_off(temperature) => temperature
    :off | :unused => none
  }
}

// A step that needs none of these is just waiting, as when dough rises.
pub data Needs { hands: Bool = false, burner: Bool = false, oven: OvenNeed = :unused }

// An off spell is a step that turns the oven off, and the steps right after it that leave the dish
// there. No other dish may use the oven until it's over. This says where a job stands in its spell.
pub data OffSpell {
  // The minutes of the spell's earlier steps, for which other dishes have to leave room.
  minutes_before: Size = 0,
  // This step or an earlier one needs hands or heat as well, and the spell goes on after it. If it
  // has to take turns for those, it won't end just as the next begins, and that room is too little.
  may_have_gaps: Bool = false,
}

// A step as the schedule sees it.
pub data Job { minutes: Minutes, needs: Needs, off_spell: OffSpell = OffSpell {} }

pub type Allowance = Int where 0 <= it <= 60

// The minutes that the oven takes to heat from cold, and to change its temperature.
pub data OvenTimes { heat: Allowance = 15, change: Allowance = 10 }

// An unstated temperature could be anything, so it shares the oven with nothing.
fn can_share_oven(a: Temperature, b: Temperature) -> Bool { a == b and a != :unstated }

pub fn Needs.clashes_with(self, other: Needs) -> Bool {
  (@hands and other.hands) or @oven.clashes_with(other.oven)
}

// A step that has the oven off, at any point, shares it with no other.
pub fn OvenNeed.clashes_with(self, other: OvenNeed) -> Bool {
  match (self, other) {
    (:unused, _) | (_, :unused) => false
    (:on(mine), :on(theirs)) => not can_share_oven(mine, theirs)
    else => true
  }
}

// Returns the minutes that have to pass between two steps that take turns. A dish's recipe allows
// for its own changes of temperature, but not for heating the oven again. Another dish leaves room
// for the steps that turn the oven off.
pub fn OvenTimes.gap(self, earlier: Job, later: Job, is_same_dish: Bool) -> Int {
  match (earlier.needs.oven, later.needs.oven) {
    (:unused, _) | (_, :unused) => 0
    (_, :off) => if is_same_dish { 0 } else { later.off_spell.minutes_before }
    (:off, _) => @heat
    (:on(from), :on(to) | :on_then_off(to)) => @change_time(from, to, is_same_dish)
    (:on_then_off(from), :on(to) | :on_then_off(to)) =>
      max(@heat, @change_time(from, to, is_same_dish))
  }
}

fn OvenTimes.change_time(self, from: Temperature, to: Temperature, is_same_dish: Bool) -> Int {
  if is_same_dish or can_share_oven(from, to) { 0 } else { @change }
}
