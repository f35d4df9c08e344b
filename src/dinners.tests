// Writes pages whose meaning is known, for tests of what the cook ends up reading.

pub table Kind    | words: Str                 | needs: Str         | takes_hands: Bool | heat: Str {
  chop            | "Chop"                     | "hands"            | true              | ""
  fry             | "Fry"                      | "hands + burner"   | true              | ""
  boil            | "Boil"                     | "burner"           | false             | ""
  rest            | "Rest"                     | "waiting"          | false             | ""
  bake            | "Bake at 160"              | "oven 160°C"       | false             | "160°C"
  roast           | "Roast at 220"             | "oven 220°C"       | false             | "220°C"
  bake_fahrenheit | "Bake at 350"              | "oven 350°F"       | false             | "350°F"
  bake_gas        | "Bake at gas mark 4"       | "oven gas 4"       | false             | "gas 4"
  grill           | "Grill"                    | "oven"             | false             | "unknown"
  serve_at_once   | "Serve at once"            | "hands"            | true              | ""
  turn_off        | "Turn the oven off"        | "oven off"         | false             | ""
  off_and_chop    | "Switch oven off, chop"    | "hands + oven off" | true              | ""
  bake_and_off    | "Bake at 160, turn it off" | "oven 160°C"       | false             | "160°C"
  leave_in        | "Leave in the oven"        | "oven off"         | false             | ""
}

pub fn Kind.leaves_oven_off(self) -> Bool {
  self is :turn_off | :off_and_chop | :bake_and_off | :leave_in
}

pub fn Kind.holds_oven(self) -> Bool { @heat != "" or @leaves_oven_off() }

pub type Count = Int where 1 <= it <= 30
pub type Length = minutes(Count) | hours(Count) | vague | missing
pub type DishNumber = Int where 0 <= it < 4

pub data Written { dish: DishNumber, kind: Kind, length: Length }

pub fn Written.name(self) -> Text { ["Pie", "Crème brûlée", "Greens", "Rice"][@dish] }

pub fn Written.sentence(self) -> Text {
  time = match @length {
    :minutes(count) => " for {count} min"
    :hours(count) => " for {count} hours"
    :vague => " for a few minutes"
    :missing => ""
  }

  "{@kind.words}{time}."
}

pub fn Written.minutes(self) -> Int {
  match @length {
    :minutes(count) => count
    :hours(count) => count * 60
    :vague | :missing => 1
  }
}

pub fn Written.flags(self) -> Text {
  no_time = if @length is :vague | :missing { " ? no time found" } else { "" }
  if @kind is :grill { "{no_time} ? no single oven temperature" } else { no_time }
}

// Returns whether the oven has to change between two dishes' steps.
pub fn Written.needs_change_for(self, other: Written) -> Bool {
  @dish != other.dish
    and @kind.heat != ""
    and other.kind.heat != ""
    and (@kind.heat != other.kind.heat or @kind is :grill)
}

pub type Dial = twelve_hour | twenty_four_hour | countdown
pub type MinuteOfDay = Int where 0 <= it < 1440
pub type Steps = List<Written> where it.size <= 12

pub type OvenMinutes = Int where 0 <= it <= 60

pub data Dinner {
  dial: Dial,
  served_at: MinuteOfDay,
  own_heat: OvenMinutes? = none,
  own_change: OvenMinutes? = none,
  first: Written,
  others: Steps,
}

pub fn Dinner.heat(self) -> Int { @own_heat else 15 }

pub fn Dinner.change(self) -> Int { @own_change else 10 }

// Returns the minutes that the oven needs between two steps that take turns.
pub fn Dinner.wait(self, first: Written, second: Written) -> Int {
  change = if first.needs_change_for(second) { @change() } else { 0 }
  max(change, if first.kind.leaves_oven_off() and second.kind.heat != "" { @heat() } else { 0 })
}

// Returns the steps in the order that they have on the page. A dish is only left in an oven that it
// has just turned off.
pub fn Dinner.steps(self) -> List<Written> {
  var steps = ([@first] + @others).sorted_by(step => step.dish)
  for at in 0..steps.size {
    is_off =
      at > 0 and steps[at - 1].dish == steps[at].dish and steps[at - 1].kind.leaves_oven_off()
    if steps[at].kind is :leave_in and not is_off { steps[at].kind = :turn_off }
  }

  steps
}

// Returns the time that's `before` minutes before the meal.
pub fn Dinner.clock(self, before: Int) -> Text {
  time = (@served_at - before).floor_mod(1440)
  minutes = (time % 60).zero_pad(2)
  match @dial {
    :countdown =>
      "{if before > 0 { "-" } else { "" }}{before.abs() / 60}:{(before.abs() % 60).zero_pad(2)}"
    :twenty_four_hour => "{(time / 60).zero_pad(2)}:{minutes}"
    :twelve_hour => {
      hour = [12, 1, 2, 3, 4, 5, 6, 7, 8, 9, 10, 11][time / 60 % 12]
      "{hour}:{minutes}{if time < 720 { "am" } else { "pm" }}"
    }
  }
}

// Returns how many minutes before the meal a time is, if it's on the day that's `days` before.
pub fn Dinner.minutes_before(self, clock: Str, days: Int) -> Int {
  (hours, some(minutes)) = clock.trim_chars(ascii_set("-apm")).cut(':') else panic("not a time")
  hour = hours.to_int() else panic("not an hour")
  minute = minutes.to_int() else panic("not a minute")
  if @dial is :countdown { return hour * 60 + minute }

  afternoon = if clock.ends_with("pm") { 12 } else { 0 }
  hour_of_day = if @dial is :twelve_hour { hour % 12 + afternoon } else { hour }
  days * 1440 + @served_at - hour_of_day * 60 - minute
}

// From 10:00 to 12:59, a time on the 24-hour clock can't be told from one that lacks its am or pm.
pub fn Dinner.as_read(self) -> Dinner {
  if @dial is not :twenty_four_hour or not 600 <= @served_at < 780 { return self }
  Dinner { ..self, dial: :twelve_hour }
}

// Each step has a line to itself.
pub fn Dinner.page(self) -> Text {
  var text = if @dial is :countdown { "" } else { "Serve at {@clock(0)}\n" }
  if @own_heat is some(minutes) { text.add("The oven takes {minutes} minutes to heat.\n") }
  if @own_change is some(minutes) { text.add("The oven takes {minutes} minutes to change.\n") }
  for steps in @steps().chunks_by(step => step.dish) {
    text.add("\n{steps[0].name()}\n")
    for step in steps { text.add("{step.sentence()}\n") }
  }

  text
}
