import ./jobs { hands, all_may_wait, oven, oven_off, unstated_oven, waiting }
import ./kitchen { Job }

// Returns each row as "heat" or "turn", its dish, and its two times. Earlier dishes get the places
// nearest to dinner.
fn rows_for(dishes: [List<Job>], times: OvenTimes = OvenTimes {}) -> List<Text> {
  ranks = dishes.map(dish => List.filled(dish.size, 0))
  slots = schedule.running_order(dishes, all_may_wait(dishes), ranks, times)
  oven_rows(slots, times).map(row => {
    task = if row.is_from_cold { "heat" } else { "turn" }
    "{task} for {slots[row.slot].dish}: {row.start} to {row.ready}"
  })
}

test "with no oven step, there are no rows" {
  expect rows_for([]).is_empty() and rows_for([[hands(5), waiting(90)]]).is_empty()
}

test "a cold oven is ready just as it's needed, and then shared" {
  expect rows_for([[oven(20, 180)], [hands(5), oven(60, 180)]]) == ["heat for 1: -75 to -60"]
}

test "the oven is turned when the last step at the old temperature ends" {
  expect rows_for([[oven(20, 160)], [oven(5, 220), waiting(45)], [oven(30, 220)]])
    == ["heat for 2: -75 to -60", "turn for 0: -30 to -20"]
}

test "the oven is turned within a dish too, though the dish doesn't wait for it" {
  expect rows_for([[oven(20, 220), oven(2, 160), oven(3, 220)]])
    == ["heat for 0: -40 to -25", "turn for 0: -5 to 5", "turn for 0: -3 to 7"]
}

test "an unknown temperature is kept only for its own dish" {
  expect rows_for([[unstated_oven(5), waiting(5), unstated_oven(5)], [unstated_oven(5)]])
    == ["heat for 1: -45 to -30", "turn for 0: -25 to -15"]
}

test "the oven is cold after an hour with no step" {
  (pause, last, later): (kitchen.Minutes, Job, List<Text>) = each(
    (60, oven(10, 180), ["heat for 0: -25 to -10"]),
    (60, oven(10, 200), ["heat for 0: -25 to -10"]),
    (59, oven(10, 180), []),
    (59, oven(10, 200), ["turn for 0: -69 to -59"]),
  )

  expect rows_for([[oven(10, 180), waiting(pause), last]])[1..] == later
}

test "the slowest oven is heated again just as the step before ends" {
  expect rows_for([[oven(10, 200)], [oven(10, 180)]], OvenTimes { heat: 60, change: 60 })
    == ["heat for 1: -140 to -80", "heat for 0: -70 to -10"]
}

test "no row is for turning the oven off, and after that it's cold" {
  expect rows_for([[oven(10, 180), waiting(60), oven_off(1)]]) == ["heat for 0: -86 to -71"]
  expect rows_for([[oven(10, 180), oven_off(1), oven(10, 180)]])
    == ["heat for 0: -51 to -36", "heat for 0: -25 to -10"]
}
