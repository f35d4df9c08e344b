import ./jobs { burner, hands, all_may_wait, oven, oven_off, unstated_oven, waiting }

// Returns each slot's dish, step and start, when earlier dishes get the places nearest to dinner.
fn starts_with_no_wait(
  dishes: [List<Job>],
  no_wait_from: [Size],
  times: OvenTimes = OvenTimes {},
) -> List<(Int, Int, Int)> {
  ranks = dishes.map(dish => List.filled(dish.size, 0))
  running_order(dishes, no_wait_from, ranks, times).map(slot => (slot.dish, slot.step, slot.start))
}

fn starts(dishes: [List<Job>], times: OvenTimes = OvenTimes {}) -> List<(Int, Int, Int)> {
  starts_with_no_wait(dishes, all_may_wait(dishes), times)
}

test "one dish runs straight up to dinner" {
  expect starts([[hands(5), oven(60, 180), waiting(10)]]) == [(0, 0, -75), (0, 1, -70), (0, 2, -10)]
}

test "hands-on jobs take turns, and burners don't" {
  expect starts([[hands(5)], [hands(3)]]) == [(1, 0, -8), (0, 0, -5)]
  expect starts([[burner(5)], [burner(3)], [hands(4)]]) == [(0, 0, -5), (2, 0, -4), (1, 0, -3)]
}

test "dishes share the oven only at one stated temperature" {
  expect starts([[oven(30, 180)], [oven(20, 180)]]) == [(0, 0, -30), (1, 0, -20)]
  expect starts([[oven(30, 180)], [oven(20, 200)]]) == [(1, 0, -60), (0, 0, -30)]
  expect starts([[unstated_oven(30)], [unstated_oven(20)]]) == [(1, 0, -60), (0, 0, -30)]
}

test "the oven's time to change comes between dishes, and not within one" (times: OvenTimes) {
  expect starts([[oven(20, 220), oven(30, 160)]], times) == [(0, 0, -50), (0, 1, -30)]
  expect starts([[oven(30, 160)], [oven(20, 220)]], times)
    == [(1, 0, -50 - times.change), (0, 0, -30)]
}

test "a dish that shares the oven is out in time for the other dish's change" {
  expect starts([[oven(20, 220), oven(40, 160)], [oven(30, 220)]])
    == [(1, 0, -80), (0, 0, -60), (0, 1, -40)]
}

test "the lowest rank is nearest to dinner" {
  expect running_order([[hands(5)], [hands(3)]], [1, 1], [[2], [1]], OvenTimes {})
      .map(slot => slot.dish)
    == [0, 1]
}

test "there may be no dishes, or no steps" {
  expect starts([]).is_empty() and starts([[], [hands(1)]]) == [(1, 0, -1)]
}

test "a no-wait step is nearest to dinner whatever its rank, and its dish's earlier steps aren't" {
  expect starts_with_no_wait([[hands(5)], [hands(2), hands(3)]], [1, 1])
    == [(1, 0, -10), (0, 0, -8), (1, 1, -3)]
}

test "a step goes between two no-wait ones only if it fits there whole" {
  steak: List<Job> = [hands(6), waiting(5), hands(1)]
  expect starts_with_no_wait([[hands(5)], steak], [1, 0]).has((0, 0, -6))
  expect starts_with_no_wait([[hands(6)], steak], [1, 0]).has((0, 0, -18))
}

test "the oven's change has to fit after a no-wait step too" {
  beef: List<Job> = [oven(40, 220), waiting(30)]
  expect starts_with_no_wait([[oven(20, 180)], beef], [1, 0]).has((0, 0, -20))
  expect starts_with_no_wait([[oven(21, 180)], beef], [1, 0]).has((0, 0, -101))
  expect starts_with_no_wait([[oven(50, 220)], beef], [1, 0]).has((0, 0, -50))
}

test "a step that makes way for one no-wait step keeps clear of the others" {
  dishes: List<List<Job>> = [[hands(2), waiting(4)], [hands(2)], [hands(3)]]
  expect starts_with_no_wait(dishes, [0, 0, 1]) == [(2, 0, -9), (0, 0, -6), (0, 1, -4), (1, 0, -2)]
}

test "the oven is turned off as soon as it's free, and then takes its time to heat" {
  expect starts([[oven_off(1)], [oven(20, 180)]]) == [(1, 0, -21), (0, 0, -1)]
  expect starts([[oven_off(1)], [oven_off(20)]]) == [(1, 0, -21), (0, 0, -1)]
  expect starts([[oven(20, 180)], [oven_off(1)]]) == [(1, 0, -36), (0, 0, -20)]
  expect starts([[oven_off(1), hands(5), oven(20, 180)]]) == [(0, 0, -36), (0, 1, -25), (0, 2, -20)]
}
