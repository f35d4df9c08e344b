import random
import ./heating
import ./jobs { burner, hands, all_may_wait, oven, oven_off, unstated_oven, waiting }
import ./kitchen { Minutes, Needs, Temperature }

fn minutes_needed(
  dishes: [List<Job>],
  times: OvenTimes = OvenTimes {},
  effort: Size = default_effort,
) -> Int {
  minutes_taken(plan_for(dishes, all_may_wait(dishes), times, effort), times)
}

fn plan_for(
  dishes: [List<Job>],
  no_wait_from: [Size],
  times: OvenTimes = OvenTimes {},
  effort: Size = default_effort,
) -> List<Slot> {
  running_order(dishes, no_wait_from, choose_ranks(dishes, no_wait_from, times, effort), times)
}

fn minutes_taken(slots: [Slot], times: OvenTimes = OvenTimes {}) -> Int {
  -min(slots.first()?.start else 0, heating.oven_rows(slots, times).first()?.start else 0)
}

test "hands-on work fills another dish's waiting" {
  expect minutes_needed([[hands(20)], [hands(5), oven(60, 180), hands(5)]]) == 80
}

test "the oven's steps are grouped by temperature" {
  expect minutes_needed([[oven(30, 180)], [oven(20, 220)], [oven(25, 180)]]) == 75
}

test "the oven's heating counts toward the start" {
  expect minutes_needed([[hands(12), oven(20, 200), waiting(5)], [oven(20, 180)]]) == 65
  expect minutes_needed([[hands(10), oven(5, 180)], [hands(10), waiting(4)]]) == 24
}

test "between plans of one length, dishes wait as little as they can" {
  dishes: List<List<Job>> = [[hands(20)], [hands(2)], [waiting(90)]]
  slots = plan_for(dishes, all_may_wait(dishes))
  expect slots.map(slot => (slot.dish, slot.end)) == [(2, 0), (0, -2), (1, 0)]
}

fn random_dishes(seed: u32, max_steps: Int, max_minutes: Int) -> List<List<Job>> {
  var rng = random.new(seed), dishes = List<List<Job>>()
  for _ in 0..3 {
    var dish = List<Job>()
    for _ in 0..max_steps - rng.below(2) {
      minutes: Minutes = 1 + rng.below(max_minutes)
      dish.push(match rng.below(9) {
        0 => oven(minutes, 180)
        1 => oven(minutes, 200)
        2 => unstated_oven(minutes)
        3 => burner(minutes)
        4 => waiting(minutes)
        5 => Job { minutes, needs: Needs { hands: true, oven: :on(:celsius(180)) } }
        else => hands(minutes)
      })
    }

    dishes.push(dish)
  }

  dishes
}

// The models read a job's use of the oven for themselves.
fn heat_for(job: Job) -> Temperature? {
  match job.needs.oven {
    :on(temperature) | :on_then_off(temperature) => temperature
    :off | :unused => none
  }
}

fn turns_oven_off(job: Job) -> Bool { job.needs.oven is :on_then_off(_) | :off }

// The model: tries every start for every step, forward from minute 0, by the spec's words alone.
// `placed` has the start of each of the first steps. A step may have to begin so many minutes
// before dinner.
fn fits_in(
  limit: Int,
  steps: [(Int, Job, Int?)],
  times: OvenTimes,
  edit placed: List<Int>,
) -> Bool {
  (_, job, before_dinner) = steps.get(placed.size) else return true
  for start in (if heat_for(job) is none { 0 } else { times.heat })..=limit - job.minutes {
    if before_dinner is some(minutes) and start != limit - minutes { continue }
    if is_allowed(steps, placed, start, times) {
      placed.push(start)
      if fits_in(limit, steps, times, edit placed) { return true }
      _ = placed.pop()
    }
  }

  false
}

// Returns whether the step after the placed ones may begin at `start`.
fn is_allowed(steps: [(Int, Job, Int?)], placed: [Int], start: Int, times: OvenTimes) -> Bool {
  (dish, job, _) = steps[placed.size]
  for at in 0..placed.size {
    (other_dish, other, _) = steps[at]
    other_end = placed[at] + other.minutes
    if other_dish == dish and start < other_end { return false }
    if start < other_end and placed[at] < start + job.minutes {
      if job.needs.hands and other.needs.hands { return false }
    }

    if other_dish != dish
        and heat_for(job) is some(a)
        and heat_for(other) is some(b)
        and (a != b or a is :unstated)
        and start < other_end + times.change
        and placed[at] < start + job.minutes + times.change {
      return false
    }

    is_before = start + job.minutes + reheating(job, other, times) <= placed[at]
    is_after = other_end + reheating(other, job, times) <= start
    if (turns_oven_off(job) or turns_oven_off(other))
        and [job, other].all(one => one.needs.oven is not :unused)
        and not (is_before or is_after) {
      return false
    }
  }

  true
}

fn reheating(first: Job, second: Job, times: OvenTimes) -> Int {
  if turns_oven_off(first) and heat_for(second) is not none { times.heat } else { 0 }
}

// The oven's times are on the scale of the steps', so that the model can try every start.
type Brief = Int where 0 <= it <= 3

fn expect_latest_start(dishes: [List<Job>], times: OvenTimes) {
  var steps = List<(Int, Job, Int?)>(), placed = List<Int>()
  for at, dish in dishes {
    for job in dish { steps.push((at, job, none)) }
  }

  needed = minutes_needed(dishes, times)
  expect not fits_in(needed - 1, steps, times, edit placed)
  expect fits_in(needed, steps, times, edit placed)
}

test "no plan for a small dinner starts later" (seed: u32, heat: Brief, change: Brief) {
  expect_latest_start(random_dishes(seed, 3, 3), OvenTimes { heat, change })
}

test "no plan for a small dinner that turns the oven off starts later" (
  seed: u32,
  heat: Brief,
  change: Brief,
) {
  var dishes = random_dishes(seed, 3, 2), rng = random.new(seed)
  for edit jobs in dishes {
    edit job = jobs[rng.below(jobs.size)]
    match rng.below(3) {
      0 => job = oven_off(job.minutes)
      1 => job.needs.oven = if heat_for(job) is some(set) { :on_then_off(set) } else { :off }
      else => {}
    }
  }

  expect_latest_start(dishes, OvenTimes { heat, change })
}

// A dish that's served at once may not wait from this step on: its last on a burner or in the oven,
// or else its last of all.
fn last_cooking(jobs: [Job]) -> Size {
  jobs.find_last_where(job => job.needs.burner or heat_for(job) is not none) else jobs.size - 1
}

test "no plan for a small dinner that serves one dish at once starts later" (
  seed: u32,
  heat: Brief,
  change: Brief,
) {
  times = OvenTimes { heat, change }
  dishes = random_dishes(seed, 3, 3)
  served = Int(seed % 3)
  var no_wait_from = all_may_wait(dishes), steps = List<(Int, Job, Int?)>(), placed = List<Int>()
  no_wait_from[served] = last_cooking(dishes[served])

  // The model gives up on a dead end sooner if that dish comes first.
  slots = plan_for(dishes, no_wait_from, times)
  for dish in [served, (served + 1) % 3, (served + 2) % 3] {
    for step, job in dishes[dish] {
      minutes_left = dishes[dish][step..].sum(later => later.minutes)
      may_not_wait = step >= no_wait_from[dish]
      steps.push((dish, job, if may_not_wait { minutes_left } else { none }))
      if may_not_wait {
        expect slots.any(slot => (slot.dish, slot.step, slot.start) == (dish, step, -minutes_left))
      }
    }
  }

  needed = minutes_taken(slots, times)
  expect not fits_in(needed - 1, steps, times, edit placed)
  expect fits_in(needed, steps, times, edit placed)
}

// The model for dishes that are all served at once: tries every way to share out `spare` minutes of
// waiting among their no-wait steps, each of which has its start in a dish that never waits.
fn waits_at_most(
  spare: Int,
  steps: [(Int, Job, Int?)],
  times: OvenTimes,
  edit placed: List<Int>,
) -> Bool {
  (dish, _, some(before_dinner)) = steps.get(placed.size) else return true
  is_first = placed.is_empty() or steps[placed.size - 1].0 != dish
  for early in 0..=(if is_first { spare } else { -before_dinner - placed[placed.size - 1] }) {
    start = -before_dinner - early
    if is_allowed(steps, placed, start, times) {
      placed.push(start)
      if waits_at_most(if is_first { spare - early } else { spare }, steps, times, edit placed) {
        return true
      }

      _ = placed.pop()
    }
  }

  false
}

fn minutes_waited(dishes: [List<Job>], slots: [Slot]) -> Int {
  var total = 0
  for dish, jobs in dishes {
    first = slots.first_where(slot => slot.dish == dish and slot.may_not_wait) else continue
    total += -first.start - jobs[first.step..].sum(job => job.minutes)
  }

  total
}

test "dishes that are all served at once wait as little as they can" (seed: u32, change: Brief) {
  times = OvenTimes { change }
  dishes = random_dishes(seed, 4, 3)
  no_wait_from = dishes.map(jobs => last_cooking(jobs))
  var steps = List<(Int, Job, Int?)>(), placed = List<Int>()
  for dish, jobs in dishes {
    for step in no_wait_from[dish]..jobs.size {
      steps.push((dish, jobs[step], jobs[step..].sum(later => later.minutes)))
    }
  }

  waited = minutes_waited(dishes, plan_for(dishes, no_wait_from, times))
  expect not waits_at_most(waited - 1, steps, times, edit placed)
  expect waits_at_most(waited, steps, times, edit placed)
}

test "earlier steps and other dishes have no say in which dish that's served at once waits" (
  seed: u32,
) {
  dishes = random_dishes(seed, 6, 40)
  no_wait_from: List<Size> = [dishes[0].size, last_cooking(dishes[1]), last_cooking(dishes[2])]
  endings = [1, 2].map(dish => copy dishes[dish][no_wait_from[dish]..])
  expect plan_for(dishes, no_wait_from)
      .filter(slot => slot.may_not_wait)
      .map(slot => (Size(slot.dish - 1), slot.start))
    == plan_for(endings, [0, 0]).map(slot => (slot.dish, slot.start))
}

test "for six dishes that are served at once, more effort finds no less waiting" {
  seed = u32(each(0..20))
  dishes = random_dishes(seed, 4, 20) + random_dishes(seed + 100, 4, 20)
  no_wait_from = dishes.map(jobs => last_cooking(jobs))
  endings = dishes.map(jobs => copy jobs[last_cooking(jobs)..])
  expect minutes_waited(dishes, plan_for(dishes, no_wait_from))
    == minutes_waited(endings, plan_for(endings, List.filled(6, 0), effort: 10 * default_effort))
}

test "for three dishes of ten steps, more effort finds nothing better" {
  dishes = random_dishes(u32(each(0..20)), 10, 40)
  expect minutes_needed(dishes) == minutes_needed(dishes, effort: 1_000_000_000)
}

test "for three dishes of ten steps, some served at once, more effort finds nothing better" {
  seed = each(0..21)
  dishes = random_dishes(u32(seed), 10, 40)
  var no_wait_from = all_may_wait(dishes)
  for dish in 0..=seed % 3 { no_wait_from[dish] = last_cooking(dishes[dish]) }
  expect minutes_taken(plan_for(dishes, no_wait_from))
    == minutes_taken(plan_for(dishes, no_wait_from, effort: 1_000_000_000))
}

test "with no effort to spend, there's still a plan" {
  dishes: List<List<Job>> = [[hands(5), hands(5)], [], [hands(1)]]
  expect minutes_needed(dishes, effort: 0) == 11 and minutes_needed([]) == 0
}
