// Chooses which step goes nearest to dinner when several compete, so that the cook starts as late
// as she can, and after that so that dishes sit waiting as little as they can.
//
// This is a beam search that places one step at a time, backward from dinner. It only proposes an
// order: schedule.stet sets the times, so a mistake here can make a plan slow but not wrong.
import ./kitchen { Job, Temperature, can_share_oven }

// Roughly how many numbers one search may copy, which keeps it quicker than typing. On a longer
// page it follows fewer drafts at a time.
const default_effort = 400_000

// The end of a plan. Its times are minutes before dinner.
type Draft {
  steps_left: List<Size>,
  // When each dish's placed steps begin, when the hands' do, and then for each temperature, when
  // the first oven step that it can't share with begins.
  busy_from: List<Int>,
  hands_minutes_left: Int,
  last_move: Size?,
}

// The moves of all drafts are kept in one list, where each points to the one before it.
type Move { dish: Size, step: Size, previous: Size? }

type Candidate { draft: Draft, move: Move, cost: (Int, Int, Int) }

type Problem {
  dishes: [List<Job>],
  temperatures: List<Temperature>,
  // For each dish, how long its first n steps take.
  lead_times: List<List<Int>>,
}

// Returns a rank for each step, for `schedule.running_order`.
pub fn choose_ranks(dishes: [List<Job>], effort: Size = default_effort) -> List<List<Int>> {
  problem = Problem.new(dishes)
  step_count = dishes.sum(jobs => jobs.size)
  var drafts: List<Draft> = [problem.empty_draft()], moves = List<Move>()
  width = effort / (1 + step_count * dishes.size * drafts[0].busy_from.size) + 1

  for _ in 0..step_count {
    var candidates = List<Candidate>()
    for draft in drafts {
      for dish, left in draft.steps_left {
        if left > 0 { candidates.push(problem.extend(draft, dish)) }
      }
    }

    drafts = keep_best(candidates, width, edit moves)
  }

  var ranks = dishes.map(jobs => List.filled(jobs.size, 0)), rank = step_count
  var at = drafts[0].last_move
  while at is some(index) {
    move = moves[index]
    ranks[move.dish][move.step] = rank
    rank -= 1
    at = move.previous
  }

  ranks
}

fn Problem.new(dishes: [List<Job>]) -> Problem {
  var temperatures = List<Temperature>(), lead_times = List<List<Int>>()
  for jobs in dishes {
    var totals: List<Int> = [0]
    for step, job in jobs {
      totals.push(totals[step] + job.minutes)
      if job.needs.oven is some(temperature) { temperatures.push_unique(temperature) }
    }

    lead_times.push(totals)
  }

  Problem { dishes, temperatures, lead_times }
}

fn Problem.hands_index(self) -> Size { @dishes.size }

fn Problem.oven_index(self, temperature: Temperature) -> Size {
  @dishes.size + 1 + (@temperatures.find(temperature) else panic("every temperature was listed"))
}

fn Problem.empty_draft(self) -> Draft {
  Draft {
    steps_left: @dishes.map(jobs => jobs.size),
    busy_from: List.filled(@dishes.size + 1 + @temperatures.size, 0),
    hands_minutes_left: @dishes.sum(jobs => jobs.sum(job => if job.needs.hands {
      job.minutes
    } else {
      0
    })),
    last_move: none,
  }
}

// Places the dish's last unplaced step as late as it can go.
fn Problem.extend(self, before: Draft, dish: Size) -> Candidate {
  var draft = before
  draft.steps_left[dish] -= 1
  step = draft.steps_left[dish]
  job = @dishes[dish][step]

  var end = draft.busy_from[dish]
  if job.needs.hands { end = max(end, draft.busy_from[@hands_index()]) }
  if job.needs.oven is some(temperature) {
    end = max(end, draft.busy_from[@oven_index(temperature)])
  }

  start = end + job.minutes

  draft.busy_from[dish] = start
  if job.needs.hands {
    draft.busy_from[@hands_index()] = start
    draft.hands_minutes_left -= job.minutes
  }

  if job.needs.oven is some(temperature) {
    for at, other in @temperatures {
      edit busy_from = draft.busy_from[@hands_index() + 1 + at]
      if not can_share_oven(temperature, other) { busy_from = max(busy_from, start) }
    }
  }

  Candidate { cost: @cost(draft), draft, move: Move { dish, step, previous: before.last_move } }
}

// The least that the whole plan can take, then the least that the dishes can take together. The
// last part puts a draft ahead of every one that it beats.
fn Problem.cost(self, draft: Draft) -> (Int, Int, Int) {
  var longest = draft.busy_from[@hands_index()] + draft.hands_minutes_left, total = 0
  for dish, left in draft.steps_left {
    minutes = draft.busy_from[dish] + @lead_times[dish][left]
    longest = max(longest, minutes)
    total += minutes
  }

  (longest, total, draft.busy_from.sum())
}

// Returns at most `width` drafts, the cheapest first, without any that another one beats.
fn keep_best(take candidates: List<Candidate>, width: Size, edit moves: List<Move>) -> List<Draft> {
  candidates.sort_by(candidate => candidate.cost)
  var kept = List<Draft>(), rivals_by_progress = Map<List<Size>, List<Size>>()
  for candidate in take candidates {
    if kept.size == width { break }
    edit rivals = rivals_by_progress.get_or_insert(candidate.draft.steps_left, [])
    if rivals.any(rival => kept[rival].beats(candidate.draft)) { continue }

    rivals.push(kept.size)
    moves.push(candidate.move)
    kept.push(Draft { ..candidate.draft, last_move: moves.size - 1 })
  }

  kept
}

// Of two drafts that have placed the same steps, one that needs nothing sooner is at least as good.
fn Draft.beats(self, other: Draft) -> Bool {
  for at, busy_from in @busy_from {
    if busy_from > other.busy_from[at] { return false }
  }

  true
}
