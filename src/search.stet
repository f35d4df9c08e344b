// Chooses which step goes nearest to dinner when several compete, so that the cook starts as late
// as she can, and after that so that dishes sit waiting as little as they can. Among the steps
// that may not wait, because their dish is served at once, only the waiting counts.
//
// This is a beam search that places one step at a time, backward from dinner. It only proposes an
// order: schedule.stet sets the times, so a mistake here can make a plan slow but not wrong.
import ./kitchen { Job, Needs, OvenTimes }
import ./schedule { Slot, latest_end, running_order }

// Roughly how many numbers one search may copy, which keeps it quicker than typing. On a longer
// page it follows fewer drafts at a time. The oven's numbers aren't counted, since the more
// temperatures there are, the more drafts it takes to find the best.
const default_effort = 400_000

// The end of a plan. Its times are minutes before dinner.
type Draft {
  steps_left: List<Size>,
  // When each dish's placed steps begin, when the hands' do, and then for each use of the oven,
  // when it has to be over, so that the oven is ready for the placed steps.
  busy_from: List<Int>,
  hands_minutes_left: Int,
  // The least that the whole plan can take, from when the oven is put on, and the least that the
  // dishes can take together. Placing a step can only raise them.
  least_overall: Int,
  least_together: Int,
  last_move: Size?,
  // A dish that's left in the oven goes next, so that nothing comes after it turns the oven off.
  next_dish: Size? = none,
}

// The moves of all drafts are kept in one list, where each points to the one before it.
type Move { dish: Size, step: Size, previous: Size? }

type Candidate { draft: Draft, move: Move, cost: (Int, Int, Int) }

// What a dish wants of the oven. Its steps that differ in nothing else are one use.
type OvenUse { dish: Size, job: Job }

fn OvenUse.new(dish: Size, job: Job) -> OvenUse {
  needs = Needs { ..job.needs, hands: false, burner: false }
  OvenUse { dish, job: Job { ..job, minutes: 1, needs } }
}

// A dish's first steps, which are still to be placed.
type Lead {
  minutes: Int = 0,
  // How long before the first of them the oven has to be put on, if they leave it too little time.
  head_start: Int = 0,
  // The last of them that's in the oven: its place in `busy_from`, and the minutes up to its end.
  last_in_oven: (Size, Int)? = none,
  // The minutes up to the end of the last that needs hands.
  last_in_hands: Int? = none,
}

type Goal = latest_start | least_waiting

// `dishes` has the steps to place, which go around those in `fixed`.
type Problem {
  goal: Goal,
  dishes: [List<Job>],
  fixed: [Slot],
  oven: OvenTimes,
  oven_uses: List<OvenUse>,
  // For each dish, a lead of each length.
  leads: List<List<Lead>>,
}

// Returns a rank for each step, for `schedule.running_order`.
pub fn choose_ranks(
  dishes: [List<Job>],
  no_wait_from: [Size],
  oven: OvenTimes,
  effort: Size = default_effort,
) -> List<List<Int>> {
  var beginnings = List<List<Job>>(), endings = List<List<Job>>(), at_once_dishes = List<Size>()
  for dish, jobs in dishes {
    beginnings.push(copy jobs[..no_wait_from[dish]])
    if no_wait_from[dish] < jobs.size {
      endings.push(copy jobs[no_wait_from[dish]..])
      at_once_dishes.push(dish)
    }
  }

  // The no-wait steps are settled by themselves, so that they never give way for a later start.
  ending_ranks = Problem.new(:least_waiting, endings, [], oven).search(effort)
  fixed = running_order(endings, List.filled(endings.size, 0), ending_ranks, oven)
    .map(slot => Slot { ..slot, dish: at_once_dishes[slot.dish] })

  var ranks = Problem.new(:latest_start, beginnings, fixed.reversed(), oven).search(effort)
  for at, dish in at_once_dishes { ranks[dish].extend(ending_ranks[at]) }
  ranks
}

fn Problem.search(self, effort: Size) -> List<List<Int>> {
  step_count = @dishes.sum(jobs => jobs.size)
  var drafts: List<Draft> = [@empty_draft()], moves = List<Move>()
  width = effort / (1 + step_count * @dishes.size * (@dishes.size + 1)) + 1

  for _ in 0..step_count {
    var candidates = List<Candidate>()
    for draft in drafts {
      for dish, left in draft.steps_left {
        if left > 0 and (draft.next_dish else dish) == dish {
          candidates.push(@extend(draft, dish))
        }
      }
    }

    drafts = keep_best(candidates, width, edit moves)
  }

  var ranks = @dishes.map(jobs => List.filled(jobs.size, 0)), rank = step_count
  var at = drafts[0].last_move
  while at is some(index) {
    move = moves[index]
    ranks[move.dish][move.step] = rank
    rank -= 1
    at = move.previous
  }

  ranks
}

fn Problem.new(goal: Goal, dishes: [List<Job>], fixed: [Slot], oven: OvenTimes) -> Problem {
  var problem = Problem { goal, dishes, fixed, oven, oven_uses: [], leads: [] }
  for dish, jobs in dishes {
    var lead = Lead {}, leads: List<Lead> = [lead]
    for job in jobs {
      if job.needs.oven.cooks() {
        lead.head_start = max(lead.head_start, oven.heat - lead.minutes)
      }

      lead.minutes += job.minutes
      if job.needs.hands { lead.last_in_hands = lead.minutes }
      if job.needs.oven.is_used() {
        use = OvenUse.new(dish, job)
        problem.oven_uses.push_unique(use)
        lead.last_in_oven = (problem.oven_index(use), lead.minutes)
      }

      leads.push(lead)
    }

    problem.leads.push(leads)
  }

  problem
}

fn Problem.hands_index(self) -> Size { @dishes.size }

fn Problem.oven_index(self, use: OvenUse) -> Size {
  @dishes.size + 1 + (@oven_uses.find(use) else panic("every use of the oven was listed"))
}

fn Problem.empty_draft(self) -> Draft {
  var draft = Draft {
    steps_left: @dishes.map(jobs => jobs.size),
    busy_from: List.filled(@dishes.size + 1 + @oven_uses.size, 0),
    hands_minutes_left: @dishes.sum(jobs => jobs.sum(job => if job.needs.hands {
      job.minutes
    } else {
      0
    })),
    least_overall: 0,
    least_together: @dishes.sum(jobs => jobs.sum(job => job.minutes)),
    last_move: none,
  }

  draft.least_overall = draft.hands_minutes_left
  for slot in @fixed {
    draft.busy_from[slot.dish] = max(draft.busy_from[slot.dish], -slot.start)
    if slot.job.needs.oven.cooks() {
      draft.least_overall = max(draft.least_overall, @oven.heat - slot.start)
    }
  }

  for dish in 0..@dishes.size { @allow_for(edit draft, dish) }
  draft
}

// Places the dish's last unplaced step as late as it can go.
fn Problem.extend(self, before: Draft, dish: Size) -> Candidate {
  var draft = before
  draft.steps_left[dish] -= 1
  step = draft.steps_left[dish]
  job = @dishes[dish][step]
  draft.next_dish = if job.off_spell.minutes_before > 0 { dish } else { none }

  var end = draft.busy_from[dish]
  if job.needs.hands { end = max(end, draft.busy_from[@hands_index()]) }
  if job.needs.oven.is_used() {
    end = max(end, draft.busy_from[@oven_index(OvenUse.new(dish, job))])
  }

  end = -latest_end(@fixed, dish, job, @oven, deadline: -end)
  start = end + job.minutes

  draft.least_together += end - draft.busy_from[dish]
  draft.busy_from[dish] = start
  @allow_for(edit draft, dish)
  if job.needs.hands {
    draft.busy_from[@hands_index()] = start
    draft.hands_minutes_left -= job.minutes
    draft.least_overall = max(draft.least_overall, start + draft.hands_minutes_left)
  }

  if job.needs.oven.cooks() {
    draft.least_overall = max(draft.least_overall, start + @oven.heat)
  }

  if job.needs.oven.is_used() {
    for at, other in @oven_uses {
      edit busy_from = draft.busy_from[@hands_index() + 1 + at]
      over_by = start + @oven.gap(other.job, job, is_same_dish: other.dish == dish)
      if busy_from < over_by
          and (other.dish != dish or other.job.needs.oven.ends_off())
          and other.job.needs.oven.clashes_with(job.needs.oven) {
        busy_from = over_by
        @allow_for(edit draft, other.dish)
      }
    }
  }

  Candidate { cost: @cost(draft), draft, move: Move { dish, step, previous: before.last_move } }
}

// The cost's last part puts a draft ahead of every one that it beats.
fn Problem.cost(self, draft: Draft) -> (Int, Int, Int) {
  (first, second) = match @goal {
    :latest_start => (draft.least_overall, draft.least_together)
    :least_waiting => @waiting_cost(draft)
  }

  (first, second, draft.busy_from.sum())
}

// Returns the least that the dishes can take together, counting the waits that can no longer be
// avoided. The second number settles a tie, by counting a dish for more the higher it's written.
fn Problem.waiting_cost(self, draft: Draft) -> (Int, Int) {
  var total = 0, weighted = 0
  for dish, left in draft.steps_left {
    var minutes = @least_for(draft, dish)
    if @leads[dish][left].last_in_hands is some(up_to_end) {
      minutes = max(minutes, draft.busy_from[@hands_index()] + up_to_end)
    }

    total += minutes
    weighted += minutes * (@dishes.size - dish)
  }

  (total, weighted)
}

// Raises the least that the plan can take to what this dish's unplaced steps need.
fn Problem.allow_for(self, edit draft: Draft, dish: Size) {
  head_start = @leads[dish][draft.steps_left[dish]].head_start
  draft.least_overall = max(draft.least_overall, @least_for(draft, dish) + head_start)
}

// Returns the least that the dish can take up to dinner, once it has had its turn in the oven.
fn Problem.least_for(self, draft: Draft, dish: Size) -> Int {
  lead = @leads[dish][draft.steps_left[dish]]
  minutes = draft.busy_from[dish] + lead.minutes
  (at, up_to_end) = lead.last_in_oven else return minutes
  max(minutes, draft.busy_from[at] + up_to_end)
}

// Returns at most `width` drafts, the cheapest first, without any that another one beats.
fn keep_best(take candidates: List<Candidate>, width: Size, edit moves: List<Move>) -> List<Draft> {
  candidates.sort_by(candidate => candidate.cost)
  var kept = List<Draft>(), rivals_by_progress = Map<List<Size>, List<Size>>()
  for candidate in take candidates {
    if kept.size == width { break }
    edit rivals = rivals_by_progress.get_or_insert(candidate.draft.steps_left, [])
    if rivals.any(rival => kept[rival].beats(candidate.draft)) { continue }

    rivals.push(kept.size)
    moves.push(candidate.move)
    kept.push(Draft { ..candidate.draft, last_move: moves.size - 1 })
  }

  kept
}

// Of two drafts that have placed the same steps, one that needs nothing sooner is at least as good.
fn Draft.beats(self, other: Draft) -> Bool {
  for at, busy_from in @busy_from {
    if busy_from > other.busy_from[at] { return false }
  }

  @least_overall <= other.least_overall
}
