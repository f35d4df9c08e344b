// Short ways to write jobs in tests.
import ./kitchen { Job, Minutes, Needs }

pub fn hands(minutes: Minutes) -> Job { Job { minutes, needs: Needs { hands: true } } }

pub fn burner(minutes: Minutes) -> Job { Job { minutes, needs: Needs { burner: true } } }

pub fn waiting(minutes: Minutes) -> Job { Job { minutes, needs: Needs {} } }

pub fn oven(minutes: Minutes, degrees: Int) -> Job {
  Job { minutes, needs: Needs { oven: :on(:celsius(degrees)) } }
}

pub fn unstated_oven(minutes: Minutes) -> Job {
  Job { minutes, needs: Needs { oven: :on(:unstated) } }
}

pub fn oven_off(minutes: Minutes) -> Job { Job { minutes, needs: Needs { oven: :off } } }

// Where the no-wait steps begin, if no dish is served at once.
pub fn all_may_wait(dishes: [List<Job>]) -> List<Size> { dishes.map(jobs => jobs.size) }
