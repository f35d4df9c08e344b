// Turns a dish's steps into jobs for the schedule, by finding where each stands in an off spell.
import ./kitchen { Job, OffSpell }
import ./page { Step }

// The step leaves the dish in an oven that the step before has off.
pub spec fn is_left_in_oven(steps: [Step], at: Int) -> Bool {
  0 < at < steps.size
    and steps[at - 1].needs.oven is :on_then_off(_) | :off
    and steps[at].needs.oven is :off
}

pub fn continues_off_spell(steps: [Step], at: Size) -> Bool {
  claim result == is_left_in_oven(steps, at)

  0 < at < steps.size and steps[at].needs.oven is :off and steps[at - 1].needs.oven.ends_off()
}

pub fn jobs_for(steps: [Step]) -> List<Job> {
  claim result.size == steps.size
  claim every at in 0..steps.size {
    result[at].minutes == steps[at].minutes
      and result[at].needs == steps[at].needs
      and (result[at].off_spell.minutes_before > 0) == is_left_in_oven(steps, at)
  }

  var jobs = List<Job>(), spell = OffSpell {}
  for at, step in steps {
    goes_on = continues_off_spell(steps, at + 1)
    if goes_on and (step.needs.hands or step.needs.oven.cooks()) { spell.may_have_gaps = true }
    jobs.push(Job { minutes: step.minutes, needs: step.needs, off_spell: spell })
    if goes_on { spell.minutes_before += step.minutes } else { spell = OffSpell {} }
  }

  jobs
}
