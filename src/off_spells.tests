import ./recipes { jobs_in }

fn spells_in(recipe: Str) -> List<(Int, Bool)> {
  jobs_in(recipe).map(job => (Int(job.off_spell.minutes_before), job.off_spell.may_have_gaps))
}

const leave_in = "Leave in the oven for 10 minutes."

test "an off spell counts its minutes, until a step doesn't leave the dish in the oven" {
  expect spells_in("Bake. Turn the oven off. {leave_in} {leave_in} Slice. Turn the oven off.")
    == [(0, false), (0, false), (1, false), (11, false), (0, false), (0, false)]
}

test "an off spell may have gaps from a step that needs hands or heat, unless that's its last" {
  (first, minutes) = each(("Switch oven off, chop.", 1), ("Bake for 5 minutes, turn it off.", 5))
  expect spells_in("{first} {leave_in}") == [(0, true), (minutes, true)]
  expect spells_in("{first} Cool.") == [(0, false), (0, false)]
  expect spells_in("Turn the oven off. Open the door. {leave_in}")
    == [(0, false), (1, true), (2, true)]
}
