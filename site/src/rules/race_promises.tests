// A proof is about the calls that return, so these run the promises through real races.

// A minute in which each crew presses blindly at its own gap, often in the same tick as the other.
fn tapping(naga_gap: Int, hamsa_gap: Int) -> List<Step> {
  var steps = List<Step>()
  for tick in 0..6000 {
    if tick % naga_gap == 0 { steps.push(:press(:naga)) }
    if tick % hamsa_gap == 0 { steps.push(:press(:hamsa)) }
    steps.push(:tick)
  }

  steps
}

fn both_outcomes(steps: [Step]) -> (Outcome?, Outcome?) {
  (race, mirror) = swapping_the_presses_swaps_the_result(9, steps)
  (race.outcome(), mirror.outcome())
}

test "the win goes with the presses, and the same presses make a dead heat" {
  expect both_outcomes(tapping(60, 20)) == (:won(:naga), :won(:hamsa))
  expect both_outcomes(tapping(60, 60)) == (:dead_heat, :dead_heat)
}
