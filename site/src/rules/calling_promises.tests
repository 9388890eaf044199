// A proof is about the calls that return, so these run the promises through real races.

// The Naga strokes every 0.6 s for this many ticks of film, and holds its stroke at 10.2 s.
fn holding_one_stroke(ticks: Int) -> List<Step> {
  var steps = List<Step>()
  for now in -300..ticks - 300 {
    if now % 60 == 0 { steps.push(:press(:naga)) }
    if now % 60 == 55 or now % 60 == 10 and now != 1030 { steps.push(:let_go(:naga)) }
    steps.push(:tick)
  }

  steps
}

test "a race with a call in it is run to its finish" {
  (screening, race) = holding_never_changes_a_race(9, holding_one_stroke(6000))
  expect screening.verdict() == :right(:naga, 332) and race.outcome() == :won(:naga)
}

test "the same hold flies the same pennant on two reels, and then gets opposite verdicts" {
  (one, other) = nothing_gives_a_verdict_away(9, 10, holding_one_stroke(1700))
  expect one.pennant(:naga) == :flying and other.pennant(:naga) == :flying

  (right, wrong) = nothing_gives_a_verdict_away(9, 10, holding_one_stroke(2500))
  expect right.verdict()?.lantern() == :naga and wrong.verdict()?.lantern() == :hamsa
}

test "a player who holds while the reminder shows can win the lantern" {
  var screening = Screening(9, [])
  screening.advance(3000.0 + 10_200.0)
  expect screening.reminds(:hamsa)

  later = a_player_who_can_win_is_reminded(screening, :hamsa, List.filled(400, Step.tick))
  expect later.verdict() == :right(:hamsa, 332)
}
