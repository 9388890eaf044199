// What's true of a whole festival. As in race_promises.stet, this is here to be proved.
import ./crew { Crew }
import ./festival { Festival, Score }
import ./race { Outcome }
import ./river { Reel }

// A night's lanterns, as README.md gives them. This is kept apart from `Score.lanterns`, which it
// checks.
spec fn earned(night: Score, crew: Crew) -> Int {
  for_race = match night.outcome {
    some(:won(winner)) => if winner == crew { 2 } else { 0 }
    some(:dead_heat) => 1
    none => 0
  }

  for_call = match night.verdict {
    some(:right(caller, _)) => if caller == crew { 1 } else { 0 }
    some(:false_alarm(caller, _)) => if caller == crew { 0 } else { 1 }
    else => 0
  }

  for_race + for_call
}

spec fn lantern_lead(night: Score) -> Int { earned(night, :naga) - earned(night, :hamsa) }

spec fn race_lead(night: Score) -> Int {
  if night.outcome == :won(:naga) { 1 } else if night.outcome == :won(:hamsa) { -1 } else { 0 }
}

// Who would win if all three nights were raced.
spec fn winner_of(first: Score, second: Score, third: Score) -> Outcome {
  lanterns = lantern_lead(first) + lantern_lead(second) + lantern_lead(third)
  lead = if lanterns != 0 {
    lanterns
  } else {
    race_lead(first) + race_lead(second) + race_lead(third)
  }

  if lead > 0 { :won(:naga) } else if lead < 0 { :won(:hamsa) } else { :dead_heat }
}

// All three of a night's lanterns go to this crew.
spec fn sweep(crew: Crew) -> Score { Score { outcome: :won(crew), verdict: :right(crew, 1) } }

// This plays as many of three finished nights as the festival needs.
pub fn play_festival(reel: Reel, first: Score, second: Score, third: Score) -> Festival {
  require first.outcome is not none, second.outcome is not none, third.outcome is not none

  // The winner is the one that three nights would give, whether or not the third is raced.
  claim result.outcome() == winner_of(first, second, third)

  // It isn't raced if it can't matter, which is when even a clean sweep by either crew wouldn't.
  spec is_settled =
    winner_of(first, second, sweep(:naga)) == winner_of(first, second, sweep(:hamsa))
  claim result.night() == if is_settled { :floats } else { :moon }

  claim every crew: Crew {
    result.lanterns(crew)
      == earned(first, crew)
        + earned(second, crew)
        + (if is_settled { 0 } else { earned(third, crew) })
  }

  prove every crew: Crew { first.lanterns(crew) == earned(first, crew) }
  prove every crew: Crew { second.lanterns(crew) == earned(second, crew) }
  prove every crew: Crew { third.lanterns(crew) == earned(third, crew) }
  var festival = Festival(reel)
  if festival.follow(first) is not none { return festival }
  festival.go_on()
  if festival.follow(second) is not none { return festival }
  festival.go_on()
  prove not is_settled
  prove every crew: Crew {
    festival.lanterns(crew) == earned(first, crew) + earned(second, crew)
  }

  _ = festival.follow(third)
  festival
}

// No lantern is made out of nothing or given to both crews, and a finished race always gives two.
pub proof fn a_night_has_three_lanterns(night: Score) {
  spec (naga, hamsa) = (night.lanterns(:naga), night.lanterns(:hamsa))
  spec for_race = if night.outcome is none { 0 } else { 2 }
  spec for_call = if night.verdict is some(:right(_, _) | :false_alarm(_, _)) { 1 } else { 0 }
  claim naga >= 0 and hamsa >= 0 and naga + hamsa == for_race + for_call
}
