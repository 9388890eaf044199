// What's true of calling in a whole race. As in race_promises.stet, these functions are
// here to be proved.
import ./crew { Crew }
import ./race { Race }
import ./river { Reel, full_current }
import ./screening { Screening }

// All that can happen to a screening. A pause lets go for both crews.
pub type Step = press(Crew) | let_go(Crew) | tick

fn take_step(edit screening: Screening, step: Step) {
  match step {
    :press(crew) => screening.press(crew)
    :let_go(crew) => screening.let_go(crew)
    :tick => screening.tick()
  }
}

// This plays the same presses on a bare race, which has never heard of a hold.
pub fn holding_never_changes_a_race(reel: Reel, steps: [Step]) -> (Screening, Race) {
  claim result.0.race == result.1

  var screening = Screening(reel, []), race = Race(reel)
  for step in steps {
    // The two races are the same after every step, and not just at the end.
    invariant screening.is_for_two() and identical(screening.race, race)

    match step {
      :press(crew) => press_both(edit screening, edit race, crew)
      :let_go(crew) => screening.let_go(crew)
      :tick => tick_both(edit screening, edit race)
    }
  }

  (screening, race)
}

fn press_both(edit screening: Screening, edit race: Race, crew: Crew) {
  proved require screening.is_for_two() and identical(screening.race, race)
  claim screening.is_for_two() and identical(screening.race, race)

  screening.press(crew)
  race.press(crew)
}

fn tick_both(edit screening: Screening, edit race: Race) {
  proved require screening.is_for_two() and identical(screening.race, race)
  claim screening.is_for_two() and identical(screening.race, race)

  screening.tick()
  race.tick()
}

// The same steps can make a right call on one reel and a false alarm on another. Until either's
// title card, the two have the same pennants and reminders, no verdict and no new lantern.
pub fn nothing_gives_a_verdict_away(
  reel: Reel,
  other_reel: Reel,
  steps: [Step],
) -> (Screening, Screening) {
  claim if is_early(result.0) and is_early(result.1) {
    (every crew: Crew { result.0.pennant(crew) == result.1.pennant(crew) })
      and (every crew: Crew { result.0.reminds(crew) == result.1.reminds(crew) })
      and result.0.verdict() is none
      and result.0.race.outcome() is none
  }

  var one = Screening(reel, []), other = Screening(other_reel, [])
  for step in steps {
    invariant one.is_for_two() and other.is_for_two()
    invariant if is_early(one) and is_early(other) {
      one.race.now == other.race.now and one.calls() == other.calls()
    }

    take_step(edit one, step)
    take_step(edit other, step)
  }

  (one, other)
}

spec fn is_early(screening: Screening) -> Bool {
  screening.race.now < screening.race.river.turns_at
}

// A crew presses while nobody has called and its rival isn't holding, and keeps its key down for
// some ticks. It has then called exactly if that was long enough and in
// time.
pub fn a_hold_calls_after_half_a_second(
  take screening: Screening,
  crew: Crew,
  ticks: Size,
) -> Screening {
  proved require screening.is_for_two() and screening.calls().call is none
  proved require screening.calls().held_since.of(crew.rival()) is none

  spec began = old screening.race.now
  spec is_in_time = 500 <= began and began + 50 < old screening.race.river.turns_at
  claim (result.calls().call is not none) == (is_in_time and ticks >= 50)
  claim if result.calls().call is some(call) { call.caller == :one(crew) and call.at == began + 50 }
  claim result.calls().held_since.of(crew) is none

  screening.press(crew)
  for done in 0..ticks {
    invariant screening.is_for_two() and screening.race.river == old screening.race.river
    invariant screening.calls().held_since.of(crew.rival()) is none
    invariant if is_in_time and done >= 50 {
      screening.calls().call is some(call) and call.caller == :one(crew) and call.at == began + 50
    } else {
      screening.calls().call is none
    }

    invariant if is_in_time and done < 50 {
      screening.race.now == began + done and screening.calls().held_since.of(crew) == began
    }

    invariant if not is_in_time and screening.calls().held_since.of(crew) is some(since) {
      since == began
    }

    screening.tick()
  }

  screening.let_go(crew)
  screening
}

// A player presses, in any race, and then anything happens. If that hold makes the call that wins
// the lantern, their lane was saying how as they pressed.
pub fn a_player_who_can_win_is_reminded(
  take screening: Screening,
  crew: Crew,
  steps: [Step],
) -> Screening {
  proved require not screening.is_piloted(crew)

  spec calls_at = old screening.race.now + 50
  claim if result.verdict()?.lantern() == crew and result.calls().call is some(call) {
    if call.caller == :one(crew) and call.at == calls_at { (old screening).reminds(crew) }
  }

  screening.press(crew)
  for step in steps {
    invariant screening.race.river == old screening.race.river
    invariant if (old screening).calls().call is not none {
      screening.calls().call == (old screening).calls().call
    }

    take_step(edit screening, step)
  }

  screening
}

// Nobody gains by a call that the water hadn't warned of, or loses by one that it had.
pub proof fn the_water_decides_the_lantern(screening: Screening, crew: Crew) {
  require screening.race.now >= screening.race.river.turns_at

  claim (screening.verdict()?.lantern() == crew)
    == (screening.calls().call is some(call)
      and call.caller == :one(
        if screening.race.river.current(call.at) < full_current { crew } else { crew.rival() }
      ))
}
