// What's true of a whole race, whatever is pressed in it. As in outward_promises.stet, these
// functions are here to be proved.
import ./crew { Crew }
import ./race { Outcome, Race }
import ./river { Reel, River }
import ./units { second }

// All that can happen to a race.
pub type Step = press(Crew) | tick

// The reel alone settles when the title card comes. Nothing that the crews do can move it.
pub fn only_the_reel_times_the_turn(reel: Reel, steps: [Step]) -> Race {
  spec turns_at = River(reel).turns_at
  spec since_drum = steps.count(step => step == :tick) - 3 * second
  claim 14 * second <= turns_at <= 22 * second
  claim (result.scene() == :title_card) == (turns_at <= since_drum < turns_at + 2 * second)

  var race = Race(reel)
  for at, step in steps {
    spec elapsed = steps[..at].count(done => done == :tick) - 3 * second

    // No step changes the river, and the clock counts every tick until the finish.
    invariant race.river == River(reel)
    invariant if race.scene() == :finished { race.now <= elapsed } else { race.now == elapsed }

    match step {
      :press(crew) => race.press(crew)
      :tick => race.tick()
    }
  }

  race
}

// This plays one race with these steps, and another in which each press is the other crew's.
pub fn swapping_the_presses_swaps_the_result(reel: Reel, steps: [Step]) -> (Race, Race) {
  claim are_mirrored(result.0, result.1)
  claim result.1.outcome() == swapped(result.0.outcome())

  var race = Race(reel), mirror = Race(reel)
  for step in steps {
    invariant are_mirrored(race, mirror)

    match step {
      :press(crew) => {
        race.press(crew)
        mirror.press(crew.rival())
      }
      :tick => {
        race.tick()
        mirror.tick()
      }
    }
  }

  (race, mirror)
}

// When both crews press in the same tick, it doesn't matter whose key is heard first.
pub fn neither_key_comes_first(race: Race) -> (Race, Race) {
  claim result.0 == result.1

  var naga_first = race, hamsa_first = race
  naga_first.press(:naga)
  naga_first.press(:hamsa)
  hamsa_first.press(:hamsa)
  hamsa_first.press(:naga)
  (naga_first, hamsa_first)
}

spec fn are_mirrored(race: Race, mirror: Race) -> Bool {
  race.river == mirror.river
    and race.now == mirror.now
    and race.out.naga == mirror.out.hamsa
    and race.out.hamsa == mirror.out.naga
    and race.home?.naga == mirror.home?.hamsa
    and race.home?.hamsa == mirror.home?.naga
}

spec fn swapped(outcome: Outcome?) -> Outcome? {
  if outcome is some(:won(crew)) { :won(crew.rival()) } else { outcome }
}
