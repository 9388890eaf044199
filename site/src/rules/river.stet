// The river, and the moment at which it turns. Times are in ticks since the starting drum.
import random
import ./units { second }

pub const last_reel = 9999

// The number of a reel of film, which seeds everything that's left to chance in one race.
pub type Reel = Int where 1 <= it <= last_reel

// The current runs this many millimeters in a tick, until it begins to slacken.
pub const full_current = 20

// These say how long before the turn each sign of it begins.
pub const water_warning = 5 * second
pub const crowd_warning = 2 * second

const earliest_turn = 14 * second
const latest_turn = 22 * second

pub type Current = Int where -full_current <= it <= full_current

pub type River { pub readonly reel: Reel, pub readonly turns_at: Int }
  where earliest_turn <= turns_at <= latest_turn

pub fn River.new(reel: Reel) -> River {
  var rng = random.new(reel)
  River { reel, turns_at: earliest_turn + rng.below(latest_turn - earliest_turn + 1) }
}

// The current is positive while it runs away from Phnom Penh.
pub fn River.current(self, now: Int) -> Current {
  until_turn = @turns_at - now.clamp(@turns_at - water_warning, @turns_at + water_warning)
  full_current * until_turn / water_warning
}

// The percentage of the crowd that's on its feet.
pub fn River.crowd_standing(self, now: Int) -> Int {
  rises_at = @turns_at - crowd_warning
  100 * (now.clamp(rises_at, rises_at + second) - rises_at) / second
}

pub proof fn the_water_shows_it_first(river: River, now: i32) {
  // Every race begins with nine seconds of full current, to compare the slackening with.
  claim if now <= 9 * second { river.current(now) == full_current }

  // Nobody stands until the current has lost half its speed, and everybody does before the turn.
  claim if river.crowd_standing(now) > 0 { 2 * river.current(now) < full_current }
  claim if now >= river.turns_at - second { river.crowd_standing(now) == 100 }

  // The water always gives four seconds of warning, and never runs backwards early.
  claim if now >= river.turns_at - 4 * second { river.current(now) < full_current }
  claim if now <= river.turns_at { river.current(now) >= 0 }
  claim if now >= river.turns_at + second { river.current(now) < 0 }
}

// There are no false alarms: a current that has slackened never picks up again.
pub proof fn the_water_never_lies(river: River, earlier: i32, later: i32) {
  claim if earlier <= later { river.current(later) <= river.current(earlier) }
}
