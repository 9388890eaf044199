// A proof is about the calls that return, so these run the promise through real races.

// Timing that's as loose as is allowed, with a beat that wobbles and an aim that's off both ways.
fn loose_timing(delay: Int) -> Timing {
  Timing {
    delay,
    gaps: List.filled_by(50, i => 75 + 5 * (i % 2)),
    aims: List.filled_by(80, i => if i % 2 == 0 { Aim(450) } else { Aim(-350) }),
  }
}

// Presses every 60 ticks, from the first of these ticks to the last.
fn steady(first: Int, last: Int) -> Manner {
  var presses = List.filled(last + 1, Size(0))
  for tick in first..=last by 60 { presses[tick] = 1 }
  Manner { presses, is_hammering: false }
}

// On reel 333, which turns soonest, these lay and strike the rings of a crew that's as steady.
const steady_out = steady(0, 1380)
const steady_home = steady(120, 1500)
const hammering = Manner { presses: [0, 0, 3, 1, 0, 0, 0, 2], is_hammering: true }

test "hammering unevenly on either leg loses by 90 m, even to a late start on the shortest reel" {
  crew = each(Crew.naga, Crew.hamsa)
  (out, home) = each((hammering, steady_home), (steady_out, hammering), (hammering, hammering))
  race = hammering_loses_to_good_timing(333, crew, loose_timing(100), out, home)
  expect race.outcome() == :won(crew) and race.position(crew.rival()) >= 90_000
}

test "a rival whose timing is as good gets a dead heat, or beats a late start" {
  (delay, outcome) = each((0, race.Outcome.dead_heat), (100, race.Outcome.won(:hamsa)))
  timing = Timing { delay, gaps: List.filled(50, 60), aims: [] }
  home = if delay == 0 { steady_home } else { steady(140, 1400) }
  expect hammering_loses_to_good_timing(333, :naga, timing, steady_out, home).outcome() == outcome
}

test "hammering in bursts, with a breath between them, loses to good timing" {
  // That's six presses in half a second, and then a rest of 0.3 s.
  presses =
    List.filled_by(1400, tick => Size(if tick % 80 <= 50 and tick % 10 == 0 { 1 } else { 0 }))
  bursts = Manner { presses, is_hammering: false }
  timing = Timing { delay: 0, gaps: List.filled(50, 60), aims: [] }
  race = hammering_loses_to_good_timing(333, :naga, timing, bursts, steady_home)
  expect race.outcome() == :won(:naga)
}

test "one extra press, on either leg, turns a dead heat into a loss" {
  flurry = Flurry { first: 600, last: each(600, 601, 629) }
  (out, home) = each(
    (Manner { ..steady_out, flurry }, steady_home),
    (steady_out, Manner { ..steady_home, flurry }),
  )
  timing = Timing { delay: 0, gaps: List.filled(50, 60), aims: [] }
  expect hammering_loses_to_good_timing(333, :naga, timing, out, home).outcome() == :won(:naga)
}
