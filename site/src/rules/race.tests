// The Naga strokes every 60 ticks going out, and the Hamsa only drifts.
fn row_until(scene: Scene) -> Race {
  var race = Race(7)
  while race.scene() != scene {
    if race.scene() == :outward and race.now % 60 == 0 { race.press(:naga) }
    race.tick()
  }

  race
}

test "the scenes come in order" (reel: Reel) {
  var race = Race(reel), scenes: List<Scene> = [:ready]
  while race.scene() != :finished {
    race.tick()
    if scenes.last() != race.scene() { scenes.push(race.scene()) }
  }

  expect scenes == Scene.all
  expect race.outcome() == :dead_heat
}

test "the boats trade places and lanes at the splice" {
  before = row_until(:glimpse)
  after = row_until(:traded)
  expect before.position(:naga) == 2000 + 100 * before.river.turns_at + 10_000
  expect after.position(:hamsa) == before.position(:naga)
  expect after.position(:naga) == before.position(:hamsa)
  expect before.crew_in(:naga) == :naga and after.crew_in(:naga) == :hamsa
}

test "the crew that rowed strands the crew that didn't" {
  expect row_until(:finished).outcome() == :won(:naga)
}

test "a key does nothing between the two legs, or before or after them" {
  var race =
    row_until(each(Scene.ready, Scene.title_card, Scene.glimpse, Scene.traded, Scene.finished))
  before = copy race
  race.press(:naga)
  expect race == before
}

test "coming home, a key works its own crew's boat" {
  var race = row_until(:homeward)
  race.press(:hamsa)
  home = race.home else panic("the boats have traded places")
  expect (home.naga.splashes, home.hamsa.splashes) == (0, 1)
}

test "the clock stops at the finish" {
  var race = row_until(:finished)
  race.tick()
  expect race == row_until(:finished)
}

// On reel 9, the Naga's gaps are 0.5 and 0.7 s by turns, and the Hamsa's are all 0.6 s. Coming
// home, each strikes its first, third and fifth ring and so on this far short, and the rest dead
// on.
fn stutter_against_even(short_by: Int) -> (Race, Both<Homeward>) {
  var race = Race(9)
  while race.scene() != :homeward {
    if race.now % 120 is 0 | 50 { race.press(:naga) }
    if race.now % 60 == 0 { race.press(:hamsa) }
    race.tick()
  }

  loop {
    home = race.home else panic("the boats have traded places")
    if race.scene() == :finished { return (race, home) }
    for crew in Crew.all {
      boat = home.of(crew)
      aim = if boat.marks.size % 2 == 0 { short_by } else { 0 }
      if boat.next_ring() is some(ring) and boat.position - ring.position <= aim {
        race.press(crew)
      }
    }

    race.tick()
  }
}

test "a stutter loses to even strokes if both crews strike every heart" {
  (race, home) = stutter_against_even(0)
  expect (race.out.naga.position, race.out.hamsa.position) == (136_816, 152_200)
  expect home.hamsa.rings.map(ring => ring.is_broken) == List.filled_by(24, ring => ring >= 2)
  expect home.naga.rings.map(ring => ring.is_broken) == List.filled(24, false)
  expect (home.naga.snags(), home.hamsa.snags()) == (0, 0)
  expect race.outcome() == :won(:hamsa) and race.position(:naga) == 15_300
}

test "a stutter beats even strokes if both crews strike every other ring early" {
  (race, home) = stutter_against_even(800)
  expect (home.naga.snags(), home.hamsa.snags()) == (0, 11)
  expect race.outcome() == :won(:naga) and 11_000 <= race.position(:hamsa) <= 12_000
}
