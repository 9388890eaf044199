// The Naga strokes every 60 ticks going out, and the Hamsa only drifts.
fn row_until(scene: Scene) -> Race {
  var race = Race(7)
  while race.scene() != scene {
    if race.scene() == :outward and race.now % 60 == 0 { race.press(:naga) }
    race.tick()
  }

  race
}

test "the scenes come in order" (reel: Reel) {
  var race = Race(reel), scenes: List<Scene> = [:ready]
  while race.scene() != :finished {
    race.tick()
    if scenes.last() != race.scene() { scenes.push(race.scene()) }
  }

  expect scenes == Scene.all
  expect race.outcome() == :dead_heat
}

test "the boats trade places and lanes at the splice" {
  before = row_until(:glimpse)
  after = row_until(:traded)
  expect before.position(:naga) == 2000 + 100 * before.river.turns_at + 10_000
  expect after.position(:hamsa) == before.position(:naga)
  expect after.position(:naga) == before.position(:hamsa)
  expect before.crew_in(:naga) == :naga and after.crew_in(:naga) == :hamsa
}

test "the crew that rowed strands the crew that didn't" {
  expect row_until(:finished).outcome() == :won(:naga)
}

test "a key does nothing between the two legs, or before or after them" {
  var race =
    row_until(each(Scene.ready, Scene.title_card, Scene.glimpse, Scene.traded, Scene.finished))
  before = copy race
  race.press(:naga)
  expect race == before
}

test "coming home, a key works its own crew's boat" {
  var race = row_until(:homeward)
  race.press(:hamsa)
  home = race.home else panic("the boats have traded places")
  expect (home.naga.splashes, home.hamsa.splashes) == (0, 1)
}

test "the clock stops at the finish" {
  var race = row_until(:finished)
  race.tick()
  expect race == row_until(:finished)
}
