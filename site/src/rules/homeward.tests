// A boat at 24 m, with rings at 14 m, 8 m and 2 m ahead of it.
fn three_rings() -> Homeward {
  Homeward { rings: [2000, 8000, 14_000].map(position => Ring { position }), position: 24_000 }
}

fn press_after(gaps: [Int]) -> Homeward {
  var boat = three_rings()
  for gap in gaps {
    for _ in 0..gap { boat.tick() }
    boat.press()
  }

  boat
}

test "a press is judged by how near it is to the ring's center" {
  strikes = [88, 89, 95, 96, 100, 104, 105, 111, 112].map(gap => press_after([gap]).last_strike)
  expect strikes == [:splash, :early, :early, :clean, :clean, :clean, :late, :late, :splash]
}

// A boat at top speed, this far short of its only ring.
fn nearing(short_by: Int, is_broken: Bool) -> Homeward {
  Homeward { rings: [Ring { position: 50_000, is_broken }], position: 50_000 + short_by }
}

fn press_and_run(take boat: Homeward, ticks: Int) -> Homeward {
  boat.press()
  for _ in 0..ticks { boat.tick() }
  boat
}

test "a broken ring has the same width and heart as a whole one, and its rim snags" {
  (is_broken, early, late) =
    each((false, Strike.early, Strike.late), (true, Strike.snag, Strike.snag))
  strikes = [1101, 1100, 451, 450, -450, -451, -1100, -1101].map(
    short_by => press_and_run(nearing(short_by, is_broken), 0).last_strike
  )
  expect strikes == [:splash, early, early, :clean, :clean, late, late, :splash]
}

test "striking 0.8 m early costs 0.59 m on a whole ring, and 3.1 m on a broken one" {
  (is_broken, mark, cost) = each((false, Strike.early, 590), (true, Strike.snag, 3100))
  boat = press_and_run(nearing(800, is_broken), 200)
  expect boat.marks == [mark] and boat.rings_struck() == 1

  // The other boat reaches the ring's center 8 ticks later.
  clean = press_and_run(nearing(0, is_broken), 192)
  expect clean.marks == [:clean] and boat.position - clean.position == cost
}

test "the next press replaces a snag's penalty" {
  rings = [Ring { position: 47_000 }, Ring { position: 50_000, is_broken: true }]
  (ticks, strike, speed) =
    each((10, Strike.splash, 30), (25, Strike.early, 80), (40, Strike.clean, 100))
  snagged = press_and_run(Homeward { rings, position: 49_000 }, ticks)
  expect snagged.marks == [:snag] and snagged.speed == 50
  boat = press_and_run(snagged, 1)
  expect boat.last_strike == strike and boat.speed == speed
}

test "a broken ring is missed like any other, and a snag ends a miss's penalty" {
  rings = [46_000, 50_000].map(position => Ring { position, is_broken: true })
  var boat = Homeward { rings, position: 50_000 }
  for _ in 0..60 { boat.tick() }
  expect boat.marks == [:missed] and boat.speed == 45

  // The miss had 102 ticks still to run.
  boat = press_and_run(boat, 75)
  expect boat.marks == [:missed, :snag] and boat.speed == 100
}

test "the rings are struck in reverse order" {
  boat = press_after([100, 68])
  expect [0, 1, 2].map(ring => boat.mark_of(ring)) == [none, :late, :clean]
  expect boat.next_ring()?.position == 2000
}

test "a ring can't be struck twice" {
  boat = press_after([100, 1])
  expect boat.marks == [:clean] and boat.splashes == 1
}

test "a ring that goes by slows the boat until it strikes another" {
  var boat = three_rings()
  for _ in 0..112 { boat.tick() }
  expect boat.marks == [:missed] and boat.speed == 45

  // That's 4.8 m from the next ring, at 45 mm a tick.
  for _ in 0..107 { boat.tick() }
  boat.press()
  expect boat.marks == [:missed, :clean] and boat.speed == 100
}

test "after a splash, the ring can still be struck by a crew that waits" {
  expect press_after([85, 29]).marks == []
  expect press_after([85, 30]).marks == [:early]
  expect press_after([85, 50]).marks == [:clean]
}

test "in open water a boat gets over a splash" {
  var boat = Homeward { rings: [], position: 50_000 }
  boat.press()
  expect boat.speed == 30
  for _ in 0..140 { boat.tick() }
  expect boat.speed == 100
}

// Where a boat is after 5 s, if it lets its only ring go by and presses in these ticks.
fn position_after_splashing(ticks: [Int]) -> Int {
  var boat = Homeward { rings: [Ring { position: 90_000 }], position: 100_000 }
  for tick in 0..500 {
    if ticks.has(tick) { boat.press() }
    boat.tick()
  }

  expect boat.marks == [:missed] and boat.splashes == ticks.size
  boat.position
}

test "a splash just after a missed ring doesn't make up for the miss" {
  expect position_after_splashing([113]) > position_after_splashing([])
}

type StrokeGap = Int where 30 <= it <= 150

test "whatever the rhythm, no splash gets a boat home sooner" (gaps: [StrokeGap; 3]) {
  var rival = Outward()
  for _ in 0..1000 { rival.tick(20) }
  for gap in gaps {
    rival.press()
    for _ in 0..gap { rival.tick(20) }
  }

  rival.run_on()
  var boat = Homeward.inherit(rival)
  while not boat.is_home() {
    var pressed = copy boat
    pressed.press()
    if pressed.splashes == 1 {
      expect ticks_to_drift_home(pressed) >= ticks_to_drift_home(boat)
    }

    for _ in 0..7 { boat.tick() }
  }
}

fn ticks_to_drift_home(take boat: Homeward) -> Int {
  var ticks = 0
  while not boat.is_home() {
    boat.tick()
    ticks += 1
  }

  ticks
}
