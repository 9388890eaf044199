// A boat at 24 m, with rings at 14 m, 8 m and 2 m ahead of it.
fn three_rings() -> Homeward {
  Homeward { rings: [2000, 8000, 14_000].map(position => Ring { position }), position: 24_000 }
}

fn press_after(gaps: [Int]) -> Homeward {
  var boat = three_rings()
  for gap in gaps {
    for _ in 0..gap { boat.tick() }
    boat.press()
  }

  boat
}

test "a press is judged by how near it is to the ring's center" {
  strikes = [88, 89, 95, 96, 100, 104, 105, 111, 112].map(gap => press_after([gap]).last_strike)
  expect strikes == [:splash, :early, :early, :clean, :clean, :clean, :late, :late, :splash]
}

test "the rings are struck in reverse order" {
  boat = press_after([100, 68])
  expect [0, 1, 2].map(ring => boat.mark_of(ring)) == [none, :late, :clean]
  expect boat.next_ring()?.position == 2000
}

test "a ring can't be struck twice" {
  boat = press_after([100, 1])
  expect boat.marks == [:clean] and boat.splashes == 1
}

test "a ring that goes by slows the boat until it strikes another" {
  var boat = three_rings()
  for _ in 0..112 { boat.tick() }
  expect boat.marks == [:missed] and boat.speed == 45

  // That's 4.8 m from the next ring, at 45 mm a tick.
  for _ in 0..107 { boat.tick() }
  boat.press()
  expect boat.marks == [:missed, :clean] and boat.speed == 100
}

test "after a splash, the ring can still be struck by a crew that waits" {
  expect press_after([85, 29]).marks == []
  expect press_after([85, 30]).marks == [:early]
  expect press_after([85, 50]).marks == [:clean]
}

test "in open water a boat gets over a splash" {
  var boat = Homeward { rings: [], position: 50_000 }
  boat.press()
  expect boat.speed == 30
  for _ in 0..140 { boat.tick() }
  expect boat.speed == 100
}

// Where a boat is after 5 s, if it lets its only ring go by and presses in these ticks.
fn position_after_splashing(ticks: [Int]) -> Int {
  var boat = Homeward { rings: [Ring { position: 90_000 }], position: 100_000 }
  for tick in 0..500 {
    if ticks.has(tick) { boat.press() }
    boat.tick()
  }

  expect boat.marks == [:missed] and boat.splashes == ticks.size
  boat.position
}

test "a splash just after a missed ring doesn't make up for the miss" {
  expect position_after_splashing([113]) > position_after_splashing([])
}

type StrokeGap = Int where 30 <= it <= 150

test "whatever the rhythm, no splash gets a boat home sooner" (gaps: [StrokeGap; 3]) {
  var rival = Outward()
  for _ in 0..1000 { rival.tick(20) }
  for gap in gaps {
    rival.press()
    for _ in 0..gap { rival.tick(20) }
  }

  rival.run_on()
  var boat = Homeward.inherit(rival)
  while not boat.is_home() {
    var pressed = copy boat
    pressed.press()
    if pressed.splashes == 1 {
      expect ticks_to_drift_home(pressed) >= ticks_to_drift_home(boat)
    }

    for _ in 0..7 { boat.tick() }
  }
}

fn ticks_to_drift_home(take boat: Homeward) -> Int {
  var ticks = 0
  while not boat.is_home() {
    boat.tick()
    ticks += 1
  }

  ticks
}
