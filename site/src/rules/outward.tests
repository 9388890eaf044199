// Presses at once, and again after each gap, in still water.
fn row(gaps: [Int]) -> Outward {
  var boat = Outward()
  boat.press()
  for gap in gaps {
    for _ in 0..gap { boat.tick(0) }
    boat.press()
  }

  boat
}

fn places(boat: Outward) -> List<Int> { boat.rings.map(ring => ring.position) }

fn breaks(boat: Outward) -> List<Bool> { boat.rings.map(ring => ring.is_broken) }

test "even strokes leave evenly spaced rings" {
  boat = row([60, 60, 60])
  expect places(boat) == [2000, 8000, 14_000, 20_000]
  expect boat.last_press == :even
}

test "a stroke is judged by its gap and by the gap before" {
  expect judge(65, 60) == (:even, 100)
  expect judge(66, 60) == (:ragged, 99)
  expect judge(50, 60) == (:ragged, 95)
  expect judge(80, 45) == (:ragged, 88)
  expect judge(45, 45) == (:even, 100)
  expect judge(40, 40) == (:rushed, 90)
  expect judge(30, 80) == (:rushed, 75)
  expect judge(81, 81) == (:late, 100)
}

test "a stutter leaves its rhythm on the water, and covers less of it" {
  // The speeds after the strokes are 100, 100, 78 and 88.
  expect places(row([80, 40, 80, 40])) == [2000, 10_000, 14_000, 20_240, 23_760]
}

test "a boat that isn't rowed slows to the speed of the current" {
  var boat = row([])
  for _ in 0..200 { boat.tick(20) }
  before = boat.position
  boat.tick(20)
  expect boat.position - before == 20
}

test "hammering clashes the paddles until the crew pauses" {
  expect places(row([29, 29, 29, 29])) == [2000]
  expect row([29, 29]).last_press == :clash

  // The boat has 10 ticks at top speed, and then 40 at three quarters of it.
  expect places(row([10, 10, 30])) == [2000, 6000]
}

test "a gap that's 0.16 s off leaves a whole ring" {
  boat = row([50, 50, 66])
  expect places(boat) == [2000, 7000, 12_000, 18_600]
  expect breaks(boat) == [false, false, false, false]
  expect breaks(row([66, 50])) == [false, false, false]
}

test "a gap that's 0.17 s off leaves a broken ring, and the next even one is whole" {
  boat = row([50, 50, 67, 67])
  expect places(boat) == [2000, 7000, 12_000, 18_700, 24_596]
  expect breaks(boat) == [false, false, false, true, false]
  expect breaks(row([67, 50])) == [false, false, true]
}

test "a rushed stroke breaks its ring only if it's a full stutter too" {
  boat = row([70, 70, 35])
  expect places(boat) == [2000, 9000, 16_000, 19_500] and boat.last_press == :rushed
  expect breaks(boat) == [false, false, false, true]
  expect breaks(row([46, 30, 30])) == [false, false, false, false]
}

test "the first two rings are whole, however long the crew waits for them" {
  var boat = Outward()
  for gap in [500, 30] {
    for _ in 0..gap { boat.tick(20) }
    boat.press()
  }

  expect breaks(boat) == [false, false]
}

test "a gap is counted from the last stroke, and not from a clash" {
  expect breaks(row([60, 20, 40])) == [false, false, false]
  expect breaks(row([60, 20, 60])) == [false, false, true]
}

test "a beat that slides by 0.05 s a stroke stays even" {
  gaps = [45, 50, 55, 60, 65, 70, 75, 80, 75, 70, 65, 60, 55, 50, 45]
  boat = row(gaps[..each(0..=gaps.size)])
  expect boat.last_press == :even and boat.speed == 100 and not breaks(boat).has(true)
}
