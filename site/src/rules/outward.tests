// Presses at once, and again after each gap, in still water.
fn row(gaps: [Int]) -> Outward {
  var boat = Outward()
  boat.press()
  for gap in gaps {
    for _ in 0..gap { boat.tick(0) }
    boat.press()
  }

  boat
}

test "even strokes leave evenly spaced rings" {
  boat = row([60, 60, 60])
  expect boat.rings == [2000, 8000, 14_000, 20_000]
  expect boat.last_press == :even
}

test "a stroke is judged by its gap and by the gap before" {
  expect judge(65, 60) == (:even, 100)
  expect judge(66, 60) == (:ragged, 99)
  expect judge(50, 60) == (:ragged, 95)
  expect judge(80, 45) == (:ragged, 88)
  expect judge(45, 45) == (:even, 100)
  expect judge(40, 40) == (:rushed, 90)
  expect judge(30, 80) == (:rushed, 75)
  expect judge(81, 81) == (:late, 100)
}

test "a stutter leaves its rhythm on the water, and covers less of it" {
  // The speeds after the strokes are 100, 100, 78 and 88.
  expect row([80, 40, 80, 40]).rings == [2000, 10_000, 14_000, 20_240, 23_760]
}

test "a boat that isn't rowed slows to the speed of the current" {
  var boat = row([])
  for _ in 0..200 { boat.tick(20) }
  before = boat.position
  boat.tick(20)
  expect boat.position - before == 20
}

test "hammering clashes the paddles until the crew pauses" {
  expect row([29, 29, 29, 29]).rings == [2000]
  expect row([29, 29]).last_press == :clash

  // The boat has 10 ticks at top speed, and then 40 at three quarters of it.
  expect row([10, 10, 30]).rings == [2000, 6000]
}
