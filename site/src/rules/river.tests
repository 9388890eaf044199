// People share reels by their addresses, so these moments have to outlast any change to the code or
// to its random numbers.
test "a reel always turns at the same moment" {
  reels: List<Reel> = [1, 2, 9, 10, 333, 1330, 9999]
  expect reels.map(reel => River(reel).turns_at) == [1963, 1481, 1402, 2164, 1400, 2200, 1885]

  var checksum = 0
  for reel in 1..=9999 { checksum += reel * River(reel).turns_at }
  expect checksum == 89_989_085_591
}

test "the reels turn in every second from the 14th to the 22nd" {
  var seconds = Set<Int>()
  for reel in 1..=200 { seconds.add(River(reel).turns_at / 100) }
  for whole in 14..22 { expect seconds.has(whole) }
}

test "the current slackens, stops and runs backwards" {
  river = River { reel: 1, turns_at: 1500 }
  expect [0, 1000, 1250, 1500, 1750, 9000].map(now => river.current(now))
    == [20, 20, 10, 0, -10, -20]
}

test "the crowd takes a second to rise" {
  river = River { reel: 1, turns_at: 1500 }
  expect [0, 1300, 1350, 1400, 9000].map(now => river.crowd_standing(now)) == [0, 0, 50, 100, 100]
}
