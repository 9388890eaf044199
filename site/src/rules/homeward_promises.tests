// A proof is about the calls that return, so these run the promises through real trips.

// Gaps of 0.3 and 0.47 s by turns for 22 s, which break as many rings as any race can.
fn worst_stutter() -> Outward {
  var boat = Outward()
  for tick in 0..2200 {
    if tick % 77 is 0 | 30 { boat.press() }
    boat.tick(20)
  }

  boat
}

test "the most broken rings that a race can have are all matched at top speed" {
  rival = worst_stutter()
  expect rival.rings.size == 58 and rival.rings.count(ring => ring.is_broken) == 56
  aims = List.filled_by(58, i => if i % 2 == 0 { Aim(-350) } else { Aim(450) })
  (boat, ticks) = any_rhythm_can_be_matched(rival, aims)
  expect boat.marks.count(mark => mark == :clean) == 58
  expect ticks == (rival.position + 10_000).ceil_div(100)
}

test "a snagged boat makes 2.5 m in half a second" {
  rival = worst_stutter()

  // The last stroke was 1.05 m back, and the ring before it is 2.64 m farther.
  boat = a_snag_is_paid_for(Homeward.inherit(rival), 50)
  expect boat.marks == [:snag] and rival.position - boat.position == 2500
}
