// A proof is about the calls that return, so this runs a promise through a real trip.

test "the promise about broken rings times the strokes, and leaves out a clash" {
  gaps = [10, 50, 20, 30, 67, 51].map(ticks => List.filled(ticks, Current(20)))
  (boat, strokes) = only_a_full_stutter_breaks_a_ring(gaps)
  expect strokes == [10, 60, 110, 177, 228]
  expect boat.rings.map(ring => ring.is_broken) == [false, false, false, true, false]
}
