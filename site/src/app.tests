import test_tabs { wait }
import ./playing { begin_race, has_ring, lower_waterline, row, upper_waterline }

with test_tabs

test "each stroke leaves a ring where it was made, in its own lane" {
  tab = begin_race()
  row(tab, "a", [500, 500, 500])

  // At 10 m a second, the strokes were made 5, 10 and 15 m back.
  places = [2.5, 5.0, 7.5, 10.0, 12.5, 15.0, 20.0]
  expect places.filter(meters => has_ring(tab, upper_waterline, meters)) == [5.0, 10.0, 15.0]
  expect not places.any(meters => has_ring(tab, lower_waterline, meters))
}
