// These read pixels from the canvas, to check that the picture shows what happened.
import test_tabs { BrowserTab, becomes_true, css, wait }
import ./playing {
  begin_night, begin_race, boat_x, full_size, has_ring, lower_waterline, row, tone_at,
  upper_waterline,
}
import ./rules/festival { Night }

with test_tabs

test "each stroke leaves a ring where it was made, in its own lane" {
  set_time_limit(3m)
  tab = begin_race(device: full_size)
  row(tab, "a", [500, 500, 500])

  // At 10 m a second, the strokes were made 5, 10 and 15 m back.
  places = [2.5, 5.0, 7.5, 10.0, 12.5, 15.0, 20.0]
  expect places.filter(meters => has_ring(tab, upper_waterline, meters)) == [5.0, 10.0, 15.0]
  expect not places.any(meters => has_ring(tab, lower_waterline, meters))
}

// Whether the hulls in the upper and the lower lane are white.
fn white_hulls(tab: BrowserTab) -> List<Bool> {
  [upper_waterline, lower_waterline].map(y => tone_at(tab, boat_x + 64.0, y - 8.0) > 128)
}

test "at the splice the boats trade lanes, and the rings stay where they were" {
  set_time_limit(3m)
  tab = begin_race(device: full_size)
  wait(13s)
  row(tab, "a", [500, 500])

  // That stroke was 20 ms before the turn, and the boat ran on for 10 m behind the title card.
  row(tab, "a", [2750])
  expect white_hulls(tab) == [false, true] and has_ring(tab, upper_waterline, 10.2)
  wait(1500ms)
  expect white_hulls(tab) == [true, false] and has_ring(tab, upper_waterline, 10.2)
  expect not has_ring(tab, lower_waterline, 10.2)
}

test "the chart has a dot for each ring, and each boat where it is" {
  set_time_limit(3m)
  tab = begin_race(device: full_size)
  row(tab, "l", [500, 500, 500])

  // The chart begins at x = 132, with 4 pixels to a meter, and the boats started 2 m out.
  dots = [2.0, 4.0, 7.0, 9.0, 12.0, 14.0].filter(
    meters => tone_at(tab, 132.0 + 4.0 * meters, 370.0) > 200
  )
  expect dots == [2.0, 7.0, 12.0]
  expect tone_at(tab, 132.0 + 4.0 * 17.0 + 16.0, 371.0) > 200
  expect tone_at(tab, 132.0 + 4.0 * 17.0 + 16.0, 351.0) < 100
}

test "the chart shows which rings are broken" {
  set_time_limit(3m)
  tab = begin_race(device: full_size)
  row(tab, "l", [500, 750, 750, 500])

  // Only a broken ring's mark reaches this far above the chart's line.
  places = [2.0, 7.0, 14.5, 21.1]
  expect places.all(meters => tone_at(tab, 132.0 + 4.0 * meters, 370.0) > 200)
  expect places.filter(meters => tone_at(tab, 132.0 + 4.0 * meters, 365.0) > 200) == [14.5]
}

// A sample of the pixels in the close-up of the hyacinths.
fn close_up(tab: BrowserTab) -> List<Int> {
  List.filled_by(48, i => tone_at(tab, 1142.0 + 5.0 * F64(i / 3), 338.0 + 30.0 * F64(i % 3)))
}

// How many of those change in a quarter of a second.
fn stirring(tab: BrowserTab) -> Int {
  before = close_up(tab)
  wait(250ms)
  var changed = 0
  for i, tone in close_up(tab) {
    if (tone - before[i]).abs() > 30 { changed += 1 }
  }

  changed
}

test "the hyacinths have all but stopped before the river turns" {
  set_time_limit(3m)
  tab = begin_race(device: full_size)
  expect stirring(tab) >= 12
  wait(13_500ms)
  expect stirring(tab) <= 3
}

// How much the wear hides of the picture at a few points.
fn wear(tab: BrowserTab) -> List<Int> {
  List.filled_by(8, i => tab.color_at(css(".wear"), 20.0 * F64(i + 1), 10.0).a)
}

test "the film flickers, unless someone has asked for less motion" {
  set_time_limit(3m)
  tab = begin_race()
  for is_calm in [false, true] {
    tab.set_reduced_motion(is_calm)
    wait(250ms)
    before = wear(tab)
    wait(250ms)
    expect (wear(tab) == before) == is_calm
  }
}

test "the film jumps at the splice, unless someone has asked for less motion" {
  set_time_limit(3m)
  is_calm = each(false, true)
  tab = begin_race()
  tab.set_reduced_motion(is_calm)
  wait(17_250ms)

  // A strip that hasn't slipped still has its black band across the middle of the window.
  expect [100.0, 200.0, 300.0].all(x => tone_at(tab, x, 180.0) < 15) == is_calm
}

// The average tone along the back of the crowd in the lower lane.
fn crowd_tone(tab: BrowserTab) -> Int {
  List.filled_by(40, i => tone_at(tab, 60.0 + 29.0 * F64(i), 545.0)).sum() / 40
}

test "the crowd is still sitting when the water has slackened, and rises before the turn" {
  set_time_limit(8m)
  tab = begin_night(each(Night.dusk, Night.floats, Night.moon))
  sitting = crowd_tone(tab)
  wait(11_750ms)
  expect crowd_tone(tab) - sitting < 15
  wait(1750ms)
  expect crowd_tone(tab) - sitting > 25
}

test "a ring that's drawn under the prow is struck cleanly, and goes out" {
  set_time_limit(3m)
  tab = begin_race(device: full_size)
  wait(12_730ms)
  row(tab, "a", [500, 790])

  // That's the turn. The trip home begins 6 s later, 17.9 m from the last ring.
  wait(7730ms)
  expect has_ring(tab, upper_waterline, 0.6) and has_ring(tab, upper_waterline, 5.6)
  wait(60ms)
  row(tab, "l", [190])
  expect tab.is_visible("Clean!")
  expect has_ring(tab, upper_waterline, 3.1)
  expect tone_at(tab, boat_x + 32.0 * 1.9, upper_waterline + 14.0) < 200
}

// The tones across the letter on a lane's flag.
fn letter(tab: BrowserTab, waterline: F64) -> List<Int> {
  List.filled_by(
    72,
    i => tone_at(tab, boat_x + 188.0 + F64(i / 3), waterline - 64.0 - 7.0 * F64(i % 3)),
  )
}

test "the winners' raised paddles don't cover the letter on their flag" {
  set_time_limit(3m)
  tab = begin_race()

  // Nobody rows, so it's a dead heat, and both crews cheer.
  wait(20s)
  tab.resize(1280, 720)
  wait(250ms)
  rowing = [upper_waterline, lower_waterline].map(y => letter(tab, y))
  expect rowing.all(tones => tones.has(5) and tones.has(240))
  expect becomes_true(10s, () => tab.is_visible("A dead heat"))
  expect [upper_waterline, lower_waterline].map(y => letter(tab, y)) == rowing
}

// The tones at 58 points along a line across the frame, from the darkest to the brightest.
fn tones_along(tab: BrowserTab, y: F64) -> List<Int> {
  List.filled_by(58, i => tone_at(tab, 60.0 + 17.0 * F64(i), y)).sorted()
}

test "each night has its own sky and bank, and rings stand out from the water on all three" {
  set_time_limit(8m)
  (night, sky, has_moon) =
    each((Night.dusk, 170, false), (Night.floats, 20, false), (Night.moon, 80, true))
  tab = begin_night(night)
  row(tab, "a", [500, 500, 500])
  for top in [0.0, 384.0] { expect (tones_along(tab, top + 30.0)[29] - sky).abs() <= 25 }
  expect (tone_at(tab, 896.0, 20.0) == 250 and tone_at(tab, 896.0, 4.0) < 190) == has_moon

  // Only the floats have lamps at the water's edge.
  lamps =
    List.filled_by(300, i => tone_at(tab, 60.0 + 2.0 * F64(i), 174.0)).count(tone => tone > 235)
  expect (lamps >= 10) == (night == :floats)

  places = [2.5, 5.0, 7.5, 10.0, 12.5, 15.0]
  expect places.filter(meters => has_ring(tab, upper_waterline, meters)) == [5.0, 10.0, 15.0]

  // The water mirrors a little of the sky, but stays about a fifth as bright as a heart.
  expect (tones_along(tab, lower_waterline + 20.0)[29] - 50).abs() <= 10
}
