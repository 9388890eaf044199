type Input = press | release

// This is in twentieths of a second, so that inputs often fall just on the end of the first 0.3 s.
type Gap = Int where 1 <= it <= 20

// An input is made some time after a picture, and before the next. A busy browser may not
// hear it until that one has been drawn.
data Heard { input: Input, after: Gap, is_late: Bool }
data Picture { gap: Gap, inputs: List<Heard> }

fn ms(gap: Gap) -> F64 { 50.0 * F64(gap) }

// How long the race runs for at an input, or none if that does nothing.
fn hear(edit clock: RaceClock, input: Input, time: F64) -> F64? {
  if input == :press { clock.press(time) } else { clock.catch_up(time) }
}

test "whatever is pressed, a race runs for just the first 0.3 s after each picture" (
  pictures: List<Picture>,
) {
  var clock = RaceClock(), drawn_at = 1000.0
  expect clock.show_picture(drawn_at) == 0.0
  for picture in pictures {
    inputs = picture.inputs.filter(heard => heard.after < picture.gap)
    var run = 0.0
    for heard in inputs.filter(heard => not heard.is_late) {
      before = run
      step = hear(edit clock, heard.input, drawn_at + ms(heard.after))
      run += step else 0.0
      expect run <= 300.0
      expect (step is none) == (heard.input == :press and ms(heard.after) > 300.0)
      if step is not none { expect run == max(before, min(ms(heard.after), 300.0)) }
    }

    run += clock.show_picture(drawn_at + ms(picture.gap))
    expect run == min(ms(picture.gap), 300.0)

    for heard in inputs.filter(heard => heard.is_late) {
      is_blind = heard.input == :press and ms(heard.after) > 300.0
      expect hear(edit clock, heard.input, drawn_at + ms(heard.after))
        == if is_blind { none } else { some(0.0) }
    }

    drawn_at += ms(picture.gap)
  }
}

// After a stall, Chromium hears the keys first, then draws a picture that's stamped with the time
// when the stall began, and only then one that's up to date.
test "a picture with an old stamp doesn't let the keys before it add to a stall" {
  var clock = RaceClock()
  _ = clock.show_picture(1000.0)
  var run = 0.0
  for time in [1200.0, 1800.0, 2100.0] {
    run += clock.press(time) else 0.0
    run += clock.catch_up(time + 50.0)
  }

  run += clock.show_picture(1016.0)
  run += clock.show_picture(2200.0)
  expect run == 316.0
}
