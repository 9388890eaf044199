// How far a race runs at each picture, press and release. Times are milliseconds on the browser's
// clock, and each method returns how many of them the race should now run for.

// If the browser stalls for longer than this, the race waits for it.
const longest_stall = 300.0

pub type RaceClock {
  // The time that the race has been run up to.
  shown_until: F64? = none,
  // How much more of a stall the race will run through, before the next frame or press.
  stall_left: F64 = longest_stall,
}

pub fn RaceClock.new() -> RaceClock { RaceClock {} }

pub fn RaceClock.show_picture(edit self, time: F64) -> F64 {
  ms = @catch_up(time)
  @stall_left = longest_stall
  ms
}

// This is none if the press does nothing.
pub fn RaceClock.press(edit self, time: F64) -> F64? { @show_picture(time) }

pub fn RaceClock.catch_up(edit self, time: F64) -> F64 {
  from = @shown_until else time
  @shown_until = max(from, time)
  ms = (time - from).clamp(0.0, @stall_left)
  @stall_left -= ms
  ms
}
