// How far a race runs at each picture, press and release. Times are milliseconds on the browser's
// clock, and each method returns how many of them the race should now run for.

// A race runs for this long after a picture, and then waits for the next. `show_picture`'s claim
// has the figure too, so that retuning this can't quietly change what's promised.
const longest_stall = 300.0

// A time for which the race stood still.
data Wait { began: F64 = 0.0, ended: F64 = 0.0 }

pub type RaceClock {
  // When the race stops to wait, unless there's another picture by then.
  waits_from: F64 = 0.0,
  // The time that the race has been run up to.
  run_to: F64 = 0.0,
  // This is kept since a busy browser may only hear a press after the wait that it was made in.
  last_wait: Wait = Wait {},
}
  claim not @run_to > @waits_from

pub fn RaceClock.new() -> RaceClock { RaceClock {} }

pub fn RaceClock.show_picture(edit self, time: F64) -> F64 {
  claim identical(@waits_from, max(old @waits_from, time + 300.0))
  claim not result > old @waits_from - old @run_to

  ms = @catch_up(time)
  if time > @waits_from {
    @last_wait = Wait { began: @waits_from, ended: time }
    @run_to = time
  }

  @waits_from = max(@waits_from, time + longest_stall)
  ms
}

// Nobody can know what a press was aimed at while the race waited, so for that this is none.
pub fn RaceClock.press(edit self, time: F64) -> F64? {
  claim identical(@waits_from, old @waits_from)
  claim if time > @waits_from { result is none }
  claim if result is some(ms) {
    identical(ms, @run_to - old @run_to)
  } else {
    identical(self, old self)
  }

  if time > @waits_from or @last_wait.began < time < @last_wait.ended { return none }
  @catch_up(time)
}

// Runs the race up to this time, but never backward, and never into a wait. It refuses nothing, so
// it's all that a release needs.
pub fn RaceClock.catch_up(edit self, time: F64) -> F64 {
  claim identical(@waits_from, old @waits_from)
  claim identical(result, @run_to - old @run_to)

  from = @run_to
  @run_to = max(from, min(time, @waits_from))
  @run_to - from
}
