// The page's state: the race that's showing, and the clock that runs it.
import router
import ./rules/crew { Crew }
import ./rules/river { Reel, last_reel }
import ./rules/screening { Screening }

// If the browser stalls for longer than this many milliseconds, the race waits for it.
const longest_stall = 300.0

pub var screening = Screening(choose_reel(), [])

// The time on the browser's clock that the race has been run up to.
var shown_until: F64? = none

// An address such as /?reel=7 fixes the reel.
fn choose_reel() -> Reel {
  asked = router.query("reel")?.to_int() else 0
  Reel.of(asked) else (1 + Random.below(last_reel))
}

pub fn run_until(time: F64) {
  from = @shown_until else time
  @shown_until = max(from, time)
  @screening.advance((time - from).clamp(0.0, longest_stall))
}

// A press is judged at the time when it happened, and not at the frame before.
pub fn press(crew: Crew, time: F64) {
  run_until(time)
  @screening.press(crew)
}
