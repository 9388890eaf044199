// The page's state: who is playing, the festival, the race that's showing, and its clock.
import router
import ./history
import ./rules/crew { Both, Crew }
import ./rules/festival { Festival, Night, Score }
import ./rules/pilot { Pilot, Skipper }
import ./rules/river { Reel, last_reel }
import ./rules/screening { Screening }

// If the browser stalls for longer than this many milliseconds, the race waits for it.
const longest_stall = 300.0

// Behind the opening titles, the computer races itself.
pub type Mode = titles | racing | paused

// What a press was made with.
pub type Grip = key(Text) | pointer(Int)

pub var mode = Mode.titles
pub var screening = demonstration()
pub var festival = Festival(1)

pub live night: Night = if @mode == :titles { :floats } else { @festival.night() }
pub live is_under_way = @mode != :titles and @screening.race.outcome() is none

// Who rows the Hamsa, unless it's a second player.
var rival: Skipper? = none

// The time on the browser's clock that the race has been run up to.
var shown_until: F64? = none

// How much more of a stall the race will run through, before the next frame or press.
var stall_left = longest_stall

// Each crew's latest press, which is the only one that it can be holding.
var grips: Both<Grip?> = Both { naga: none, hamsa: none }

fn any_reel() -> Reel { 1 + Random.below(last_reel) }

fn demonstration() -> Screening {
  reel = any_reel()
  Screening(reel, [Pilot(:naga, :champion, reel), Pilot(:hamsa, :trickster, reel)])
}

pub fn show_titles() {
  @mode = :titles
  @screening = demonstration()
}

// An address such as /?reel=9 chooses the first reel.
pub fn begin_festival(skipper: Skipper?) {
  @rival = skipper
  @festival = Festival(Reel.of(router.query("reel")?.to_int() else 0) else any_reel())
  begin_race(@festival.reel)
}

pub fn go_on() {
  @festival.go_on()
  begin_race(@festival.reel)
}

fn begin_race(reel: Reel) {
  @mode = :racing
  @screening =
    Screening(reel, if @rival is some(skipper) { [Pilot(:hamsa, skipper, reel)] } else { [] })
}

pub fn pause() {
  if not @is_under_way { return }
  @mode = :paused
  for crew in Crew.all { @screening.let_go(crew) }
}

pub fn resume() {
  if @mode == :paused { @mode = :racing }
}

pub fn run_until(time: F64) {
  catch_up(time)
  @stall_left = longest_stall
}

fn catch_up(time: F64) {
  from = @shown_until else time
  @shown_until = max(from, time)
  if @mode == :paused { return }

  ms = (time - from).clamp(0.0, @stall_left)
  @stall_left -= ms
  @screening.advance(ms)
  if @mode == :titles {
    if @screening.is_over() { @screening = demonstration() }
    @screening.skip_to_rowing()
  } else {
    score = Score { outcome: @screening.race.outcome(), verdict: @screening.verdict() }
    if @festival.follow(score) is some(outcome) and @rival is some(skipper) {
      history.count_festival(skipper, outcome)
    }
  }
}

// A press is judged at the time when it happened, and not at the frame before.
pub fn press(crew: Crew, grip: Grip, time: F64) {
  if @mode != :racing { return }
  run_until(time)
  @screening.press(crew)
  @grips.of(crew) = grip
}

// So is letting go. That doesn't end a stall, or a hold's length would change the race.
pub fn let_go(grip: Grip, time: F64) {
  if @mode != :racing { return }
  for crew in Crew.all {
    if @grips.of(crew) != grip { continue }
    catch_up(time)
    @screening.let_go(crew)
  }
}
