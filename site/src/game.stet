// The page's state: who is playing, the festival, the race that's showing, and its clock.
import router
import ./history
import ./rules/crew { Both, Crew }
import ./rules/festival { Festival, Night, Score }
import ./rules/pilot { Pilot, Skipper }
import ./rules/race_clock { RaceClock }
import ./rules/river { Reel, last_reel }
import ./rules/screening { Screening }

// Behind the opening titles, the computer races itself. A festival is playing whenever it isn't
// paused, even while a result is showing.
pub type Mode = titles | playing | paused

// What a press was made with.
pub type Grip = key(Text) | pointer(Int)

pub var mode = Mode.titles
pub var screening = demonstration()
pub var festival = Festival(1)

pub live night: Night = if @mode == :titles { :floats } else { @festival.night() }

// The pads and Pause stay through a pause, and go as the first boat crosses the line.
pub live has_race_controls = @mode != :titles and @screening.race.outcome() is none

// A pause can be zoomed. The lock lasts until the result is shown, since the players may tap for a
// moment past the line.
pub live is_zoom_locked = @mode == :playing and not @screening.is_over()

// Who rows the Hamsa, unless it's a second player.
var rival: Skipper? = none

var clock = RaceClock()

// Each crew's latest press, which is the only one that it can be holding.
var grips: Both<Grip?> = Both { naga: none, hamsa: none }

fn any_reel() -> Reel { 1 + Random.below(last_reel) }

fn demonstration() -> Screening {
  reel = any_reel()
  Screening(reel, [Pilot(:naga, :champion, reel), Pilot(:hamsa, :trickster, reel)])
}

pub fn show_titles() {
  @mode = :titles
  @screening = demonstration()
}

// An address such as /?reel=9 chooses the first reel.
pub fn begin_festival(skipper: Skipper?) {
  @rival = skipper
  @festival = Festival(Reel.of(router.query("reel")?.to_int() else 0) else any_reel())
  begin_race(@festival.reel)
}

pub fn go_on() {
  @festival.go_on()
  begin_race(@festival.reel)
}

fn begin_race(reel: Reel) {
  @mode = :playing
  @screening =
    Screening(reel, if @rival is some(skipper) { [Pilot(:hamsa, skipper, reel)] } else { [] })
}

pub fn pause() {
  if not @has_race_controls { return }
  @mode = :paused
  for crew in Crew.all { @screening.let_go(crew) }
}

pub fn resume() {
  if @mode == :paused { @mode = :playing }
}

// This brings the race up to date for a picture that's about to be drawn. The clock hears of every
// picture, so that time in a pause isn't made up afterward.
pub fn show_picture(time: F64) {
  ms = @clock.show_picture(time)
  match @mode {
    :titles => run_demonstration(ms)
    :playing => run_race(ms)
    :paused => {}
  }
}

// It shows nothing but rowing, and starts again when it's over.
fn run_demonstration(ms: F64) {
  @screening.advance(ms)
  if @screening.is_over() { @screening = demonstration() }
  @screening.skip_to_rowing()
}

fn run_race(ms: F64) {
  @screening.advance(ms)
  keep_score()
}

// The festival follows tonight's race. As its last race finishes, a lone player's tally is saved.
fn keep_score() {
  score = Score { outcome: @screening.race.outcome(), verdict: @screening.verdict() }
  if @festival.follow(score) is some(outcome) and @rival is some(skipper) {
    history.count_festival(skipper, outcome)
  }
}

// A press is judged at the time when it happened, and not at the frame before.
pub fn press(crew: Crew, grip: Grip, time: F64) {
  if @mode != :playing { return }
  run_race(@clock.press(time) else return)
  @screening.press(crew)
  @grips.of(crew) = grip
}

// So is letting go. Unlike a press, it counts while the race waits for a picture, or a key that was
// no longer down could go on to make a call.
pub fn let_go(grip: Grip, time: F64) {
  if @mode != :playing { return }
  for crew in Crew.all {
    if @grips.of(crew) != grip { continue }
    run_race(@clock.catch_up(time))
    @screening.let_go(crew)
  }
}
