// A boat on its way out from Phnom Penh, leaving a ring at every stroke.
//
// A bare figure in a claim is README.md's. It's written out in place of the code's constant, so
// that retuning the constant fails a proof, and can't quietly change what's promised.
import ./river { Current }
import ./units { meter, recovery, top_speed }

// The boats start clear of the finish line, so that even the first ring comes before it.
pub const mooring = 2 * meter

// A stroke has its full power if it comes at least this many ticks after the one before.
pub const full_swing = 45

// A stroke carries the boat for this many ticks, and then the water begins to slow it.
pub const glide = 80

// Two gaps between strokes are even if they differ by no more than this many ticks.
pub const leeway = 5

// How far a boat runs on, with its paddles up, behind the title card.
pub const run_on_distance = 10 * meter

// The most speed that a stutter costs, at one for each tick beyond the leeway.
const full_stutter = 12

const weakest_speed = 75
const drag = 2

pub const least_spacing = weakest_speed * recovery

// What a stroke leaves on the water. It's broken if the stroke paid a stutter's full price.
pub data Ring { position: Int, is_broken: Bool = false }

pub spec fn are_spaced(rings: [Ring]) -> Bool {
  every i in 0..rings.size {
    rings[i].position >= mooring
      and (i == 0 or rings[i].position - rings[i - 1].position >= least_spacing)
  }
}

// What came of pressing the key. A clash is the only one that isn't a stroke, and it spoils what's
// left of the stroke before.
pub type Stroke = even | ragged | rushed | late | clash

pub type Outward {
  pub readonly position: Int = mooring,
  pub readonly speed: Int = 0,
  // The rings, in the order in which they were made.
  pub readonly rings: List<Ring> = [],
  pub readonly last_press: Stroke? = none,
  pub readonly since_press: Int = recovery,
  pub readonly since_stroke: Int = recovery,
  // The ticks between the last two strokes, which the next gap has to repeat to be even.
  pub readonly beat: Int? = none,
}
  claim @position >= mooring and 0 <= @speed <= top_speed
  claim are_spaced(@rings)
  claim 0 <= @since_press <= @since_stroke
  claim (@beat is none) == (@rings.size < 2)
  // A stroke carries the boat clear of its ring before the paddles are ready for another.
  claim if @since_stroke < recovery { @speed >= weakest_speed }
  claim if @rings.last() is some(ring) {
    @position - ring.position >= weakest_speed * min(@since_stroke, recovery)
  }

pub fn Outward.new() -> Outward { Outward {} }

pub fn Outward.press(edit self) {
  spec is_ready = old @since_press >= recovery

  // A gap that differs from the last by 17 ticks, which is 0.17 s, breaks its ring.
  spec is_broken = old (@beat is some(beat) and (@since_stroke - beat).abs() >= 17)
  spec ring = Ring { position: old @position, is_broken }
  claim @rings == if is_ready { old @rings + [ring] } else { old @rings }
  claim @position == old @position

  // Nobody gets a broken ring for less than a stutter's full 12%, off a top speed of 100.
  claim if is_ready and is_broken { @speed <= 88 }

  if @since_press < recovery {
    @last_press = :clash
    @speed = min(@speed, weakest_speed)
    @since_press = 0
    return
  }

  gap: Int? = if @rings.is_empty() { none } else { @since_stroke }
  (stroke, speed) = judge(gap, @beat)
  @rings.push(Ring { position: @position, is_broken: stutter_cost(gap, @beat) == full_stutter })
  @last_press = stroke
  @speed = speed
  @beat = gap
  @since_press = 0
  @since_stroke = 0
}

// The first stroke has no gap before it, and the second has no beat to keep.
fn stutter_cost(gap: Int?, beat: Int?) -> Int {
  ticks = gap else return 0
  ((ticks - (beat else ticks)).abs() - leeway).clamp(0, full_stutter)
}

// Names a stroke and gives the boat's speed after it.
fn judge(gap: Int?, beat: Int?) -> (Stroke, Int) {
  ticks = gap else return (:even, top_speed)
  wobble = stutter_cost(gap, beat)
  haste = 2 * max(full_swing - ticks, 0)
  speed = max(top_speed - wobble - haste, weakest_speed)
  if haste > wobble { return (:rushed, speed) }
  if wobble > 0 { return (:ragged, speed) }
  (if ticks > glide { :late } else { :even }, speed)
}

pub fn Outward.tick(edit self, current: Current) {
  claim @rings == old @rings

  if @since_stroke >= glide { @speed = max(@speed - drag, 0) }
  @position += max(@speed, current)
  @since_press += 1
  @since_stroke += 1
}

// This leaves open water between the boat and its last ring, even one that was made at the very
// moment of the turn, so that whoever inherits the ring can see it coming.
pub fn Outward.run_on(edit self) {
  claim @rings == old @rings and @position == old @position + run_on_distance

  @position += run_on_distance
}
