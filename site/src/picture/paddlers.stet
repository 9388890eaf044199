// The people in a boat, in the boat's own coordinates.
import browser
import math { pi }
import /site/src/rules/crew { Crew }
import /site/src/rules/race { Race }
import /site/src/rules/units { recovery }
import ./ink { Pen, fill, line, mix, oval, scatter, silver, stroke }

const seats = 14
const hip_y = -13.0
const back_length = 19.0

// A stroke is drawn to last as long as the paddles take to come round, so the crew is seen to be
// ready just when the key is.
pub type Pose = paddling(ticks: Int) | tangled | cheering | slumped

pub fn Pose.of(race: Race, crew: Crew) -> Pose {
  if race.outcome() is some(outcome) {
    return if outcome == :won(crew.rival()) { :slumped } else { :cheering }
  }

  if race.home is some(home) {
    return if home.of(crew).is_tangled() { :tangled } else { :paddling(home.of(crew).since_press) }
  }

  boat = race.out.of(crew)
  if boat.last_press == :clash and boat.since_press < recovery { return :tangled }
  :paddling(if race.scene() == :outward { boat.since_stroke } else { recovery })
}

// How far back the paddles have been pulled, from 0 to 1.
pub fn Pose.pull(self) -> F64 {
  :paddling(ticks) = self else return 0.0
  (pi * min(F64(ticks) / F64(recovery), 1.0).pow(0.7)).sin()
}

// Both angles are in radians from upright. A positive lean is toward the bow, and a positive
// swing puts the paddle's blade toward it.
data Paddler { x: F64, lean: F64, swing: F64, hand_lift: F64 }

fn seat_crew(pose: Pose, seconds: F64) -> List<Paddler> {
  pull = pose.pull()
  List.filled_by(seats, seat => {
    x = 84.0 + 17.5 * F64(seat)
    wave = (seconds * 9.0 + 6.0 * scatter(seat, 1)).sin()
    match pose {
      :paddling(_) => Paddler {
        x,
        lean: mix(0.6, -0.25, pull),
        swing: mix(0.7, -0.7, pull),
        hand_lift: mix(-3.0, -12.0, pull),
      }
      :tangled => Paddler { x, lean: 0.4 * wave, swing: 3.0 + 1.3 * wave, hand_lift: 0.0 }
      :cheering => Paddler { x, lean: -0.1, swing: pi + 0.1 * wave, hand_lift: 12.0 + 4.0 * wave }
      :slumped => Paddler { x, lean: 1.0, swing: -1.1, hand_lift: -8.0 }
    }
  })
}

// The point that's this far up the paddler's spine.
fn Paddler.spine(self, height: F64) -> (F64, F64) {
  (@x + height * @lean.sin(), hip_y - height * @lean.cos())
}

// The point that's this far along the paddle from the paddler's hand.
fn Paddler.paddle(self, along: F64) -> (F64, F64) {
  (x, y) = @spine(back_length)
  (x + 7.0 + along * @swing.sin(), y - @hand_lift + along * @swing.cos())
}

fn join(pen: Pen, from: (F64, F64), to: (F64, F64)) { line(pen, from.0, from.1, to.0, to.1) }

pub fn draw_bodies(pen: Pen, pose: Pose, tone: F64, seconds: F64) {
  crew = seat_crew(pose, seconds)

  // A wider line of the opposite tone goes underneath, to pick the crew out from the water.
  for (color, edge) in [(silver(0.85 - tone * 0.8), 1.8), (silver(tone), 0.0)] {
    stroke(pen, color, 7.5 + edge, () => {
      for one in crew { join(pen, one.spine(0.0), one.spine(back_length - 2.0)) }
      line(pen, 52.0, -18.0, 48.0, -47.0)
      line(pen, 342.0, -18.0, 342.0, -43.0)
    })

    stroke(pen, color, 2.6 + edge, () => {
      for one in crew { join(pen, one.spine(back_length - 2.0), one.paddle(0.0)) }
      line(pen, 48.0, -46.0, 36.0, -39.0)

      // At the bow, a caller faces the crew and beats time.
      line(pen, 341.0, -43.0, 327.0, mix(-62.0, -36.0, pose.pull()))
    })

    fill(pen, color, () => {
      radius = 4.2 + edge / 2.0
      heads = crew.map(one => one.spine(back_length + 7.0)) + [(47.0, -56.0), (342.0, -52.0)]
      for (x, y) in heads { oval(pen, x, y, radius, radius) }
    })
  }
}

pub fn draw_paddles(pen: Pen, pose: Pose, seconds: F64) {
  crew = seat_crew(pose, seconds)
  wood = silver(0.6)
  stroke(pen, wood, 1.8, () => {
    for one in crew { join(pen, one.paddle(-8.0), one.paddle(30.0)) }

    // This is the steersman's oar, whose tip is where the rings are made.
    line(pen, 44.0, -48.0, 3.0, -4.0)
  })

  stroke(pen, wood, 4.5, () => for one in crew { join(pen, one.paddle(29.0), one.paddle(41.0)) })
  if pose is :paddling(ticks) and ticks < recovery {
    draw_spray(pen, crew, F64(ticks) / F64(recovery))
  }
}

fn draw_spray(pen: Pen, crew: [Paddler], age: F64) {
  fill(pen, silver(1.0, alpha: 1.0 - age), () => {
    for seat, one in crew {
      for drop in 0..4 {
        x = one.x + 16.0 - age * (20.0 + 34.0 * scatter(seat, drop))
        y = 9.0 - (pi * age).sin() * 22.0 * scatter(seat, drop + 4)
        oval(pen, x, y, 2.0, 1.6)
      }
    }
  })
}
