// Marks on the water that help a crew with its timing, and the finish line.
import browser
import /site/src/rules/outward { Outward, full_swing, glide }
import /site/src/rules/race { Race }
import /site/src/rules/units { recovery }
import ./ink { Pen, at, fill, line, oval, silver, stroke }
import ./rings { circle, radius }
import ./shot { Shot }

const suggested_beat = 60

pub fn draw(pen: Pen, shot: Shot, race: Race) {
  crew = race.crew_in(shot.lane)
  at(pen, shot.boat_x(), shot.waterline(), () => {
    if race.scene() == :outward { draw_beat(pen, race.out.of(crew)) }
    if race.scene() != :finished and race.home is some(home) {
      boat = home.of(crew)
      if boat.last_strike == :clean { draw_burst(pen, boat.since_press) }
      draw_sight(pen)
    }
  })
}

// A hoop closes on the stern, and is the size of a ring just when an even stroke is due.
fn draw_beat(pen: Pen, boat: Outward) {
  beat = (boat.beat else suggested_beat).clamp(full_swing, glide)
  left = if boat.rings.is_empty() {
    0.0
  } else {
    max(1.0 - F64(boat.since_stroke) / F64(beat), 0.0)
  }

  stroke(pen, silver(1.0, alpha: 0.9 - 0.8 * left), 2.0, () => circle(pen, radius + 75.0 * left))
  pen.set_line_dash([3.0, 7.0])
  stroke(pen, silver(1.0, alpha: 0.7), 2.0, () => circle(pen, radius))
}

// A plumb line hangs from the figurehead to the spot that a strike lands on.
fn draw_sight(pen: Pen) {
  for (tone, width) in [(0.02, 6.0), (1.0, 2.5)] {
    stroke(pen, silver(tone), width, () => {
      line(pen, 0.0, -80.0, 0.0, 22.0)
      for x in [-7.0, 7.0] {
        line(pen, x, -30.0, 0.0, -20.0)
        line(pen, x, 30.0, 0.0, 20.0)
      }
    })
  }
}

fn draw_burst(pen: Pen, ticks: Int) {
  if ticks >= recovery { return }
  age = F64(ticks) / F64(recovery)
  stroke(pen, silver(1.0, alpha: 1.0 - age), 3.0, () => {
    circle(pen, radius * (1.0 + age))
    for ray in -3..=3 {
      (across, up) = ((0.4 * F64(ray)).sin(), -(0.4 * F64(ray)).cos())
      (near, far) = (22.0 + 36.0 * age, 40.0 + 24.0 * age)
      line(pen, near * across, near * up, far * across, far * up)
    }
  })
}

// A rope of black and white floats runs across the river.
pub fn draw_finish_line(pen: Pen, shot: Shot) {
  x = shot.x_of(0)
  for float in 0..17 {
    depth = F64(float) / 16.0
    fill(pen, silver(if float % 2 == 0 { 0.85 } else { 0.04 }), () => {
      oval(pen, x, 4.0 + shot.water_height * depth.pow(1.3), 3.5 + 5.0 * depth, 2.5 + 4.0 * depth)
    })
  }
}
