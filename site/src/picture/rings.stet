// The rings on the water. Each is drawn just as wide as the stretch in which it can be struck, with
// a bright heart as wide as a clean strike. A whole ring's rim is smooth, and a broken one's is
// jagged.
import browser
import math { pi }
import /site/src/rules/homeward { Strike, heart_radius }
import /site/src/rules/outward { Ring }
import /site/src/rules/race { Race }
import /site/src/rules/units { ring_radius }
import ./ink { Pen, at, fill, oval, silver, stroke }
import ./shot { Shot, units_per_mm }

pub const radius = F64(ring_radius) * units_per_mm
const heart = F64(heart_radius) * units_per_mm

// The camera is low, so a circle on the water looks this flat.
const flatness = 0.42

// A broken ring has few enough teeth to make out on a phone, and they stand up from the water.
const teeth = 8
const broken_flatness = 0.7

pub fn draw(pen: Pen, shot: Shot, race: Race) {
  for index, ring in race.out.of(shot.lane).rings {
    x = shot.x_of(ring.position)
    if x < -radius or x > shot.width + radius { continue }
    at(pen, x, shot.waterline(), () => draw_ring(pen, ring, race.mark_of(shot.lane, index)))
  }
}

fn draw_ring(pen: Pen, ring: Ring, mark: Strike?) {
  if mark is some(strike) {
    color = if strike == :missed { silver(0.0, alpha: 0.8) } else { silver(1.0, alpha: 0.25) }
    stroke(pen, color, 3.0, () => rim(pen, ring, radius))
    return
  }

  fill(pen, silver(0.0, alpha: 0.5), () => rim(pen, ring, radius + 3.0))
  stroke(pen, silver(1.0), 3.0, () => rim(pen, ring, radius - 1.5))
  if not ring.is_broken {
    stroke(pen, silver(1.0, alpha: 0.4), 1.0, () => circle(pen, radius * 0.68))
  }

  fill(pen, silver(1.0), () => circle(pen, heart))
}

fn rim(pen: Pen, ring: Ring, size: F64) {
  if not ring.is_broken { return circle(pen, size) }
  for corner in 0..2 * teeth {
    angle = pi * F64(corner) / F64(teeth)
    reach = if corner % 2 == 0 { size } else { size * 0.6 }
    pen.line_to(reach * angle.cos(), reach * angle.sin() * broken_flatness)
  }

  pen.close_path()
}

pub fn circle(pen: Pen, size: F64) { oval(pen, 0.0, 0.0, size, size * flatness) }
