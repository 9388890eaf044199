// The rings on the water. Each is drawn just as wide as the stretch in which it can be struck, with
// a bright heart as wide as a clean strike.
import browser
import /site/src/rules/homeward { Strike, heart_radius }
import /site/src/rules/race { Race }
import /site/src/rules/units { ring_radius }
import ./ink { Pen, at, fill, oval, silver, stroke }
import ./shot { Shot, units_per_mm }

pub const radius = F64(ring_radius) * units_per_mm
const heart = F64(heart_radius) * units_per_mm

// The camera is low, so a circle on the water looks this flat.
const flatness = 0.42

pub fn draw(pen: Pen, shot: Shot, race: Race) {
  for index, ring in race.out.of(shot.lane).rings {
    x = shot.x_of(ring.position)
    if x < -radius or x > shot.width + radius { continue }
    at(pen, x, shot.waterline(), () => draw_ring(pen, race.mark_of(shot.lane, index)))
  }
}

fn draw_ring(pen: Pen, mark: Strike?) {
  if mark is some(strike) {
    color = if strike == :missed { silver(0.0, alpha: 0.8) } else { silver(1.0, alpha: 0.25) }
    stroke(pen, color, 3.0, () => circle(pen, radius))
    return
  }

  fill(pen, silver(0.0, alpha: 0.5), () => circle(pen, radius + 3.0))
  stroke(pen, silver(1.0), 3.0, () => circle(pen, radius - 1.5))
  stroke(pen, silver(1.0, alpha: 0.4), 1.0, () => circle(pen, radius * 0.68))
  fill(pen, silver(1.0), () => circle(pen, heart))
}

pub fn circle(pen: Pen, size: F64) { oval(pen, 0.0, 0.0, size, size * flatness) }
