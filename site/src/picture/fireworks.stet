// Fireworks over the palace, for the finish.
import browser
import math { tau }
import ./ink { Pen, line, scatter, silver, stroke }
import ./shot { Shot }

const launchers = 6
const sparks = 36
const seconds_a_burst = 1.9

pub fn draw(pen: Pen, shot: Shot) {
  for launcher in 0..launchers {
    time = shot.seconds_since_finish / seconds_a_burst - F64(launcher) / F64(launchers)
    if time <= 0.0 { continue }
    burst = time.floor().to_int_clamped(0, 1_000_000) * launchers + launcher
    x = shot.width * scatter(burst, Int(shot.lane))
    y = -shot.sky_height * (0.62 + 0.22 * scatter(burst, 2))
    draw_burst(pen, x, y, time.floor_mod(1.0))
  }
}

fn draw_burst(pen: Pen, x: F64, y: F64, age: F64) {
  sagged = y + 16.0 * age * age
  stroke(pen, silver(1.0, alpha: 1.0 - age * age), 2.0, () => {
    for spark in 0..sparks {
      angle = tau * F64(spark) / F64(sparks)
      reach = (36.0 + 18.0 * F64(spark % 3)) * (1.0 - (1.0 - age).powi(3))
      (across, down) = (reach * angle.cos(), reach * angle.sin())
      tail = 0.55 + 0.4 * age
      line(pen, x + across * tail, sagged + down * tail, x + across, sagged + down)
    }
  })
}
