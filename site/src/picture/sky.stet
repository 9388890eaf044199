// The sky, which is pale at dusk, black for the lantern floats, and gray under the full moon.
import browser
import math { pi }
import /site/src/rules/festival { Night }
import ./ink { Pen, fill, glow, mix, oval, scatter, silver, wash }
import ./shot { Shot }
import ./stamps { Extent, stamp }

const halo = 110.0
const moon_scale = 1.6
const sun_reach = 300.0

// The sky's tones, from the top of the frame down to the shore.
table tones(night: Night) -> [F64; 4] {
  :dusk   => [0.58, 0.76, 0.88, 0.92]
  :floats => [0.02, 0.14, 0.56, 0.7]
  :moon   => [0.2, 0.38, 0.62, 0.76]
}

pub fn draw(pen: Pen, shot: Shot, night: Night) {
  wash(pen, shot.width, -shot.sky_height, 0.0, tones(night).map(tone => silver(tone)))
  if night == :floats { return draw_stars(pen, shot) }

  // There's only one sun or moon, and the upper camera has it.
  if shot.lane == :naga and night == :dusk {
    extent = Extent { side: sun_reach, up: sun_reach, down: 60.0 }
    stamp(pen, "sun", shot.width * 0.7, -92.0, extent, draw_sun)
  } else if shot.lane == :naga {
    reach = halo * moon_scale
    extent = Extent { side: reach, up: reach, down: reach }

    // On a tall screen, any higher would be behind the buttons.
    stamp(pen, "moon", shot.width * 0.7, max(-shot.sky_height * 0.74, -175.0), extent, draw_moon)
  }

  for (index, x) in shot.row(0.03, 260.0, shift: shot.seconds * 3.0) {
    y = -shot.sky_height * (0.55 + 0.35 * scatter(index, Int(shot.lane)))
    shape = index.floor_mod(5)
    extent = Extent { side: 190.0, up: 5.0, down: 17.0 }
    stamp(pen, "cloud {shape}", x, y, extent, plate => draw_cloud(plate, shape))
  }
}

fn draw_stars(pen: Pen, shot: Shot) {
  fill(pen, silver(0.9), () => {
    for star in 0..70 {
      size = 0.7 + 1.2 * scatter(star, 2)
      y = mix(-shot.sky_height, -110.0, scatter(star, Int(shot.lane)))
      oval(pen, shot.width * scatter(star, 3), y, size, size)
    }
  })
}

// The sun is going down behind the bank, with its rays fanned out above it.
fn draw_sun(pen: Pen) {
  rays = pen.create_radial_gradient(0, 0, 0, 0, 0, sun_reach)
  rays.add_color_stop(0, silver(1.0, alpha: 0.9))
  rays.add_color_stop(1, silver(1.0, alpha: 0.0))
  pen.fill_style = rays
  for ray in 0..9 {
    angle = pi * (1.03 + F64(ray) / 9.0)
    pen.move_to(0, 0)
    pen.arc(0, 0, sun_reach, angle, angle + 0.16)
  }

  pen.fill()
  fill(pen, silver(1.0), () => oval(pen, 0.0, 0.0, 54.0, 54.0))
}

fn draw_moon(pen: Pen) {
  pen.scale(moon_scale, moon_scale)
  glow(pen, 0.0, 0.0, halo, 0.5)
  fill(pen, silver(1.0), () => oval(pen, 0.0, 0.0, 24.0, 24.0))
  fill(pen, silver(0.9), () => {
    oval(pen, -9.0, -6.0, 8.0, 9.0)
    oval(pen, 2.0, -11.0, 8.0, 5.0)
    oval(pen, 10.0, -4.0, 5.0, 7.0)
    oval(pen, -10.0, 7.0, 4.0, 6.0)
  })
}

fn draw_cloud(pen: Pen, shape: Int) {
  for wisp in 0..4 {
    across = 50.0 + 80.0 * scatter(shape, wisp + 4)
    fill(pen, silver(0.9, alpha: 0.09), () => {
      oval(pen, 110.0 * scatter(shape, wisp) - 55.0, 4.0 * F64(wisp), across, 4.0)
    })
  }
}
