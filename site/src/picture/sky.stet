// The evening sky, with the full moon that sets the festival's date.
import browser
import ./ink { Pen, fill, glow, oval, scatter, silver, wash }
import ./shot { Shot }
import ./stamps { Extent, stamp }

const halo = 110.0

pub fn draw(pen: Pen, shot: Shot) {
  colors = [silver(0.2), silver(0.42), silver(0.7), silver(0.8)]
  wash(pen, shot.width, -shot.sky_height, 0.0, colors)

  // There's only one moon, and the upper camera has it.
  if shot.lane == :naga {
    extent = Extent { side: halo, up: halo, down: halo }
    stamp(pen, "moon", shot.width * 0.7, -shot.sky_height * 0.76, extent, draw_moon)
  }

  for (index, x) in shot.row(0.03, 260.0, shift: shot.seconds * 3.0) {
    y = -shot.sky_height * (0.55 + 0.35 * scatter(index, Int(shot.lane)))
    shape = index.floor_mod(5)
    extent = Extent { side: 190.0, up: 5.0, down: 17.0 }
    stamp(pen, "cloud {shape}", x, y, extent, plate => draw_cloud(plate, shape))
  }
}

fn draw_moon(pen: Pen) {
  glow(pen, 0.0, 0.0, halo, 0.5)
  fill(pen, silver(1.0), () => oval(pen, 0.0, 0.0, 24.0, 24.0))
  fill(pen, silver(0.9), () => {
    oval(pen, -9.0, -6.0, 8.0, 9.0)
    oval(pen, 2.0, -11.0, 8.0, 5.0)
    oval(pen, 10.0, -4.0, 5.0, 7.0)
    oval(pen, -10.0, 7.0, 4.0, 6.0)
  })
}

fn draw_cloud(pen: Pen, shape: Int) {
  for wisp in 0..4 {
    across = 50.0 + 80.0 * scatter(shape, wisp + 4)
    fill(pen, silver(0.9, alpha: 0.09), () => {
      oval(pen, 110.0 * scatter(shape, wisp) - 55.0, 4.0 * F64(wisp), across, 4.0)
    })
  }
}
