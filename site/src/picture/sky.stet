// The evening sky, with the full moon that sets the festival's date.
import browser
import ./ink { Pen, fill, glow, oval, scatter, silver, wash }
import ./shot { Shot }

pub fn draw(pen: Pen, shot: Shot) {
  colors = [silver(0.2), silver(0.42), silver(0.7), silver(0.8)]
  wash(pen, shot.width, -shot.sky_height, 0.0, colors)

  // There's only one moon, and the upper camera has it.
  if shot.lane == :naga { draw_moon(pen, shot.width * 0.8, -shot.sky_height * 0.76) }
  for (index, x) in shot.row(0.03, 260.0, shift: shot.seconds * 3.0) {
    salt = 10 * Int(shot.lane)
    draw_cloud(pen, x, -shot.sky_height * (0.55 + 0.35 * scatter(index, salt)), index + salt)
  }
}

fn draw_moon(pen: Pen, x: F64, y: F64) {
  glow(pen, x, y, 110.0, 0.5)
  fill(pen, silver(1.0), () => oval(pen, x, y, 24.0, 24.0))
  fill(pen, silver(0.88), () => {
    oval(pen, x - 8.0, y - 7.0, 7.0, 6.0)
    oval(pen, x + 6.0, y - 3.0, 5.0, 7.0)
    oval(pen, x - 4.0, y + 10.0, 5.0, 3.0)
  })
}

fn draw_cloud(pen: Pen, x: F64, y: F64, index: Int) {
  for wisp in 0..4 {
    across = 50.0 + 80.0 * scatter(index, wisp + 4)
    fill(pen, silver(0.9, alpha: 0.09), () => {
      oval(pen, x + 110.0 * scatter(index, wisp), y + 4.0 * F64(wisp), across, 4.0)
    })
  }
}
