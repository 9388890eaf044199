// The crowd on the embankment's steps, which sits until the water tells it to rise.
import browser
import math { pi, tau }
import ./ink { Pen, ease, fill, line, oval, scatter, silver, stroke, wash }
import ./shot { Shot }
import ./stamps { Extent, stamp }

const steps = 3

// One stand of seats is repeated all along the bank.
const stand_seats = 50
const seat_width = 11.0

// `risen` goes from 0, sitting, to 1, on their feet with their arms in the air.
data Spectator { index: Int, x: F64, shoulder_y: F64, risen: F64, sway: F64 }

pub fn draw(pen: Pen, shot: Shot) {
  wash(pen, shot.width, -45.0, 0.0, [silver(0.2), silver(0.08)])
  draw_banners(pen, shot)

  // The crowd moves in a few jerky poses, as it would in a film that's cranked by hand.
  standing = (shot.crowd_standing * 8.0).ceil() / 8.0
  wave = if standing < 1.0 { 0.0 } else { (shot.seconds * 9.0).floor().floor_mod(6.0) / 6.0 }
  extent = Extent { side: F64(stand_seats) * seat_width / 2.0 + 20.0, up: 84.0, down: 0.0 }
  for (_, x) in shot.row(0.27, F64(stand_seats) * seat_width) {
    stamp(pen, "crowd {standing} {wave}", x, 0.0, extent, plate => {
      for step in reverse 0..steps { draw_step(plate, step, standing, wave) }
    })
  }

  wash(pen, shot.width, -7.0, 0.0, [silver(0.4), silver(0.06), silver(0.03)])
}

fn draw_step(pen: Pen, step: Int, standing: F64, wave: F64) {
  floor = -7.0 - 11.0 * F64(step)
  people = List.filled_by(stand_seats, index => {
    x = seat_width * F64(index - stand_seats / 2)
    eagerness = scatter(index, step)
    risen = ease(standing * 2.0 - eagerness)
    sway = (tau * wave + 40.0 * eagerness).sin()
    shoulder_y = floor - 5.0 - 3.0 * eagerness - risen * (8.0 + 4.0 * F64(step) + 1.5 * sway)
    Spectator { index: index * steps + step, x: x + 7.0 * eagerness, shoulder_y, risen, sway }
  })

  // Their faces catch the light as they stand.
  light = 0.85 - 0.12 * F64(step) + 0.3 * standing
  for shade, tone in [0.2, 0.42, 0.75] {
    group = people.filter(one => (scatter(one.index, 7) * 3.0).floor() == F64(shade))
    draw_figures(pen, group, floor, tone * light)
  }

  fill(pen, silver(0.55 * light), () => {
    for one in people { oval(pen, one.x, one.shoulder_y - 6.0, 2.9, 3.1) }
  })

  draw_parasols(pen, people.filter(one => scatter(one.index, 8) < 0.06), light)
}

fn draw_figures(pen: Pen, people: [Spectator], floor: F64, tone: F64) {
  stroke(pen, silver(tone), 5.6, () => {
    for one in people { line(pen, one.x, floor, one.x, one.shoulder_y) }
  })

  stroke(pen, silver(tone), 1.6, () => {
    for one in people.filter(one => one.risen > 0.0) {
      hand_y = one.shoulder_y - 13.0 * one.risen
      line(pen, one.x - 2.0, one.shoulder_y, one.x - 6.0 + 2.0 * one.sway, hand_y)
      line(pen, one.x + 2.0, one.shoulder_y, one.x + 6.0 + 2.0 * one.sway, hand_y)
    }
  })
}

fn draw_parasols(pen: Pen, people: [Spectator], tone: F64) {
  fill(pen, silver(tone), () => {
    for one in people {
      y = one.shoulder_y - 11.0 - 7.0 * one.risen
      pen.move_to(one.x, y)
      pen.ellipse(one.x, y, 10, 5, 0.15 + 0.3 * one.sway * one.risen, pi, 0)
      pen.rect(one.x, y, 1, 8)
    }
  })
}

// The festival's long crocodile banners hang from bamboo poles.
fn draw_banners(pen: Pen, shot: Shot) {
  for (index, x) in shot.row(0.25, 235.0, shift: 60.0) {
    flutter = 4.0 * (shot.seconds * 2.5 + F64(index)).sin()
    stroke(pen, silver(0.08), 1.5, () => {
      pen.move_to(x, -40)
      pen.quadratic_curve_to(x - 2.0, -104, x + 13.0, -106)
    })

    fill(pen, silver(0.95), () => {
      pen.move_to(x + 13.0, -106)
      pen.quadratic_curve_to(x + 3.0, -94, x + 14.0 + flutter, -66)
      pen.quadratic_curve_to(x + 19.0, -94, x + 13.0, -106)
    })
  }
}
