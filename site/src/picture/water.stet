// The river's surface, which is choppy while the current runs and like glass when it stops.
import browser
import ./ink { Pen, mix, scatter, silver, stroke, wash }
import ./shot { Shot }

const ripple_rows = 13

pub fn draw(pen: Pen, shot: Shot) {
  wash(pen, shot.width, 0.0, shot.water_height, [silver(0.34), silver(0.27), silver(0.13)])
  for row in 0..ripple_rows { draw_ripples(pen, shot, row) }
}

fn draw_ripples(pen: Pen, shot: Shot, row: Int) {
  depth = (F64(row + 1) / F64(ripple_rows)).pow(1.3)
  nearness = mix(0.3, 1.35, depth)
  chop = shot.flow.abs()
  spacing = 50.0 + 70.0 * nearness
  stroke(pen, silver(0.85, alpha: mix(0.05, 0.34, chop)), 0.5 + nearness, () => {
    for (index, left) in shot.row(nearness, spacing) {
      x = left + spacing * scatter(index, row)
      y = depth * shot.water_height - 8.0 * nearness * scatter(index, row + 20)
      swell = 0.6 + 0.4 * (shot.seconds * 3.0 + 9.0 * scatter(index, row + 40)).sin()
      reach = 24.0 * nearness * swell
      crest = y - 4.5 * nearness * swell * chop
      pen.move_to(x - reach, y)
      pen.quadratic_curve_to(x - reach * 0.3, y, x, crest)
      pen.quadratic_curve_to(x + reach * 0.3, y, x + reach, y)
    }
  })
}
