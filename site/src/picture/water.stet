// The river's surface, which is choppy while the current runs and like glass when it stops.
import browser
import ./ink { Pen, mix, scatter, silver, stroke, wash }
import ./shot { Shot }

const ripple_rows = 13
const reflection_strips = 60

pub fn draw(pen: Pen, shot: Shot, bank: HTMLCanvasElement) {
  wash(pen, shot.width, 0.0, shot.water_height, [silver(0.34), silver(0.27), silver(0.13)])
  draw_reflection(pen, shot, bank)
  for row in 0..ripple_rows { draw_ripples(pen, shot, row) }
}

// The bank is copied upside down in thin strips, which the current shakes apart.
fn draw_reflection(pen: Pen, shot: Shot, bank: HTMLCanvasElement) {
  chop = shot.flow.abs()
  source = F64(bank.height) / F64(reflection_strips)
  strip = shot.water_height / F64(reflection_strips)
  for index in 0..reflection_strips {
    depth = F64(index) / F64(reflection_strips)
    shake = (F64(index) * 1.9 + shot.seconds * 5.0).sin() * (0.6 + chop * (7.0 + 22.0 * depth))
    top = F64(bank.height) - source * F64(index + 1)
    pen.global_alpha = mix(0.72, 0.3, chop) * (1.0 - depth).pow(1.2)
    pen.draw_image(bank, 0, top, bank.width, source, shake, strip * F64(index), shot.width, strip)
  }

  pen.global_alpha = 1
}

fn draw_ripples(pen: Pen, shot: Shot, row: Int) {
  depth = (F64(row + 1) / F64(ripple_rows)).pow(1.3)
  nearness = mix(0.3, 1.35, depth)
  chop = shot.flow.abs()
  spacing = 50.0 + 70.0 * nearness
  stroke(pen, silver(0.85, alpha: mix(0.05, 0.34, chop)), 0.5 + nearness, () => {
    for (index, left) in shot.row(nearness, spacing) {
      x = left + spacing * scatter(index, row)
      y = depth * shot.water_height - 8.0 * nearness * scatter(index, row + 20)
      swell = 0.6 + 0.4 * (shot.seconds * 3.0 + 9.0 * scatter(index, row + 40)).sin()
      reach = 24.0 * nearness * swell
      crest = y - 4.5 * nearness * swell * chop
      pen.move_to(x - reach, y)
      pen.quadratic_curve_to(x - reach * 0.3, y, x, crest)
      pen.quadratic_curve_to(x + reach * 0.3, y, x + reach, y)
    }
  })
}
