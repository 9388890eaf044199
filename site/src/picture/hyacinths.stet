// The drifting hyacinths, which are the first to know that the river is turning.
import browser
import ./ink { Pen, at, fill, glow, line, oval, scatter, silver, stroke }
import ./screen { Screen, band_height, margin }
import ./shot { Shot }
import ./stamps { Extent, stamp }

const close_up_radius = 58.0

// This makes it just over a quarter of the screen's width across.
const upright_radius = 104.0

// The black edge around the close-up.
const close_up_border = 6.0

// No ring or boat reaches this far below the waterline.
const draft = 30.0

// The center is measured from halfway up the band's left edge.
pub data CloseUp { x: F64, y: F64, radius: F64 }

// It sits at the end of the band. A large one hangs as low as it must to clear the upper lane's
// boat.
pub fn CloseUp.new(screen: Screen, upper: Shot) -> CloseUp {
  if not screen.is_upright {
    return CloseUp { x: screen.width - 100.0, y: 0.0, radius: close_up_radius }
  }

  room = band_height / 2.0 + upper.water_height - upper.waterline() - draft
  y = max(upright_radius + close_up_border - room, 0.0)
  CloseUp { x: screen.width - margin - 2.0 - upright_radius, y, radius: upright_radius }
}

pub fn draw_far(pen: Pen, shot: Shot) { draw_row(pen, shot, 0.42, 0.16, 130.0) }

pub fn draw_near(pen: Pen, shot: Shot) { draw_row(pen, shot, 1.1, 0.99, 370.0) }

fn draw_row(pen: Pen, shot: Shot, nearness: F64, depth: F64, spacing: F64) {
  for (index, x) in shot.row(nearness, spacing, shift: shot.drift * 170.0) {
    y = shot.water_height * depth + 10.0 * scatter(index, 1)
    at(pen, x + 0.6 * spacing * scatter(index, 2), y, () => {
      size = 0.35 + 0.6 * nearness
      pen.scale(size, size)
      draw_trail(pen, shot.flow)
      draw_floater(pen, is_lantern: index.floor_mod(4) == 0)
    })
  }
}

// From a moving boat it's hard to judge how fast anything drifts, so a third camera stands still
// and watches the hyacinths through an iris.
pub fn draw_close_up(pen: Pen, shot: Shot, close_up: CloseUp) {
  (radius, edge) = (close_up.radius, close_up.radius + close_up_border)
  pen.translate(close_up.x, close_up.y)
  fill(pen, silver(0.04), () => oval(pen, 0.0, 0.0, edge, edge))
  stroke(pen, silver(0.8), 3.0, () => oval(pen, 0.0, 0.0, radius, radius))
  fill(pen, silver(0.6 - 0.36 * shot.flow.abs()), () => oval(pen, 0.0, 0.0, radius, radius))
  pen.clip()
  pen.scale(radius / close_up_radius, radius / close_up_radius)
  for row, y in [-22.0, 8.0, 38.0] {
    x = (shot.drift * (70.0 + 16.0 * F64(row)) + 45.0 * F64(row)).floor_mod(104.0) - 52.0
    for repeat in [-104.0, 0.0, 104.0] {
      at(pen, x + repeat, y, () => {
        draw_trail(pen, shot.flow)
        draw_floater(pen)
      })
    }
  }
}

// Streaks trail behind whatever the current carries, and are as long as it's fast.
fn draw_trail(pen: Pen, flow: F64) {
  stroke(pen, silver(0.9, alpha: 0.6), 1.5, () => {
    line(pen, -14.0 * flow, -3.0, -52.0 * flow, -3.0)
    line(pen, -8.0 * flow, 2.0, -72.0 * flow, 2.0)
  })
}

fn draw_floater(pen: Pen, is_lantern: Bool = false) {
  extent = Extent { side: 32.0, up: 46.0, down: 18.0 }
  pen.image_smoothing_enabled = true
  if is_lantern {
    stamp(pen, "lantern", 0.0, 0.0, extent, draw_lantern)
  } else {
    stamp(pen, "hyacinth", 0.0, 0.0, extent, draw_hyacinth)
  }
}

fn draw_hyacinth(pen: Pen) {
  fill(pen, silver(0.05), () => oval(pen, 0.0, 0.0, 22.0, 4.5))
  for leaf, lean in [-0.5, 0.55, -0.95, 1.0, -1.4, 1.4, 0.0] {
    at(pen, 0.0, 0.0, () => {
      pen.rotate(lean)
      fill(
        pen,
        silver(0.3 + 0.06 * F64(leaf)),
        () => oval(pen, 0.0, -7.0 - 6.0 * lean.abs().sqrt(), 5.0, 7.5),
      )
      pen.stroke_style = silver(0.04)
      pen.stroke()
    })
  }

  fill(pen, silver(0.95), () => {
    for petal in 0..6 {
      oval(
        pen,
        F64(petal % 2 * 2 - 1) * (2.6 - 0.45 * F64(petal)),
        -15.0 - 2.2 * F64(petal),
        2.5,
        2.1,
      )
    }
  })
}

// A candle in a lotus of folded leaves, set adrift for luck.
fn draw_lantern(pen: Pen) {
  glow(pen, 0.0, -14.0, 32.0, 0.7)
  pen.fill_style = silver(0.82)
  pen.fill(Path2D("M-9 1L-17-10-8-6-7-13 0-7 7-13 8-6 17-10 9 1Z"))
  fill(pen, silver(1.0), () => oval(pen, 0.0, -16.0, 2.6, 6.0))
}
