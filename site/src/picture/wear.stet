// The wear on an old print: flicker, grain, scratches and dust, and the tape at the bad splice.
// It's drawn on a canvas that lies over the title cards as well as the picture.
import browser
import ./ink { Pen, at, fill, line, oval, scatter, silver, stroke }
import ./screen { Screen }
import ./stamps { Extent, stamp }

pub const frames_a_second = 16.0

const grain_size = 256.0

pub fn draw(pen: Pen, screen: Screen, frame: Int, splice: F64?) {
  Screen { ..screen, detail: min(screen.detail, 0.75) }.prepare(pen)
  pen.clear_rect(0, 0, screen.width, screen.height)

  // The flicker is kept faint, since a strong one can do real harm.
  pen.fill_style = silver(0.0, alpha: 0.06 * scatter(frame, 0))
  pen.fill_rect(0, 0, screen.width, screen.height)
  draw_grain(pen, screen, frame)
  draw_scratches(pen, screen, frame)
  draw_dust(pen, screen, frame)
  if splice is some(part) { draw_tape(pen, screen, part) }
}

fn draw_grain(pen: Pen, screen: Screen, frame: Int) {
  extent = Extent { side: grain_size / 2.0, up: 0.0, down: grain_size }
  for column in 0..(screen.width / grain_size).to_int_clamped(0, 100) + 3 {
    for row in 0..(screen.height / grain_size).to_int_clamped(0, 100) + 2 {
      x = (F64(column) - scatter(frame, 1)) * grain_size
      y = (F64(row) - scatter(frame, 2)) * grain_size
      stamp(pen, "grain", x, y, extent, paint_grain)
    }
  }
}

fn paint_grain(pen: Pen) {
  for shade, color in [silver(0.0, alpha: 0.09), silver(1.0, alpha: 0.05)] {
    pen.fill_style = color
    for speck in 0..4000 {
      x = (scatter(speck, shade) - 0.5) * grain_size
      pen.fill_rect(x, scatter(speck, shade + 2) * grain_size, 1.4, 1.4)
    }
  }
}

// A scratch runs through many frames, wandering a little.
fn draw_scratches(pen: Pen, screen: Screen, frame: Int) {
  for scratch in 0..3 {
    run = frame / (9 + 7 * scratch)
    if scatter(run, scratch) < 0.45 { continue }
    x = screen.width * scatter(run, scratch + 3) + 5.0 * scatter(frame, scratch)
    color = silver(0.9, alpha: 0.05 + 0.18 * scatter(frame, scratch + 3))
    stroke(pen, color, 1.0, () => line(pen, x, 0.0, x + 3.0, screen.height))
  }
}

fn draw_dust(pen: Pen, screen: Screen, frame: Int) {
  for mote in 0..5 {
    (x, y) = (screen.width * scatter(frame, 10 + mote), screen.height * scatter(frame, 20 + mote))
    size = 2.4 * scatter(frame, 30 + mote)
    color = silver(F64(mote % 2), alpha: 0.55)
    fill(pen, color, () => oval(pen, x, y, size, size * 0.7))
    if size > 2.33 {
      stroke(pen, color, 1.0, () => pen.arc(x - 14.0, y, 14, 0, 2))
    }
  }
}

// There's one soft flash as the tape goes through the gate.
fn draw_tape(pen: Pen, screen: Screen, part: F64) {
  pen.fill_style = silver(1.0, alpha: 0.5 * (1.0 - part).powi(3))
  pen.fill_rect(0, 0, screen.width, screen.height)
  at(pen, 0.0, screen.height * (0.62 - 0.75 * part), () => {
    pen.rotate(-0.035)
    fill(pen, silver(0.95, alpha: 0.45), () => pen.rect(-20, -42, screen.width + 40.0, 84))
    stroke(pen, silver(1.0), 5.0, () => {
      for tooth in 0..=50 {
        pen.line_to(screen.width * F64(tooth) / 50.0, 20.0 * scatter(tooth, 0) - 10.0)
      }
    })
  })
}
