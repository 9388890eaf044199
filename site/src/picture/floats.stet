// The lantern floats: barges that each carry a great figure picked out in lamps.
import browser
import ./ink { Pen, glow, mirrored, silver }
import ./shot { Shot }
import ./stamps { Extent, stamp }

// Each figure is symmetrical, so these are the outlines of their right halves.
const lotus = "M0-10C16-30 14-56 0-76M0-10C24-18 36-40 32-62 22-58 16-52 12-46M0-10C30-8 52-22 58-42 46-42 38-40 30-36"
const angkor = "M0-10H58V-24H54Q55-42 47-52 39-42 40-24H33Q35-52 24-64 13-52 15-30H11Q13-66 0-86"
const parasol = "M0-10H22Q6-14 5-26H44Q36-40 0-42H32Q26-55 0-57H20Q14-66 3-70L0-88"
const serpent = "M0-10Q12-14 14-26 40-22 52-38 40-36 34-42 48-50 46-64 36-56 26-58 30-72 22-80 18-68 10-66 9-80 0-88M0-26Q18-40 0-60"
const figures: List<Text> = [lotus, angkor, serpent, parasol]

const barge = "M-1-9H62Q76-10 84-24 82 0 62 1H-1Z"

pub fn draw(pen: Pen, shot: Shot) {
  for (index, x) in shot.row(0.32, 280.0, shift: 130.0) {
    figure = index.floor_mod(figures.size)
    chase = (shot.seconds * 6.0).floor().floor_mod(3.0) / 3.0
    extent = Extent { side: 110.0, up: 146.0, down: 1.0 }
    stamp(pen, "float {figure} {chase}", x, 0.0, extent, plate => {
      draw_float(plate, Path2D(figures[figure]), chase)
    })
  }
}

fn draw_float(pen: Pen, figure: Path2D, chase: F64) {
  glow(pen, 0.0, -36.0, 110.0, 0.55)
  pen.fill_style = silver(0.05)
  mirrored(pen, () => {
    pen.fill(figure)
    pen.fill(Path2D(barge))
  })

  pen.stroke_style = silver(1.0, alpha: 0.22)
  pen.line_width = 7
  mirrored(pen, () => pen.stroke(figure))

  // A dash with no length and round ends is a lamp, and shifting the dashes makes the lamps chase.
  pen.set_line_dash([0.0, 5.0])
  pen.line_dash_offset = -chase * 5.0
  pen.stroke_style = silver(1.0)
  pen.line_width = 3
  mirrored(pen, () => pen.stroke(figure))
}
