// The pennant that a crew hoists to call the turn, in its boat's coordinates.
import browser
import /site/src/rules/calling { Pennant }
import ./ink { Pen, at, line, mix, silver, stroke }

// Any nearer the bow, and a phone's right thumb would hide it.
const mast_x = 152.0
const mast_top = -142.0

pub fn draw(pen: Pen, pennant: Pennant, seconds: F64) {
  // It hangs limp while it climbs, and streams out at the call.
  flutter = 6.0 * (seconds * 11.0).sin()
  (y, cloth) = match pennant {
    :down => return
    :climbing(percent) =>
      (mix(-70.0, mast_top, F64(percent) / 100.0), Path2D("M0 0Q-30 6-44 46Q-20 34 0 36Z"))
    :flying =>
      (mast_top, Path2D("M0 0Q-50 {6.0 - flutter}-110 {18.0 + flutter}Q-50 {30.0 - flutter} 0 36Z"))
  }

  for (tone, width) in [(0.02, 6.0), (0.9, 2.5)] {
    stroke(pen, silver(tone), width, () => line(pen, mast_x, -14.0, mast_x, mast_top))
  }

  at(pen, mast_x, y, () => {
    pen.stroke_style = silver(0.02)
    pen.line_width = 7
    pen.stroke(cloth)
    pen.fill_style = silver(1.0)
    pen.fill(cloth)
  })
}
