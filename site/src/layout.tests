// Helpers for the tests of what covers what. A lane's geometry is worked out here by hand, and not
// by the picture's code, so that a slip there can't move the answers too.
import test_tabs { BoundingBox }
import ./rules/crew { Crew }

pub const cramped: List<(Int, Int)> = [
  (320, 568), (320, 454), (320, 400), (320, 256), (280, 653), (360, 640), (568, 260), (600, 620),
]

// Part of a lane, in the picture's units. It reaches from one place to another, measured from the
// stern, and so far above and below the waterline.
pub table Area     | from: F64 | to: F64  | above: F64 | below: F64 {
  // All the water that a boat and its rings pass over, from the flag's top to the tip of a tooth.
  course           | -10_000.0 | 10_000.0 | 108.0      | 27.0
  rings_astern     | -10_000.0 | 40.0     | 27.0       | 27.0
  rings_and_hoop   | -10_000.0 | 112.0    | 48.0       | 30.0
  hull_and_crew    | 0.0       | 410.0    | 80.0       | 30.0
  flag_and_bow     | 175.0     | 410.0    | 110.0      | 30.0
  climbing_pennant | 104.0     | 156.0    | 146.0      | 30.0
}

// Where that is in a window of this size, in pixels.
pub fn Area.box(self, lane: Crew, size: (Int, Int)) -> BoundingBox {
  (width, height) = (F64(size.0), F64(size.1))
  unit = min(width / 820.0, height / 720.0)
  frame = height / 2.0 - 24.0 * unit
  waterline = (if lane == :naga { frame } else { height }) - 0.153 * frame
  stern = min(0.54 * width, width - 440.0 * unit)
  BoundingBox {
    x: stern + @from * unit,
    y: waterline - @above * unit,
    width: (@to - @from) * unit,
    height: (@above + @below) * unit,
  }
}

pub data Circle { x: F64, y: F64, radius: F64 }

pub fn Circle.overlaps(self, box: BoundingBox) -> Bool {
  across = @x.clamp(box.x, box.x + box.width) - @x
  down = @y.clamp(box.y, box.y + box.height) - @y
  across.hypot(down) <= @radius
}
