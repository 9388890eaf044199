// Scenery has thousands of shapes, which are slow to paint. So each piece is painted once on a
// canvas of its own, and that's copied until the browser wipes it.
import browser
import ./ink { Pen, is_wiped, prime }

// How far a piece reaches from its origin: to either side, upward and downward.
pub data Extent { side: F64, up: F64, down: F64 }

var stamps = Map<Text, Pen>()
var detail = 1.0

// The stamps are painted again if the picture's pixels change in size.
pub fn set_detail(pixels_per_unit: F64) {
  if pixels_per_unit == @detail { return }
  @detail = pixels_per_unit
  @stamps = Map()
}

// Puts a piece's origin at this point. Its name has to tell apart all that `paint` might draw.
pub fn stamp(pen: Pen, name: Str, x: F64, y: F64, extent: Extent, paint: fn(Pen)) {
  is_ready = @stamps.get(name) is some(plate) and not is_wiped(plate)
  if not is_ready { @stamps[name] = cut(extent, paint) else return }
  canvas = @stamps.get(name)?.canvas else panic("the stamp was just cut")
  (width, height) = (F64(canvas.width) / @detail, F64(canvas.height) / @detail)
  pen.draw_image(canvas, x - extent.side, y - extent.up, width, height)
}

fn cut(extent: Extent, paint: fn(Pen)) -> Pen? {
  canvas = document.create_element("canvas")
  canvas.width = (2.0 * extent.side * @detail).ceil().to_int_clamped(1, 8192)
  canvas.height = ((extent.up + extent.down) * @detail).ceil().to_int_clamped(1, 8192)
  pen = try canvas.get_context("2d")
  pen.scale(@detail, @detail)
  pen.translate(extent.side, extent.up)

  // Without this, `is_wiped` would have the stamp cut again each time that it's used.
  prime(pen)
  paint(pen)
  pen
}
