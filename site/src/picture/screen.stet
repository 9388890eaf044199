// How the picture fits the window. It's a strip of film with a frame for each lane, and a band
// between the two.
import browser
import /site/src/rules/crew { Crew }
import ./ink { Pen, prime }

pub const band_height = 48.0

// The film's edges, with their sprocket holes, hide this much of each side.
pub const margin = 30.0

const least_width = 820.0
const least_height = 720.0

// Old film isn't sharp, so more pixels than this to a unit would only cost time.
const most_detail = 1.5

// The size is in the picture's own units, and `detail` is the canvas's pixels to each. A screen
// is upright if it's at least a third taller than it's wide, as captions.css has it too.
pub data Screen { width: F64, height: F64, detail: F64, is_upright: Bool }

pub fn Screen.measure() -> Screen {
  (across, down) = Window.size()
  Screen.fit(across, down, window.device_pixel_ratio)
}

pub fn Screen.fit(across: Int, down: Int, pixel_ratio: F64) -> Screen {
  (width, height) = (F64(max(across, 1)), F64(max(down, 1)))
  scale = min(width / least_width, height / least_height)
  detail = min(scale * pixel_ratio, most_detail)
  Screen {
    width: width / scale,
    height: height / scale,
    detail,
    is_upright: 3 * i128(down) >= 4 * i128(across),
  }
}

pub fn Screen.frame_height(self) -> F64 { (@height - band_height) / 2.0 }

pub fn Screen.frame_top(self, lane: Crew) -> F64 {
  F64(Int(lane)) * (@frame_height() + band_height)
}

// Sizes a pen's canvas to the screen, and sets the pen to draw in the picture's units.
pub fn Screen.prepare(self, pen: Pen) {
  across = (@width * @detail).round().to_int_clamped(1, 8192)
  down = (@height * @detail).round().to_int_clamped(1, 8192)
  if pen.canvas.width != across { pen.canvas.width = across }
  if pen.canvas.height != down { pen.canvas.height = down }
  pen.set_transform(@detail, 0, 0, @detail, 0, 0)

  // Without this, `is_wiped` would have the film's wear painted again at every frame.
  prime(pen)

  // Canvases are copied at their own size, where smoothing would be slow and would only blur them.
  pen.image_smoothing_enabled = false
}
