// What's true of the layout in a window of any shape. These are about the sums that place things,
// and the page tests check that they're painted there.
import /site/src/rules/homeward { heart_radius }
import /site/src/rules/units { meter, second, top_speed }
import ./hyacinths { CloseUp }
import ./screen { Screen, margin }
import ./shot { Shot, units_per_mm }

pub type Pixels = Int where 0 <= it <= 100_000

// This is a hair under 820, to allow for rounding.
const narrowest = 819.9

pub proof fn no_window_narrows_the_frame(across: Pixels, down: Pixels, pixel_ratio: F64) {
  claim narrowest <= Screen.fit(across, down, pixel_ratio).width <= 1e9
}

// A ring's whole heart is in the frame from a second before the boat can reach it.
pub proof fn a_ring_is_seen_coming(shot: Shot, ring: i32) {
  require narrowest <= shot.width <= 1e9, shot.position.abs() <= 1e9
  require 0.0 <= shot.position - F64(ring) <= F64(top_speed * second)

  spec heart = F64(heart_radius) * units_per_mm
  claim shot.x_of(ring) - heart > margin
  claim shot.x_of(ring) + heart < shot.width - margin
}

// A ring is placed 32 units from the boat for each meter between them.
pub proof fn a_ring_is_placed_to_scale(shot: Shot, ring: i32) {
  require narrowest <= shot.width <= 1e9, shot.position.abs() <= 1e9

  spec meters = (F64(ring) - shot.position) / F64(meter)
  claim (shot.x_of(ring) - shot.boat_x() - 32.0 * meters).abs() <= 0.001
}

// In any window that's at least a third taller than it's wide, the close-up is a quarter of the
// width.
pub proof fn an_upright_close_up_is_large(across: Pixels, down: Pixels, ratio: F64, upper: Shot) {
  require 3 * down >= 4 * across > 0

  spec screen = Screen.fit(across, down, ratio)
  claim 2.0 * CloseUp(screen, upper).radius >= screen.width / 4.0
}
