// Helpers for the page tests. They play reel 9 in a window of 1280 by 720, where a unit of the
// picture is one pixel.
import test_tabs { BrowserTab, open_blank_tab, role, wait }

// Where each boat's strokes land.
pub const boat_x = 691.0
pub const upper_waterline = 284.0
pub const lower_waterline = 668.0

// Returns as the first countdown ends.
pub fn begin_race() -> BrowserTab {
  tab = open_blank_tab()
  tab.resize(1280, 720)
  tab.set_frame_rate(4)
  tab.visit("/?reel=9")
  wait(3s)
  tab
}

// Presses a key before each of these gaps, which are in milliseconds.
pub fn row(tab: BrowserTab, key: Str, gaps: [Int]) {
  for gap in gaps {
    tab.press(key)
    wait(Duration.from_ms(gap))
  }
}

pub fn tone_at(tab: BrowserTab, x: F64, y: F64) -> Int {
  tab.color_at(role(:img, "The river"), x, y).r
}

// Whether a ring's heart lies this many meters to the left of the boat.
pub fn has_ring(tab: BrowserTab, waterline: F64, meters: F64) -> Bool {
  x = boat_x - 32.0 * meters
  tone_at(tab, x - 9.0, waterline) > 230 and tone_at(tab, x + 9.0, waterline) > 230
}
