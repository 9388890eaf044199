// Helpers for the page tests. Unless they're told otherwise they play reel 9, on which the river
// turns after 14.02 s.
import test_tabs { BrowserTab, becomes_true, css, open_blank_tab, role, wait }
import ./projector { Frames }
import ./rules/crew { Crew }
import ./rules/festival { Night }

// Where each boat's strokes land, in a full-size window.
pub const boat_x = 691.0
pub const upper_waterline = 284.0
pub const lower_waterline = 668.0

pub data Device { width: Int, height: Int, pixel_ratio: F64 = 1.0, is_touch: Bool = false }

// At full size a unit of the picture is one pixel, but a small window is much quicker to paint.
pub const full_size = Device { width: 1280, height: 720 }
pub const small_window = Device { width: 410, height: 360 }

pub fn touch_screen(width: Int, height: Int, pixel_ratio: F64 = 1.0) -> Device {
  Device { width, height, pixel_ratio, is_touch: true }
}

pub fn open_titles(device: Device = small_window, reel: Int = 9) -> BrowserTab {
  tab = open_blank_tab()
  if device.is_touch { tab.add_touch_screen() }
  tab.resize(device.width, device.height, pixel_ratio: device.pixel_ratio)
  tab.set_frame_rate(4)
  tab.visit("/?reel={reel}")
  tab
}

// Begins a festival for two, and returns as its first countdown starts.
pub fn begin_festival(device: Device = small_window, reel: Int = 9) -> BrowserTab {
  tab = open_titles(device: device, reel: reel)
  if device.is_touch { tab.tap("Two players") } else { tab.click("Two players") }
  tab
}

// This goes on to the drum, which ends that countdown.
pub fn begin_race(device: Device = small_window, reel: Int = 9) -> BrowserTab {
  tab = begin_festival(device: device, reel: reel)
  wait(3s)
  tab
}

// This plays any earlier nights in a tiny window, so that this one falls on reel 9. It returns at
// the drum.
pub fn begin_night(night: Night, device: Device = full_size) -> BrowserTab {
  tab = open_titles(
    device: Device { width: 100, height: 100, is_touch: device.is_touch },
    reel: 10 - night.number,
  )
  for _ in 1..night.number {
    tab.press("enter")
    wait(37s)
  }

  tab.resize(device.width, device.height, pixel_ratio: device.pixel_ratio)
  wait(250ms)
  tab.press("enter")
  wait(3s)
  expect tab.texts(css(".night")) == ["Night {night.number}"]
  tab
}

// Presses a key before each of these gaps, which are in milliseconds.
pub fn row(tab: BrowserTab, key: Str, gaps: [Int]) {
  for gap in gaps {
    tab.press(key)
    wait(Duration.from_ms(gap))
  }
}

// Both crews stroke together before each of these gaps.
pub fn row_both(tab: BrowserTab, gaps: [Int]) {
  for gap in gaps {
    tab.press("a")
    row(tab, "l", [gap])
  }
}

pub fn wait_for_result(tab: BrowserTab) {
  expect becomes_true(40s, () => tab.is_visible("Back to the titles"))
}

// The nameplates, from the upper lane down.
pub fn distances(tab: BrowserTab) -> List<Text> { tab.texts(css(".nameplate")) }

// The word that answers a lane's latest press or missed ring, while that's showing.
pub fn feedback(tab: BrowserTab, lane: Crew) -> List<Text> {
  tab.texts(css(".lane-{lane.name} .feedback"))
}

pub fn tone_at(tab: BrowserTab, x: F64, y: F64) -> Int {
  tab.color_at(role(:img, "The river"), x, y).r
}

// Whether a ring's heart lies this many meters to the left of the boat.
pub fn has_ring(tab: BrowserTab, waterline: F64, meters: F64) -> Bool {
  x = boat_x - 32.0 * meters
  tone_at(tab, x - 9.0, waterline) > 230 and tone_at(tab, x + 9.0, waterline) > 230
}

// This shows at most four frames a second, so that a test can press between two.
pub data SlowFrames { last: F64? = none }

pub SlowFrames is Frames {
  fn is_shown(edit self, time: F64) -> Bool {
    if @last is some(last) and time - last < 250.0 { return false }
    @last = time
    true
  }
}

// Keeps a key down for this many milliseconds.
pub fn hold(tab: BrowserTab, key: Str, ms: Int) {
  tab.key_down(key)
  wait(Duration.from_ms(ms))
  tab.key_up(key)
}

// Plays a night for two, from its first countdown to its result. Both crews stroke at 5 s, and the
// one with the key `winner` rows on. If one holds that stroke, it's a false alarm on any reel.
pub fn play_night(tab: BrowserTab, winner: Str? = none, false_caller: Str? = none) {
  wait(8s)
  for key in ["a", "l"] {
    if false_caller == key { tab.key_down(key) } else { tab.press(key) }
  }

  wait(1s)
  if false_caller is some(key) { tab.key_up(key) }
  if winner is some(key) { row(tab, key, List.filled(6, 750)) }
  wait_for_result(tab)
}

// Whether all of this is inside the card, and hasn't been scrolled out of it.
pub fn is_on_card(tab: BrowserTab, target: Str) -> Bool {
  (card, box) = (tab.bounding_box(css(".billing")), tab.bounding_box(target))
  card.y <= box.y and box.y + box.height <= card.y + card.height
}
