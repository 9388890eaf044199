// These tap Pause and Sound on a touch screen of 390 by 800, while other fingers are down.
import test_tabs { BrowserTab, css, wait }
import ./playing { begin_race, touch_screen }

with test_tabs

const upright = touch_screen(390, 800)

// The rowing finger lands on the Naga's side, or else just where "Back to the titles" will be.
fn tap_while_rowing(tab: BrowserTab, tool: Str, is_rower_first: Bool) {
  if is_rower_first {
    tab.finger_down(css(".pads"), 100.0, 600.0, finger: 1)
    tab.finger_down(tool, 20.0, 20.0, finger: 2)
  } else {
    tab.finger_down(tool, 20.0, 20.0, finger: 1)
    tab.finger_down(css(".pads"), 290.0, 420.0, finger: 2)
  }

  tab.finger_up(finger: 1)
  tab.finger_up(finger: 2)
  wait(500ms)
}

test "Pause works while the other player is tapping, whichever finger lands first" {
  set_time_limit(3m)
  tab = begin_race(device: upright)
  tap_while_rowing(tab, "Pause", each(true, false))
  before = tab.screen()
  wait(1s)
  expect tab.is_visible("Carry on") and tab.screen() == before
}

test "Sound works while the other player is tapping, whichever finger lands first" {
  set_time_limit(3m)
  is_rower_first = each(true, false)
  tab = begin_race(device: upright)
  for is_on in ["false", "true"] {
    tap_while_rowing(tab, "Sound", is_rower_first)
    expect tab.attribute("Sound", "aria-pressed") == is_on
  }
}

// Another finger lands before a tap or during it, may slide, and lifts during it or after.
data Overlap { x: F64, y: F64, lands_first: Bool, slides: Bool, lifts_first: Bool }

// It lands on the Naga's side, or where either of the pause's buttons will be.
fn every_overlap() -> List<Overlap> {
  [(100.0, 600.0), (110.0, 420.0), (290.0, 420.0)].flat_map(((x, y)) => List.filled_by(8, i => {
    Overlap { x, y, lands_first: i % 2 == 0, slides: i / 2 % 2 == 0, lifts_first: i / 4 == 0 }
  }))
}

fn tap(tab: BrowserTab, tool: Str, other: Overlap) {
  if other.lands_first { tab.finger_down(css("main"), other.x, other.y, finger: 2) }
  tab.finger_down(tool, 20.0, 20.0, finger: 1)
  if not other.lands_first { tab.finger_down(css("main"), other.x, other.y, finger: 2) }
  if other.slides {
    tab.finger_move(css("main"), other.x - 10.0, other.y + 20.0, finger: 2)
  }

  for finger in if other.lifts_first { [2, 1] } else { [1, 2] } { tab.finger_up(finger: finger) }
}

// The page would drop a tap within half a second of the last pause's, as half of a double tap.
fn carry_on(tab: BrowserTab) {
  wait(600ms)
  tab.tap("Carry on")
  expect not tab.is_visible("Carry on")
}

test "a tap on Pause or Sound works just once, however another finger overlaps it" {
  set_time_limit(10m)

  // These are going out, and on the title card.
  at = each(0s, 14_500ms)
  tab = begin_race(device: touch_screen(100, 100))
  wait(at)
  tab.resize(390, 800)
  for other in every_overlap() {
    was_on = tab.attribute("Sound", "aria-pressed")
    tap(tab, "Sound", other)
    expect tab.attribute("Sound", "aria-pressed") != was_on
    tap(tab, "Pause", other)
    carry_on(tab)
  }
}

test "Pause and Sound can be tapped together, and neither rows" {
  set_time_limit(3m)
  tab = begin_race(device: upright)
  for (lifts, is_on) in [([1, 2], "false"), ([2, 1], "true")] {
    tab.finger_down("Pause", 20.0, 20.0, finger: 1)
    tab.finger_down("Sound", 20.0, 20.0, finger: 2)
    for finger in lifts { tab.finger_up(finger: finger) }
    carry_on(tab)
    expect tab.attribute("Sound", "aria-pressed") == is_on and tab.count(css(".feedback")) == 0
  }
}

test "a lone tap works just once too, and one that slides off or is interrupted does nothing" {
  set_time_limit(3m)
  tab = begin_race(device: upright)
  tab.tap("Sound")
  for tool in ["Pause", "Sound"] {
    tab.finger_down(tool, 20.0, 20.0)
    tab.finger_move(tool, 20.0, 120.0)
    tab.finger_up()
    tab.finger_down(tool, 20.0, 20.0)
    tab.cancel_touch()
    expect not tab.is_visible("Carry on") and tab.attribute("Sound", "aria-pressed") == "false"
  }

  tab.tap("Pause")
  expect tab.is_visible("Carry on") and tab.count(css(".feedback")) == 0
}
