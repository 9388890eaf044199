// These tap Pause and Sound on a touch screen of 390 by 800, while other fingers are down.
import test_tabs { BrowserTab, css, wait }
import ./playing { open_phone }

with test_tabs

// Returns as the first countdown ends.
fn begin_race() -> BrowserTab {
  tab = open_phone(100, 100)
  wait(3s)
  tab.resize(390, 800)
  tab
}

// The rowing finger lands on the Naga's side, or else just where "Back to the titles" will be.
fn tap_while_rowing(tab: BrowserTab, tool: Str, is_rower_first: Bool) {
  if is_rower_first {
    tab.finger_down(css(".pads"), 100.0, 600.0, finger: 1)
    tab.finger_down(tool, 20.0, 20.0, finger: 2)
  } else {
    tab.finger_down(tool, 20.0, 20.0, finger: 1)
    tab.finger_down(css(".pads"), 290.0, 420.0, finger: 2)
  }

  tab.finger_up(finger: 1)
  tab.finger_up(finger: 2)
  wait(500ms)
}

test "Pause works while the other player is tapping, whichever finger lands first" {
  set_time_limit(3m)
  tab = begin_race()
  tap_while_rowing(tab, "Pause", each(true, false))
  before = tab.screen()
  wait(1s)
  expect tab.is_visible("Carry on") and tab.screen() == before
}

test "Sound works while the other player is tapping, whichever finger lands first" {
  set_time_limit(3m)
  is_rower_first = each(true, false)
  tab = begin_race()
  for is_on in ["false", "true"] {
    tap_while_rowing(tab, "Sound", is_rower_first)
    expect tab.attribute("Sound", "aria-pressed") == is_on
  }
}
