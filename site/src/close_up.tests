// These check where an upright phone's large close-up is. What it shows is in turning.tests.
import math { tau }
import test_tabs { BrowserTab, css, wait }
import ./layout { Area, Circle }
import ./playing { begin_festival, tone_at, touch_screen }
import ./rules/crew { Crew }

with test_tabs

// An upright phone's size. Then, worked out by hand, where the close-up's bright rim is.
table Upright | size: (Int, Int) | center: (F64, F64) | radius: F64 {
  tall        | (390, 800)       | (325.32, 400.00)   | 49.82
  common      | (360, 640)       | (300.29, 323.58)   | 45.99
  with_bars   | (375, 553)       | (312.80, 288.92)   | 47.90
  smallest    | (320, 454)       | (266.93, 238.97)   | 40.88
  folded      | (280, 653)       | (233.56, 326.50)   | 35.77
}

// The tones at twelve points that are this many of the close-up's radii from its center.
fn Upright.tones_around(self, tab: BrowserTab, radii: F64) -> List<Int> {
  List.filled_by(12, hour => {
    (angle, reach) = (tau * F64(hour) / 12.0, radii * @radius)
    tone_at(tab, @center.0 + reach * angle.cos(), @center.1 + reach * angle.sin())
  })
}

fn expect_large_close_ups(tab: BrowserTab) {
  for phone in Upright.all {
    tab.resize(phone.size.0, phone.size.1, pixel_ratio: 4.0)
    wait(250ms)
    expect 2.0 * phone.radius >= F64(phone.size.0) / 4.0
    expect phone.tones_around(tab, 1.0).all(tone => tone > 120)
    expect phone.tones_around(tab, 1.03).all(tone => tone < 15)

    // Its black edge adds a twentieth.
    close_up = Circle { x: phone.center.0, y: phone.center.1, radius: 1.05 * phone.radius }
    courses = Crew.all.map(lane => Area.course.box(lane, phone.size))
    expect not courses.any(course => close_up.overlaps(course))
    expect not tab.bounding_boxes(css("p, button, .pad span")).any(box => close_up.overlaps(box))

    // The countdown has made way for the close-up, and mustn't hide anything in its turn.
    if tab.count(css(".countdown")) == 0 { continue }
    countdown = tab.bounding_box(css(".countdown"))
    expect not courses.any(course => course.overlaps(countdown))
    expect not tab.bounding_boxes(css(".nameplate")).any(box => box.overlaps(countdown))
  }
}

test "on an upright phone, the close-up is a quarter of the width and covers nothing that matters" {
  set_time_limit(5m)
  tab = begin_festival(device: touch_screen(390, 800))

  // Each look takes 1.25 s. They begin in the first countdown, going out, in the second countdown
  // and coming home.
  for (pause, countdowns) in [(0ms, 1), (2s, 0), (16_500ms, 1), (1s, 0)] {
    tab.resize(390, 800)
    wait(pause)
    expect_large_close_ups(tab)
    expect tab.count(css(".countdown")) == countdowns
  }
}
