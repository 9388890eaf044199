// These read the reminder of how to call, and then check where it is. Reel 9 turns at 14.02 s, and
// reel 10 at 21.64 s.
import test_tabs { BrowserTab, css, role, wait }
import ./layout { Area, Circle, cramped }
import ./picture/hyacinths { CloseUp }
import ./picture/screen { Screen }
import ./picture/shot { Shot }
import ./playing {
  SlowFrames, begin_festival, begin_night, begin_race, hold, open_titles, row, row_both,
  small_window, touch_screen, wait_for_result,
}
import ./projector { Frames }
import ./rules/crew { Crew }
import ./rules/screening { Screening }

with test_tabs

const both_in_full: List<Text> = [
  "naga: When the water slows, hold A to call the turn",
  "hamsa: When the water slows, hold L to call the turn",
]

// Most of these tests use a window that only has room for the short wording.
const both: List<Text> = ["naga: Hold A when water slows", "hamsa: Hold L when water slows"]

// Each reminder, after the name of its lane.
fn reminders(tab: BrowserTab) -> List<Text> {
  Crew.all.flat_map(
    lane => tab.texts(css(".lane-{lane.name} .reminder")).map(words => "{lane.name}: {words}")
  )
}

test "if nobody holds, each lane names its own key from 8 s until the title card" {
  set_time_limit(3m)
  tab = open_titles()
  wait(10s)
  expect reminders(tab) == []
  tab.click("Two players")

  // These are milliseconds from the drum, and two of them fall in the countdowns.
  var now = -3000
  for (at, is_shown) in [
    (-1500, false), (3000, false), (7990, false), (8010, true), (11_000, true), (13_000, true),
    (14_010, true), (14_030, false), (14_500, false), (16_500, false), (18_500, false),
    (21_000, false),
  ] {
    wait(Duration.from_ms(at - now))
    now = at
    expect reminders(tab) == if is_shown { both } else { [] }
    expect tab.texts(css(".reminder kbd")) == if is_shown { ["A", "L"] } else { [] }
    expect tab.count(role(:timer)) == if at is -1500 | 18_500 { 1 } else { 0 }
  }
}

test "the reminder says to wait for the water, in the same words before and after that slows" {
  set_time_limit(5m)
  (reel, slowed_at) = each((10, 21s), (9, 13s))
  is_touch = each(true, false)
  tab = begin_race(device: if is_touch { touch_screen(100, 100) } else { small_window }, reel: reel)
  wait(7900ms)
  if is_touch { tab.resize(390, 800) } else { tab.resize(1280, 720) }
  expect reminders(tab) == []
  wait(110ms)
  expect reminders(tab) == both_in_full
  wait(slowed_at - 8010ms)
  expect reminders(tab) == both_in_full
}

test "only a window that's too small for the full wording has the short one" {
  set_time_limit(3m)
  tab = begin_race()
  wait(9s)
  for (width, height, expected) in [
    (559, 399, both), (319, 453, both), (560, 399, both_in_full), (559, 400, both_in_full),
    (319, 454, both_in_full), (320, 400, both_in_full),
  ] {
    tab.resize(width, height)
    expect reminders(tab) == expected
  }
}

test "holding as soon as the reminder appears is a false alarm" {
  set_time_limit(3m)
  tab = begin_race()
  wait(8s)
  hold(tab, "a", 550)
  wait(5500ms)
  expect tab.texts(css(".verdict"))
    == ["The Black Naga called 5.5 s ahead. False alarm! The White Hamsa gets the lantern."]
}

test "the reminders stay while a pennant climbs, and go at the call" {
  set_time_limit(3m)
  tab = begin_race()
  wait(10_200ms)
  tab.key_down("l")
  wait(400ms)
  expect reminders(tab) == both
  wait(150ms)
  tab.key_up("l")
  for gap in [50ms, 2200ms] {
    wait(gap)
    expect reminders(tab) == []
  }

  wait(1500ms)
  expect tab.texts(css(".verdict")) == ["The White Hamsa called 3.3 s ahead, and gets the lantern."]
}

test "the reminders outlast a hold that's too short, and a pause" {
  set_time_limit(3m)
  tab = begin_race()
  wait(10_200ms)
  hold(tab, "a", 450)
  wait(350ms)
  expect reminders(tab) == both
  tab.click("Pause")
  wait(5s)
  expect reminders(tab) == both
  tab.click("Carry on")
  wait(250ms)
  expect reminders(tab) == both
}

test "a false alarm leaves no reminder that night, but they're back on the next" {
  set_time_limit(3m)
  tab = begin_race()
  wait(6s)
  hold(tab, "a", 550)
  wait(4450ms)
  expect reminders(tab) == []
  wait_for_result(tab)
  tab.press("enter")
  wait(3s + 18s)
  expect tab.texts(css(".night")) == ["Night 2"] and reminders(tab) == both
}

test "a lone player is reminded until the Champion calls, and the Champion never is" {
  set_time_limit(3m)
  tab = open_titles()
  tab.click("The Champion")
  wait(3s + 10s)
  expect reminders(tab) == ["naga: Hold A when water slows"]
  wait(2s)
  expect tab.texts(css(".lane-hamsa .turn-call")) == ["Calls the turn!"] and reminders(tab) == []
}

test "the reminders are there on the third night too" {
  set_time_limit(5m)
  tab = begin_night(:moon)
  tab.resize(410, 360)
  wait(11s)
  expect reminders(tab) == both
}

// Reel 333 turns at 14 s, which is the earliest that any does.
test "at four frames a second, the reminder is up before the first hold that can win on any reel"
    with Frames = SlowFrames {} {
  set_time_limit(3m)
  tab = begin_race(reel: 333)
  wait(8510ms)
  expect reminders(tab) == both
  hold(tab, "a", 550)
  wait(5500ms)
  expect tab.texts(css(".verdict")) == ["The Black Naga called 5.0 s ahead, and gets the lantern."]
}

// The close-up, as the picture places it, with its black edge.
fn close_up_in(width: Int, height: Int) -> Circle {
  screen = Screen.fit(width, height, 1.0)
  close_up = CloseUp(screen, Shot(Screening(9, []), :naga, screen.width, screen.frame_height()))
  unit = F64(width) / screen.width
  Circle {
    x: close_up.x * unit,
    y: F64(height) / 2.0 + close_up.y * unit,
    radius: (close_up.radius + 6.0) * unit,
  }
}

// All that's painted of a boat and its rings while a reminder can be showing.
const painted: List<Area> = [:rings_and_hoop, :hull_and_crew, :flag_and_bow, :climbing_pennant]

fn expect_clear_reminders(tab: BrowserTab, width: Int, height: Int) {
  tab.resize(width, height)
  expect_water_and_key_named(tab)
  others = tab.bounding_boxes(css("p, button, .pad span"))
  for lane in Crew.all {
    box = tab.bounding_box(css(".lane-{lane.name} .reminder"))
    top = F64(Int(lane) * height) / 2.0
    expect box.x >= 0.0 and box.x + box.width <= F64(width)
    expect box.y >= top and box.y + box.height <= top + F64(height) / 2.0
    expect others.filter(other => other.overlaps(box)) == [box]
    expect painted.filter(area => area.box(lane, (width, height)).overlaps(box)) == []
    expect not close_up_in(width, height).overlaps(box)
  }
}

// Whatever the window, a player is told what to wait for as well as what to hold.
fn expect_water_and_key_named(tab: BrowserTab) {
  for lane in Crew.all {
    [words] = tab.texts(css(".lane-{lane.name} .reminder")) else panic("a lane has one reminder")
    expect ["water slows", "hold {lane.key.lower_ascii()} "].all(
      part => words.lower_ascii().contains(part)
    )
  }
}

// Any narrower, and these would need the shorter wording or the smaller letters.
const tightest: List<(Int, Int)> = [(560, 256), (360, 300)]

test "the reminders are wholly on the screen, and cover nothing that matters" {
  set_time_limit(5m)
  is_touch = each(true, false)
  tab = begin_race(device: if is_touch { touch_screen(320, 568) } else { small_window })
  row_both(tab, List.filled(18, 600))

  // The Naga holds its stroke at 10.8 s. At 11.2 s, both strokes still have their words.
  tab.key_down("a")
  row(tab, "l", [400])
  expect tab.texts(css(".feedback")) == ["Even", "Even"]
  sizes =
    [(1280, 720), (390, 800), (740, 340), (320, 300), (320, 320), (375, 553)] + cramped + tightest
  for (width, height) in sizes { expect_clear_reminders(tab, width, height) }

  // This is the widest word.
  tab.press("l")
  tab.press("l")
  expect tab.texts(css(".feedback")) == ["Even", "Too fast!"]
  for (width, height) in sizes { expect_clear_reminders(tab, width, height) }
}

test "the reminder is smaller than the countdown's advice" {
  set_time_limit(3m)
  (width, height) = each((1280, 720), (320, 568), (740, 340))
  tab = begin_festival(device: touch_screen(width, height))
  advice = tab.bounding_boxes(css(".lane-naga .advice, .lane-naga kbd"))
  tab.resize(100, 100)
  wait(12s)
  tab.resize(width, height)
  reminder = tab.bounding_boxes(css(".lane-naga .reminder, .lane-naga kbd"))

  // The second of each is the key, which goes by the size of the letters.
  for i in 0..2 {
    expect reminder[i].width < advice[i].width and reminder[i].height < advice[i].height
  }
}
