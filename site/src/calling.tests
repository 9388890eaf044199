// These call the turn on the page. On reel 9, the title card shows from 14.02 s to 16.02 s.
import test_tabs { BrowserTab, becomes_true, css, wait }
import ./playing {
  SlowFrames, begin_race, boat_x, full_size, hold, lower_waterline, open_titles, tone_at,
  touch_screen, upper_waterline,
}
import ./projector { Frames }
import ./rules/crew { Crew }

with test_tabs

const uncalled = "Nobody called the turn, so nobody gets the lantern."
const naga_is_right = "The Black Naga called 3.3 s ahead, and gets the lantern."

fn next_verdict(tab: BrowserTab) -> Text {
  expect becomes_true(15s, () => tab.count(css(".verdict")) == 1)
  tab.texts(css(".verdict"))[0]
}

fn callers(tab: BrowserTab) -> List<Crew> {
  Crew.all.filter(crew => tab.texts(css(".lane-{crew.name} .turn-call")) == ["Calls the turn!"])
}

test "a right call and a false one that's 0.01 s earlier look alike until the title card" {
  set_time_limit(5m)
  var looks = List<List<Text>>()
  for (press_ms, verdict) in [
    (8530, "The Black Naga called 5.0 s ahead, and gets the lantern."),
    (8520, "The Black Naga called 5.0 s ahead. False alarm! The White Hamsa gets the lantern."),
  ] {
    tab = begin_race()
    wait(Duration.from_ms(press_ms))
    hold(tab, "a", 10_000 - press_ms)
    first_look = tab.screen()
    wait(2s)
    hold(tab, "a", 2010)
    expect callers(tab) == [:naga] and tab.count(css(".verdict")) == 0
    looks.push([first_look, tab.screen()])
    wait(20ms)
    expect tab.texts(css(".intertitle .verdict")) == [verdict] and callers(tab) == []
    expect becomes_true(20s, () => tab.texts(css(".billing .verdict")) == [verdict])
    tab.close()
  }

  expect looks[0] == looks[1]
}

test "no call is made by a hold that's early, short, paused, late or on the way home" {
  set_time_limit(3m)
  tab = begin_race()
  wait(4800ms)
  tab.key_down("l")
  for _ in 0..9 {
    wait(600ms)
    tab.key_repeat("l")
  }

  // It's now 10.2 s.
  hold(tab, "a", 450)
  wait(1350ms)
  tab.key_up("l")
  wait(1600ms)
  hold(tab, "a", 600)
  expect tab.texts(css(".verdict")) == [uncalled]
  wait(6s)
  hold(tab, "a", 1000)
  expect callers(tab) == [] and next_verdict(tab) == uncalled
}

test "a pause cancels a hold, though the key stays down, but not a call that's been made" {
  set_time_limit(3m)
  (paused_after, verdict) = each((300ms, uncalled), (550ms, naga_is_right))
  tab = begin_race()
  wait(10_200ms)
  tab.key_down("a")
  wait(paused_after)
  tab.click("Pause")
  wait(1s)
  tab.click("Carry on")
  tab.key_repeat("a")
  expect next_verdict(tab) == verdict
}

test "when both crews hold, only the first call counts, and a tie earns nothing" {
  set_time_limit(5m)
  (from, lag, flying, verdict) = each(
    (10_200ms, 0ms, 2, "Both crews called 3.3 s ahead, so nobody gets the lantern."),
    (6s, 0ms, 2, "Both crews called 7.5 s ahead, so nobody gets the lantern."),
    (10_200ms, 10ms, 1, "The White Hamsa called 3.3 s ahead, and gets the lantern."),
  )
  tab = begin_race()
  wait(from)
  tab.key_down("l")
  wait(lag)
  hold(tab, "a", 600)
  tab.key_up("l")
  wait(12s - from)
  hold(tab, "a", 600)
  expect callers(tab).size == flying and callers(tab).has(:hamsa)
  expect next_verdict(tab) == verdict
}

// Frames fall on every quarter second. The last one before letting go can be too early for the
// call, and the next one can be too late to stop it.
test "at four frames a second, a hold is judged by when it ended, whatever the rival taps"
    with Frames = SlowFrames {} {
  set_time_limit(10m)
  is_touch = each(true, false)
  (from, ahead) = each((10_200ms, "3.3"), (10_100ms, "3.4"), (10_000ms, "3.5"))
  (rest, is_call) = each((250ms, true), (150ms, false))
  tab = begin_race(device: touch_screen(240, 400))
  wait(10s)
  tab.set_frame_rate(20)
  wait(from - 10s)
  if is_touch { tab.finger_down(css(".pads"), 50.0, 250.0, finger: 1) } else { tab.key_down("a") }
  for _ in 0..2 {
    wait(150ms)
    if is_touch {
      tab.finger_down(css(".pads"), 200.0, 250.0, finger: 2)
      tab.finger_up(finger: 2)
    } else {
      tab.press("l")
    }
  }

  wait(rest)
  if is_touch { tab.finger_up(finger: 1) } else { tab.key_up("a") }
  wait(250ms)
  tab.set_frame_rate(4)
  expect next_verdict(tab) == if is_call { naga_is_right.replace("3.3", ahead) } else { uncalled }
}

test "a hold ends with its own finger, key or button, wherever and however that's let go" {
  set_time_limit(3m)
  tab = begin_race()
  wait(6s)
  tab.finger_down(css(".pads"), 50.0, 250.0)
  tab.cancel_touch()
  wait(750ms)
  tab.point_at(css(".pads"), 50.0, 250.0)
  tab.pointer_down()
  tab.hover("Sound")
  tab.pointer_up()
  wait(750ms)
  tab.key_down("a")
  tab.key_down("ctrl")
  tab.key_up("a")
  tab.key_up("ctrl")
  wait(2500ms)
  expect callers(tab) == []

  // The second finger's hold, from 10.2 s, outlasts the first finger's.
  tab.finger_down(css(".pads"), 50.0, 250.0, finger: 1)
  wait(200ms)
  tab.finger_down(css(".pads"), 90.0, 250.0, finger: 2)
  tab.finger_up(finger: 1)
  expect next_verdict(tab) == naga_is_right
}

// The heights above the waterline at which a lane's mast has white cloth, near it and far from it.
fn cloth(tab: BrowserTab, waterline: F64) -> List<(Int, Int)> {
  [(10, 50), (10, 85), (10, 124), (55, 124)].filter(((back, up)) => {
    [-3.0, 0.0, 3.0].all(
      off => tone_at(tab, boat_x + 152.0 - F64(back) + off, waterline - F64(up) + off) == 250
    )
  })
}

test "a pennant climbs on the holder's boat and flies at the call, when the rival's drops" {
  set_time_limit(3m)
  tab = begin_race(device: full_size)
  wait(6s)
  tab.key_down("l")
  wait(120ms)
  tab.key_down("a")
  wait(140ms)
  expect cloth(tab, lower_waterline) == [(10, 50)] and cloth(tab, upper_waterline) == []
  wait(120ms)
  expect cloth(tab, lower_waterline) == [(10, 85)] and cloth(tab, upper_waterline) == [(10, 50)]
  expect callers(tab) == []
  wait(130ms)
  expect cloth(tab, lower_waterline) == [(10, 124), (55, 124)] and cloth(tab, upper_waterline) == []
  expect callers(tab) == [:hamsa]
}

test "the Champion calls on the page, and a pause doesn't rob it" {
  set_time_limit(3m)
  tab = open_titles()
  tab.click("The Champion")

  // It calls at 11.28 s, so two of these pauses are during its hold.
  wait(13_250ms)
  for _ in 0..6 {
    tab.press("escape")
    tab.press("escape")
    wait(250ms)
  }

  expect callers(tab) == [:hamsa]
  expect next_verdict(tab) == "The White Hamsa called 2.7 s ahead, and gets the lantern."
}
