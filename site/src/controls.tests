import test_tabs { BrowserTab, css, wait }
import ./playing {
  SlowFrames, begin_festival, begin_race, distances, feedback, open_titles, row, touch_screen,
}
import ./projector { Frames }

with test_tabs

test "a key is known by its letter or by its place" {
  expect crew_for(KeyEvent { key: "A", code: "KeyQ" }) == :naga
  expect crew_for(KeyEvent { key: "ល", code: "KeyL" }) == :hamsa
  expect crew_for(KeyEvent { key: "s", code: "KeyS" }) is none
}

test "a held key makes one stroke, and a browser's shortcut makes none" {
  set_time_limit(3m)
  tab = begin_race()
  tab.key_down("a")
  tab.key_repeat("a")
  tab.press("ctrl+l")
  expect tab.texts(css(".feedback")) == ["Even"]

  // The other player isn't blocked meanwhile.
  tab.press("l")
  expect tab.texts(css(".feedback")) == ["Even", "Even"]
}

test "a key makes no stroke with Alt or Meta, but does with Shift" {
  set_time_limit(3m)
  tab = begin_race()
  tab.press("alt+a")
  tab.press("meta+l")
  expect feedback(tab, :naga) == [] and feedback(tab, :hamsa) == []
  tab.press("shift+a")
  expect feedback(tab, :naga) == ["Even"] and feedback(tab, :hamsa) == []
}

// A key that's pressed while nothing has the focus reaches the page as a copy, whose time is when
// the browser got round to it. A test's clock never runs late, so this has to check the focus.
fn hears_keys_on_time(tab: BrowserTab) -> Bool { tab.count(css("main:focus, main :focus")) == 1 }

test "once a race has begun, its keys are timed from when they were pressed" {
  set_time_limit(3m)
  tab = open_titles()
  expect hears_keys_on_time(tab)
  tab.click("Two players")
  expect hears_keys_on_time(tab)
}

// Presses that were judged at the frame before would be 0.5 or 0.75 s apart.
test "at four frames a second, ten presses 0.6 s apart are all even, by either pad or key"
    with Frames = SlowFrames {} {
  set_time_limit(3m)
  is_touch = each(true, false)
  tab = begin_festival(device: touch_screen(390, 800))
  tab.set_frame_rate(20)
  wait(3s)
  var between_frames = 0
  for _ in 0..10 {
    for crew in Crew.all {
      before = distances(tab)
      if is_touch { tab.tap(css(".pad-{crew.name}")) } else { tab.press(crew.key.lower_ascii()) }
      expect feedback(tab, crew) == ["Even"]
      if distances(tab) != before { between_frames += 1 }
      wait(300ms)
    }
  }

  // If most presses hadn't had to bring the race up to date, this test would show nothing.
  expect between_frames > 10
}

type Pausing = by_key | by_button | by_leaving

fn pause(tab: BrowserTab, how: Pausing) {
  match how {
    :by_key => tab.press("escape")
    :by_button => tab.click("Pause")
    :by_leaving => {
      tab.hide()
      tab.show()
    }
  }
}

test "keys keep their times after every way into a race, and after a click on anything in it" {
  set_time_limit(5m)
  tab = begin_race()
  always(
    () => tab.count(css(".pads")) == 0 or hears_keys_on_time(tab),
    () => {
      for how in Pausing.all {
        for target in ["Sound", css(".pad-naga")] {
          tab.click(target)
          pause(tab, how)
          tab.click("Carry on")
          pause(tab, how)
          tab.press("escape")
        }
      }

      for rival in ["The Ferryman", "The Trickster", "The Champion", "Two players"] {
        pause(tab, :by_button)
        tab.click("Back to the titles")
        tab.press_in(rival, "enter")
      }

      wait(29s)
      tab.click("Next night")
    },
  )
}

test "two fingers row the two boats at once" {
  set_time_limit(3m)
  tab = begin_race()
  tab.finger_down(css(".pads"), 50.0, 250.0, finger: 1)
  expect tab.count(css(".lane-naga .feedback")) == 1
    and tab.count(css(".lane-hamsa .feedback")) == 0
  tab.finger_down(css(".pads"), 350.0, 250.0, finger: 2)
  tab.finger_up(finger: 1)
  tab.cancel_touch()
  expect tab.texts(css(".feedback")) == ["Even", "Even"]
}

test "a lone player has the only thumb's label, and can tap either side of the screen" {
  set_time_limit(3m)
  tab = open_titles(device: touch_screen(390, 800))
  tab.tap("The Ferryman")
  wait(3s + 100ms)
  expect tab.texts(css(".pad span")) == ["A"] and feedback(tab, :naga) == []
  tab.finger_down(css("main"), 370.0, 700.0)
  tab.finger_up()
  expect feedback(tab, :naga) == ["Even"]
}

test "a pause stops the race and its keys, and it carries on from the same place" {
  set_time_limit(3m)
  tab = begin_race()
  row(tab, "a", [250])
  tab.press("escape")
  row(tab, "l", [2000])
  expect tab.is_visible("Carry on")
  tab.press("escape")
  expect distances(tab) == ["Black Naga 5 m out", "White Hamsa 3 m out"]
  row(tab, "l", [500])
  expect distances(tab) == ["Black Naga 10 m out", "White Hamsa 8 m out"]
}

test "nothing pauses a race once it has finished, and its result comes 2 s later" {
  set_time_limit(3m)
  tab = begin_race()

  // Nobody rows, so both boats finish at 23.51 s.
  wait(23_500ms)
  expect tab.is_visible("Pause")
  wait(500ms)
  expect not tab.is_visible("Pause")
  tab.press("escape")
  expect not tab.is_visible("Carry on")
  wait(1500ms)
  expect not tab.is_visible("A dead heat")
  wait(20ms)
  expect tab.is_visible("A dead heat")
  tab.press("escape")
  expect tab.is_visible("A dead heat") and not tab.is_visible("Carry on")
}

// Taps a point of the window. A test's pointer can only leave a dialog by being dragged out of it.
fn tap_beside_pause(tab: BrowserTab, x: F64, y: F64) {
  heading = tab.bounding_box(css("dialog h2"))
  tab.hover(css("dialog h2"))
  tab.pointer_down()
  tab.point_at(css("dialog h2"), x - heading.x, y - heading.y)
  tab.pointer_up()
  expect tab.is_visible("Carry on")
  tab.pointer_down()
  tab.pointer_up()
}

test "a pause outlasts the rival's next tap" {
  set_time_limit(3m)
  tab = begin_race()
  tab.tap("Pause")
  tap_beside_pause(tab, 50.0, 300.0)
  expect tab.is_visible("Carry on")
}

test "holding Escape doesn't end the pause that it began" {
  set_time_limit(3m)
  tab = begin_race()
  tab.key_down("escape")
  tab.key_repeat("escape")
  expect tab.is_visible("Carry on")
}

test "however a race was paused, no way of rowing moves it" {
  set_time_limit(5m)
  tab = begin_race()
  for how in Pausing.all {
    row(tab, "a", [500])
    before = distances(tab)
    pause(tab, how)
    for key in ["a", "l"] { row(tab, key, [250]) }
    for x in [8.0, 402.0] {
      for y in [8.0, 180.0, 352.0] { tap_beside_pause(tab, x, y) }
    }

    wait(1s)
    tab.click("Carry on")
    expect distances(tab) == before
  }
}

test "a key that works a control acts once, however long it's held" {
  set_time_limit(5m)
  tab = open_titles()
  for (control, key) in [
    ("Sound", "enter"), ("Two players", "enter"), ("Pause", "enter"), ("Carry on", "enter"),
    ("Pause", "escape"), ("Carry on", "escape"), ("Sound", "escape"),
    ("Back to the titles", "enter"),
  ] {
    tab.focus(control)
    before = tab.screen()
    tab.key_down(key)
    after = tab.screen()
    expect after != before
    for _ in 0..3 {
      tab.key_repeat(key)
      expect tab.screen() == after
    }

    tab.key_up(key)
  }
}

test "leaving the tab pauses a race, which can then be given up" {
  set_time_limit(3m)
  tab = begin_race()
  tab.hide()
  tab.show()
  tab.click("Back to the titles")
  tab.press("escape")
  expect tab.is_visible("When the River Turns") and not tab.is_visible("Carry on")
}

test "the opening titles fit a phone, whichever way it's held" {
  set_time_limit(3m)
  tab = open_titles()
  for (width, height) in [(360, 640), (740, 340)] {
    tab.resize(width, height)
    last = tab.bounding_box("The Champion")
    expect last.x + last.width < F64(width) and last.y + last.height < F64(height)
    expect not tab.overflows_horizontally(css(".billing"))
  }
}

test "the sound stays off once it's been turned off" {
  set_time_limit(3m)
  tab = open_titles()
  expect tab.attribute("Sound", "aria-pressed") == "true"
  tab.click("Sound")
  tab.reload()
  expect tab.attribute("Sound", "aria-pressed") == "false"
}

test "nothing that a person does at random breaks the page" {
  set_time_limit(5m)
  open_titles().run_random_steps(40)
}
