// These freeze the picture for a while, on reel 9, and go on pressing.
import test_tabs { BrowserTab, css, wait }
import ./playing {
  begin_festival, begin_race, distances, has_ring, hold, lower_waterline, row, row_both,
  upper_waterline,
}
import ./projector { Frames }

with test_tabs, Frames = Freezable {}

shared type Freezable { is_frozen: Bool = false }

Freezable is Frames {
  fn is_shown(self, _time: F64) -> Bool { not @is_frozen }
}

// The browser draws no frame during these steps, and then draws one 1 ms later.
fn stall(steps: fn()) {
  Frames.is_frozen = true
  steps()
  Frames.is_frozen = false
  wait(1ms)
}

test "a rival's key doesn't carry a boat past its ring while the picture is frozen" {
  set_time_limit(3m)
  tab = begin_race()
  wait(14s)
  row(tab, "l", [6170])
  tab.resize(1280, 720)
  wait(250ms)

  // It's 20.42 s. The Hamsa is 30.81 m from home, and the Naga 31.01 m, with its ring 6.2 m ahead.
  expect distances(tab) == ["White Hamsa 31 m from home", "Black Naga 32 m from home"]
  stall(() => {
    wait(400ms)
    row(tab, "l", [400, 300, 99])
  })

  expect distances(tab) == ["White Hamsa 28 m from home", "Black Naga 29 m from home"]
  expect has_ring(tab, lower_waterline, 3.2) and tab.count(css(".feedback")) == 0
}

test "keeping the beat through a stall makes no stroke, and each boat goes just 3 m" {
  set_time_limit(3m)
  tab = begin_race()
  row_both(tab, List.filled(10, 600))
  tab.resize(1280, 720)
  expect distances(tab) == ["Black Naga 62 m out", "White Hamsa 62 m out"]
  stall(() => row_both(tab, [600, 600, 600, 600, 299]))
  expect distances(tab) == ["Black Naga 65 m out", "White Hamsa 65 m out"]
  expect tab.texts(css(".feedback")) == ["Even", "Even"]
  for waterline in [upper_waterline, lower_waterline] {
    expect [0.0, 1.5, 3.0, 6.0, 9.0].filter(meters => has_ring(tab, waterline, meters))
      == [3.0, 9.0]
  }
}

type Input = key | finger | mouse

// Presses for the Hamsa, and lets go.
fn press_by(tab: BrowserTab, input: Input) {
  match input {
    :key => tab.press("l")
    :finger => tab.tap(css(".pad-hamsa"))
    :mouse => tab.click(css(".pad-hamsa"))
  }
}

test "no way of pressing does anything after a stall's first 0.3 s, even after a pause" {
  set_time_limit(5m)
  input = each(Input.key, Input.finger, Input.mouse)
  tab = begin_race()
  stall(() => {
    wait(300ms)
    press_by(tab, input)
    for _ in 0..3 {
      wait(10ms)
      press_by(tab, input)
      tab.press("escape")
      tab.click("Carry on")
      wait(500ms)
      press_by(tab, input)
    }
  })

  // Both have drifted from 2 m out for 0.3 s, and then the Hamsa made its one stroke.
  expect tab.texts(css(".feedback")) == ["Even"]
  expect distances(tab) == ["Black Naga 3 m out", "White Hamsa 3 m out"]
  wait(500ms)
  expect distances(tab) == ["Black Naga 4 m out", "White Hamsa 8 m out"]
}

test "while the race waits, a press neither begins a hold nor ends one, but letting go does" {
  set_time_limit(5m)
  (is_held, is_let_go, is_call) =
    each((false, false, false), (true, false, true), (true, true, false))
  tab = begin_race()
  wait(10s)
  if is_held { tab.key_down("a") }
  stall(() => {
    wait(400ms)
    tab.finger_down(css(".pads"), 50.0, 250.0)
    if is_held and not is_let_go { tab.finger_up() }
    if is_let_go { tab.key_up("a") }
    wait(400ms)
  })

  wait(1s)
  expect tab.count(css(".turn-call")) == Int(is_call)
}

test "letting go doesn't hurry a race that's waiting for a stalled browser" {
  set_time_limit(3m)
  held_ms = each(0, 250)
  tab = begin_festival()
  stall(() => {
    wait(3s)
    for _ in 0..20 {
      hold(tab, "a", held_ms)
      wait(Duration.from_ms(500 - held_ms))
    }

    // With no more frames, the race only runs for the first 0.3 s of its countdown.
    tab.press("a")
    expect tab.texts(css(".countdown")) == ["3"]
    expect distances(tab) == ["Black Naga 2 m out", "White Hamsa 2 m out"]
  })
}
