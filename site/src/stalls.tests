// These freeze the picture for a while, on reel 9, and go on pressing.
import test_tabs { BrowserTab, css, wait }
import ./playing { begin_race, boat_x, has_ring, lower_waterline, row, upper_waterline }
import ./projector { Frames }

with test_tabs, Frames = Freezable {}

shared type Freezable { is_frozen: Bool = false }

Freezable is Frames {
  fn is_shown(self, _time: F64) -> Bool { not @is_frozen }
}

// The browser draws no frame during these steps, and then draws one 1 ms later.
fn stall(steps: fn()) {
  Frames.is_frozen = true
  steps()
  Frames.is_frozen = false
  wait(1ms)
}

fn distances(tab: BrowserTab) -> List<Text> { tab.texts(css(".nameplate")) }

test "a rival's key doesn't carry a boat past its ring while the picture is frozen" {
  set_time_limit(3m)
  tab = begin_race()
  wait(14s)
  row(tab, "l", [6170])
  tab.resize(1280, 720)
  wait(250ms)

  // It's 20.42 s. The Hamsa is 30.81 m from home, and the Naga 31.01 m, with its ring 6.2 m ahead.
  expect distances(tab) == ["White Hamsa 31 m from home", "Black Naga 32 m from home"]
  stall(() => {
    wait(400ms)
    row(tab, "l", [400, 300, 99])
  })

  expect distances(tab) == ["White Hamsa 28 m from home", "Black Naga 29 m from home"]
  expect has_ring(tab, lower_waterline, 3.2) and tab.count(css(".call")) == 0
}

test "keeping the beat through a stall makes no stroke, and each boat goes just 3 m" {
  set_time_limit(3m)
  tab = begin_race()
  for _ in 0..10 {
    tab.press("a")
    row(tab, "l", [600])
  }

  tab.resize(1280, 720)
  expect distances(tab) == ["Black Naga 62 m out", "White Hamsa 62 m out"]
  stall(() => {
    for gap in [600, 600, 600, 600, 299] {
      tab.press("a")
      row(tab, "l", [gap])
    }
  })

  expect distances(tab) == ["Black Naga 65 m out", "White Hamsa 65 m out"]
  expect tab.texts(css(".call")) == ["Even", "Even"]
  for waterline in [upper_waterline, lower_waterline] {
    expect [0.0, 1.5, 3.0, 6.0, 9.0].filter(meters => has_ring(tab, waterline, meters))
      == [3.0, 9.0]
  }
}

type Input = key | finger | mouse

// Presses for the Hamsa, and lets go.
fn press_by(tab: BrowserTab, input: Input) {
  match input {
    :key => tab.press("l")
    :finger => tab.tap(css(".pad-hamsa"))
    :mouse => tab.click(css(".pad-hamsa"))
  }
}

test "no way of pressing does anything after a stall's first 0.3 s, even after a pause" {
  set_time_limit(5m)
  input = each(Input.key, Input.finger, Input.mouse)
  tab = begin_race()
  stall(() => {
    wait(300ms)
    press_by(tab, input)
    for _ in 0..3 {
      wait(10ms)
      press_by(tab, input)
      tab.press("escape")
      tab.click("Carry on")
      wait(500ms)
      press_by(tab, input)
    }
  })

  // Both have drifted from 2 m out for 0.3 s, and then the Hamsa made its one stroke.
  expect tab.texts(css(".call")) == ["Even"]
  expect distances(tab) == ["Black Naga 3 m out", "White Hamsa 3 m out"]
  wait(500ms)
  expect distances(tab) == ["Black Naga 4 m out", "White Hamsa 8 m out"]
}

test "while the race waits, a press neither begins a hold nor ends one, but letting go does" {
  set_time_limit(5m)
  (is_held, is_let_go, is_call) =
    each((false, false, false), (true, false, true), (true, true, false))
  tab = begin_race()
  wait(10s)
  if is_held { tab.key_down("a") }
  stall(() => {
    wait(400ms)
    tab.finger_down(css(".pads"), 50.0, 250.0)
    if is_held and not is_let_go { tab.finger_up() }
    if is_let_go { tab.key_up("a") }
    wait(400ms)
  })

  wait(1s)
  expect tab.count(css(".cry")) == Int(is_call)
}
