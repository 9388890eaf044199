// These play whole festivals on the page, from reel 9.
import test_tabs { BrowserTab, css, wait }
import ./playing {
  begin_festival, begin_race, hold, is_on_card, play_night, row, row_both, wait_for_result,
}

with test_tabs

// The result's heading and what's under it, each crew's lanterns, and the main button.
fn headlines(tab: BrowserTab) -> List<Text> {
  tab.texts(css(".kicker, [role=alert] > *, .record h3 span, .primary"))
}

// What's in view while racing, from the upper lane down.
fn standing(tab: BrowserTab) -> List<Text> { tab.texts(css(".standing p")) }

fn sources(tab: BrowserTab) -> List<Text> { tab.texts(css(".prize, .verdict")) }

fn nights(tab: BrowserTab) -> List<Text> {
  tab.texts(css(".nights tbody tr > *")).chunks(5).map(cells => cells.join(", "))
}

test "a right call and a dead heat make it 2 lanterns to 1" {
  set_time_limit(3m)
  tab = begin_race()
  for stroke in 0..24 {
    for (key, held) in [("a", 17), ("l", 18)] {
      if stroke == held { tab.key_down(key) } else { tab.press(key) }
    }

    wait(550ms)
    if stroke is 17 | 18 {
      tab.key_up(if stroke == 17 { "a" } else { "l" })
    }

    wait(50ms)
    if stroke < 23 {
      expect standing(tab) == ["0 lanterns", "Night 1", "0 lanterns"]
    }
  }

  // It's 14.4 s. The trip home begins at 20.02 s, 12.2 m from the last of 24 rings.
  expect sources(tab) == ["The Black Naga called 3.3 s ahead, and gets the lantern."]
  wait(6840ms)

  // The lanterns have changed lanes with their crews.
  expect standing(tab) == ["0 lanterns", "Night 1", "1 lantern"]
  row_both(tab, List.filled(24, 600))
  wait(2s)
  expect headlines(tab)
    == ["Night 1 · End of reel 9", "A dead heat", "2 lanterns", "1 lantern", "Next night"]
  expect sources(tab) == [
    "Tonight’s dead heat earns a lantern each.",
    "The Black Naga called 3.3 s ahead, and gets the lantern.",
  ]
  record =
    "Stranded its rival 153 m out. Struck 24 of 24 rings, 24 cleanly, with 0 snags and 0 splashes."
  expect tab.texts(css(".record p")) == [record, record] and nights(tab) == []
}

test "a festival is won from 4 to 2 down, and another follows on the next reel" {
  set_time_limit(8m)
  tab = begin_festival()
  play_night(tab, winner: "a", false_caller: "a")
  expect sources(tab) == [
    "The race earns the Black Naga two lanterns.",
    "The Black Naga called 8.5 s ahead. False alarm! The White Hamsa gets the lantern.",
  ]
  tab.click("Next night")
  play_night(tab, winner: "a", false_caller: "a")
  expect headlines(tab) == [
    "Night 2 · End of reel 10",
    "The Black Naga wins",
    "by 44 m",
    "4 lanterns",
    "2 lanterns",
    "Next night",
  ]

  tab.click("Next night")
  expect standing(tab) == ["4 lanterns", "Night 3", "2 lanterns"]
  play_night(tab, winner: "l", false_caller: "a")
  expect headlines(tab) == [
    "Night 3 · End of reel 11", "The White Hamsa wins the festival", "by 5 lanterns to 4",
    "4 lanterns", "5 lanterns", "Another festival",
  ]
  expect sources(tab)[0] == "The White Hamsa wins tonight’s race by 44 m, and two lanterns."
  expect nights(tab) == [
    "Dusk, Naga, Hamsa, 2, 1",
    "Lantern floats, Naga, Hamsa, 2, 1",
    "Full moon, Hamsa, Hamsa, 0, 3",
  ]

  // All of this is in view without scrolling, on a phone too.
  for (width, height) in [(1280, 720), (360, 640), (740, 340)] {
    tab.resize(width, height)
    expect is_on_card(tab, css("h2")) and is_on_card(tab, "Another festival")
    (buttons, legend) = (tab.bounding_box(css(".choices")), tab.bounding_box(css(".legend")))
    expect legend.y + legend.height <= buttons.y
  }

  tab.resize(410, 360)
  tab.click("Another festival")
  expect standing(tab) == ["0 lanterns", "Night 1", "0 lanterns"]
  play_night(tab)
  expect headlines(tab)
    == ["Night 1 · End of reel 12", "A dead heat", "1 lantern", "1 lantern", "Next night"]
}

test "a festival ends at 4 to 1 after two nights, and one from the titles starts from nothing" {
  set_time_limit(5m)
  tab = begin_festival()
  play_night(tab, winner: "a")
  tab.click("Next night")
  play_night(tab, winner: "a", false_caller: "a")
  expect headlines(tab) == [
    "Night 2 · End of reel 10", "The Black Naga wins the festival", "by 4 lanterns to 1",
    "4 lanterns", "1 lantern", "Another festival",
  ]
  expect nights(tab) == ["Dusk, Naga, Nobody, 2, 0", "Lantern floats, Naga, Hamsa, 2, 1"]

  tab.click("Back to the titles")
  tab.click("Two players")
  play_night(tab)
  expect headlines(tab)
    == ["Night 1 · End of reel 9", "A dead heat", "1 lantern", "1 lantern", "Next night"]
}

test "at 4 lanterns each, the festival goes to the crew with more races" {
  set_time_limit(5m)
  tab = begin_festival()
  for winner in ["a", "l"] {
    play_night(tab, winner: winner, false_caller: "a")
    tab.click("Next night")
  }

  play_night(tab, winner: "a")
  expect headlines(tab)[1..3]
    == ["The Black Naga wins the festival", "at 4 lanterns each, by 2 races to 1"]
}

test "with a race each and a dead heat, the festival is shared" {
  set_time_limit(5m)
  tab = begin_festival()
  for winner in ["a", "l"] {
    play_night(tab, winner: winner)
    tab.click("Next night")
  }

  play_night(tab)
  expect headlines(tab)[1..3] == ["The festival is shared", "at 3 lanterns each"]
  expect nights(tab)[2] == "Full moon, Dead heat, Nobody, 1, 1"
}

test "reel 1 follows reel 9999" {
  set_time_limit(5m)
  tab = begin_festival(reel: 9999)
  wait_for_result(tab)
  expect headlines(tab)[0] == "Night 1 · End of reel 9999"
  tab.click("Next night")
  wait_for_result(tab)
  expect headlines(tab)[0] == "Night 2 · End of reel 1"
}

// The Hamsa makes two strokes. The Naga keeps its beat until it's this far out, calls, and then
// leaves its key alone.
fn follow_the_example(tab: BrowserTab, calls_at_meters: Int) {
  wait(3s)

  // It starts 2 m out, and each stroke takes it 6 m.
  for stroke in 0..(calls_at_meters - 2).ceil_div(6) {
    if stroke is 0 | 2 { tab.press("l") }
    row(tab, "a", [600])
  }

  hold(tab, "a", 550)
  wait_for_result(tab)
}

test "the first festival in README.md goes as it says" {
  set_time_limit(5m)
  tab = begin_festival()
  follow_the_example(tab, 110)
  expect tab.is_visible("The Black Naga wins")
  expect tab.texts(css(".record h3 span")) == ["3 lanterns", "0 lanterns"]
  tab.click("Next night")
  follow_the_example(tab, 180)
  expect headlines(tab)[1..3] == ["The Black Naga wins the festival", "by 6 lanterns to 0"]
}
