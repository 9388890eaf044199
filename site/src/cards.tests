import test_tabs { BrowserTab, becomes_true, css, role, wait }
import ./playing {
  begin_festival, begin_race, distances, is_on_card, open_titles, row, touch_screen,
  wait_for_result,
}

with test_tabs

test "the opening titles explain a broken ring" {
  set_time_limit(3m)
  sentence = "A big stutter leaves a jagged, broken ring, whose rim snags your rival."
  expect open_titles().has_text(css(".billing"), sentence)
}

test "a whole race is announced, scored and followed by another" {
  set_time_limit(3m)
  tab = begin_race()

  // The Hamsa makes three strokes, and the Naga rows all the way.
  for stroke in 0..28 {
    if stroke >= 25 { tab.press("l") }
    row(tab, "a", [500])
  }

  expect not tab.is_visible("The river turns!")
  wait(250ms)
  expect tab.is_visible("The river turns!")

  // The Naga reaches the first ring at 21.54 s, strikes the second early and ignores the third.
  wait(7290ms)
  row(tab, "a", [420, 5000])
  at_the_line = distances(tab)
  wait(2s)
  expect tab.texts(css("h2")) == ["The Black Naga wins"]
  expect tab.texts(css(".record")) == [
    "Black Naga 2 lanterns Stranded its rival 153 m out. Struck 2 of 3 rings, 1 cleanly, with 0 snags and 0 splashes.",
    "White Hamsa 0 lanterns Stranded its rival 50 m out. Struck 0 of 28 rings, 0 cleanly, with 0 snags and 0 splashes.",
  ]
  expect [".ring-clean", ".ring-early", "ellipse"].map(ring => tab.count(css(".rhythm {ring}")))
    == [1, 1, 31]
  margin = tab.texts(css(".aside"))[0].replace("by ", "")
  expect at_the_line == ["White Hamsa {margin} from home", "Black Naga 0 m from home"]

  // A player who's still tapping doesn't dismiss the result, and Enter does.
  row(tab, "l", [250])
  expect tab.is_visible("End of reel 9")
  tab.press("enter")
  expect distances(tab) == ["Black Naga 2 m out", "White Hamsa 2 m out"]
  expect tab.texts(role(:timer)) == ["3"]
}

// Presses each crew's key at these times, which are in milliseconds from now.
fn play(tab: BrowserTab, naga: [Int], hamsa: [Int]) {
  presses = naga.map(time => (time, Text("a"))) + hamsa.map(time => (time, Text("l")))
  var now = 0
  for (time, key) in presses.sorted() {
    wait(Duration.from_ms(time - now))
    tab.press(key)
    now = time
  }
}

test "the result counts each crew's snags, marks them on its strip, and has a key to every mark" {
  set_time_limit(3m)
  tab = begin_race(device: touch_screen(360, 640))

  // The Naga leaves two whole rings and four broken ones. The Hamsa snags two of those, strikes the
  // third cleanly and lets the rest go by. Of the Hamsa's three rings, the Naga snags the broken
  // one.
  naga = [10_800, 11_500, 12_000, 12_700, 13_200, 14_000, 20_960]
  hamsa = [12_800, 13_300, 14_000, 20_960, 22_140, 22_810]
  play(tab, naga, hamsa)
  expect becomes_true(15s, () => tab.is_visible("Next night"))
  expect tab.texts(css(".record p")) == [
    "Stranded its rival 63 m out. Struck 1 of 3 rings, 0 cleanly, with 1 snag and 0 splashes.",
    "Stranded its rival 47 m out. Struck 3 of 6 rings, 1 cleanly, with 2 snags and 0 splashes.",
  ]

  marks = [".ring-snag path", ".ring-clean polygon", ".ring-missed polygon", ".ring-missed ellipse"]
  for (crew, counts) in [("naga", [1, 0, 0, 2]), ("hamsa", [2, 1, 1, 2])] {
    expect marks.map(mark => tab.count(css(".crew-{crew} + .rhythm {mark}"))) == counts
  }

  for (mark, meaning) in [
    (".ring-clean ellipse", "clean"), (".ring-early", "early or late"), (".ring-missed", "missed"),
    (".ring-ahead", "not reached"), ("polygon", "broken"), (".ring-snag path", "snagged"),
  ] {
    expect tab.texts(css(".legend li:has({mark})")) == [meaning]
  }

  // On a phone, the key is in view without scrolling, and isn't under the buttons.
  for (width, height) in [(360, 640), (740, 340), (1280, 720)] {
    tab.resize(width, height)
    expect is_on_card(tab, css("h2")) and is_on_card(tab, css(".legend"))
    expect not tab.bounding_box(css(".legend")).overlaps(tab.bounding_box(css(".choices")))
  }
}

test "if both boats cross in the same 0.01 s, the one that's farther over wins by a whisker" {
  set_time_limit(3m)
  tab = begin_race()
  naga = [13_000, 13_500, 14_000, 21_040, 21_480, 22_040]
  hamsa = [13_000, 13_560, 14_000, 21_040, 21_540, 22_040]
  play(tab, naga, hamsa)
  expect becomes_true(15s, () => tab.count(css(".pads")) == 0)
  expect distances(tab) == ["White Hamsa 0 m from home", "Black Naga 0 m from home"]
  wait_for_result(tab)
  expect tab.texts(css("[role=alert] > *")) == ["The Black Naga wins", "by a whisker"]
  expect tab.texts(css(".record h3")) == ["Black Naga 2 lanterns", "White Hamsa 0 lanterns"]
}

// The crew with this key makes the race's only stroke, which strands its rival a little farther
// out.
fn win_lazily(tab: BrowserTab, key: Str) {
  row(tab, key, [24_000])
  expect becomes_true(15s, () => tab.is_visible("Next night"))
}

test "one stroke on the drum wins by 8 m, and the records tell of one ring and of none" {
  set_time_limit(3m)
  tab = begin_race()
  win_lazily(tab, "a")
  expect tab.texts(css("[role=alert] > *")) == ["The Black Naga wins", "by 8 m"]
  expect tab.texts(css(".record p")) == [
    "Stranded its rival 43 m out. Was left no rings to strike.",
    "Stranded its rival 35 m out. Struck 0 of 1 ring, 0 cleanly, with 0 snags and 0 splashes.",
  ]
}

test "a small phone that's on its side shows who won" {
  set_time_limit(3m)
  tab = begin_race()
  tab.resize(568, 260)
  win_lazily(tab, "a")
  expect is_on_card(tab, css("h2", text: "The Black Naga wins"))
}

test "in a window too small for it, each card opens with its heading and its main button in view" {
  set_time_limit(5m)
  (width, height) = each((320, 256), (320, 400), (426, 240), (740, 220))
  tab = open_titles()
  tab.resize(width, height)
  tab.reload()
  expect is_on_card(tab, css("h1")) and is_on_card(tab, "Two players")
  tab.press("enter")
  wait(3s)
  win_lazily(tab, "a")
  expect is_on_card(tab, css("h2")) and is_on_card(tab, "Next night")
  expect not tab.bounding_box(css("h2")).overlaps(tab.bounding_box("Next night"))
}

test "against the computer, the Hamsa rows by itself and only the player is given advice" {
  set_time_limit(3m)
  tab = open_titles()
  tab.click("The Champion")
  expect tab.texts(css(".advice kbd")) == ["A"]
  wait(4250ms)
  expect distances(tab) == ["Black Naga 5 m out", "White Hamsa 15 m out"]
}

test "a reel's title card comes at its own moment, whoever is rowing" {
  set_time_limit(3m)
  tab = open_titles()
  for (reel, rival, turn_ms) in [
    (2, "Two players", 14_810), (2, "The Trickster", 14_810), (1330, "The Ferryman", 22_000),
  ] {
    tab.visit("/?reel={reel}")
    tab.click(rival)
    wait(3s + Duration.from_ms(turn_ms - 5))

    // A press brings the race up to date, without waiting for a frame.
    tab.press("a")
    expect not tab.is_visible("The river turns!")
    wait(10ms)
    tab.press("a")
    expect tab.is_visible("The river turns!")
  }
}

test "an address with a reel that doesn't exist still starts a race" {
  set_time_limit(3m)
  tab = open_titles()
  for address in ["/?reel=0", "/?reel=10000", "/?reel=lotus"] {
    tab.visit(address)
    tab.click("Two players")
    expect tab.texts(role(:timer)) == ["3"]
  }
}

test "the opening titles explain lanterns and calling, and fit a phone with every tally showing" {
  set_time_limit(3m)
  tab = begin_festival(device: touch_screen(360, 640))
  tally = `{"won":12,"lost":34}`
  tab.store(
    :local,
    "festivals",
    "\{\"ferryman\":{tally},\"trickster\":{tally},\"champion\":{tally}}",
  )
  tab.reload()
  expect tab.texts(css(".skipper span")) == List.filled(3, Text("12 won, 34 lost"))
  for words in [
    "three nights: two for a race, and one for calling the turn",
    "To call, press and hold",
  ] {
    expect tab.has_text(css(".billing"), words)
  }

  for (width, height) in [
    (360, 640), (390, 800), (375, 553), (320, 568), (280, 653), (740, 340), (1280, 720),
  ] {
    tab.resize(width, height)
    expect is_on_card(tab, css("h1")) and is_on_card(tab, "The Champion")
    expect not tab.overflows_horizontally(css(".billing"))
  }
}
