import test_tabs { BrowserTab, css, role, wait }
import ./layout { Area, cramped }
import ./playing { begin_race, distances, feedback, hold, row, small_window, touch_screen }

with test_tabs

test "going out, every press is answered with a word" {
  set_time_limit(3m)
  tab = begin_race()
  tab.press("a")
  for (gap, word) in [
    (500, "Even"), (750, "Stutter"), (100, "Too fast!"), (700, "Even"), (850, "Slow"),
    (300, "Rushed"),
  ] {
    wait(Duration.from_ms(gap))
    tab.press("a")
    expect feedback(tab, :naga) == [word]
  }

  wait(1s)
  expect feedback(tab, :naga).is_empty()
}

test "the distances are traded at the splice, and every ring on the way home gets a word" {
  set_time_limit(3m)
  tab = begin_race()
  row(tab, "a", List.filled(28, 500))

  // The Naga has had 14 s at 10 m a second. The Hamsa has drifted at 2 m a second for 9 s, and at
  // about half that for 5 s. Both started 2 m out.
  expect distances(tab) == ["Black Naga 142 m out", "White Hamsa 25 m out"]

  // One last stroke adds 0.2 m, and both run on for 10 m.
  row(tab, "l", [4500])
  expect distances(tab) == ["White Hamsa 153 m from home", "Black Naga 36 m from home"]
  expect tab.texts(css(".advice kbd")) == ["L", "A"] and tab.texts(role(:timer)) == ["2"]

  // The trip home begins at 20.02 s. The Naga's one ring is 10.2 m off, and the Hamsa's first 15.2.
  wait(3040ms)
  expect feedback(tab, :hamsa) == ["Missed"]
  for (word, gap) in [("Clean!", 420), ("Early", 710), ("Late", 100), ("Splash!", 2000)] {
    tab.press("l")
    expect feedback(tab, :naga) == [word]
    wait(Duration.from_ms(gap))
  }
}

test "a ring that's missed after a splash gets its word too" {
  set_time_limit(3m)
  tab = begin_race()

  // The Hamsa's one ring is 10.2 m off as the trip home begins, at 20.02 s. The Naga splashes
  // 1.4 m short of it, and takes 0.84 s to flounder past.
  wait(14s)
  row(tab, "l", [6900])
  row(tab, "a", [100])
  expect feedback(tab, :hamsa) == ["Splash!"]
  wait(1s)
  expect feedback(tab, :hamsa) == ["Missed"]
}

test "a broken ring's rim is answered with its own word, early or late" {
  set_time_limit(3m)
  tab = begin_race()

  // The last three rings are broken. They're 10.176, 17.216 and 21.616 m from where the Hamsa
  // starts for home at 20.02 s, and a whole ring is 7 m farther.
  wait(11_500ms)
  row(tab, "a", [500, 700, 500, 800, 6960])
  for (word, gap) in [("Snagged!", 1180), ("Snagged!", 670), ("Clean!", 620), ("Early", 0)] {
    tab.press("l")
    expect feedback(tab, :naga) == [word]
    wait(Duration.from_ms(gap))
  }
}

// No control or other caption covers any of these, and they're clear of the rings behind each boat.
fn expect_in_the_clear(tab: BrowserTab, captions: Str, count: Int) {
  for (width, height) in cramped {
    tab.resize(width, height)
    rings = Crew.all.map(lane => Area.rings_astern.box(lane, (width, height)))
    others = tab.bounding_boxes(css("button, .pad span, .plaque p, .turn-call"))
    boxes = tab.bounding_boxes(css(captions))
    expect boxes.size == count
    for box in boxes {
      expect others.filter(other => other.overlaps(box)) == [box]
      expect not rings.any(row => row.overlaps(box))
      expect box.x >= 0.0 and box.x + box.width <= F64(width)
    }

    expect not tab.overflows_horizontally(css(".lane-naga .nameplate"))
  }
}

test "in a cramped window, the nameplates, lanterns, night and calls are all in the clear" {
  set_time_limit(3m)
  is_touch = each(true, false)
  tab = begin_race(device: if is_touch { touch_screen(320, 454) } else { small_window })
  row(tab, "a", List.filled(24, 500))
  tab.key_down("l")
  hold(tab, "a", 500)
  row(tab, "a", [500, 500, 500])
  expect_in_the_clear(tab, ".plaque p, .turn-call", 7)

  // The longest nameplate is the Hamsa's, once the Naga has stranded it in the upper lane.
  wait(4s)
  expect tab.texts(css(".lane-naga .nameplate")) == ["White Hamsa 153 m from home"]
  expect_in_the_clear(tab, ".plaque p", 5)
}
