import test_tabs { BrowserTab, becomes_true, css, wait }
import ./playing { open_titles, play_night, wait_for_result }

with test_tabs

test "a win or a loss is counted against its own skipper, and a shared festival isn't" {
  var history = History {}
  for outcome in [Outcome.won(:naga), Outcome.won(:hamsa), Outcome.won(:naga), Outcome.dead_heat] {
    history.add(:ferryman, outcome)
  }

  history.add(:trickster, :won(:hamsa))
  expect history == History { ferryman: Tally { won: 2, lost: 1 }, trickster: Tally { lost: 1 } }
}

fn tallies(tab: BrowserTab) -> List<List<Text>> {
  Skipper.all.map(skipper => tab.texts(css(".skipper #tally-{skipper.name}")))
}

const one_lost: List<List<Text>> = [[], [], ["0 won, 1 lost"]]

test "a festival that's lost is counted once and kept, and one that's left isn't counted" {
  set_time_limit(5m)
  tab = open_titles()

  // This is all that the page saved before there were festivals.
  tab.store(:local, "sound", "false")
  tab.reload()
  expect tallies(tab) == [[], [], []]
  tab.click("The Champion")
  wait_for_result(tab)
  tab.click("Next night")
  wait_for_result(tab)
  expect tab.texts(css("[role=alert] > *"))
    == ["The White Hamsa wins the festival", "by 6 lanterns to 0"]

  // The next is against the Champion too, and is left in its second night.
  tab.click("Another festival")
  wait_for_result(tab)
  expect tab.texts(css(".record h3 span")) == ["0 lanterns", "3 lanterns"]
  tab.click("Next night")
  wait(5s)
  tab.press("escape")
  tab.click("Back to the titles")
  expect tallies(tab) == one_lost
  tab.reload()
  expect tallies(tab) == one_lost and tab.attribute("Sound", "aria-pressed") == "false"
}

test "two tabs that finish together each count, without waiting for the result's card" {
  set_time_limit(5m)
  tabs = [open_titles(), open_titles()]
  for tab in tabs { tab.click("The Champion") }
  wait_for_result(tabs[0])
  wait(250ms)
  for tab in tabs { tab.click("Next night") }
  expect becomes_true(40s, () => tabs.all(tab => tab.texts(css(".lanterns")).has("6 lanterns")))
  expect not tabs[0].is_visible("Another festival")
  tabs[0].reload()
  expect tallies(tabs[0]) == [[], [], ["0 won, 2 lost"]]
}

test "a festival for two isn't counted, even after a computer crew was chosen" {
  set_time_limit(5m)
  tab = open_titles()
  tab.click("The Ferryman")
  tab.press("escape")
  tab.click("Back to the titles")
  tab.click("Two players")
  play_night(tab, winner: "a")
  tab.click("Next night")
  play_night(tab, winner: "a")
  expect tab.is_visible("Another festival")
  tab.click("Back to the titles")
  expect tallies(tab) == [[], [], []]
}

test "the game goes on if its history can't be read or saved" {
  set_time_limit(5m)
  tab = open_titles()
  tab.store(:local, "festivals", `{"champion":{"won":-1}}`)
  tab.reload()
  expect tallies(tab) == [[], [], []]
  tab.set_storage_full(true)
  tab.click("The Champion")
  wait_for_result(tab)
  tab.click("Next night")
  wait_for_result(tab)
  expect tab.is_visible("Your changes couldn't be saved on this device.")
  tab.click("Dismiss")
  tab.click("Another festival")
  wait(1250ms)
  expect tab.texts(css(".countdown")) == ["2"]
}
