// The cards' sentences about calls, lanterns and who has won.
import ./rules/calling { Verdict }
import ./rules/crew { Crew }
import ./rules/festival { Festival }
import ./rules/race { Outcome, Race }
import ./rules/units { whole_meters }

// Ticks as seconds, to the nearest tenth.
fn seconds(ticks: Int) -> Text {
  tenths = (ticks + 5) / 10
  "{tenths / 10}.{tenths % 10} s"
}

expect [1, 4, 5, 332, 335, 499, 1650].map(seconds)
  == ["0.0 s", "0.0 s", "0.1 s", "3.3 s", "3.4 s", "5.0 s", "16.5 s"]

pub fn announce(verdict: Verdict) -> Text {
  match verdict {
    :uncalled => "Nobody called the turn, so nobody gets the lantern."
    :together(ahead) => "Both crews called {seconds(ahead)} ahead, so nobody gets the lantern."
    :right(caller, ahead) =>
      "The {caller.title} called {seconds(ahead)} ahead, and gets the lantern."
    :false_alarm(caller, ahead) => "The {caller.title} called {seconds(ahead)} ahead. "
      + "False alarm! The {caller.rival().title} gets the lantern."
  }
}

pub fn margin(race: Race, winner: Crew) -> Text {
  meters = whole_meters(race.position(winner.rival()))
  if meters == 0 { "by a whisker" } else { "by {meters} m" }
}

// On the last night the heading is about the festival, so this has to give the race's margin too.
pub fn prize(race: Race, outcome: Outcome, is_last: Bool) -> Text {
  :won(winner) = outcome else return "Tonight’s dead heat earns a lantern each."
  if not is_last { return "The race earns the {winner.title} two lanterns." }
  "The {winner.title} wins tonight’s race {margin(race, winner)}, and two lanterns."
}

pub fn festival_heading(outcome: Outcome) -> Text {
  if outcome is :won(winner) {
    "The {winner.title} wins the festival"
  } else {
    "The festival is shared"
  }
}

pub fn final_score(festival: Festival, outcome: Outcome) -> Text {
  :won(winner) = outcome else return "at {festival.lanterns(:naga)} lanterns each"
  (most, least) = (festival.lanterns(winner), festival.lanterns(winner.rival()))
  if most > least { return "by {most} lanterns to {least}" }
  races = festival.races(winner).with_noun("race", "races")
  "at {most} lanterns each, by {races} to {festival.races(winner.rival())}"
}
