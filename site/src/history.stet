// The festivals that a lone player has won and lost, which the browser keeps.
import json { Json }
import storage
import ./rules/pilot { Skipper }
import ./rules/race { Outcome }

pub data Tally is Json { won: Size = 0, lost: Size = 0 }

data History is Json {
  ferryman: Tally = Tally {},
  trickster: Tally = Tally {},
  champion: Tally = Tally {},
}

fn History.against(self, skipper: Skipper) -> edit Tally {
  match skipper {
    :ferryman => @ferryman
    :trickster => @trickster
    :champion => @champion
  }
}

// A lone player rows the Naga.
fn History.add(edit self, skipper: Skipper, outcome: Outcome) {
  if outcome == :won(:naga) { @against(skipper).won += 1 }
  if outcome == :won(:hamsa) { @against(skipper).lost += 1 }
}

live saved = storage.slot("festivals", History {})

pub fn against(skipper: Skipper) -> Tally { @saved.value.against(skipper) }

pub fn count_festival(skipper: Skipper, outcome: Outcome) {
  @saved.change(history => history.add(skipper, outcome))
}
