// A festival: up to three nights, and the lanterns that are earned on them.
import ./calling { Verdict }
import ./crew { Crew }
import ./race { Outcome }
import ./river { Reel, last_reel }

pub table Night | number: Int | title: Str {
  dusk          | 1           | "Dusk"
  floats        | 2           | "Lantern floats"
  moon          | 3           | "Full moon"
}

// What's known of one night. The verdict comes with the title card, and the outcome at the finish.
pub data Score { outcome: Outcome? = none, verdict: Verdict? = none }

pub fn Score.lanterns(self, crew: Crew) -> Int {
  for_race = if @outcome == :won(crew) { 2 } else if @outcome == :dead_heat { 1 } else { 0 }
  for_race + (if @verdict is some(verdict) and verdict.lantern() == crew { 1 } else { 0 })
}

// Lanterns aren't kept, but are added up from the nights, so none can be awarded twice.
pub type Festival {
  // Tonight's reel.
  pub readonly reel: Reel,
  pub readonly earlier: List<Score> = [],
  pub readonly tonight: Score = Score {},
}
  claim @earlier.size <= 2

pub fn Festival.new(reel: Reel) -> Festival { Festival { reel } }

pub fn Festival.night(self) -> Night { Night.all[@earlier.size] }

pub fn Festival.lanterns(self, crew: Crew) -> Int {
  @earlier.sum(score => score.lanterns(crew)) + @tonight.lanterns(crew)
}

pub fn Festival.races(self, crew: Crew) -> Int {
  @earlier.count(score => score.outcome == :won(crew))
    + (if @tonight.outcome == :won(crew) { 1 } else { 0 })
}

// There's none until the festival is over. A dead heat means that it's shared.
pub fn Festival.outcome(self) -> Outcome? {
  if @tonight.outcome is none { return none }
  if @is_out_of_reach(:naga) { return :won(:naga) }
  if @is_out_of_reach(:hamsa) { return :won(:hamsa) }
  if @night() == :moon { :dead_heat } else { none }
}

// Whether a crew would be ahead even if its rival took every race and call that's left.
fn Festival.is_out_of_reach(self, crew: Crew) -> Bool {
  (rival, left) = (crew.rival(), 3 - @night().number)
  (@lanterns(crew), @races(crew)) > (@lanterns(rival) + 3 * left, @races(rival) + left)
}

// Takes in the latest of tonight's race. This returns the festival's outcome just once, as its last
// race finishes.
pub fn Festival.follow(edit self, score: Score) -> Outcome? {
  claim result == if old @outcome() is none { @outcome() } else { none }
  claim if old @tonight.outcome is none { @tonight == score } else { identical(self, old self) }
  claim @earlier == old @earlier and @reel == old @reel
  claim every crew: Crew {
    @lanterns(crew) - @tonight.lanterns(crew)
      == (old self).lanterns(crew) - (old @tonight).lanterns(crew)
  }

  if @tonight.outcome is not none { return none }
  @tonight = score
  @outcome()
}

// Once tonight's race has finished, this goes on to the next night, or to another festival.
pub fn Festival.go_on(edit self) {
  claim if old @tonight.outcome is none { identical(self, old self) }
  claim if old @tonight.outcome is not none {
    @reel == (if old @reel == 9999 { 1 } else { old @reel + 1 }) and @tonight.outcome is none
  }

  // The next night begins with the lanterns that the last one left, and another festival with none.
  claim every crew: Crew {
    @lanterns(crew) == if old @outcome() is none { (old self).lanterns(crew) } else { 0 }
  }

  if @tonight.outcome is none { return }
  if @outcome() is none { @earlier.push(@tonight) } else { @earlier.clear() }
  @tonight = Score {}
  @reel = @reel % last_reel + 1
}
