// Calling the turn, by keeping a key down. This only reads a race, so no hold can change one.
import ./crew { Both, Crew }
import ./race { Race }
import ./river { water_warning }
import ./units { second }

// A hold makes its call after this many ticks, and its pennant starts to climb halfway there.
pub const hold_length = 50
const pennant_delay = 25

const earliest_hold = 5 * second

pub type Caller = one(Crew) | both
pub data Call { caller: Caller, at: Int }

// All that's shown of a hold or a call before the title card.
pub type Pennant = down | climbing(percent: Int) | flying

// `ahead` is how many ticks before the turn the call was made.
pub type Verdict =
  | uncalled
  | together(ahead: Int)
  | right(caller: Crew, ahead: Int)
  | false_alarm(caller: Crew, ahead: Int)

pub table Verdict.lantern(self) -> Crew? {
  :right(caller, _)       => caller
  :false_alarm(caller, _) => caller.rival()
  else                    => none
}

pub type Calling {
  // The tick at which each crew's hold began, while it could still become a call.
  pub readonly held_since: Both<Int?> = Both { naga: none, hamsa: none },
  // The race's first call, which is the only one that counts.
  pub readonly call: Call? = none,
}

pub fn Calling.new() -> Calling { Calling {} }

// A new hold replaces any that the crew had.
pub fn Calling.hold(edit self, crew: Crew, race: Race) {
  can_call = race.scene() == :outward and race.now >= earliest_hold and @call is none
  @held_since.of(crew) = if can_call { race.now } else { none }
}

pub fn Calling.let_go(edit self, crew: Crew) { @held_since.of(crew) = none }

// This follows each tick of the race.
pub fn Calling.tick(edit self, race: Race) {
  if race.scene() == :outward {
    began = race.now - hold_length
    caller: Caller = match (@held_since.naga == began, @held_since.hamsa == began) {
      (true, true) => :both
      (true, false) => :one(:naga)
      (false, true) => :one(:hamsa)
      (false, false) => return
    }

    @call = Call { caller, at: race.now }
  }

  // A call ends every hold, and so does the title card.
  @held_since = Both { naga: none, hamsa: none }
}

pub fn Calling.pennant(self, crew: Crew, race: Race) -> Pennant {
  if race.scene() != :outward { return :down }
  if @call is some(call) {
    return if call.caller == :one(crew.rival()) { :down } else { :flying }
  }

  climbed = race.now - (@held_since.of(crew) else return :down) - pennant_delay
  if climbed < 0 { :down } else { :climbing(100 * climbed / (hold_length - pennant_delay)) }
}

// There's none until the title card.
pub fn Calling.verdict(self, race: Race) -> Verdict? {
  if race.now < race.river.turns_at { return none }
  call = @call else return :uncalled
  ahead = race.river.turns_at - call.at
  :one(caller) = call.caller else return :together(ahead)
  if ahead < water_warning { :right(caller, ahead) } else { :false_alarm(caller, ahead) }
}
