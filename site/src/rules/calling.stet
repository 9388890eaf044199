// Calling the turn, by keeping a key down. This only reads a race, so no hold can change one.
//
// A bare figure in a claim is README.md's. It's written out in place of the code's constant, so
// that retuning the constant fails a proof, and can't quietly change what's promised.
import ./crew { Both, Crew }
import ./race { Race }
import ./river { full_current, water_warning }
import ./units { second }

// A hold makes its call after this many ticks, and its pennant starts to climb halfway there.
pub const hold_length = 50
const pennant_delay = 25

const earliest_hold = 5 * second

// This is half a second before a hold can win on the earliest reel. It mustn't depend on the reel,
// or the reminder would give the turn away before the water did.
const reminder_from = 8 * second

pub type Caller = one(Crew) | both
pub data Call { caller: Caller, at: Int }

// All that's shown of a hold or a call before the title card.
pub type Pennant = down | climbing(percent: Int) | flying

// `ahead` is how many ticks before the turn the call was made.
pub type Verdict =
  | uncalled
  | together(ahead: Int)
  | right(caller: Crew, ahead: Int)
  | false_alarm(caller: Crew, ahead: Int)

pub table Verdict.lantern(self) -> Crew? {
  :right(caller, _)       => caller
  :false_alarm(caller, _) => caller.rival()
  else                    => none
}

pub type Calling {
  // The tick at which each crew's hold began, while it could still become a call.
  pub readonly held_since: Both<Int?> = Both { naga: none, hamsa: none },
  // The race's first call, which is the only one that counts.
  pub readonly call: Call? = none,
}
  claim if @call is not none { @held_since.naga is none and @held_since.hamsa is none }

pub fn Calling.new() -> Calling { Calling {} }

// A new hold replaces any that the crew had.
pub fn Calling.hold(edit self, crew: Crew, race: Race) {
  spec is_in_time = 5 * second <= race.now < race.river.turns_at
  claim @held_since.of(crew) == if is_in_time and @call is none { some(race.now) } else { none }
  claim @held_since.of(crew.rival()) == old @held_since.of(crew.rival()) and @call == old @call

  can_call = race.scene() == :outward and race.now >= earliest_hold and @call is none
  @held_since.of(crew) = if can_call { race.now } else { none }
}

pub fn Calling.let_go(edit self, crew: Crew) {
  claim @held_since.of(crew) is none
  claim @held_since.of(crew.rival()) == old @held_since.of(crew.rival()) and @call == old @call

  @held_since.of(crew) = none
}

// This follows each tick of the race.
pub fn Calling.tick(edit self, race: Race) {
  claim if old @call is not none { @call == old @call }

  // A call is made by just those crews whose holds are 50 ticks old, which is half a second, before
  // the title card.
  claim if old @call is none {
    every crew: Crew {
      is_due = 0 <= race.now < race.river.turns_at and (old @held_since).of(crew) == race.now - 50
      is_due == (@call is some(call) and call.at == race.now and call.caller != :one(crew.rival()))
    }
  }

  claim @call == old @call or @call?.at == race.now
  claim if @call is none and race.scene() == :outward { @held_since == old @held_since }

  if race.scene() == :outward {
    began = race.now - hold_length
    caller: Caller = match (@held_since.naga == began, @held_since.hamsa == began) {
      (true, true) => :both
      (true, false) => :one(:naga)
      (false, true) => :one(:hamsa)
      (false, false) => return
    }

    @call = Call { caller, at: race.now }
  }

  // A call ends every hold, and so does the title card.
  @held_since = Both { naga: none, hamsa: none }
}

pub fn Calling.pennant(self, crew: Crew, race: Race) -> Pennant {
  if race.scene() != :outward { return :down }
  if @call is some(call) {
    return if call.caller == :one(crew.rival()) { :down } else { :flying }
  }

  climbed = race.now - (@held_since.of(crew) else return :down) - pennant_delay
  if climbed < 0 { :down } else { :climbing(100 * climbed / (hold_length - pennant_delay)) }
}

pub fn Calling.is_reminder_due(self, race: Race) -> Bool {
  race.scene() == :outward and race.now >= reminder_from and @call is none
}

// There's none until the title card.
pub fn Calling.verdict(self, race: Race) -> Verdict? {
  claim (result is none) == (race.now < race.river.turns_at)
  claim if result is some(verdict) {
    if @call is some(call) {
      ahead = race.river.turns_at - call.at
      has_slackened = race.river.current(call.at) < full_current
      match call.caller {
        :both => verdict is :together(said) and said == ahead
        :one(crew) => if has_slackened {
          verdict is :right(caller, said) and caller == crew and said == ahead
        } else {
          verdict is :false_alarm(caller, said) and caller == crew and said == ahead
        }
      }
    } else {
      verdict == :uncalled
    }
  }

  if race.now < race.river.turns_at { return none }
  call = @call else return :uncalled
  ahead = race.river.turns_at - call.at
  :one(caller) = call.caller else return :together(ahead)
  if ahead < water_warning { :right(caller, ahead) } else { :false_alarm(caller, ahead) }
}
