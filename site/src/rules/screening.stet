// A race as it's shown: this turns the browser's milliseconds into ticks, and lets the pilots row.
//
// A bare figure in a claim is README.md's. It's written out in place of the code's constant, so
// that retuning the constant fails a proof, and can't quietly change what's promised.
import ./calling { Calling, Pennant, Verdict, hold_length }
import ./crew { Crew }
import ./pilot { Pilot }
import ./race { Race, countdown }
import ./river { Reel, River }
import ./units { second }

const tick_ms = 1000.0 / F64(second)
const splice_length = 70

pub type Screening {
  pub readonly race: Race,
  // The race's clock stops at the finish, but the film runs on.
  pub readonly since_finish: Int = 0,
  // How many millimeters the current has carried things since the film began.
  pub readonly drift: Int = 0,
  // This is private, so the page can only learn of a call by its pennant, and then its verdict.
  calling: Calling = Calling(),
  pilots: List<Pilot>,
  spare_ms: F64 = 0.0,
}
  claim @race.now >= -countdown
  // All through a race, the water goes by the race's own clock. Things drift with the current and
  // nothing else, so they slow just when it does.
  claim if @race.scene() != :finished {
    @since_finish == 0 and @drift == carried(@race.river, @race.now)
  }
  // No hold is ever left waiting for its call, and no call is made outside its time. A hold begins
  // at 5 s or later and calls after 0.5 s, which are 500 and 50 ticks, so none calls before 550.
  claim every crew: Crew {
    if @calling.held_since.of(crew) is some(since) { 500 <= since <= @race.now < since + 50 }
  }
  claim if @calling.call is some(call) {
    550 <= call.at <= @race.now and call.at < @race.river.turns_at
  }

// The sum of the current over every tick of the film before this one.
spec fn carried(river: River, now: Int) -> Int {
  decreases max(now + countdown, 0)

  if now <= -countdown { 0 } else { carried(river, now - 1) + river.current(now - 1) }
}

pub fn Screening.new(reel: Reel, take pilots: List<Pilot>) -> Screening {
  claim result.race == Race(reel)

  Screening { race: Race(reel), pilots }
}

pub fn Screening.advance(edit self, ms: F64) {
  @spare_ms += ms
  while @spare_ms >= tick_ms {
    @spare_ms -= tick_ms
    @tick()
  }
}

pub fn Screening.tick(edit self) {
  claim @now() == old @now() + 1 and @race.river == old @race.river
  claim if old @calling.call is not none { @calling.call == old @calling.call }

  // Between two people, a tick begins no hold, and only a call or the title card ends one.
  claim if @pilots.is_empty() and @calling.call is none and @race.scene() == :outward {
    @calling.held_since == old @calling.held_since
  }

  // A crew calls just when its hold is 50 ticks old, which is half a second.
  claim if @pilots.is_empty() and old @calling.call is none {
    every crew: Crew {
      is_due = @race.scene() == :outward and (old @calling).held_since.of(crew) == @race.now - 50
      is_due
        == (@calling.call is some(call)
          and call.at == @race.now
          and call.caller != :one(crew.rival()))
    }
  }

  claim @calling.call == old @calling.call or @calling.call?.at == @race.now

  let_pilots_row(edit @pilots, edit @race)
  let_pilots_call(@pilots, edit @calling, @race)
  if @race.scene() == :finished { @since_finish += 1 }
  @drift += @race.river.current(@now())
  @race.tick()
  @calling.tick(@race)
}

fn let_pilots_row(edit pilots: [Pilot], edit race: Race) {
  claim race.now == old race.now and race.river == old race.river
  claim race.scene() == old race.scene()
  claim if pilots.is_empty() { identical(race, old race) }

  for edit pilot in pilots {
    if pilot.presses(race) { race.press(pilot.crew) }
  }
}

// A pilot's hold is apart from its strokes, which neither begin nor cancel it.
fn let_pilots_call(pilots: [Pilot], edit calling: Calling, race: Race) {
  claim calling.call == old calling.call
  claim if pilots.is_empty() { calling == old calling }

  for pilot in pilots {
    if race.now == pilot.calls_at - hold_length { calling.hold(pilot.crew, race) }
  }
}

// Cuts any countdown or title card that's showing.
pub fn Screening.skip_to_rowing(edit self) {
  while @race.scene() is :ready | :title_card | :glimpse | :traded { @advance(tick_ms) }
}

// How far the bad splice has gone through the projector, from 0 to 1, while it's doing so.
pub fn Screening.splice(self) -> F64? {
  ticks = @race.now - @race.splices_at()
  if 0 <= ticks < splice_length { F64(ticks) / F64(splice_length) } else { none }
}

// The film lingers on the finish for a moment, which also gives a player time to stop tapping.
pub fn Screening.is_over(self) -> Bool { @since_finish >= 2 * second }

pub fn Screening.is_piloted(self, crew: Crew) -> Bool { @pilots.any(pilot => pilot.crew == crew) }

// A person presses a crew's key, and holds it until `let_go`.
pub fn Screening.press(edit self, crew: Crew) {
  claim @calling.call == old @calling.call
  claim @calling.held_since.of(crew.rival()) == old @calling.held_since.of(crew.rival())

  if @is_piloted(crew) { return }
  @race.press(crew)
  @calling.hold(crew, @race)
}

pub fn Screening.let_go(edit self, crew: Crew) {
  claim identical(self, Screening { ..old self, calling: @calling })
  claim @calling.call == old @calling.call
  claim @calling.held_since.of(crew.rival()) == old @calling.held_since.of(crew.rival())
  claim if @is_piloted(crew) {
    @calling == old @calling
  } else {
    @calling.held_since.of(crew) is none
  }

  if not @is_piloted(crew) { @calling.let_go(crew) }
}

// These are for calling_promises.stet.
pub spec fn Screening.calls(self) -> Calling { @calling }
pub spec fn Screening.is_for_two(self) -> Bool { @pilots.is_empty() }

pub fn Screening.pennant(self, crew: Crew) -> Pennant { @calling.pennant(crew, @race) }

// Whether a crew's lane says how to call the turn.
pub fn Screening.reminds(self, crew: Crew) -> Bool {
  // It's due from 800 ticks, which is 8 s after the drum.
  claim result
    == (not @is_piloted(crew) and @calling.call is none and 800 <= @race.now < @race.river.turns_at)

  not @is_piloted(crew) and @calling.is_reminder_due(@race)
}

pub fn Screening.verdict(self) -> Verdict? { @calling.verdict(@race) }

// The film's time, in ticks since the starting drum.
pub fn Screening.now(self) -> Int { @race.now + @since_finish }

// How much of the next tick has passed, which lets the picture move smoothly between ticks.
pub fn Screening.fraction(self) -> F64 { @spare_ms / tick_ms }
