// The ways of playing: keys, fingers, and stopping for a while.
import browser
import icons { Icon }
import widgets/dialog
import ./game { Grip }
import ./rules/crew { Crew }
import ./sound

pub fn hear_key(event: KeyEvent) {
  if event.repeat or event.ctrl or event.meta or event.alt { return }
  if event.key == "Escape" {
    // Otherwise the same press would go on to close the dialog that it opens.
    event.prevent_default()
    game.pause()
  } else if crew_for(event) is some(crew) {
    event.prevent_default()
    game.press(crew, grip_of(event), event.time_stamp)
  }
}

// This is heard whatever else is down, since a hold that nobody let go of would make a call.
pub fn hear_key_up(event: KeyEvent) { game.let_go(grip_of(event), event.time_stamp) }

// A key's letter can change while it's down, but its place can't.
fn grip_of(event: KeyEvent) -> Grip {
  :key(if event.code.is_empty() { event.key.upper_ascii() } else { event.code })
}

// The key's place counts as well as its letter, since a Khmer keyboard has no A or L.
fn crew_for(event: KeyEvent) -> Crew? {
  Crew.all.first_where(crew => event.key.upper_ascii() == crew.key or event.code == "Key{crew.key}")
}

task pause_when_left {
  loop {
    await Window.wait_for(["blur", "visibilitychange"])
    game.pause()
  }
}

// Each player has one side of the screen to tap, and a player who's alone has all of it.
pub view Pads() {
  <div class="pads">
    for crew in Crew.all {
      if game.screening.is_piloted(crew) { continue }

      // Hearing its moves keeps a pointer with this pad, wherever it's let go.
      <div
        class="pad pad-{crew.name}"
        on.pointerdown={game.press(crew, :pointer(event.id), event.time_stamp)}
        on.pointermove={}
        on.pointerup={game.let_go(:pointer(event.id), event.time_stamp)}
        on.pointercancel={game.let_go(:pointer(event.id), event.time_stamp)}
        on.contextmenu={event.prevent_default()}
      >
        <span class="crew-{crew.name}">{crew.key}</span>
      </div>
    }
  </div>
}

pub view Toolbar() {
  <div class="tools">
    if game.has_race_controls {
      <Tool aria-label="Pause" title="Pause (Esc)" on.use={game.pause()}>
        <Icon name={icons.pause}/>
      </Tool>
    }
    <Tool aria-label="Sound" title="Sound" aria-pressed={sound.is_on} on.use={sound.toggle()}>
      <Icon name={if sound.is_on { icons.volume_2 } else { icons.volume_x }}/>
    </Tool>
  </div>
}

// A browser makes no click of a tap while another finger is down, as one usually is in a race. So
// this works as its own finger lifts, and prevents the click that would work it a second time.
view Tool(on.use, children: view(), ...button) {
  <button
    class="icon"
    on.click={on.use()}
    on.touchend.prevent={if is_tap(browser.event_of(event.handle)) { on.use() }}
    ...
  >
    children()
  </button>
}

// A browser gives a button the fingers that land just beside it, so they may lift this far off.
const tap_margin = 16.0

// Whether a finger that landed on the button is lifting from it, and hasn't slid away.
fn is_tap(event: Event?) -> Bool {
  lift = event?.as<TouchEvent>() else return false
  button = lift.current_target?.as<Element>() else return false
  box = button.get_bounding_client_rect()
  lift.changed_touches.any(finger => {
    button.contains(finger.target.as<Node>())
      and box.left - tap_margin <= finger.client_x <= box.right + tap_margin
      and box.top - tap_margin <= finger.client_y <= box.bottom + tap_margin
  })
}

// A tap outside an AlertDialog doesn't close it, which matters if the other player is still rowing.
// Nor does holding down the Escape that opened it.
pub view Intermission() {
  <dialog.AlertDialog
    class="intermission"
    aria-label="Intermission"
    on.keydown.escape={if event.repeat { event.prevent_default() }}
    on.close={game.resume()}
  >
    <div class="title-card">
      <h2>"Intermission"</h2>
      <div class="choices">
        <button class="primary" autofocus on.click={game.resume()}>"Carry on"</button>
        <button on.click={game.show_titles()}>"Back to the titles"</button>
      </div>
    </div>
  </dialog.AlertDialog>
}
