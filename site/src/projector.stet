// The canvases, and the loops that keep them painted.
import browser
import ./game
import ./picture/film { Film }
import ./picture/ink { is_lost, is_wiped }
import ./picture/screen { Screen }
import ./picture/wear

// Which of the browser's frames are used. A test's browser adds one at the end of every wait, so
// only by dropping some can a test press between two frames, as a player does.
pub port Frames {
  is_shown(time: F64) -> Bool
}

pub data EveryFrame {}

pub EveryFrame is Frames {
  fn is_shown(self, _time: F64) -> Bool { true }
}

pub view Picture() {
  <canvas id="backdrop" hidden></canvas>
  <canvas role="img" aria-label="The river" on.mount={await project(element)}></canvas>
}

pub view Wear() {
  <canvas class="wear" aria-hidden="true" on.mount={await wear_out(element)}></canvas>
}

fn project(canvas: HTMLCanvasElement) {
  pen = canvas.get_context("2d") else return
  backdrop = document.element("canvas#backdrop").get_context("2d") else return
  loop {
    time = await Window.next_frame()

    // A lost canvas shows no picture, so the race waits for it as it does for a stall.
    if not Frames.is_shown(time) or is_lost(pen) { continue }
    game.show_picture(time)
    Film { pen, backdrop, night: game.night }.draw(Screen.measure(), game.screening, splice())
  }
}

fn wear_out(canvas: HTMLCanvasElement) {
  pen = canvas.get_context("2d") else return
  var shown: (Int, Screen)? = none
  loop {
    seconds = await Window.next_frame() / 1000.0
    if is_lost(pen) { continue }
    frame = if wants_calm() { 0 } else { (seconds * wear.frames_a_second).to_int_clamped() }
    screen = Screen.measure()
    if shown != (frame, screen) or is_wiped(pen) { wear.draw(pen, screen, frame, splice()) }
    shown = (frame, screen)
  }
}

// Someone who has asked for less motion gets a print that neither flickers nor jumps.
fn wants_calm() -> Bool { Window.matches_media("(prefers-reduced-motion: reduce)") }

fn splice() -> F64? {
  if wants_calm() { none } else { game.screening.splice() }
}
