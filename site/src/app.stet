// The page: a canvas, and the keys that work it.
import browser
import ./captions { Captions }
import ./cards { Cards }
import ./game
import ./picture/film { Film }
import ./picture/screen { Screen }
import ./rules/crew { Crew }

view Page() {
  <main class="dark" on.keydown={hear_key(event)}>
    <canvas role="img" aria-label="The river" on.mount={await project(element)}></canvas>
    <canvas id="backdrop" hidden></canvas>
    if game.mode != :titles { <Captions/> }
    <Cards/>
  </main>
}

fn project(canvas: HTMLCanvasElement) {
  pen = canvas.get_context("2d") else return
  backdrop = document.element("canvas#backdrop").get_context("2d") else return
  loop {
    game.run_until(await Window.next_frame())
    Film { pen, backdrop }.draw(Screen.measure(), game.screening)
  }
}

fn hear_key(event: KeyEvent) {
  if event.repeat or event.ctrl or event.meta or event.alt { return }
  if crew_for(event) is some(crew) { game.press(crew, event.time_stamp) }
}

// The key's place counts as well as its letter, since a Khmer keyboard has no A or L.
fn crew_for(event: KeyEvent) -> Crew? {
  Crew.all.first_where(crew => event.key.upper_ascii() == crew.key or event.code == "Key{crew.key}")
}
