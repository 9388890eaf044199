// The page: a canvas, and the keys that work it.
import ./captions { Captions }
import ./cards { Cards }
import ./game
import ./projector { Picture, Wear }
import ./rules/crew { Crew }

view Page() {
  <main class="dark" on.keydown={hear_key(event)}>
    <Picture/>
    if game.mode != :titles { <Captions/> }
    <Cards/>
    <Wear/>
  </main>
}

fn hear_key(event: KeyEvent) {
  if event.repeat or event.ctrl or event.meta or event.alt { return }
  if crew_for(event) is some(crew) { game.press(crew, event.time_stamp) }
}

// The key's place counts as well as its letter, since a Khmer keyboard has no A or L.
fn crew_for(event: KeyEvent) -> Crew? {
  Crew.all.first_where(crew => event.key.upper_ascii() == crew.key or event.code == "Key{crew.key}")
}
