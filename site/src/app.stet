// The page, in layers from the back to the front.
import ./captions { Captions }
import ./cards { Cards }
import ./controls { Intermission, Pads, Toolbar }
import ./game
import ./projector { EveryFrame, Frames, Picture, Wear }
import ./zoom { ZoomLimit }

with Frames = EveryFrame {}

view Page() {
  // The tabindex keeps the focus here when a card's button goes. A key that's pressed while nothing
  // has the focus is still heard, but loses the time of its press.
  <main
    class="dark"
    class.zoom-locked={game.is_zoom_locked}
    class.zoomed={zoom.is_zoomed}
    tabindex="-1"
    on.keydown={controls.hear_key(event)}
    on.keyup={controls.hear_key_up(event)}
  >
    <ZoomLimit/>
    <Picture/>
    if game.mode != :titles and not game.screening.is_over() { <Captions/> }
    if game.has_race_controls { <Pads/> }
    <Cards/>
    <Toolbar/>
    <Wear/>
    if game.mode == :paused { <Intermission/> }
  </main>
}
