// Cards can be zoomed for reading, but both crews need the whole screen to race. A pinch is
// stopped by `touch-action` in style.css, and this deals with a race that begins zoomed in.
import browser
import ./game

pub var is_zoomed = false

// How far apart the fingers were when the latest of them landed.
var landing_spread = 0.0

// A phone zooms out when it's given this limit.
pub view ZoomLimit() {
  if game.is_zoom_locked {
    <meta name="viewport" content="width=device-width, initial-scale=1, maximum-scale=1"/>
  }
}

task follow_zoom {
  viewport = window.visual_viewport else return
  loop {
    // A scale that has come back to 1 may be a rounding error over it.
    @is_zoomed = viewport.scale > 1.001
    _ = await viewport.next_resize()
  }
}

// A computer ignores the limit, so there the players get their pinch back until they've zoomed out.
task only_pinch_inward {
  run while game.is_zoom_locked and @is_zoomed

  document.on_touchstart(event => @landing_spread = spread(event.touches))
  document.on_touchmove(
    event => if spread(event.touches) >= @landing_spread { event.prevent_default() },
    passive: false,
  )
  await until false
}

// The sum of the distances between the fingers.
fn spread(fingers: [Touch]) -> F64 {
  fingers.sum(a => fingers.sum(b => (a.screen_x - b.screen_x).hypot(a.screen_y - b.screen_y)))
}
