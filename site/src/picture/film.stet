// Puts the whole picture together, from the back to the front.
import browser
import /site/src/rules/crew { Crew }
import /site/src/rules/festival { Night }
import /site/src/rules/screening { Screening }
import ./boat
import ./chart
import ./crowd
import ./fireworks
import ./floats
import ./guides
import ./hyacinths { CloseUp }
import ./ink { Pen, at, ease, fill, silver }
import ./pennant
import ./rings
import ./screen { Screen, band_height, margin }
import ./shot { Shot }
import ./sky
import ./skyline
import ./stamps
import ./water

// The far bank is painted on a spare canvas, the backdrop, so that the water can reflect it.
pub data Film { pen: Pen, backdrop: Pen, night: Night }

pub fn Film.draw(self, screen: Screen, screening: Screening, splice: F64?) {
  stamps.set_detail(screen.detail)
  screen.prepare(@pen)
  @pen.fill_style = silver(0.04)
  @pen.fill_rect(0, 0, screen.width, screen.height)
  if splice is some(part) {
    // The strip slips by one frame, so each boat is seen to be dragged into the other's place.
    length = screen.height + band_height
    slip = (1.0 - ease(part)) * (length / 2.0 + 30.0 * (part * 24.0).sin())
    for y in [slip, slip - length] { at(@pen, 0.0, y, () => @draw_strip(screen, screening)) }
  } else {
    @draw_strip(screen, screening)
  }
}

fn Film.draw_strip(self, screen: Screen, screening: Screening) {
  for lane in Crew.all {
    shot = Shot(screening, lane, screen.width, screen.frame_height())
    Screen { ..screen, height: shot.sky_height }.prepare(@backdrop)
    at(@backdrop, 0.0, shot.sky_height, () => draw_bank(@backdrop, shot, @night))
    at(@pen, 0.0, screen.frame_top(lane) + shot.sky_height, () => @draw_frame(shot, screening))
  }

  at(@pen, 0.0, screen.height / 2.0, () => draw_band(@pen, screen, screening))
  for x in [0.0, screen.width - margin] { draw_margin(@pen, x, screen.height) }
}

// The edge of the film, with its sprocket holes.
fn draw_margin(pen: Pen, x: F64, height: F64) {
  fill(pen, silver(0.04), () => pen.rect(x, 0, margin, height))
  for hole in 0..(height / 48.0).ceil().to_int_clamped(0, 200) {
    fill(pen, silver(0.62), () => pen.round_rect(x + 7.0, 17.0 + 48.0 * F64(hole), 16, 13, [3.0]))
  }
}

fn draw_band(pen: Pen, screen: Screen, screening: Screening) {
  shot = Shot(screening, :naga, screen.width, screen.frame_height())
  close_up = CloseUp(screen, shot)
  chart.draw(pen, screening.race, close_up.x - close_up.radius - 30.0)
  hyacinths.draw_close_up(pen, shot, close_up)
}

// Only this differs from night to night. The water is painted alike on all three.
fn draw_bank(pen: Pen, shot: Shot, night: Night) {
  sky.draw(pen, shot, night)
  fireworks.draw(pen, shot)
  skyline.draw(pen, shot, night)
  crowd.draw(pen, shot)
  if night == :floats { floats.draw(pen, shot) }
}

fn Film.draw_frame(self, shot: Shot, screening: Screening) {
  pen = @pen
  pen.begin_path()
  pen.rect(0, -shot.sky_height, shot.width, shot.sky_height + shot.water_height)
  pen.clip()
  pen.draw_image(@backdrop.canvas, 0, -shot.sky_height, shot.width, shot.sky_height)
  water.draw(pen, shot, @backdrop.canvas)
  hyacinths.draw_far(pen, shot)
  hyacinths.draw_near(pen, shot)
  guides.draw_finish_line(pen, shot)
  rings.draw(pen, shot, screening.race)
  guides.draw(pen, shot, screening.race)
  at(pen, shot.boat_x(), shot.waterline(), () => {
    pennant.draw(pen, screening.pennant(shot.lane), shot.seconds)
  })

  boat.draw(pen, shot, screening.race)
}
