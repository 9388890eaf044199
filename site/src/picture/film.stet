// Puts the whole picture together, from the back to the front.
import browser
import /site/src/rules/crew { Crew }
import /site/src/rules/screening { Screening }
import ./boat
import ./ink { Pen, at, silver }
import ./rings
import ./screen { Screen }
import ./shot { Shot }
import ./water

pub fn draw(pen: Pen, screen: Screen, screening: Screening) {
  screen.prepare(pen)
  pen.fill_style = silver(0.04)
  pen.fill_rect(0, 0, screen.width, screen.height)
  for lane in Crew.all {
    shot = Shot(screening, lane, screen.width, screen.frame_height())
    at(pen, 0.0, screen.frame_top(lane) + shot.sky_height, () => draw_frame(pen, shot, screening))
  }
}

fn draw_frame(pen: Pen, shot: Shot, screening: Screening) {
  pen.begin_path()
  pen.rect(0, -shot.sky_height, shot.width, shot.sky_height + shot.water_height)
  pen.clip()
  water.draw(pen, shot)
  rings.draw(pen, shot, screening.race)
  boat.draw(pen, shot, screening.race)
}
