// The chart in the band between the frames. It shows the whole course, so each crew can see where
// its rival is, and what rhythm is being laid down for it.
import browser
import /site/src/rules/crew { Crew }
import /site/src/rules/race { Race }
import /site/src/rules/units { meter }
import ./boat
import ./ink { Pen, at, fill, line, oval, silver, stroke, write }

// The scale is the same for every reel, so that it gives away nothing about the turn.
const course = F64(240 * meter)

const finish_x = 132.0

// The origin is halfway up the band's left edge.
pub fn draw(pen: Pen, race: Race, right: F64) {
  scale = (right - finish_x) / course
  write(pen, "PHNOM", 82.0, -8.0, 14, silver(0.85))
  write(pen, "PENH", 82.0, 9.0, 14, silver(0.85))
  stroke(pen, silver(0.9), 2.0, () => line(pen, finish_x, -17.0, finish_x, 17.0))
  for lane in Crew.all {
    at(pen, finish_x, 20.0 * F64(Int(lane)) - 10.0, () => draw_lane(pen, race, lane, scale))
  }
}

fn draw_lane(pen: Pen, race: Race, lane: Crew, scale: F64) {
  stroke(pen, silver(0.25), 1.0, () => line(pen, 0.0, 0.0, course * scale, 0.0))
  for index, ring in race.out.of(lane).rings {
    tone = if race.mark_of(lane, index) is none { 0.95 } else { 0.3 }

    // There's no room here for a broken ring's teeth, so it's a splinter among the dots.
    (across, down) = if ring.is_broken { (1.6, 8.0) } else { (2.2, 3.0) }
    fill(pen, silver(tone), () => oval(pen, F64(ring.position) * scale, 0.0, across, down))
  }

  crew = race.crew_in(lane)
  pen.translate(F64(race.position(crew)) * scale, 0)
  hull = Path2D("M0-7Q3-2 9-2H23Q29-2 32-7 31 5 23 5H9Q1 5 0-7Z")
  pen.fill_style = silver(boat.tone_of(crew))
  pen.fill(hull)
  pen.stroke_style = silver(0.95)
  pen.stroke(hull)
}
