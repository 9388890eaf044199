// A longboat and its crew. It's drawn facing right from its stern, with y at 0 on the waterline,
// and is mirrored for the trip home.
import browser
import /site/src/rules/crew { Crew }
import /site/src/rules/race { Race }
import ./ink { Pen, at, fill, line, oval, silver, stroke, write }
import ./paddlers { Pose }
import ./shot { Shot }

const length = 400.0

const hull =
  "M2-58C16-26 46-15 90-14H310C346-15 366-24 370-50H381C386-16 362 4 320 5H92C42 4 8-16 2-58Z"

// The Naga is a crested serpent with open jaws, and the Hamsa is a sacred goose.
table figurehead(crew: Crew) -> Str {
  :naga  => "M370-48C362-58 362-66 366-74L356-82 368-81 362-95 375-86 376-102 383-85C392-84 398-82 404-86 404-76 396-74 387-71L400-65C392-61 384-64 381-61V-48Z"
  :hamsa => "M370-48C370-60 362-68 367-80 362-84 356-88 358-98 362-90 370-90 376-89 384-90 388-85 390-82L406-82C400-75 390-75 382-74 374-72 381-60 381-48Z"
}

pub table tone_of(crew: Crew) -> F64 {
  :naga  => 0.02
  :hamsa => 0.96
}

pub fn draw(pen: Pen, shot: Shot, race: Race) {
  crew = race.crew_in(shot.lane)
  pose = Pose.of(race, crew)
  tone = tone_of(crew)
  at(pen, shot.boat_x(), shot.waterline(), () => {
    stroke(pen, silver(0.7), 2.0, () => line(pen, length / 2.0, -10.0, length / 2.0, -104.0))
    if race.home is not none { pen.transform(-1, 0, 0, 1, length, 0) }
    draw_reflection(pen, tone)
    at(pen, 0.0, (shot.seconds * 2.3).sin(), () => {
      // The bow lifts with each stroke.
      pen.rotate(-0.012 * pose.pull())
      paddlers.draw_bodies(pen, pose, tone, shot.seconds)
      draw_hull(pen, crew)
      paddlers.draw_paddles(pen, pose, shot.seconds)
    })

    draw_bow_wave(pen, shot)
  })

  // The flag comes last, so that raised paddles go behind it.
  at(pen, shot.boat_x(), shot.waterline(), () => draw_flag(pen, crew, shot.seconds))
}

// The flag bears the crew's key, so that a player can find their boat again after the splice.
fn draw_flag(pen: Pen, crew: Crew, seconds: F64) {
  at(pen, length / 2.0, 0.0, () => {
    flutter = 3.0 * (seconds * 7.0).sin()
    flag = Path2D("M-18-98H18Q{18.0 + flutter}-80 18-62L0-54-18-62Q{flutter - 18.0}-80-18-98Z")
    pen.fill_style = silver(tone_of(crew))
    pen.fill(flag)
    pen.stroke_style = silver(tone_of(crew.rival()))
    pen.line_width = 2
    pen.stroke(flag)
    write(pen, crew.key, 0.0, -77.0, 28, silver(tone_of(crew.rival())))
  })
}

fn draw_reflection(pen: Pen, tone: F64) {
  at(pen, 0.0, 6.0, () => {
    pen.scale(1, -0.7)
    pen.fill_style = silver(tone, alpha: 0.16)
    pen.fill(Path2D(hull))
  })
}

fn draw_hull(pen: Pen, crew: Crew) {
  trim = silver(0.95 - tone_of(crew) * 0.85)
  pen.fill_style = silver(tone_of(crew))
  pen.stroke_style = trim
  pen.line_width = 1.2
  for outline in [Path2D(figurehead(crew)), Path2D(hull)] {
    pen.fill(outline)
    pen.stroke(outline)
  }

  stroke(pen, trim, 1.0, () => {
    for scale in 0..22 {
      x = 76.0 + 12.0 * F64(scale)
      pen.move_to(x + 5.0, -10)
      pen.quadratic_curve_to(x - 4.0, -5, x + 5.0, 0)
    }
  })

  // A racing boat has an eye painted on its bow, to see the way.
  fill(pen, trim, () => {
    oval(pen, 354.0, -13.0, 8.0, 3.6)
    oval(pen, 381.0, -81.0, 2.0, 1.8)
  })

  fill(pen, silver(tone_of(crew)), () => oval(pen, 356.0, -13.0, 2.4, 2.4))
}

fn draw_bow_wave(pen: Pen, shot: Shot) {
  stroke(pen, silver(0.9, alpha: 0.7 * shot.pace), 1.6, () => {
    for streak in 0..14 {
      age = (shot.seconds * 1.2 + F64(streak) / 14.0).floor_mod(1.0)
      x = 350.0 - 280.0 * age
      y = 4.0 + (6.0 + 7.0 * F64(streak % 3)) * age
      line(pen, x, y, x - 30.0 * shot.pace * (1.0 - age), y + 1.0)
    }
  })
}
