// The far bank, which goes from the Royal Palace out to stilt houses and sugar palms. So a crew can
// tell from the view how far from home it is.
import browser
import math { tau }
import /site/src/rules/festival { Night }
import ./ink { Pen, at, fill, line, mirrored, oval, scatter, silver, stroke }
import ./shot { Shot }
import ./stamps { Extent, stamp }

// The buildings stand behind the top of the embankment.
const ground = -44.0

const forest_width = 640.0

type Landmark = palace | pagoda | stupa | arcade | stilt_houses | palms

// Place 0 is at the finish line.
table landmark_at(place: Int) -> Landmark {
  -1                      => :palace
  -3 or 1 or 7            => :pagoda
  -2 or 0 or 3            => :stupa
  -6 or -5 or -4 or 2     => :arcade
  5 or 6 or 9 or 11 or 12 => :stilt_houses
  else                    => :palms
}

// How much of the skyline's detail is lost in shadow. Against the dusk, it's a silhouette.
table shadow(night: Night) -> F64 {
  :dusk   => 0.8
  :floats => 0.55
  :moon   => 0.0
}

pub fn draw(pen: Pen, shot: Shot, night: Night) {
  for (_, x) in shot.row(0.1, forest_width) {
    extent = Extent { side: forest_width / 2.0 + 20.0, up: 76.0, down: 1.0 }
    stamp(pen, "forest {night.name}", x, ground, extent, plate => {
      draw_forest(plate)
      shade(plate, shadow(night) / 2.0)
    })
  }

  for (place, x) in shot.row(0.2, 175.0) {
    extent = Extent { side: 114.0, up: 138.0, down: 1.0 }
    stamp(pen, "landmark {place} {night.name}", x, ground, extent, plate => {
      draw_landmark(plate, place)
      shade(plate, shadow(night))
    })
  }
}

// Darkens whatever is on a stamp, and leaves the rest of it clear.
fn shade(pen: Pen, strength: F64) {
  pen.reset_transform()
  pen.global_composite_operation = :source_atop
  pen.fill_style = silver(0.02, alpha: strength)
  pen.fill_rect(0, 0, pen.canvas.width, pen.canvas.height)
}

fn draw_forest(pen: Pen) {
  for palm in 0..10 {
    at(pen, forest_width * (scatter(palm, 1) - 0.5), 0.0, () => {
      pen.scale(0.62, 0.62)
      draw_palm(pen, 0.0, 52.0 + 46.0 * scatter(palm, 2), 0.44)
    })
  }

  for (tone, height) in [(0.5, 22.0), (0.33, 9.0)] {
    fill(pen, silver(tone), () => {
      for bush in 0..30 {
        x = forest_width * (F64(bush) / 30.0 - 0.5)
        oval(pen, x, 0.0, 18.0, 6.0 + height * (0.4 + 0.6 * scatter(bush, 3)))
      }
    })
  }
}

fn draw_landmark(pen: Pen, place: Int) {
  draw_palm(pen, 92.0, 48.0 + 34.0 * scatter(place, 4), 0.13)
  match landmark_at(place) {
    :palace => {
      draw_spire(pen)
      draw_hall(pen, 92.0)
    }
    :pagoda => {
      pen.scale(0.85, 0.95)
      draw_hall(pen, 66.0)
    }
    :stupa => draw_stupa(pen)
    :arcade => draw_arcade(pen)
    :stilt_houses => for x in [-42.0, 34.0] { at(pen, x, x * 0.06, () => draw_stilt_house(pen)) }
    :palms => for i in 0..4 {
      draw_palm(pen, 34.0 * F64(i) - 50.0, 44.0 + 58.0 * scatter(place, i), 0.13)
    }
  }
}

// Fills an outline that's given for the right half of something, on both sides.
fn fill_both_halves(pen: Pen, tone: F64, half: Str) {
  pen.fill_style = silver(tone)
  outline = Path2D(half)
  mirrored(pen, () => pen.fill(outline))
}

// A colonnade under three tiers of roof, each of which ends in an upswept horn.
fn draw_hall(pen: Pen, reach: F64) {
  fill(pen, silver(0.12), () => pen.rect(10.0 - reach, -24, 2.0 * reach - 20.0, 24))
  stroke(pen, silver(0.78), 2.6, () => {
    for column in -6..=6 {
      x = (reach - 13.0) * F64(column) / 6.0
      line(pen, x, 0.0, x, -22.0)
    }
  })

  for tier in reverse 0..3 {
    x = reach - 20.0 * F64(tier)
    at(pen, 0.0, -21.0 - 14.0 * F64(tier), () => {
      fill_both_halves(pen, 0.16, "M-1 0H{x}q6-2 5-10-3 6-8 6-9-4-12-11 7-6 5-18-3 13-11 16H-1Z")
      stroke(pen, silver(0.8), 1.2, () => line(pen, -x, 0.0, x, 0.0))
    })
  }

  fill_both_halves(pen, 0.8, "M-.5-21H20Q7-32 0-52H-.5Z")
  fill_both_halves(pen, 0.25, "M-.5-24H13Q5-32 0-44H-.5Z")
}

fn draw_spire(pen: Pen) {
  fill_both_halves(pen, 0.14, "M-1-60H15v-12l4-5h-8v-7l3-4H8v-7l2-3H5L2-112 .5-136H-.5Z")
}

fn draw_stupa(pen: Pen) {
  half = "M-.5 0H34V-9H28V-17H23V-24H19C19-42 12-48 8-51V-56H10V-59H6L3-78 .5-104H-.5Z"
  fill_both_halves(pen, 0.24, half)

  // The moon lights one side.
  pen.fill_style = silver(0.86)
  pen.fill(Path2D(half))
  stroke(pen, silver(0.15), 1.0, () => {
    for (x, y) in [(28.0, -9.0), (23.0, -17.0), (19.0, -24.0), (8.0, -51.0), (5.0, -65.0)] {
      line(pen, -x, y, x, y)
    }
  })
}

fn draw_arcade(pen: Pen) {
  fill_both_halves(pen, 0.3, "M-1 0H62V-40H-1Z")
  fill_both_halves(pen, 0.14, "M-1-39H68L54-53H10V-62L0-70H-1Z")
  stroke(pen, silver(0.88), 5.0, () => {
    for bay in -3..=3 {
      for y in [-8.0, -26.0] { line(pen, 16.5 * F64(bay), y, 16.5 * F64(bay), y - 5.0) }
    }
  })
}

fn draw_stilt_house(pen: Pen) {
  fill_both_halves(pen, 0.14, "M-1 4H1V-16H18V4H21V-34H30L13-50l2-7-5 5H-1Z")
  fill(pen, silver(0.95), () => pen.rect(-12, -31, 7, 8))
}

// A sugar palm is a bare trunk with a round head of stiff fans.
fn draw_palm(pen: Pen, x: F64, height: F64, tone: F64) {
  stroke(pen, silver(tone), 2.6, () => line(pen, x - 3.0, 0.0, x, -height))
  fill(pen, silver(tone), () => {
    for point in 0..44 {
      angle = tau * F64(point) / 44.0 + height
      radius = if point % 2 == 0 { 14.0 + 5.0 * scatter(point, 0) } else { 8.0 }
      pen.line_to(x + radius * angle.cos(), radius * 0.9 * angle.sin() - height)
    }
  })
}
