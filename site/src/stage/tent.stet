// The big top behind the jugglers.
import browser
import math
import ../colors
import ../ink { Pen }
import ../point { Point }

// The scenery runs this far to each side, which is more than the widest stage shows.
const extent = 1400.0

pub fn draw(pen: Pen) {
  draw_canopy(pen)
  draw_bulbs(pen)
  draw_crowd(pen, -92.0, "#241335")
  draw_crowd(pen, -66.0, "#120a1c")
  draw_ring(pen)
}

fn draw_canopy(pen: Pen) {
  for stripe in -30..30 {
    (left, right) = (F64(stripe) * 84.0 - 42.0, F64(stripe) * 84.0 + 44.0)
    color = if stripe % 2 == 0 { "#5a1838" } else { "#32163c" }
    ink.shape(pen, [Point(0.0, -760.0), Point(left, 60.0), Point(right, 60.0)], color)
  }

  dusk = pen.create_linear_gradient(0, -420, 0, -70)
  dusk.add_color_stop(0, "{colors.night}10")
  dusk.add_color_stop(1, "{colors.night}f0")
  pen.fill_style = dusk
  pen.fill_rect(-extent, -760, 2.0 * extent, 840)
}

fn draw_bulbs(pen: Pen) {
  bulbs = List.filled_by(81, index => {
    sag = F64(index % 10) / 5.0 - 1.0
    Point(F64(index - 40) * 36.0, -318.0 - 44.0 * sag * sag)
  })

  ink.line(pen, bulbs, 1.2, "#170d24b0")
  for bulb in bulbs {
    ink.disc(pen, bulb, 8.0, "#ffd98a12")
    ink.disc(pen, bulb, 2.6, "#ffd98a90")
  }
}

fn draw_crowd(pen: Pen, top: F64, color: Str) {
  for seat in -36..=40 {
    // The sine scatters the heads, in the same way on every frame.
    scatter = (F64(seat) * 12.9 + top).sin()
    head = Point(F64(seat) * 35.0 + top + 5.0 * scatter, top + 5.0 * (scatter * 9.0).cos())
    ink.disc(pen, head, 10.0, color)
    ink.oval(pen, head + Point(0.0, 34.0), 19.0, 26.0, color)
  }

  pen.fill_rect(-extent, top + 34.0, 2.0 * extent, 160)
}

fn draw_ring(pen: Pen) {
  ink.oval(pen, Point(0.0, 8.0), 520.0, 62.0, "#a62f43")
  ink.oval(pen, Point(0.0, 9.0), 502.0, 57.0, "#5e1830")
  sawdust = pen.create_radial_gradient(0, 0, 60, 0, 0, 520)
  sawdust.add_color_stop(0, "#7d5040")
  sawdust.add_color_stop(1, "#43263a")
  pen.fill_style = sawdust
  pen.begin_path()
  pen.ellipse(0, 14, 488, 51, 0, 0, math.tau)
  pen.fill()
}

pub fn draw_spotlight(pen: Pen, lamp_x: F64, target_x: F64) {
  beam = [Point(lamp_x, -560.0), Point(target_x - 112.0, 2.0), Point(target_x + 112.0, 2.0)]
  ink.shape(pen, beam, "#ffe9b80f")
  ink.oval(pen, Point(target_x, 2.0), 112.0, 22.0, "#ffe0a030")
}
