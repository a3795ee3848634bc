// A juggling club.
import browser
import ../clubs { Club }
import ../colors
import ../ink { Pen }
import ../point { Point }
import ./motion { Pose }

const belly = "M-2.5 8C-5-2-12.5-10-4-29H4C12.5-10 5-2 2.5 8Z"

// Every part has a dark edge, so a click that's out by part of a pixel is still on the right club.
pub const edge_width = 2.5

// An SVG path of what's inside that edge: the belly, the handle and the knob.
pub const outline = "{belly}M-2 8H2V27H-2ZM0 24.4a3.6 3.6 0 1 1 0 7.2a3.6 3.6 0 1 1 0-7.2"

pub fn draw_club(pen: Pen, club: Club, pose: Pose, scale: F64 = 1.0) {
  pen.save()
  pen.translate(pose.center.x, pose.center.y)
  pen.rotate(pose.angle)
  pen.scale(scale, scale)

  ink.disc(pen, Point(0.0, 28.0), 3.6 + edge_width / 2.0, colors.night)
  ink.line(pen, [Point(0.0, 4.0), Point(0.0, 27.0)], 6.5, colors.night)
  ink.line(pen, [Point(0.0, 4.0), Point(0.0, 27.0)], 4.0, colors.cream)
  ink.disc(pen, Point(0.0, 28.0), 3.6, colors.of_club(club))
  draw_belly(pen, colors.of_club(club))
  ink.line(pen, [Point(-7.0, -10.0), Point(7.0, -10.0)], 3.0, "{colors.night}55")
  ink.line(pen, [Point(-3.8, -15.0), Point(-1.8, -24.0)], 1.8, "#ffffffa0")
  pen.restore()
}

fn draw_belly(pen: Pen, color: Str) {
  path = Path2D(belly)
  pen.line_width = edge_width
  pen.stroke_style = colors.night
  pen.stroke(path)
  pen.fill_style = color
  pen.fill(path)
}
