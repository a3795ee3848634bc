// A juggler in costume, whose arms follow the hands.
import browser
import math
import ../colors
import ../game { Rival }
import ../hands { Arm, Hand, Side }
import ../ink { Pen }
import ../point { Point }
import ./motion { Instant, facing, outward }

pub type Mood = intent | dismayed | delighted

type Hat = cone | bowler | topper

pub table Costume | hat: Hat | skin: Str | trousers: Str {
  clown           | :cone    | "#f0b98d" | "#b8452f"
  apprentice      | :cone    | "#b9774e" | "#23698a"
  busker          | :bowler  | "#e2a679" | "#2b5f73"
  ringmaster      | :topper  | "#a56a48" | "#4b3f9e"
}

pub table costume_for(side: Side, rival: Rival) -> Costume {
  :home | _       => :clown
  :away | :marlo  => :busker
  :away | :vesper => :ringmaster
  :away | _       => :apprentice
}

pub fn draw(pen: Pen, instant: Instant, side: Side, costume: Costume, mood: Mood) {
  (x, lunge) = (instant.body_x(side), instant.lunge(side))
  bounce = 3.0 * (math.pi * instant.progress).sin()
  hips = Point(x - facing(side) * 14.0 * lunge, -72.0 + bounce + 10.0 * lunge)
  neck = Point(x + facing(side) * 10.0 * lunge, hips.y - 60.0)

  ink.oval(pen, Point(x, 2.0), 44.0, 8.0, "#170d2460")
  for arm in Arm.all {
    draw_leg(pen, Hand { side, arm }, hips, lunge, costume)
    draw_arm(pen, Hand { side, arm }, neck, instant.grip(Hand { side, arm }))
  }

  draw_torso(pen, hips, neck, side, costume)
  head = neck + Point(facing(side) * 2.0, -20.0)
  ink.disc(pen, head, 18.0, costume.skin)
  draw_face(pen, head + Point(facing(side) * 5.0, 0.0), facing(side), mood)
  draw_hat(pen, head, side, costume)
}

fn draw_leg(pen: Pen, below: Hand, hips: Point, lunge: F64, costume: Costume) {
  out = outward(below)
  foot = Point(hips.x + out * (20.0 + 30.0 * lunge), -6.0)
  knee = hips.toward(foot, 0.5) + Point(out * 10.0 + facing(below.side) * 12.0 * lunge, 0.0)
  ink.line(pen, [knee, foot], 9.0, colors.cream)
  ink.line(
    pen,
    [hips + Point(out * 8.0, 0.0), knee, knee.toward(foot, 0.25)],
    18.0,
    costume.trousers,
  )
  ink.oval(pen, foot + Point(out * 6.0, 3.0), 14.0, 6.0, "#24122c")
}

fn draw_arm(pen: Pen, hand: Hand, neck: Point, grip: Point) {
  shoulder = neck + Point(outward(hand) * 17.0, 11.0)
  span = grip - shoulder

  // The two bones are as long as each other, and the elbow hangs on the lower side of the span.
  slack = max(32.0 * 32.0 - span.length().powi(2) / 4.0, 0.0).sqrt()
  across = Point(-span.y, span.x) * (outward(hand) * 0.7 * slack / max(span.length(), 1.0))
  ink.line(
    pen,
    [shoulder, shoulder.toward(grip, 0.5) + across, grip],
    10.5,
    colors.of_side(hand.side),
  )
}

fn draw_torso(pen: Pen, hips: Point, neck: Point, side: Side, costume: Costume) {
  ink.line(pen, [hips.toward(neck, 0.25), hips.toward(neck, 0.7)], 39.0, colors.of_side(side))
  ink.oval(pen, hips, 20.0, 12.0, costume.trousers)
  for offset in [Point(-10.0, 4.0), Point(10.0, 4.0)] {
    ink.line(pen, [hips + offset, neck + offset], 4.5, costume.trousers)
  }

  for pleat in [-2.0, 2.0, -1.0, 1.0, 0.0] {
    ink.disc(pen, neck + Point(pleat * 7.5, 3.0 - pleat * pleat), 6.0, colors.cream)
  }
}

fn draw_face(pen: Pen, center: Point, forward: F64, mood: Mood) {
  gaze = Point(forward * 1.3, if mood == :dismayed { 1.6 } else { -1.4 })
  for eye in [center + Point(-6.0, -3.0), center + Point(6.0, -3.0)] {
    ink.disc(pen, eye, 4.0, "white")
    ink.disc(pen, eye + gaze, 2.1, colors.night)
  }

  mouth = center + Point(0.0, 10.0)
  curve = match mood {
    :intent => 1.5
    :dismayed => -3.0
    :delighted => 4.0
  }

  lips = [-1.0, -0.5, 0.0, 0.5, 1.0].map(
    along => mouth + Point(5.5 * along, curve * (0.5 - along * along))
  )
  ink.line(pen, lips, 2.0, "#5e1830")
  ink.disc(pen, center + Point(forward * 1.5, 3.0), 3.6, "#e8384f")
}

fn draw_hat(pen: Pen, head: Point, side: Side, costume: Costume) {
  pen.save()
  pen.translate(head.x, head.y)
  pen.rotate(-0.25 * facing(side))
  match costume.hat {
    :cone => {
      ink.shape(pen, [Point(-13.0, -14.0), Point(13.0, -14.0), Point(0.0, -44.0)], costume.trousers)
      ink.disc(pen, Point(0.0, -44.0), 4.5, colors.cream)
    }
    :bowler => ink.oval(pen, Point(0.0, -22.0), 14.0, 11.0, costume.trousers)
    :topper => {
      crown = [Point(-12.0, -14.0), Point(12.0, -14.0), Point(15.0, -44.0), Point(-15.0, -44.0)]
      ink.shape(pen, crown, costume.trousers)
    }
  }

  brim = if costume.hat == :cone { 13.0 } else { 20.0 }
  ink.line(pen, [Point(-brim, -14.0), Point(brim, -14.0)], 5.0, colors.of_side(side))
  pen.restore()
}

// Gloves are drawn last, so that they close over the clubs' handles.
pub fn draw_gloves(pen: Pen, instant: Instant, side: Side) {
  for arm in Arm.all {
    grip = instant.grip(Hand { side, arm })
    ink.disc(pen, grip, 8.5, "white")
    ink.label(pen, arm.initial, grip, 11.0, colors.night)
  }
}
