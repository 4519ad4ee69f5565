// The geometry of the die under the funnel. It tips to the right and to the front by turns, which
// brings each of its six faces to the top once.
import math { tau }
import ./die { Face, face_count }

const quarter_turn = tau / 4.0
const camera_yaw = -0.55
const camera_pitch = 0.72

// Here x points to the right, y up, and z toward the player.
pub data Vector { x: F64 = 0.0, y: F64 = 0.0, z: F64 = 0.0 }

fn Vector.about_x(self, angle: F64) -> Vector {
  (y, z) = rotated(@y, @z, angle)
  Vector { x: @x, y, z }
}

fn Vector.about_y(self, angle: F64) -> Vector {
  (z, x) = rotated(@z, @x, angle)
  Vector { x, y: @y, z }
}

fn Vector.about_z(self, angle: F64) -> Vector {
  (x, y) = rotated(@x, @y, angle)
  Vector { x, y, z: @z }
}

fn rotated(a: F64, b: F64, angle: F64) -> (F64, F64) {
  (a * angle.cos() - b * angle.sin(), a * angle.sin() + b * angle.cos())
}

fn Vector.tipped(self, turn: Int, fraction: F64) -> Vector {
  angle = fraction * quarter_turn
  if turn % 2 == 0 { @about_x(angle) } else { @about_z(-angle) }
}

// Takes a direction as it is while this face is up, and gives it as the camera sees it now.
fn Vector.seen(self, face: Face, turns: F64) -> Vector {
  var vector = self
  for turn in reverse 0..face { vector = vector.tipped(turn, -1.0) }
  for turn in 0..face_count - 1 {
    vector = vector.tipped(turn, (turns - F64(turn)).clamp(0.0, 1.0))
  }

  vector.about_y(camera_yaw).about_x(camera_pitch)
}

pub data Side { key face: Face, outward: Vector, across: Vector, down: Vector }

// The sides that show after some number of turns, of which the last may be partly made.
pub fn visible_sides(turns: F64) -> List<Side> {
  sides = List.filled_by(face_count, face => Side {
    face,
    outward: Vector { y: 1.0 }.seen(face, turns),
    across: Vector { x: 1.0 }.seen(face, turns),
    down: Vector { z: 1.0 }.seen(face, turns),
  })

  sides.filter(side => side.outward.z > 0.0)
}

// The SVG transform that lays a flat face on this side. SVG's y points down.
pub fn Side.transform(self) -> Text {
  columns = [@across, @down, @outward].map(axis => "{axis.x.to_fixed(4)} {(-axis.y).to_fixed(4)}")
  "matrix({columns.join(" ")})"
}

// How brightly the side is lit, from 0 to 1, by a lamp that's overhead and a little to the left.
pub fn Side.light(self) -> F64 {
  (0.25 - 0.2 * @outward.x + 0.55 * @outward.y + 0.5 * @outward.z).clamp(0.0, 1.0)
}

// The side's corners on a cube of this scale, as the points of an SVG polygon.
pub fn Side.corners(self, scale: F64) -> Text {
  points = [(-1.0, -1.0), (1.0, -1.0), (1.0, 1.0), (-1.0, 1.0)].map(((across, down)) => {
    x = (@outward.x + across * @across.x + down * @down.x) * scale
    y = (@outward.y + across * @across.y + down * @down.y) * -scale
    "{x.to_fixed(4)},{y.to_fixed(4)}"
  })

  points.join(" ")
}
