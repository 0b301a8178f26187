// The rods and balls that a slicer is given, in millimeters.
import math { pi, tau }
import vectors { Vec3, vec3 }

// A convex solid. Each face lists its corners counterclockwise, as seen from outside.
pub data Solid { corners: List<Vec3<F64>>, faces: [Face] }
pub type Face = List<Int>

// A point of a lattice, where it is on the plate.
pub data Joint { center: Vec3<F64>, radius: F64 }

// An octagon whose corners are this far out has the area of a circle of radius 1.
const octagon_reach = (pi / (2.0 * 2.0.sqrt())).sqrt()

// Corners 0 to 7 go around a rod's start, and 8 to 15 around its end.
const rod_ends: List<Face> = [[7, 6, 5, 4, 3, 2, 1, 0], [8, 9, 10, 11, 12, 13, 14, 15]]
const rod_faces: List<Face> = rod_ends + List.filled_by(8, side => rod_side(side))

fn rod_side(side: Int) -> Face {
  next = (side + 1) % 8
  [side, next, next + 8, side + 8]
}

// The rod is turned about its own axis by `turn` times the angle between two of its sides.
pub fn rod(start: Joint, end: Joint, turn: F64) -> Solid {
  axis = end.center - start.center
  across = axis.unit_perpendicular() else panic("a strut's ends differ")
  other_way = axis.cross(across) / axis.length()
  outward = List.filled_by(8, corner => {
    angle = (F64(corner) + turn) * tau / 8.0
    (across * angle.cos() + other_way * angle.sin()) * octagon_reach
  })

  Solid { corners: start.surround(outward) + end.surround(outward), faces: rod_faces }
}

// The coarse ball strays from its radius by 11.5%, and the fine one by 3.4%. Rounding and cutting
// can move a corner by another 0.00013 mm, so a ball with a radius below this has to be a fine one.
const min_coarse_radius = 0.005

pub fn ball(joint: Joint) -> Solid {
  if joint.radius < min_coarse_radius { fine_ball.around(joint) } else { coarse_ball.around(joint) }
}

fn Joint.surround(self, outward: [Vec3<F64>]) -> List<Vec3<F64>> {
  outward.map(offset => @center + offset * @radius)
}

// A ball of radius 1 at the origin.
type UnitBall { corners: List<Vec3<F64>>, faces: List<Face> }

const coarse_ball = icosahedron()
const fine_ball = coarse_ball.subdivided()

// Its corners are as far outside the sphere as the middle of its deepest face is inside.
fn UnitBall.new(directions: [Vec3<F64>], take faces: List<Face>) -> UnitBall {
  corners = directions.map(direction => direction / direction.length())
  depths = faces.map(face => {
    (a, b, c) = (corners[face[0]], corners[face[1]], corners[face[2]])
    normal = (b - a).cross(c - a)
    a.dot(normal) / normal.length()
  })

  deepest = depths.min_by(depth => depth) else panic("a ball has a face")
  UnitBall { corners: corners.map(corner => corner * (2.0 / (1.0 + deepest))), faces }
}

fn icosahedron() -> UnitBall {
  golden = (1.0 + 5.0.sqrt()) / 2.0
  rectangle = [(-1.0, golden), (1.0, golden), (-1.0, -golden), (1.0, -golden)]
  directions = rectangle.map(((a, b)) => vec3(a, b, 0.0))
    + rectangle.map(((a, b)) => vec3(0.0, a, b))
    + rectangle.map(((a, b)) => vec3(b, 0.0, a))
  UnitBall(directions, [
    [0, 11, 5],
    [0, 5, 1],
    [0, 1, 7],
    [0, 7, 10],
    [0, 10, 11],
    [1, 5, 9],
    [5, 11, 4],
    [11, 10, 2],
    [10, 7, 6],
    [7, 1, 8],
    [3, 9, 4],
    [3, 4, 2],
    [3, 2, 6],
    [3, 6, 8],
    [3, 8, 9],
    [4, 9, 5],
    [2, 4, 11],
    [6, 2, 10],
    [8, 6, 7],
    [9, 8, 1],
  ])
}

// Splits each face into four.
fn UnitBall.subdivided(self) -> UnitBall {
  var directions = List<Vec3<F64>>()
  for face in @faces {
    (a, b, c) = (@corners[face[0]], @corners[face[1]], @corners[face[2]])
    (ab, bc, ca) = (a + b, b + c, c + a)
    for quarter in [[a, ab, ca], [b, bc, ab], [c, ca, bc], [ab, bc, ca]] {
      directions.extend(quarter)
    }
  }

  UnitBall(directions, List<Face>.filled_by(directions.size / 3, at => [
    3 * at,
    3 * at + 1,
    3 * at + 2,
  ]))
}

fn UnitBall.around(self, joint: Joint) -> Solid {
  Solid { corners: joint.surround(@corners), faces: @faces }
}
