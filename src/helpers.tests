import ./grid { Point, Strut }

pub fn point(x: Int, y: Int, z: Int) -> Point { Point { x, y, z } }

pub fn strut(a: (Int, Int, Int), b: (Int, Int, Int)) -> Strut {
  Strut.between(point(a.0, a.1, a.2), point(b.0, b.1, b.2)) else panic("the ends differ")
}
