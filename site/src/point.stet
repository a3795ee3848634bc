// A position or an offset on a canvas, with y pointing down.
pub data Point { x: F64, y: F64 }
pub Point is vector

pub fn Point.new(x: F64, y: F64) -> Point { Point { x, y } }
pub fn Point.length(self) -> F64 { @x.hypot(@y) }
pub fn Point.toward(self, other: Point, share: F64) -> Point { self + (other - self) * share }
