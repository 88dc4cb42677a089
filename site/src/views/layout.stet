// Where things are drawn. The tin and the sketch share a plan, so that they're easy to compare.
import math { tau }
import ../rules/circuit { Node }

pub data Point { x: F64, y: F64 }

pub fn point(x: F64, y: F64) -> Point { Point { x, y } }

pub fn Point.text(self) -> Text { "{@x.to_fixed(0)} {@y.to_fixed(0)}" }

pub fn Point.distance_to(self, other: Point) -> F64 { (other.x - @x).hypot(other.y - @y) }

pub fn Point.moved(self, degrees: F64, distance: F64) -> Point {
  radians = degrees * tau / 360.0
  point(@x + distance * radians.cos(), @y + distance * radians.sin())
}

pub const plan_width = 560.0
pub const plan_height = 360.0

pub table position(node: Node) -> Point {
  :a => point(145.0, 80.0)
  :b => point(415.0, 80.0)
  :c => point(415.0, 280.0)
  :d => point(145.0, 280.0)
  :tag => point(280.0, 180.0)
}

// On the bench, the plan lies below the battery and the meter.
pub const plan_top = 215.0
pub const bench_height = 595.0

pub fn on_bench(node: Node) -> Point { point(position(node).x, position(node).y + plan_top) }
