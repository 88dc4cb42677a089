// Where things are drawn. The tin and the sketch share a plan, so that they're easy to compare.
import math { tau }
import ../rules/circuit { Branch, Node, Place }

pub data Point { x: F64, y: F64 }

pub fn point(x: F64, y: F64) -> Point { Point { x, y } }

pub fn Point.text(self) -> Text { "{@x.to_fixed(0)} {@y.to_fixed(0)}" }

pub fn Point.distance_to(self, other: Point) -> F64 { (other.x - @x).hypot(other.y - @y) }

pub fn Point.degrees_to(self, other: Point) -> F64 {
  (other.y - @y).atan2(other.x - @x) * 360.0 / tau
}

pub fn Point.moved(self, degrees: F64, distance: F64) -> Point {
  radians = degrees * tau / 360.0
  point(@x + distance * radians.cos(), @y + distance * radians.sin())
}

pub const plan_width = 560.0
pub const plan_height = 360.0

pub table position(node: Node) -> Point {
  :a   => point(145.0, 80.0)
  :b   => point(415.0, 80.0)
  :c   => point(415.0, 280.0)
  :d   => point(145.0, 280.0)
  :tag => point(280.0, 180.0)
}

// On the bench, the plan lies below the battery and the meter.
pub const plan_top = 215.0
pub const bench_height = 595.0

pub fn on_bench(node: Node) -> Point { point(position(node).x, position(node).y + plan_top) }

// The way from a place's start to its end. Its part sits at `seat`, between the two lists of
// corners, and has its label at `label`.
pub data Route { before: List<Point>, seat: Point, after: List<Point>, label: Point }

pub fn Route.degrees(self) -> F64 { @seat.degrees_to(@after[0]) }

// The SVG transform that puts a branch's part in its seat, facing the right way.
pub fn Route.placing(self, branch: Branch) -> Text {
  degrees = @degrees() + (if branch.is_reversed { 180.0 } else { 0.0 })
  "translate({@seat.text()}) rotate({degrees.to_fixed(1)})"
}

// An SVG path along the route, which leaves a gap of the given length for the part.
pub fn Route.path(self, gap: F64 = 0.0) -> Text {
  if gap == 0.0 { return line_through(@before + @after) }
  line_through(@before + [@seat.moved(@degrees(), -gap / 2.0)])
    + line_through([@seat.moved(@degrees(), gap / 2.0)] + @after)
}

fn line_through(points: [Point]) -> Text { "M" + points.map(it => it.text()).join("L") }

// The diagonals go round the outside when there's a tag in their way.
pub table route(place: Place, has_tag: Bool) -> Route {
  :ac              | true  => detour(place, 80.0, 338.0)
  :bd              | true  => detour(place, 480.0, 321.0)
  :ac              | false => straight(place, 0.28, 90.0)
  :bd              | false => straight(place, 0.28, -90.0)
  :ad              | _     => straight(place, 0.5, 90.0)
  :a_tag or :c_tag | _     => straight(place, 0.52, -90.0)
  :b_tag or :d_tag | _     => straight(place, 0.52, 90.0)
  _                | _     => straight(place, 0.5, -90.0)
}

// The part sits `along` of the way, and `side` is the turn from there towards its label.
fn straight(place: Place, along: F64, side: F64) -> Route {
  (start, end) = (position(place.start), position(place.end))
  seat = start.moved(start.degrees_to(end), start.distance_to(end) * along)
  label = seat.moved(start.degrees_to(end) + side, if start.y == end.y { 26.0 } else { 35.0 })
  Route { before: [start], seat, after: [end], label }
}

// Goes out to `x`, down to `y`, and along the bottom.
fn detour(place: Place, x: F64, y: F64) -> Route {
  (start, end) = (position(place.start), position(place.end))
  seat = point(x, 250.0)
  Route {
    before: [start, point(x, start.y)],
    seat,
    after: [point(x, y), point(end.x, y), end],
    label: point(if x < start.x { x - 35.0 } else { x + 35.0 }, seat.y),
  }
}

// Each spare lead bows to one side, clear of the part that it bridges.
table bow(span: Place) -> Point {
  :ab  => point(0.0, -125.0)
  :cd  => point(0.0, 135.0)
  :ad  => point(70.0, 0.0)
  :bc  => point(-70.0, 0.0)
  :ac  => point(60.0, -105.0)
  else => point(60.0, 105.0)
}

pub fn lead_path(span: Place) -> Text {
  (start, end) = (position(span.start), position(span.end))
  bend = point((start.x + end.x) / 2.0 + bow(span).x, (start.y + end.y) / 2.0 + bow(span).y)
  "M{start.text()}Q{bend.text()} {end.text()}"
}
