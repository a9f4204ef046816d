// Points and curves on the map, in the units of its drawing.

pub const map_width = 960.0
pub const map_height = 600.0

pub data Point { x: F64, y: F64 }

pub fn Point.new(x: F64, y: F64) -> Point { Point { x, y } }

pub fn Point.toward(self, other: Point, part: F64) -> Point {
  Point(@x + (other.x - @x) * part, @y + (other.y - @y) * part)
}

fn Point.moved(self, x: F64, y: F64) -> Point { Point(@x + x, @y + y) }

pub fn Point.distance(self, other: Point) -> F64 { (other.x - @x).hypot(other.y - @y) }

// The point as it's written in an SVG path or transform.
pub fn Point.svg(self) -> Text { "{@x.to_fixed(1)} {@y.to_fixed(1)}" }

// A quadratic Bézier curve.
pub data Curve { start: Point, control: Point, end: Point }

// A curve whose middle lies `bend` to the right of the straight way.
pub fn Curve.bent(start: Point, end: Point, bend: F64) -> Curve {
  middle = start.toward(end, 0.5)
  pull = 2.0 * bend / start.distance(end)
  control = Point(middle.x - (end.y - start.y) * pull, middle.y + (end.x - start.x) * pull)
  Curve { start, control, end }
}

pub fn Curve.at(self, part: F64) -> Point {
  @start.toward(@control, part).toward(@control.toward(@end, part), part)
}

pub fn Curve.reversed(self) -> Curve { Curve { start: @end, control: @control, end: @start } }

// The same way, in a lane that's this far to the right.
pub fn Curve.beside(self, gap: F64) -> Curve {
  pull = gap / @start.distance(@end)
  (x, y) = ((@start.y - @end.y) * pull, (@end.x - @start.x) * pull)
  Curve { start: @start.moved(x, y), control: @control.moved(x, y), end: @end.moved(x, y) }
}

pub fn Curve.svg(self) -> Text { "M {@start.svg()} Q {@control.svg()} {@end.svg()}" }

expect Curve.bent(Point(0, 0), Point(100, 0), 20).at(0.5) == Point(50, 20)
expect Curve.bent(Point(0, 0), Point(100, 0), 20).beside(5).at(0.5) == Point(50, 25)
