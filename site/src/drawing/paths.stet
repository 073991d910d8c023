// Small pieces of SVG path data, which can be joined end to end.

pub const full_turn = 6.283185307179586

pub data Point { x: F64, y: F64 }

pub fn Point.new(x: F64, y: F64) -> Point { Point { x, y } }

pub fn Point.text(self) -> Text { "{@x.to_fixed(1)} {@y.to_fixed(1)}" }

pub fn Point.moved(self, right: F64, down: F64) -> Point { Point(@x + right, @y + down) }

// A point on an ellipse round this one. `turns` goes clockwise from its right-hand end.
pub fn Point.around(self, width: F64, height: F64, turns: F64) -> Point {
  @moved(width * (turns * full_turn).cos(), height * (turns * full_turn).sin())
}

// Points spaced evenly on an ellipse round this one.
pub fn Point.circle_of(
  self,
  count: Size,
  width: F64,
  height: F64,
  first: F64 = 0.0,
) -> List<Point> {
  List.filled_by(count, index => @around(width, height, first + F64(index) / F64(count)))
}

pub fn line(points: [Point]) -> Text { "M" + points.map(point => point.text()).join("L") }

pub fn polygon(points: [Point]) -> Text { line(points) + "Z" }

pub fn ellipse(center: Point, width: F64, height: F64) -> Text {
  (left, right) = (center.moved(-width, 0.0).text(), center.moved(width, 0.0).text())
  radii = Point(width, height).text()
  "M{left}A{radii} 0 0 1 {right}A{radii} 0 0 1 {left}Z"
}

pub fn circle(center: Point, radius: F64) -> Text { ellipse(center, radius, radius) }

expect polygon(Point(5.0, 5.0).circle_of(4, 2.0, 1.0)) == "M7.0 5.0L5.0 6.0L3.0 5.0L5.0 4.0Z"
