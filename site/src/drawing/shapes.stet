// The shapes that jewelry is made of, seen from a little above and centered on the origin.
import ./paths { Point, circle, ellipse, line, polygon }

// How much a level circle is foreshortened.
const tilt = 0.34
const origin = Point(0.0, 0.0)

pub type Ornament = bead | stone | link | curl

pub type Shape =
  | circlet(ornament: Ornament, count: Size, radius: F64)
  | hoop(radius: F64)
  | disc(radius: F64)
  | dome(radius: F64)
  | dial(radius: F64)
  | wheel(radius: F64)
  | claws(radius: F64)
  | upright_ring(radius: F64)
  | orb(radius: F64)
  | gem(radius: F64)
  | drop(radius: F64)
  | needle(length: F64)
  | comb(length: F64)
  | hook

pub fn Shape.height(self) -> F64 {
  match self {
    :circlet(_, count, radius) => 2.0 * (radius * tilt + ornament_size(count, radius))
    :hoop(radius) | :disc(radius) | :dial(radius) | :wheel(radius) => 2.0 * radius * tilt + 6.0
    :dome(radius) | :claws(radius) => radius
    :upright_ring(radius) | :orb(radius) | :gem(radius) => 2.0 * radius
    :drop(radius) => 3.0 * radius
    :needle(length) | :comb(length) => length
    :hook => 70.0
  }
}

// Paths from back to front. Each is filled, so it hides the lines behind it.
pub fn Shape.layers(self) -> List<Text> {
  match self {
    :circlet(kind, count, radius) => round_the_rim(count, radius)
      .map(center => ornament(kind, center, ornament_size(count, radius)))
    :hoop(radius) => [washer(origin.moved(0.0, 4.0), radius, tilt), washer(origin, radius, tilt)]
    :disc(radius) => disc(radius)
    :dome(radius) => dome(radius)
    :dial(radius) => disc(radius) + [spokes(12, radius * 0.68, radius * 0.84), "M-22-9L0 0L38-7"]
    :wheel(radius) => wheel(radius)
    :claws(radius) =>
      disc(radius) + round_the_rim(8, radius * 0.9).map(foot => "M{foot.text()}m-3 0l2-16h2l2 16Z")
    :upright_ring(radius) => [
      washer(origin.moved(3.0, -2.0), radius, 1.0),
      washer(origin, radius, 1.0),
    ]
    :orb(radius) => [ornament(:bead, origin, radius)]
    :gem(radius) => gem(origin, radius)
    :drop(radius) => [drop(radius)]
    :needle(length) => ["M-2 {-length / 2.0}h4v{length - 16.0}l-2 16l-2-16Z"]
    :comb(length) => comb(length)
    :hook => ["M-1.5 35V-15a18 18 0 0 1 36 0V8h-3V-15a15 15 0 0 0-30 0V35Z"]
  }
}

fn round_the_rim(count: Size, radius: F64) -> List<Point> {
  origin.circle_of(count, radius, radius * tilt, first: 0.25)
    .sorted_by(point => point.y.to_int_clamped(-999, 999))
}

fn ornament_size(count: Size, radius: F64) -> F64 { 3.0 * radius / F64(count) }

fn ornament(kind: Ornament, center: Point, size: F64) -> Text {
  match kind {
    :bead => circle(center, size) + circle(center.moved(-size * 0.35, -size * 0.35), size * 0.2)
    :stone => gem(center, size).join("")
    :link => washer(center, size * 1.25, 0.65)
    :curl => washer(center, size, 1.0) + washer(center.moved(0.0, size * 0.3), size * 0.5, 1.0)
  }
}

// A ring with a hole in it. `squash` is its height as a share of its width.
fn washer(center: Point, radius: F64, squash: F64) -> Text {
  inner = radius - min(radius * 0.35, 7.0)
  ellipse(center, radius, radius * squash)
    + polygon(center.circle_of(36, inner, inner * squash).reversed())
}

fn disc(radius: F64) -> List<Text> {
  face = radius * 0.86
  [
    ellipse(origin.moved(0.0, 5.0), radius, radius * tilt),
    ellipse(origin, radius, radius * tilt),
    ellipse(origin, face, face * tilt),
  ]
}

fn dome(radius: F64) -> List<Text> {
  outline = "M{-radius} 0A{radius} {radius * 0.55} 0 0 1 {radius} 0"
    + "A{radius} {radius * tilt} 0 0 1 {-radius} 0Z"
  top = origin.moved(0.0, -radius * 0.2)
  petals = top.circle_of(8, radius * 0.3, radius * 0.12)
    .map(center => ellipse(center, radius * 0.18, radius * 0.07))
  [outline, petals.join("")]
}

fn spokes(count: Size, from: F64, to: F64) -> Text {
  List
    .filled_by(count, index => {
      turn = F64(index) / F64(count)
      line([origin.around(from, from * tilt, turn), origin.around(to, to * tilt, turn)])
    })
    .join("")
}

fn wheel(radius: F64) -> List<Text> {
  teeth = List.filled_by(80, corner => {
    reach = if corner % 4 < 2 { radius } else { radius * 0.86 }
    origin.around(reach, reach * tilt, F64(corner) / 80.0)
  })

  rim = radius * 0.7
  [
    polygon(teeth.map(corner => corner.moved(0.0, 4.0))),
    polygon(teeth),
    ellipse(origin, rim, rim * tilt) + spokes(5, 0.0, rim),
    ellipse(origin, 7.0, 3.0),
  ]
}

fn gem(center: Point, size: F64) -> List<Text> {
  crown = [-0.55, 0.0, 0.55].map(across => center.moved(across * size, -0.7 * size))
  girdle = [-1.0, -0.4, 0.4, 1.0].map(across => center.moved(across * size, -0.2 * size))
  tip = center.moved(0.0, 0.9 * size)
  facets = [
    (girdle[0], girdle[3]), (crown[0], girdle[1]), (crown[1], girdle[1]), (crown[1], girdle[2]),
    (crown[2], girdle[2]), (girdle[1], tip), (girdle[2], tip),
  ]
  [polygon([girdle[0], crown[0], crown[2], girdle[3], tip])]
    + facets.map(((from, to)) => line([from, to]))
}

fn drop(radius: F64) -> Text {
  (top, belly) = (-1.5 * radius, 0.5 * radius)
  "M0 {top}Q{radius} {-belly / 2.0} {radius} {belly}"
    + "A{radius} {radius} 0 0 1 {-radius} {belly}Q{-radius} {-belly / 2.0} 0 {top}Z"
}

fn comb(length: F64) -> List<Text> {
  teeth = List.filled_by(9, index => "M{index * 14 - 60} {-length / 2.0}h8l-3 {length}h-2Z")
  teeth + ["M-64 {-length / 2.0}h128v14q-64 14-128 0Z"]
}
