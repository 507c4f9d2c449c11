import ./samples { rectangle }

test "the bounds fit the curve, and not its control points" {
  bowl = Contour { start: (10.0, 0.0), segments: [:quadratic((110.0, 50.0), (10.0, 100.0))] }
  expect Shape.from_outline("D", [bowl]).bounds
    == Bounds { left: 10, right: 60, bottom: 0, top: 100 }

  arch = Contour { start: (0.0, 0.0), segments: [:cubic((0.0, 80.0), (50.0, 80.0), (50.0, 0.0))] }
  expect Shape.from_outline("n", [arch]).bounds == Bounds { left: 0, right: 50, bottom: 0, top: 60 }
}

test "the bounds are rounded outward" {
  triangle = Contour.polygon([(-0.5, -0.25), (9.1, 0.0), (4.0, 7.5)])
  expect Shape.from_outline("A", [triangle]).bounds
    == Bounds { left: -1, right: 10, bottom: -1, top: 8 }
}

test "a stray point isn't ink" {
  triangle = Contour.polygon([(0.0, 0.0), (9.0, 0.0), (4.0, 7.0)])
  anchor = Contour { start: (500.0, 500.0), segments: [] }
  expect Shape.from_outline("A", [triangle, anchor]).bounds.right == 9
}

test "a shape with no ink is refused" {
  expect Shape.from_outline("space", []) fails :blank("space")
  expect Shape.from_outline("space", [Contour.polygon([])]) fails :blank("space")
  level = Contour.polygon([(0.0, 5.0), (9.0, 5.0)])
  expect Shape.from_outline("level", [level]) fails :blank("level")
}

test "a coordinate that's too large or isn't a number is refused" {
  bad = each(F64.nan(), F64.infinity(), -10_000_001.0)
  point = each((bad, 1.0), (1.0, bad))
  var p = [(0.0, 0.0), (9.0, 0.0), (9.0, 3.0), (9.0, 6.0), (6.0, 9.0), (3.0, 9.0), (0.0, 9.0)]
  p[each(0..7)] = point
  segments: List<Segment> = [:line(p[1]), :quadratic(p[2], p[3]), :cubic(p[4], p[5], p[6])]
  contour = Contour { start: p[0], segments }
  expect Shape.from_outline("x", [contour]) fails :out_of_range("x")
}

test "any outline is sampled or refused" (contours: List<Contour>) {
  shape = Shape.from_outline("x", contours) catch _ { return }
  expect shape.bounds.left <= shape.bounds.right and shape.bounds.bottom < shape.bounds.top
  (left, right) = shape.sample((shape.bounds.top - shape.bounds.bottom).ceil_div(50))
  expect left.insets.has(0) and right.insets.has(0)
  expect left.insets[0] is not none and left.insets[left.insets.size - 1] is not none
}

test "a slope is sampled where it reaches furthest in each band" {
  triangle = Contour.polygon([(0.0, -10.0), (80.0, -10.0), (20.0, 30.0)])
  (left, right) = Shape.from_outline("A", [triangle]).sample(10)
  expect left == Profile { first_band: -1, insets: [0, 5, 10, 15] }
  expect right == Profile { first_band: -1, insets: [0, 15, 30, 45] }
}

test "a hairline between two sampled heights is seen, and a gap has no ink" {
  hairline = Contour.polygon([(0.0, 24.0), (90.0, 24.0), (90.0, 24.01), (0.0, 24.01)])
  foot = Contour.polygon([(0.0, 0.0), (30.0, 0.0), (30.0, 10.0), (0.0, 10.0)])
  (_, right) = Shape.from_outline("F", [hairline, foot]).sample(10)
  expect right.insets == [60, none, 0]
}

// Each of these is thinner than the last, down to the thinnest that a float near 300 can describe.
const hairs = [0.01, 2e-6, 5e-7, 1e-10, 6e-14]

test "a bar is seen in its own band, however thin it is" {
  hair = each(hairs)
  (bottom, top, band) =
    each((300.0, 300.0 + hair, 3), (300.0 - hair, 300.0, 2), (350.5, 350.5 + hair, 3))

  // A plain bar, a wedge, and a bar with a round end.
  bar = each(
    rectangle(0.0, bottom, 400.0, top),
    Contour.polygon([(0.0, bottom), (400.0, top), (0.0, top)]),
    Contour { start: (0.0, bottom), segments: [:quadratic((800.0, top), (0.0, top))] },
  )

  shape = Shape.from_outline("F", [rectangle(0.0, 0.0, 100.0, 700.0), bar])
  expect shape.bounds == Bounds { left: 0, right: 400, bottom: 0, top: 700 }
  for at, inset in shape.sample(100).1.insets {
    expect inset == if at == band { 0 } else { 300 }
  }
}

test "a bar that lies across the line between two bands is seen in both" {
  hair = each(hairs)
  bar = rectangle(-300.0, 300.0 - hair, 0.0, 300.0 + hair)
  shape = Shape.from_outline("J", [rectangle(0.0, 100.0, 100.0, 500.0), bar])
  expect shape.sample(100).0 == Profile { first_band: 1, insets: [300, 0, 0, 300] }
}

test "a bar on top of a stem adds to its height, however thin it is" {
  bar = rectangle(0.0, 300.0, 400.0, 300.0 + each(hairs))
  shape = Shape.from_outline("T", [rectangle(0.0, 0.0, 100.0, 300.0), bar])
  expect shape.bounds == Bounds { left: 0, right: 400, bottom: 0, top: 301 }
  expect shape.sample(100).1.insets == [300, 300, 300, 0]
}

test "a hairline counts if either of its ends passes the stem that it rests on" {
  // Each wedge has its blunt end on the stem, so only its long sides show where the tip is.
  (tip, left, right) =
    each((100.01, 0, 101), (400.0, 0, 400), (-0.01, -1, 100), (-300.0, -300, 100))
  wedge = Contour.polygon([(50.0, 300.0), (tip, 300.0), (50.0, 300.0 + 1e-9)])
  shape = Shape.from_outline("Γ", [rectangle(0.0, 0.0, 100.0, 300.0), wedge])
  expect shape.bounds == Bounds { left, right, bottom: 0, top: 301 }
}

test "a hairline isn't hidden by wider ink that starts just above it" {
  bar = rectangle(0.0, 300.0 - 1e-9, 400.0, 300.0)
  shape = Shape.from_outline("=", [bar, rectangle(0.0, 300.5, 500.0, 400.0)])
  expect shape.sample(100).1 == Profile { first_band: 2, insets: [100, 0] }
}

test "an edge is only taken to stop at a whole unit if it's within a millionth of it" {
  (over, units) = each((9e-7, 0), (1.1e-6, 1))
  shape = Shape.from_outline("o", [rectangle(-over, -over, 100.0 + over, 100.0 + over)])
  expect shape.bounds
    == Bounds { left: -units, right: 100 + units, bottom: -units, top: 100 + units }
  expect shape.sample(10).0.insets.size == 10 + 2 * units
}

test "a shape that's only a hairline isn't blank" {
  (bottom, top, floor) = each((0.0, 1e-300, 0), (-1e-300, 0.0, -1), (1e7 - 1e-8, 1e7, 9_999_999))
  shape = Shape.from_outline("-", [rectangle(0.0, bottom, 400.0, top)])
  expect shape.bounds == Bounds { left: 0, right: 400, bottom: floor, top: floor + 1 }
  expect shape.sample(1).0 == Profile { first_band: floor, insets: [0] }
}

// The corners of a Z, with the heights of its four level edges off by a rounding error.
fn rough_z(errors: [F64; 4]) -> Shape {
  Shape.from_outline("Z", [
    Contour.polygon([
      (0.0, 0.0 + errors[0]),
      (90.0, 0.0 - errors[0]),
      (90.0, 10.0 + errors[1]),
      (20.0, 10.0),
      (80.0, 30.0),
      (80.0, 40.0 + errors[2]),
      (5.0, 40.0),
      (5.0, 30.0 + errors[3]),
      (60.0, 30.0 + errors[3] / 2.0),
      (0.0, 10.0),
    ]),
  ])
}

test "a level edge that's off by a rounding error isn't taken for a hairline" {
  exact = rough_z([0.0; 4])
  rough = rough_z([each(-1e-9, 1e-9), each(-1e-9, 1e-9), each(-1e-9, 1e-9), each(-1e-9, 1e-9)])
  expect rough.bounds == exact.bounds and rough.sample(10) == exact.sample(10)
}

// Floats can't hold tenths exactly, so the edge's end may be computed to lie just past its corner.
test "a rough level edge isn't a hairline, wherever its ends are" (from: i16, to: i16) {
  (near, far) = (F64(from) / 10.0, F64(to) / 10.0)
  roof = Contour.polygon([(near, 40.0), (far, 40.0 + 1e-9), (far, 0.0), (near, 0.0)])
  expect Shape.from_outline("n", [roof]).bounds.top == 40
}

// Three cubic curves, each as its two control points and its end.
type Blob = [(i8, i8); 9]

fn blob_shape(blob: Blob, shift: F64) -> Shape {
  Shape.from_outline("blob", [blob_contour(blob, shift)])
}

fn blob_contour(blob: Blob, shift: F64) -> Contour {
  p = blob.map(((x, y)) => (F64(x) + shift, F64(y)))
  segments: List<Segment> = [0, 3, 6].map(i => Segment.cubic(p[i], p[i + 1], p[i + 2]))
  Contour { start: p[8], segments }
}

// Returns points all along the outline, by the textbook formula and with none of the package's
// code.
fn blob_points(blob: Blob) -> List<Point> {
  var points = List<Point>()
  for i in [0, 3, 6] {
    controls = [blob[(i + 8) % 9], blob[i], blob[i + 1], blob[i + 2]]
    for n in 0..=2000 {
      (t, u) = (F64(n) / 2000.0, 1.0 - F64(n) / 2000.0)
      var x = 0.0, y = 0.0
      for k, weight in [u * u * u, 3.0 * u * u * t, 3.0 * u * t * t, t * t * t] {
        x += weight * F64(controls[k].0)
        y += weight * F64(controls[k].1)
      }

      points.push((x, y))
    }
  }

  points
}

test "no ink lies outside the profiles" (blob: Blob, height: u8) {
  step = Int(height) % 40 + 1
  shape = blob_shape(blob, 0.0) catch :blank(_) { return }
  (left, right) = shape.sample(step)
  for (x, y) in blob_points(blob) {
    // A point on the line between two bands belongs to neither.
    if (y / F64(step)).is_near((y / F64(step)).round(), 1e-5) { continue }
    if blob_is_level_at(blob, y) { continue }
    at = ((y / F64(step)).floor().to_int() else panic("finite")) - left.first_band
    expect left.insets[at] is some(inset) and x >= F64(shape.bounds.left + inset) - 1e-5
    expect right.insets[at] is some(inset) and x <= F64(shape.bounds.right - inset) + 1e-5
  }
}

// A level curve may run out beyond the ink and back again, enclosing nothing.
fn blob_is_level_at(blob: Blob, y: F64) -> Bool {
  [0, 3, 6].any(i => [(i + 8) % 9, i, i + 1, i + 2].all(k => F64(blob[k].1).is_near(y, 1e-9)))
}

test "some ink lies close to the profiles in every band" (blob: Blob, height: u8) {
  step = Int(height) % 40 + 1
  shape = blob_shape(blob, 0.0) catch :blank(_) { return }
  (left, right) = shape.sample(step)
  points = blob_points(blob)
  for at in 0..left.insets.size {
    // The points are up to 0.4 apart, and the bounds and the inset are each rounded by up to 1.
    bottom = F64((left.first_band + at) * step)
    near = points.filter(((_, y)) => bottom - 0.4 <= y <= bottom + F64(step) + 0.4)
    if left.insets[at] is some(inset) {
      expect near.any(((x, _)) => x < F64(shape.bounds.left + inset) + 2.4)
    }

    if right.insets[at] is some(inset) {
      expect near.any(((x, _)) => x > F64(shape.bounds.right - inset) - 2.4)
    }
  }
}

test "moving a shape sideways leaves its profiles as they were" (blob: Blob, tenths: i16) {
  shape = blob_shape(blob, 0.0) catch :blank(_) { return }
  expect blob_shape(blob, F64(tenths) / 10.0).sample(7) == shape.sample(7)
}

test "drawing an outline backward leaves its profiles as they were" (blob: Blob, height: u8) {
  step = Int(height) % 40 + 1
  shape = blob_shape(blob, 0.0) catch :blank(_) { return }

  // The last point is also the start, so it stays where it is.
  var points = blob
  points[..8].reverse()
  backward = blob_shape(points, 0.0)
  expect backward.bounds == shape.bounds and backward.sample(step) == shape.sample(step)
}

test "a wider outline with the same edges has the same profiles" (blob: Blob, tenths: u8) {
  shape = blob_shape(blob, 0.0) catch :blank(_) { return }

  // A blob is less than 256 wide, so its copy stands clear of it, as the arches of an m do.
  shift = 256.0 + F64(tenths) / 10.0
  double = Shape.from_outline("m", [blob_contour(blob, 0.0), blob_contour(blob, shift)])
  expect double.sample(7) == shape.sample(7)
}

test "the largest shape is sampled" {
  diamond = Contour.polygon([(-1e7, 0.0), (0.0, -1e7), (1e7, 0.0), (0.0, 1e7)])
  (left, right) = Shape.from_outline("huge", [diamond]).sample(5_000_000)
  expect left == Profile { first_band: -2, insets: [5_000_000, 0, 0, 5_000_000] }
  expect right == left
}

test "a mask's first row is its top, and its blank border isn't part of it" {
  rows = [".....", ".###.", ".....", "..#..", "....."]
  shape = Shape.from_mask("T", 5, 5, (x, y) => rows[y][x] == '#', pixel_size: 10, bottom: -20)
  expect shape.bounds == Bounds { left: 10, right: 40, bottom: -10, top: 20 }
  profile = Profile { first_band: -1, insets: [10, none, 0] }
  expect shape.sample(10) == (profile, profile)
}

test "a mask is sampled as the outline of its pixels is" (rows: [u8; 6], height: u8) {
  is_blank = rows.all(row => row == 0)
  mask = Shape.from_mask(
    "x",
    8,
    6,
    (x, y) => ((rows[y] >> x) & 1) == 1,
    pixel_size: 4,
  ) catch :blank(_) {
    expect is_blank
    return
  }

  var pixels = List<Contour>()
  for y, row in rows {
    for x in 0..8 {
      (left, top) = (F64(4 * x), F64(4 * (6 - y)))
      corners = [(left, top), (left + 4.0, top), (left + 4.0, top - 4.0), (left, top - 4.0)]
      if ((row >> x) & 1) == 1 { pixels.push(Contour.polygon(corners)) }
    }
  }

  outline = Shape.from_outline("x", pixels)
  step = Int(height) % 9 + 1
  expect mask.bounds == outline.bounds and mask.sample(step) == outline.sample(step)
}

expect Shape.from_mask("empty", 0, 0, (_, _) => true) fails :blank("empty")

expect Shape.from_mask("wide", 3, 1, (_, _) => true, pixel_size: 5_000_000) fails :out_of_range(
  "wide"
)
