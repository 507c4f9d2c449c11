// Checks the clearance between the real ink of random outlines, after they're set in a row. The ink
// is found by the textbook formula for a curve, with none of the package's code.

import spacing { Contour, Distances, Options, Pair, Point, Segment, Shape, Table }
import /src/samples { rectangle }

// How far the README lets ink come inside the clearance, for rounding errors.
const rounding = 1e-5

// A whole number, and some 251ths.
type Number = (i8, u8)
type Spot = (Number, Number)
type Stroke = line(Spot) | quadratic(Spot, Spot) | cubic(Spot, Spot, Spot)
type Index = Int where 0 <= it < 3
type Small = Int where 0 <= it <= 60
type Step = Int where 1 <= it <= 40

// A bar that's ten to the minus `thinness` thick.
data Hairline { from: Spot, length: u8, thinness: Int } where 1 <= thinness <= 12

// It's drawn `far` times 70,000 to the right, where floats are coarser.
data Drawing { start: Spot, strokes: [Stroke; 3], hairline: Hairline?, far: i8 }

data Job {
  drawings: [Drawing; 3],
  step: Step?,
  depth: u8?,
  clearance: Small,
  tolerance: Small,
  reference: (Index, Index),
}

fn value(number: Number) -> F64 { F64(number.0) + F64(number.1) / 251.0 }

fn Drawing.point(self, spot: Spot) -> Point { (value(spot.0) + F64(@far) * 7e4, value(spot.1)) }

// The main contour is left for the package to close.
fn Drawing.contours(self) -> List<Contour> {
  segments = @strokes.map(stroke => match stroke {
    :line(to) => Segment.line(@point(to))
    :quadratic(control, to) => Segment.quadratic(@point(control), @point(to))
    :cubic(first, second, to) => Segment.cubic(@point(first), @point(second), @point(to))
  })

  // Every drawing gets a speck, so that none is blank, and any two share a height.
  (x, _) = @point(@start)
  speck = Contour.polygon([(x, 0.25), (x + 0.5, 0.25), (x, 0.75)])
  var contours: List<Contour> = [Contour { start: @point(@start), segments }, speck]
  if @hairline is some(bar) {
    (left, bottom) = @point(bar.from)
    (right, top) = (left + F64(bar.length), bottom + 0.1.powi(bar.thinness))
    contours.push(rectangle(left, bottom, right, top))
  }

  contours
}

// Returns each curve of a contour as its control points, from its start to its end.
fn curves(contour: Contour) -> List<List<Point>> {
  var all = List<List<Point>>(), from = contour.start
  for segment in contour.segments + [Segment.line(contour.start)] {
    controls: List<Point> = match segment {
      :line(to) => [from, to]
      :quadratic(control, to) => [from, control, to]
      :cubic(first, second, to) => [from, first, second, to]
    }

    from = controls[controls.size - 1]
    all.push(controls)
  }

  all
}

const binomials: List<List<F64>> = [[1.0], [1.0, 1.0], [1.0, 2.0, 1.0], [1.0, 3.0, 3.0, 1.0]]

fn point_on(controls: [Point], t: F64) -> Point {
  degree = controls.size - 1
  var x = 0.0, y = 0.0
  for k, control in controls {
    weight = binomials[degree][k] * t.powi(k) * (1.0 - t).powi(degree - k)
    x += weight * control.0
    y += weight * control.1
  }

  (x, y)
}

// The least and the greatest x of the ink in each band.
type Ink = Map<Int, (F64, F64)>

fn ink_of(contours: [Contour], step: Int) -> Ink {
  var ink = Ink()
  for controls in contours.flat_map(contour => curves(contour)) {
    // A level curve may run out beyond the ink and back again, enclosing nothing.
    if controls.all(((_, y)) => y == controls[0].1) { continue }
    for n in 0..=300 {
      (x, y) = point_on(controls, F64(n) / 300.0)

      // A point on the line between two bands belongs to neither. ../clearance.tests tries those.
      if y.is_near((y / F64(step)).round() * F64(step), 2e-6) { continue }
      band = (y / F64(step)).floor().to_int() else panic("it's finite")
      (left, right) = ink.get(band) else (x, x)
      ink[band] = (min(left, x), max(right, x))
    }
  }

  ink
}

// Returns the least white in one band or two that adjoin, when the second ink is moved `shift`
// further than the first.
fn narrowest(first: Ink, second: Ink, shift: Int) -> F64 {
  var least = F64.infinity()
  for band, (_, right) in first {
    for other in band - 1..=band + 1 {
      if second.get(other) is some((left, _)) { least = min(least, left + F64(shift) - right) }
    }
  }

  least
}

fn Job.options(self) -> Options {
  Options { clearance: @clearance, step: @step, depth: @depth.map(depth => Int(depth)) }
}

// The reference is as tight as it may be, so that the clearance decides most other pairs too.
fn Job.table(self) -> Table {
  shapes = List.filled_by(3, i => Shape.from_outline("{i}", @drawings[i].contours()))
  crushed = Pair { first: "{@reference.0}", second: "{@reference.1}", distance: -5000 }
  _ = Distances.measure(shapes, crushed, @options()) catch :too_close(_, distance) {
    distances = Distances.measure(shapes, Pair { ..crushed, distance }, @options())
    return Table.condense(distances, @tolerance)
  }

  panic("two shapes that share a height may pass through each other")
}

test "no ink in a row of outlines is closer to another shape's than the clearance" (job: Job) {
  // Whatever the default step is, points whose bands of a unit meet are in bands of it that meet.
  inks = job.drawings.map(drawing => ink_of(drawing.contours(), job.step else 1))

  // Each shape follows each shape somewhere in this row.
  row = [0, 0, 1, 1, 2, 2, 0, 2, 1, 0]
  names = row.map(index => "{index}")
  offsets = job.table().place(names.map(name => name[..]))
  for at in 1..row.size {
    for earlier in 0..at {
      white = narrowest(inks[row[earlier]], inks[row[at]], offsets[at] - offsets[earlier])
      expect white >= F64(job.clearance) - rounding
    }
  }
}
