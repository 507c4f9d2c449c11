// Shapes for the tests to space.

import ./curves { Point }
import ./shapes { Contour, Shape }

pub fn rectangle(left: F64, bottom: F64, right: F64, top: F64) -> Contour {
  Contour.polygon([(left, bottom), (right, bottom), (right, top), (left, top)])
}

pub fn polygon(name: Str, corners: [(Int, Int)]) -> Shape {
  points: List<Point> = corners.map(((x, y)) => (F64(x), F64(y)))
  Shape.from_outline(name, [Contour.polygon(points)])
}

// Silhouettes of capitals that are 640 high, and of a period and a quote.
pub fn letters() -> List<Shape> {
  [
    polygon("H", [(0, 0), (500, 0), (500, 640), (0, 640)]),
    polygon("I", [(70, 0), (150, 0), (150, 640), (70, 640)]),
    polygon("A", [(0, 0), (560, 0), (320, 640), (240, 640)]),
    polygon("V", [(0, 640), (560, 640), (320, 0), (240, 0)]),
    polygon("L", [(0, 0), (400, 0), (400, 80), (80, 80), (80, 640), (0, 640)]),
    polygon("T", [
      (220, 0),
      (300, 0),
      (300, 560),
      (520, 560),
      (520, 640),
      (0, 640),
      (0, 560),
      (220, 560),
    ]),
    polygon("O", [
      (160, 0),
      (440, 0),
      (600, 160),
      (600, 480),
      (440, 640),
      (160, 640),
      (0, 480),
      (0, 160),
    ]),
    polygon(".", [(0, 0), (90, 0), (90, 90), (0, 90)]),
    polygon("'", [(0, 440), (70, 440), (70, 640), (0, 640)]),
  ]
}
