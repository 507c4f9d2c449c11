// A few capitals, 700 units high. A real program would take its outlines from a font or a drawing.

import spacing { Contour, Point }

pub data Letter { name: Text, contours: List<Contour> }

pub fn capitals() -> List<Letter> {
  [
    straight("A", [
      "0,0 270,700 370,700 640,0 535,0 465,190 175,190 105,0",
      "207,280 433,280 320,585",
    ]),
    straight("E", [
      "0,0 0,700 430,700 430,610 100,610 100,405 400,405 400,315 100,315 100,90 440,90 440,0",
    ]),
    straight("H", [
      "0,0 0,700 100,700 100,405 440,405 440,700 540,700 540,0 440,0 440,315 100,315 100,0",
    ]),
    straight("I", ["0,0 0,700 100,700 100,0"]),
    straight("L", ["0,0 0,700 100,700 100,90 420,90 420,0"]),
    Letter { name: "O", contours: [oval(335.0, 360.0), oval(230.0, 268.0)] },
    straight("T", ["0,700 560,700 560,610 330,610 330,0 230,0 230,610 0,610"]),
    straight("V", ["0,700 105,700 320,115 535,700 640,700 370,0 270,0"]),
    straight("Y", ["0,700 115,700 300,385 485,700 600,700 350,290 350,0 250,0 250,290"]),
  ]
}

fn straight(name: Str, polygons: [Str]) -> Letter {
  Letter { name, contours: polygons.map(corners => Contour.polygon(corners.words().map(point))) }
}

fn point(text: Str) -> Point {
  [x, y] = text.split(',').filter_map(part => part.to_float()) else panic("a point is written x,y")
  (x, y)
}

// An ellipse around the middle of the O, as four curves.
fn oval(half_width: F64, half_height: F64) -> Contour {
  (x, y) = (335.0, 350.0)
  (left, right, bottom, top) = (x - half_width, x + half_width, y - half_height, y + half_height)
  (dx, dy) = (half_width * 0.55, half_height * 0.55)
  Contour {
    start: (right, y),
    segments: [
      :cubic((right, y + dy), (x + dx, top), (x, top)),
      :cubic((x - dx, top), (left, y + dy), (left, y)),
      :cubic((left, y - dy), (x - dx, bottom), (x, bottom)),
      :cubic((x + dx, bottom), (right, y - dy), (right, y)),
    ],
  }
}
