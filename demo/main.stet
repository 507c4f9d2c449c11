// Spaces a few capitals, and prints their table. Given a path, it also draws a word there as an
// SVG, once with equal gaps between the letters' bounds, and once spaced by eye.

import io
import markup
import spacing { Contour, Distances, Options, Pair, Shape, Table }
import ./letters { capitals }

const word = "VOLATILITY"
const reference = Pair { first: "H", second: "H", distance: 170 }

fn main() {
  shapes = capitals().map(letter => Shape.from_outline(letter.name, letter.contours))
  table = space(shapes)
  print_table(table, shapes)

  [path] = Env.args() else return

  // An eye that sees into no hollows leaves the same gap between all bounds.
  equal_gaps =
    Table.condense(Distances.measure(shapes, reference, Options { clearance: 0, depth: 0 }), 0)
  picture: Html = """
    <svg xmlns="http://www.w3.org/2000/svg" width="1080" height="330" viewBox="0 0 7200 2200">
    {draw_word(equal_gaps, 950)}{draw_word(table, 1950)}</svg>
    """
  io.save("{path}", picture.text())
}

fn space(shapes: [Shape]) -> Table {
  options = Options { clearance: 50, fixed: [Pair { first: "L", second: "T", distance: -110 }] }
  Table.condense(Distances.measure(shapes, reference, options), tolerance: 10)
}

fn print_table(table: Table, shapes: [Shape]) {
  Console.print("Margins")
  for shape in shapes {
    margins = table.margins(shape.name) else panic("every shape was measured")
    Console.print("  {margins.left} {shape.name} {margins.right}")
  }

  Console.print("Corrections")
  (firsts, seconds) = (table.right_classes(), table.left_classes())
  for correction in table.corrections() {
    print_pair(firsts[correction.first_class], seconds[correction.second_class], correction.amount)
  }

  Console.print("Exceptions")
  for exception in table.exceptions() {
    print_pair(exception.first, exception.second, exception.amount)
  }
}

fn print_pair(first: [Text], second: [Text], amount: Int) {
  Console.print("  [{first.join(" ")}] [{second.join(" ")}] {amount}")
}

fn draw_word(table: Table, baseline: Int) -> List<Html> {
  names = word.char_list().map(char => "{char}")
  letters = Map.of(capitals(), letter => (letter.name, letter.contours))
  var paths = List<Html>()
  for at, offset in table.place(names.map(name => name[..])) {
    outline = letters[names[at]].map(path_data).join(" ")
    paths.push("""
      <path fill-rule="evenodd" transform="matrix(1 0 0 -1 {offset + 200} {baseline})" d="{outline}"/>
      """)
  }

  paths
}

fn path_data(contour: Contour) -> Text {
  steps = contour.segments.map(segment => match segment {
    :line((x, y)) => "L{x},{y}"
    :quadratic(a, (x, y)) => "Q{a.0},{a.1} {x},{y}"
    :cubic(a, b, (x, y)) => "C{a.0},{a.1} {b.0},{b.1} {x},{y}"
  })

  "M{contour.start.0},{contour.start.1} {steps.join(" ")} Z"
}
