// One side of a shape, with all that decides how it's spaced.

import ./standards { Standard, View }
import ./white { Edge }

// `edge` is as `standard` sees it.
pub data Face { standard: Standard, edge: Edge, margin: Int }

// Returns a shape's left face and its right one.
pub fn faces_of(standard: Standard, view: View) -> (Face, Face) {
  (
    Face { standard, edge: view.left, margin: view.margins.left },
    Face { standard, edge: view.right, margin: view.margins.right },
  )
}
