// Spaces letters or icons by the apparent white between their outlines.
//
// Make each shape with `Shape.from_outline` or `Shape.from_mask`. `Distances.measure` then finds
// the distance for every pair, from one pair that looks right, and `Table.condense` turns those
// into margins, classes and corrections. A `Group` gives some shapes a pair of their own, or a set
// width.

pub module

import ./src/curves
import ./src/distances
import ./src/errors
import ./src/options
import ./src/shapes
import ./src/standards
import ./src/tables
import ./src/units

pub type Coordinate = units.Coordinate
pub type Distance = units.Distance
pub type Length = units.Length
pub type PositiveLength = units.PositiveLength
pub type Width = units.Width

pub type Point = curves.Point
pub type Segment = shapes.Segment
pub type Contour = shapes.Contour
pub type Bounds = shapes.Bounds
pub type Shape = shapes.Shape
pub type ShapeError = shapes.ShapeError

pub type Pair = options.Pair
pub type Group = options.Group
pub type GroupRule = options.GroupRule
pub type Options = options.Options
pub type Distances = distances.Distances
pub type SpacingError = errors.SpacingError

pub type Table = tables.Table
pub type Margins = standards.Margins
pub type Correction = tables.Correction
pub type Exception = tables.Exception
