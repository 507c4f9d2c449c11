// What the random tests share. Each shape is named by its number.

import spacing { Shape, Table }
import /src/plain {
  Rectangle, moved, plain_heights, plain_is_clear, plain_left_profile, plain_right_profile,
}
import /src/profiles { Profile }
import /src/samples { rectangle }
import /src/white { Eye }

pub fn found<T>(take value: T?) -> T { value else panic("it was measured") }

pub fn placed(table: Table, row: [Int]) -> List<Int> {
  names = row.map(name => "{name}")
  table.place(names.map(name => name[..]))
}

// A rectangle's left, bottom, width and height, which are never zero.
pub type Block = (i8, i8, u8, u8)

pub fn rectangles_of(blocks: [Block]) -> List<Rectangle> {
  blocks.map(((left, bottom, width, height)) => Rectangle {
    left,
    right: Int(left) + width + 1,
    bottom,
    top: Int(bottom) + height + 1,
  })
}

// A job whose shapes are made of rectangles. A blank has none.
pub trait Drawn {
  ink(self, name: Int) -> List<Rectangle>

  // What the plain model makes of the main reference.
  eye(self) -> Eye
}

pub fn shape_of(job: any Drawn, name: Int) -> Shape {
  Shape.from_outline("{name}", job.ink(name).map(each => {
    rectangle(F64(each.left), F64(each.bottom), F64(each.right), F64(each.top))
  }))
}

// Returns the left and the right of the bounds.
pub fn span(job: any Drawn, name: Int) -> (Int, Int) {
  ink = job.ink(name)
  (ink.map(each => each.left).min() else 0, ink.map(each => each.right).max() else 0)
}

pub fn facing(job: any Drawn, first: Int, second: Int) -> (Profile, Profile) {
  step = job.eye().step
  (plain_right_profile(job.ink(first), step), plain_left_profile(job.ink(second), step))
}

// Says that two pairs have identical facing edges.
pub fn are_identical(job: any Drawn, one: (Int, Int), other: (Int, Int)) -> Bool {
  facing(job, one.0, one.1) == facing(job, other.0, other.1)
    and plain_heights(job.ink(one.0)) == plain_heights(job.ink(other.0))
    and plain_heights(job.ink(one.1)) == plain_heights(job.ink(other.1))
}

// Sets each shape at the table's distance, and moves it a unit at a time until its ink is clear.
pub fn plain_row(job: any Drawn, table: Table, row: [Int], clearance: Int) -> List<Int> {
  step = job.eye().step
  var offsets = List<Int>(), earlier = List<Rectangle>(), end = 0
  for at, name in row {
    ink = job.ink(name)
    space = if at == 0 {
      table.margins("{name}")?.left
    } else {
      table.distance("{row[at - 1]}", "{name}")
    }

    var offset = end + found(space) - span(job, name).0
    while not plain_is_clear(earlier, moved(ink, offset), step, clearance) { offset += 1 }
    offsets.push(offset)
    earlier += moved(ink, offset)
    end = offset + span(job, name).1
  }

  offsets
}
