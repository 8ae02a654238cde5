// An envelope is ruled into squares, which are counted from its top left corner as it's read.
// Dipping turns it, so "up" in this file always means away from the edge that's in the water.
import json { Json }

pub table Edge | label: Str {
  left         | "Left"
  top          | "Top"
  bottom       | "Bottom"
  right        | "Right"
}

Edge is Json

// A move: which edge goes into the water, and by how many squares.
pub data Dip { edge: Edge, depth: Int }
Dip is Json

// The squares between four of the ruled lines.
pub data Rect { left: Int, top: Int, right: Int, bottom: Int } where left < right and top < bottom

pub fn Rect.new(left: Int, top: Int, width: Int, height: Int) -> Rect {
  Rect { left, top, right: left + width, bottom: top + height }
}

pub fn Rect.width(self) -> Int { @right - @left }

pub fn Rect.height(self) -> Int { @bottom - @top }

// How many squares lie between the sheet's edge and the nearest side of `place`. This and the next
// are how claims measure the water, so the code must never use them.
pub spec fn height_of(place: Rect, sheet: Rect, edge: Edge) -> Int {
  match edge {
    :left => place.left - sheet.left
    :top => place.top - sheet.top
    :bottom => sheet.bottom - place.bottom
    :right => sheet.right - place.right
  }
}

// A dip of n squares reaches whatever has a square in the n lines nearest to its edge.
pub spec fn is_reached(place: Rect, sheet: Rect, dip: Dip) -> Bool {
  height_of(place, sheet, dip.edge) < dip.depth
}

pub fn Rect.has(self, column: Int, row: Int) -> Bool {
  @left <= column < @right and @top <= row < @bottom
}

pub fn Rect.overlaps(self, other: Rect) -> Bool {
  // Two rectangles overlap just when they share a square.
  claim every column: Int {
    every row: Int {
      if @has(column, row) and other.has(column, row) { result }
    }
  }

  claim if result {
    (column, row) = (max(@left, other.left), max(@top, other.top))
    @has(column, row) and other.has(column, row)
  }

  @left < other.right and other.left < @right and @top < other.bottom and other.top < @bottom
}

pub fn Rect.contains(self, other: Rect) -> Bool {
  claim result == (@has(other.left, other.top) and @has(other.right - 1, other.bottom - 1))

  @left <= other.left and other.right <= @right and @top <= other.top and other.bottom <= @bottom
}

// How many squares lie between this edge and the one opposite.
pub fn Rect.span(self, edge: Edge) -> Int {
  match edge {
    :left | :right => @width()
    :top | :bottom => @height()
  }
}

// The part of this rectangle that a dip puts under water.
pub fn Rect.submerged(self, dip: Dip) -> Rect {
  require dip.depth >= 1
  claim every place: Rect {
    if @contains(place) { place.overlaps(result) == is_reached(place, self, dip) }
  }

  match dip.edge {
    :left => Rect { ..self, right: @left + dip.depth }
    :top => Rect { ..self, bottom: @top + dip.depth }
    :bottom => Rect { ..self, top: @bottom - dip.depth }
    :right => Rect { ..self, left: @right - dip.depth }
  }
}

// The same rectangle, one square further up.
pub fn Rect.raised(self, edge: Edge) -> Rect {
  match edge {
    :left => Rect { ..self, left: @left + 1, right: @right + 1 }
    :top => Rect { ..self, top: @top + 1, bottom: @bottom + 1 }
    :bottom => Rect { ..self, top: @top - 1, bottom: @bottom - 1 }
    :right => Rect { ..self, left: @left - 1, right: @right - 1 }
  }
}

// Whether this rectangle touches the other one from below, along at least one square.
pub fn Rect.is_just_under(self, other: Rect, edge: Edge) -> Bool {
  shares_rows = @top < other.bottom and other.top < @bottom
  shares_columns = @left < other.right and other.left < @right
  match edge {
    :left => shares_rows and @right == other.left
    :top => shares_columns and @bottom == other.top
    :bottom => shares_columns and @top == other.bottom
    :right => shares_rows and @left == other.right
  }
}

// Whether this rectangle is as far up the sheet as it can go.
pub fn Rect.is_at_top_of(self, sheet: Rect, edge: Edge) -> Bool {
  match edge {
    :left => @right == sheet.right
    :top => @bottom == sheet.bottom
    :bottom => @top == sheet.top
    :right => @left == sheet.left
  }
}
