// Turns the pointer's moves into a dip. The player pulls water in across the envelope.
import ../rules/grid { Dip, Edge, Rect }

// Distances here are in squares, from the envelope's top left corner.
pub data Point { x: F64, y: F64 }

const grab_radius = 0.55
const least_drag = 0.3

fn Point.distance_to(self, other: Point) -> F64 { (@x - other.x).hypot(@y - other.y) }

// An edge's drop waits just outside it, and rides on the waterline while that edge is aimed.
pub fn drop_position(sheet: Rect, edge: Edge, aim: Dip?) -> Point {
  depth = if aim is some(dip) and dip.edge == edge { F64(dip.depth) } else { -0.48 }
  (width, height) = (F64(sheet.width()), F64(sheet.height()))
  match edge {
    :left => Point { x: depth, y: height / 2.0 }
    :top => Point { x: width / 2.0, y: depth }
    :bottom => Point { x: width / 2.0, y: height - depth }
    :right => Point { x: width - depth, y: height / 2.0 }
  }
}

// One press of the pointer. If it didn't begin on a drop, its edge is the one that it first moves
// away from.
pub type Pull {
  sheet: Rect,
  from: Point,
  pub readonly pointer: Int,
  pub readonly edge: Edge?,
  pub readonly has_moved: Bool = false,
}

pub fn Pull.new(sheet: Rect, aim: Dip?, pointer: Int, from: Point) -> Pull {
  distance = Edge.all.map(edge => drop_position(sheet, edge, aim).distance_to(from))
  within_reach = Edge.all.filter(edge => distance[Int(edge)] < grab_radius)
  Pull { sheet, from, pointer, edge: within_reach.min_by(edge => distance[Int(edge)]) }
}

// Returns the dip that letting go here would make.
pub fn Pull.move_to(edit self, point: Point) -> Dip? {
  if not @has_moved and point.distance_to(@from) < least_drag { return none }
  edge = @edge else edge_behind(point.x - @from.x, point.y - @from.y)
  (@edge, @has_moved) = (edge, true)
  distance = match edge {
    :left => point.x
    :top => point.y
    :bottom => F64(@sheet.height()) - point.y
    :right => F64(@sheet.width()) - point.x
  }

  depth = distance.round().to_int_clamped(low: 0, high: @sheet.span(edge))
  if depth == 0 { none } else { Dip { edge, depth } }
}

fn edge_behind(across: F64, down: F64) -> Edge {
  if across.abs() > down.abs() {
    return if across > 0.0 { :left } else { :right }
  }

  if down > 0.0 { :top } else { :bottom }
}
