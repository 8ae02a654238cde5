const sheet = Rect(0, 0, 6, 6)

fn loose(place: Rect) -> Stamp { Stamp { design: :crown, place, glue: 1, soakings_left: 0 } }

fn stuck(place: Rect) -> Stamp { Stamp(:crown, place, 1) }

// Dips the bottom edge, and gives the top row of each stamp in each frame.
fn rows(stamps: [Stamp], depth: Int) -> List<List<Int>> {
  frames = float(stamps, Bath { sheet, dip: Dip { edge: :bottom, depth } })
  frames.map(frame => frame.map(stamp => stamp.place.top))
}

test "a loose stamp rises until it's clear of the water" {
  expect rows([loose(Rect(0, 4, 1, 2))], 3) == [[4], [3], [2], [1]]
}

test "it stops at the top of a sheet that's right under" {
  expect rows([loose(Rect(0, 2, 1, 1))], 6) == [[2], [1], [0]]
}

test "it catches under a stuck stamp by one corner, and slips past one that's alongside" {
  expect rows([loose(Rect(0, 5, 2, 1)), stuck(Rect(1, 3, 2, 1))], 4) == [[5, 3], [4, 3]]
  expect rows([loose(Rect(0, 5, 1, 1)), stuck(Rect(1, 4, 2, 1))], 2) == [[5, 4], [4, 4], [3, 4]]
}

test "a stamp waits at the waterline until another pushes it higher" {
  stamps = [loose(Rect(0, 5, 1, 1)), loose(Rect(0, 3, 1, 1))]
  expect rows(stamps, 3) == [[5, 3], [4, 2], [3, 2], [2, 1]]
}

test "a stamp that's caught holds back those under it, but not one that's over it" {
  (pusher, caught) = (loose(Rect(0, 5, 1, 1)), loose(Rect(0, 4, 2, 1)))
  (rider, anchor) = (loose(Rect(0, 3, 1, 1)), stuck(Rect(1, 3, 1, 1)))
  expect rows([pusher, caught, rider, anchor], 3) == [[5, 4, 3, 3], [5, 4, 2, 3]]
}

// The model works square by square, and finds each stamp's whole rise without taking any steps. A
// square is its lane, and its height above the edge that's dipped.
fn squares(place: Rect, edge: Edge) -> List<(Int, Int)> {
  var found = List<(Int, Int)>()
  for x in place.left..place.right {
    for y in place.top..place.bottom {
      found.push(match edge {
        :left => (y, x)
        :top => (x, y)
        :bottom => (x, 5 - y)
        :right => (y, 5 - x)
      })
    }
  }

  found
}

// How many squares lie between two stamps, if the second is somewhere above the first.
fn gap(lower: Stamp, upper: Stamp, edge: Edge) -> Int? {
  if lower == upper { return none }
  var gaps = List<Int>()
  for (lane, height) in squares(lower.place, edge) {
    for (upper_lane, upper_height) in squares(upper.place, edge) {
      if lane == upper_lane and upper_height > height { gaps.push(upper_height - height - 1) }
    }
  }

  gaps.min()
}

fn headroom(stamp: Stamp, stamps: [Stamp], edge: Edge) -> Int {
  var room = if stamp.soakings_left == 0 { 5 } else { 0 }
  for (_, height) in squares(stamp.place, edge) { room = min(room, 5 - height) }
  for upper in stamps {
    if gap(stamp, upper, edge) is some(free) {
      room = min(room, free + headroom(upper, stamps, edge))
    }
  }

  room
}

fn whole_rise(stamp: Stamp, stamps: [Stamp], dip: Dip) -> Int {
  var lift = 0
  for (_, height) in squares(stamp.place, dip.edge) { lift = max(lift, dip.depth - height) }
  for lower in stamps {
    if gap(lower, stamp, dip.edge) is some(free) {
      lift = max(lift, whole_rise(lower, stamps, dip) - free)
    }
  }

  min(lift, headroom(stamp, stamps, dip.edge))
}

type Line = Int where 0 <= it <= 5
type Length = Int where 1 <= it <= 3
type Depth = Int where 1 <= it <= 6

test "floating agrees with the model" (
  tries: [(Line, Line, Length, Length, u8); 12],
  edge: Edge,
  depth: Depth,
) {
  var stamps = List<Stamp>()
  for (x, y, width, height, luck) in tries {
    place = Rect(x, y, width, height)
    stamps.push(if luck % 4 == 3 { stuck(place) } else { loose(place) })
    if not are_tidy(stamps, sheet) { _ = stamps.pop() }
  }

  dip = Dip { edge, depth }
  frames = float(stamps, Bath { sheet, dip })
  for i, stamp in stamps {
    rise = whole_rise(stamp, stamps, dip)
    expect squares(frames[frames.size - 1][i].place, edge)
      == squares(stamp.place, edge).map(((lane, height)) => (lane, height + rise))
  }
}
