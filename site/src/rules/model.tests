// Slow, plain models of floating and of par, to compare the game with.
import ./envelope { Envelope }
import ./floating { Bath }
import ./grid { Dip, Edge, Rect }
import ./puzzle { Puzzle }
import ./stamp { Design, Stamp, are_tidy }

// The model of floating shares no function with the game. It works square by square, and finds each
// stamp's whole rise without taking any steps. A square is its lane, and its height above the edge
// that's dipped.
pub fn squares(place: Rect, bath: Bath) -> List<(Int, Int)> {
  var found = List<(Int, Int)>()
  for x in place.left..place.right {
    for y in place.top..place.bottom {
      found.push(match bath.dip.edge {
        :left => (y, x)
        :top => (x, y)
        :bottom => (x, bath.sheet.bottom - 1 - y)
        :right => (y, bath.sheet.right - 1 - x)
      })
    }
  }

  found
}

pub fn is_wet(place: Rect, bath: Bath) -> Bool {
  squares(place, bath).any(((_, height)) => height < bath.dip.depth)
}

// How many squares lie between two stamps, if the second is somewhere above the first.
fn gap(lower: Stamp, upper: Stamp, bath: Bath) -> Int? {
  if lower == upper { return none }
  var gaps = List<Int>()
  for (lane, height) in squares(lower.place, bath) {
    for (upper_lane, upper_height) in squares(upper.place, bath) {
      if lane == upper_lane and upper_height > height { gaps.push(upper_height - height - 1) }
    }
  }

  gaps.min()
}

fn headroom(stamp: Stamp, stamps: [Stamp], bath: Bath) -> Int {
  highest = (if bath.dip.edge is :left | :right { bath.sheet.right } else { bath.sheet.bottom }) - 1
  var room = if stamp.soakings_left == 0 { highest } else { 0 }
  for (_, height) in squares(stamp.place, bath) { room = min(room, highest - height) }
  for upper in stamps {
    if gap(stamp, upper, bath) is some(free) {
      room = min(room, free + headroom(upper, stamps, bath))
    }
  }

  room
}

pub fn whole_rise(stamp: Stamp, stamps: [Stamp], bath: Bath) -> Int {
  var lift = 0
  for (_, height) in squares(stamp.place, bath) { lift = max(lift, bath.dip.depth - height) }
  for lower in stamps {
    if gap(lower, stamp, bath) is some(free) {
      lift = max(lift, whole_rise(lower, stamps, bath) - free)
    }
  }

  min(lift, headroom(stamp, stamps, bath))
}

// What the par should be, found by trying every dip.
pub fn searched_par(puzzle: Puzzle) -> Int {
  fewest_from(puzzle.route.start(), puzzle, puzzle.route.dips.size)
    else panic("no route is as short as the collector's")
}

// The fewest dips that make the picture, unless that's over `limit`. This makes every dip on every
// envelope that the dips before could leave. It uses nothing of search.stet, which chooses the
// post's par, or of finish.stet, which finds the hints.
pub fn fewest_from(start: Envelope, puzzle: Puzzle, limit: Int) -> Int? {
  picture = puzzle.picture().map(stamp => stamp.place)
  if start.wettings > start.ink { return none }
  if start.stamps.map(stamp => stamp.place) == picture { return 0 }
  var envelopes = Set<Envelope>()
  envelopes.add(copy start)
  for count in 1..=limit {
    var later = Set<Envelope>()
    for envelope in envelopes {
      for dip in every_dip(envelope.sheet) {
        next = envelope.dipped(dip)
        if next.wettings > next.ink { continue }
        if next.stamps.map(stamp => stamp.place) == picture { return count }
        later.add(next)
      }
    }

    envelopes = later
  }

  none
}

// The dips that begin a finish of just `count` dips, in the order that breaks their tie.
pub fn first_dips(start: Envelope, puzzle: Puzzle, count: Int) -> List<Dip> {
  every_dip(start.sheet)
    .filter(dip => fewest_from(start.dipped(dip), puzzle, count - 1) == count - 1)
}

fn every_dip(sheet: Rect) -> List<Dip> {
  var dips = List<Dip>()
  for edge in [Edge.left, :top, :bottom, :right] {
    deepest = if edge is :left | :right { sheet.right } else { sheet.bottom }
    for depth in 1..=deepest { dips.push(Dip { edge, depth }) }
  }

  dips
}

// An index into the album. This search would take seconds on the later envelopes.
pub type Early = Int where 0 <= it <= 14

// The rest makes up envelopes to try it on. A sheet's sides vary separately, so most are oblong.
pub type Side = Int where 3 <= it <= 8
pub type Line = Int where 0 <= it <= 7
pub type Length = Int where 1 <= it <= 3
pub type Scatter = [(Line, Line, Length, Length, u8); 12]

// Sticks down as many of the stamps as will fit. Half have the weakest glue, so that many float.
pub fn scattered(tries: Scatter, sheet: Rect) -> List<Stamp> {
  var stamps = List<Stamp>()
  for (x, y, width, height, luck) in tries {
    place = Rect(x % (sheet.right - width + 1), y % (sheet.bottom - height + 1), width, height)
    stamps.push(Stamp(Design.all[stamps.size], place, [1, 1, 2, 3][luck % 4]))
    if not are_tidy(stamps, sheet) { _ = stamps.pop() }
  }

  stamps
}
