// Draws what the player needs for choosing a dip. The pen's origin is the envelope's top left
// corner.
import browser
import ../rules/envelope { Envelope }
import ../rules/grid { Dip, Edge, Rect }
import ../rules/stamp { Stamp }
import ../stage/pose { turn_for }
import ../stage/pull { drop_position }
import ./address { drop_at }
import ./drawing { Area, Pen, disc, fill, layer, serif, set_shadow, square, stroke, write }
import ./engravings { color_of }
import ./stamps { draw_stamp }

// The stamps that a dip would move, each where it would come to rest.
fn landings(envelope: Envelope, dip: Dip) -> List<Stamp> {
  var landed = List<Stamp>()
  for i, stamp in envelope.dipped(dip).stamps {
    if stamp.place != envelope.stamps[i].place { landed.push(stamp) }
  }

  landed
}

// A faint stamp shows each landing, from under the real ones.
pub fn draw_landings(pen: Pen, envelope: Envelope, dip: Dip) {
  layer(pen, () => {
    pen.global_alpha = 0.45
    for stamp in landings(envelope, dip) { draw_stamp(pen, stamp.design, Area(stamp.place)) }
  })
}

// A stamp often lands where one that it pushes now is, so these go over the real stamps.
pub fn outline_landings(pen: Pen, envelope: Envelope, dip: Dip) {
  for stamp in landings(envelope, dip) {
    stroke(pen, Area(stamp.place).inset(3.0).path(radius: 4.0), color_of(stamp.design), 5.0)
  }
}

pub fn draw_waterline(pen: Pen, envelope: Envelope, dip: Dip) {
  water = Area(envelope.sheet.submerged(dip)).path()
  fill(pen, water, "#1c9fd04d")
  stroke(pen, water, "#127aa3", 4.0)
  after = envelope.dipped(dip)
  if after.wettings > envelope.wettings {
    label = Area(envelope.address).inset(5.0).path(radius: 7.0)
    if after.has_run() { fill(pen, label, "#e0281c55") }
    stroke(pen, label, if after.has_run() { "#d0281c" } else { "#e08a12" }, 5.0)
  }
}

// Each drop points the way that it can be pulled.
pub fn draw_drops(pen: Pen, sheet: Rect, aim: Dip?, seconds: F64) {
  for edge in Edge.all {
    at = drop_position(sheet, edge, aim)
    depth = if aim?.edge == edge { aim?.depth } else { none }
    layer(pen, () => {
      pen.translate(at.x * square, at.y * square)
      pen.rotate(-turn_for(edge))
      if aim is none { pen.translate(0, 3.0 * (seconds * 2.6).sin()) }
      draw_drop(pen, depth is none)
    })

    if depth is some(squares) {
      write(pen, "{squares}", at.x * square, at.y * square + 2.0, "bold 28px {serif}", "#0b3a50")
    }
  }
}

fn draw_drop(pen: Pen, has_arrow: Bool) {
  // On the waterline it has no point, which would hide a stamp.
  drop = if has_arrow { drop_at(0.0, -8.4, 21.0) } else { disc(0.0, 0.0, 21.0) }
  layer(pen, () => {
    set_shadow(pen, "#00141e99", 8.0, 3.0)
    fill(pen, drop, "#8fe0f2")
  })

  stroke(pen, drop, "#f2fdff", 2.5)
  if has_arrow { stroke(pen, Path2D("M-8-3L0-12L8-3M0-11V9"), "#0b4a66", 3.5) }
}
