// Where the envelope and its stamps are at one instant, and where the camera is to see them. The
// room's origin is the middle of the water's surface.
import math { tau }
import ../art/drawing { Area }
import ../rules/envelope { Envelope }
import ../rules/grid { Edge }
import ../rules/stamp { Stamp }

// How far above the water the envelope waits.
pub const clearance = 140.0

// A stamp that may be between squares. `lift` goes from 0 when it's stuck to 1 when it's afloat.
pub data PosedStamp { stamp: Stamp, area: Area, lift: F64 = 0.0 }

// `y` is where the envelope's middle is, and `angle` is how far it has been turned clockwise.
// `grip` goes from 0 when it's waiting to 1 when it's held in the tongs.
pub data Pose {
  sheet: Area,
  stamps: List<PosedStamp>,
  wettings: F64,
  y: F64,
  angle: F64 = 0.0,
  grip: F64 = 0.0,
  damp_patch: Area? = none,
  dampness: F64 = 0.0,
}

pub fn Pose.resting(envelope: Envelope) -> Pose {
  sheet = Area(envelope.sheet)
  Pose {
    sheet,
    stamps: envelope.stamps.map(stamp => PosedStamp { stamp, area: Area(stamp.place) }),
    wettings: F64(envelope.wettings),
    y: -clearance - sheet.height / 2.0,
  }
}

// The part of the room to show on a canvas of this size. The camera follows the envelope, and
// backs away while it's held, to leave room for it to turn.
pub fn Pose.view(self, width: F64, height: F64) -> Area {
  needed_width = @sheet.width + mix(170.0, 290.0, @grip)
  needed_height = mix(@sheet.height + 350.0, @sheet.width + 330.0, @grip)
  zoom = max(needed_width / width, needed_height / height)
  Area {
    x: -width * zoom / 2.0,
    y: @y + 90.0 - height * zoom / 2.0,
    width: width * zoom,
    height: height * zoom,
  }
}

// How far a turned sheet reaches above its middle, and below it.
pub fn half_height(sheet: Area, angle: F64) -> F64 {
  (angle.sin().abs() * sheet.width + angle.cos().abs() * sheet.height) / 2.0
}

// The clockwise turn that brings an edge to the bottom.
pub table turn_for(edge: Edge) -> F64 {
  :left   => -tau / 4.0
  :top    => tau / 2.0
  :bottom => 0.0
  :right  => tau / 4.0
}

pub fn mix(from: F64, to: F64, share: F64) -> F64 { from + (to - from) * share }
