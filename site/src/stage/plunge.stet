// The animation of one dip. It only replays what the rules have already decided, so it can be cut
// short at any moment.
import ../art/drawing { Area, square }
import ../rules/envelope { Envelope }
import ../rules/grid { Dip }
import ../rules/stamp { Stamp }
import ./pose { Pose, PosedStamp, clearance, half_height, mix, turn_for }

pub type Phase = turning | sinking | soaking | floating | clinging | lifting | returning

pub type Plunge { before: Envelope, after: Envelope, dip: Dip, frames: List<List<Stamp>> }

pub fn Plunge.new(before: Envelope, dip: Dip) -> Plunge {
  Plunge { before, after: before.dipped(dip), dip, frames: before.drift(dip) }
}

pub fn Plunge.steps(self) -> Int { @frames.size - 1 }

fn Plunge.seconds_for(self, phase: Phase) -> F64 {
  match phase {
    :turning | :returning => 0.32 + 0.09 * turn_for(@dip.edge).abs()
    :sinking | :lifting => 0.3 + 0.02 * F64(@dip.depth)
    :soaking | :clinging => 0.22
    :floating => 0.1 + 0.17 * F64(@steps())
  }
}

pub fn Plunge.start_of(self, phase: Phase) -> F64 {
  Phase.all[..Int(phase)].sum(earlier => @seconds_for(earlier))
}

pub fn Plunge.length(self) -> F64 { Phase.all.sum(phase => @seconds_for(phase)) }

// This eases from 0 before the phase to 1 after it.
fn Plunge.progress(self, phase: Phase, seconds: F64) -> F64 {
  share = ((seconds - @start_of(phase)) / @seconds_for(phase)).clamp(0.0, 1.0)
  share * share * (3.0 - 2.0 * share)
}

pub fn Plunge.pose_at(self, seconds: F64) -> Pose {
  sheet = Area(@before.sheet)
  grip = @progress(:turning, seconds) - @progress(:returning, seconds)
  sunk = @progress(:sinking, seconds) - @progress(:lifting, seconds)
  soaked = @progress(:soaking, seconds)
  angle = turn_for(@dip.edge) * grip

  // The envelope rises as it turns, so that a corner never touches the water.
  overhang = half_height(sheet, angle)
  Pose {
    sheet,
    stamps: @stamps_at(seconds),
    wettings: mix(F64(@before.wettings), F64(@after.wettings), soaked),
    y: mix(-clearance, F64(@dip.depth) * square, sunk) - overhang,
    angle,
    grip,
    damp_patch: Area(@before.sheet.submerged(@dip)),
    dampness: soaked * grip,
  }
}

fn Plunge.stamps_at(self, seconds: F64) -> List<PosedStamp> {
  if seconds <= @start_of(:soaking) { return Pose.resting(@before).stamps }
  if seconds >= @start_of(:lifting) { return Pose.resting(@after).stamps }
  lift = @progress(:soaking, seconds) - @progress(:clinging, seconds)
  position = @progress(:floating, seconds) * F64(@steps())
  step = position.floor().to_int_clamped()
  (last, next) = (@frames[step], @frames[min(step + 1, @steps())])
  List.filled_by(last.size, i => {
    (from, to, share) = (Area(last[i].place), Area(next[i].place), position - F64(step))
    PosedStamp {
      stamp: last[i],
      area: Area { ..from, x: mix(from.x, to.x, share), y: mix(from.y, to.y, share) },
      lift: if last[i].is_loose() { lift } else { 0.0 },
    }
  })
}
