import ../rules/album

// Every dip of every route in the album.
fn all_plunges() -> List<Plunge> {
  album.letters.flat_map(letter => {
    route = letter.puzzle.route
    List.filled_by(route.dips.size, i => Plunge(route.envelopes[i], route.dips[i]))
  })
}

fn overlap(a: Area, b: Area) -> F64 {
  across = min(a.x + a.width, b.x + b.width) - max(a.x, b.x)
  min(across, min(a.y + a.height, b.y + b.height) - max(a.y, b.y))
}

test "stamps are never drawn overlapping, and never jump, even between squares" {
  for plunge in all_plunges() {
    var shown = Pose.resting(plunge.before).stamps
    for frame in 0..240 {
      stamps = plunge.pose_at(F64(frame) / 60.0).stamps
      for i, posed in stamps {
        expect stamps[..i].all(other => overlap(posed.area, other.area) < 0.001)
        expect (posed.area.x - shown[i].area.x).hypot(posed.area.y - shown[i].area.y) < square / 5.0
      }

      shown = stamps
    }

    expect shown == Pose.resting(plunge.after).stamps
  }
}

test "the squares that are drawn under water are those that the rules wet" {
  for plunge in all_plunges() {
    (pose, sheet) = (plunge.pose_at(plunge.start_of(:floating)), plunge.before.sheet)
    for column in 0..sheet.width() {
      for row in 0..sheet.height() {
        x = (F64(column) + 0.5) * square - pose.sheet.width / 2.0
        y = (F64(row) + 0.5) * square - pose.sheet.height / 2.0
        below_surface = pose.y + x * pose.angle.sin() + y * pose.angle.cos()
        expect (below_surface > 0.0) == sheet.submerged(plunge.dip).has(column, row)
      }
    }
  }
}
