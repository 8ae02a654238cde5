// Where a mount's name can go.
import ../rules/grid { Rect }

// The largest rectangle of a mount that no stamp covers, and the widest of those.
pub fn uncovered_part(mount: Rect, stamps: [Rect]) -> Rect? {
  claim if result is some(part) {
    mount.contains(part) and every stamp in stamps { not stamp.overlaps(part) }
  }

  var parts = List<Rect>()
  for left in mount.left..mount.right {
    for top in mount.top..mount.bottom {
      for right in left + 1..=mount.right {
        for bottom in top + 1..=mount.bottom { parts.push(Rect { left, top, right, bottom }) }
      }
    }
  }

  parts.retain(part => not stamps.any(stamp => stamp.overlaps(part)))
  parts.max_by(part => (part.width() * part.height(), part.width()))
}
