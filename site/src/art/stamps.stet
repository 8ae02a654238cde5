// Draws a stamp, and the number that it displays.
import browser
import math { tau }
import ../rules/stamp { Design, Stamp }
import ./engravings { color_of, marks_of }
import ./drawing { Area, Pen, disc, fill, layer, serif, set_shadow, stroke, write }

const paper = "#fffaee"
const dark_ink = "#2b1d26d9"
const tooth_pitch = 11.5

// `lift` is how far the stamp has come away from the envelope, from 0 to 1.
pub fn draw_stamp(pen: Pen, design: Design, area: Area, lift: F64 = 0.0) {
  (x, y) = area.middle()
  layer(pen, () => {
    pen.translate(x, y)
    layer(pen, () => {
      set_shadow(pen, "rgb(50 30 10 / 0.55)", 3.0 + 12.0 * lift, 1.5 + 7.0 * lift)
      fill(pen, perforated(area.centered().inset(3.0)), paper)
    })

    draw_print(pen, design, area.centered().inset(12.0))
  })
}

// The outline goes clockwise, and each hole takes a bite out of it.
fn perforated(area: Area) -> Path2D {
  path = Path2D()
  var x = area.x, y = area.y
  for side, length in [area.width, area.height, area.width, area.height] {
    heading = F64(side) * tau / 4.0
    (across, down) = (heading.cos() * length, heading.sin() * length)
    holes = (length / tooth_pitch).round().to_int_clamped()
    path.line_to(x, y)
    for hole in 0..holes {
      along = (F64(hole) + 0.5) / F64(holes)
      path.arc(x + across * along, y + down * along, 3.2, heading + tau / 2.0, heading, true)
    }

    (x, y) = (x + across, y + down)
  }

  path
}

fn draw_print(pen: Pen, design: Design, panel: Area) {
  fill(pen, panel.path(), color_of(design))
  pen.clip(panel.path())
  draw_hatching(pen, panel)
  for mark in marks_of(design) {
    match mark {
      :haze(path) => fill(pen, Path2D(path), "#fffaee3d")
      :paper(path) => fill(pen, Path2D(path), paper)
      :ink(path) => fill(pen, Path2D(path), dark_ink)
      :paper_line(path) => stroke(pen, Path2D(path), paper, 1.8)
      :ink_line(path) => stroke(pen, Path2D(path), color_of(design), 1.8)
    }
  }

  stroke(pen, panel.inset(3.0).path(), "#fffaee99", 1.0)

  // The smallest stamps have no room for a caption.
  if design.width * design.height > 1 {
    pen.letter_spacing = if design.width > 1 { "3px" } else { "0px" }
    write(pen, design.title.upper_ascii(), 0.0, panel.height / 2.0 - 9.0, "bold 9px {serif}", paper)
  }
}

fn draw_hatching(pen: Pen, panel: Area) {
  lines = Path2D()
  for row in 0..(panel.height / 4.0).to_int_clamped() {
    lines.rect(panel.x, panel.y + 4.0 * F64(row), panel.width, 1.2)
  }

  fill(pen, lines, "#00000014")
}

// The ring has a part for each soaking that the glue takes, and those that are left are dark.
pub fn draw_number(pen: Pen, stamp: Stamp, area: Area) {
  (x, y) = (area.x + area.width - 20.0, area.y + 20.0)
  layer(pen, () => {
    set_shadow(pen, "rgb(30 20 10 / 0.5)", 4.0, 1.0)
    fill(pen, disc(x, y, 18.0), if stamp.is_loose() { "#bfeef2" } else { paper })
  })

  for part in 0..stamp.glue {
    (sweep, gap) = (tau / F64(stamp.glue), if stamp.glue > 1 { 0.22 } else { 0.0 })
    from = F64(part) * sweep - tau / 4.0
    arc = Path2D()
    arc.arc(x, y, 14.5, from + gap, from + sweep - gap)
    stroke(
      pen,
      arc,
      if part < stamp.soakings_left { color_of(stamp.design) } else { "#00000024" },
      3.0,
    )
  }

  // The number stays upright however the envelope is turned.
  layer(pen, () => {
    transform = pen.get_transform()
    pen.translate(x, y)
    pen.rotate(-transform.b.atan2(transform.a))
    write(pen, "{stamp.soakings_left}", 0.0, 1.5, "bold 22px {serif}", "#2b1d26")
  })
}
