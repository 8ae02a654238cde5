// Draws the handwritten address, which bleeds a little more each time that it's wetted.
import browser
import ./drawing { Area, Pen, disc, fill, layer, scatter, set_shadow, stroke }

const handwriting = `"Segoe Script", "Bradley Hand", "Dancing Script", "Liberation Serif", cursive`
const blue_ink = "#23367d"

// `wettings` has a fraction while the ink is spreading.
pub fn draw_address(pen: Pen, lines: (Text, Text), area: Area, wettings: F64, ink: Int) {
  (x, y) = area.middle()
  wear = wettings / F64(ink + 1)
  ruin = max(wettings - F64(ink), 0.0)
  label = area.inset(5.0).path(radius: 7.0)
  fill(pen, label, "#fffaeeb0")
  stroke(pen, label, "#b2483a99", 1.5)
  layer(pen, () => {
    pen.translate(x, y)
    if wear > 0.0 { draw_runs(pen, area.width - 70.0, wear, ruin) }
    set_shadow(pen, blue_ink, 9.0 * wear, 4.0 * wear)
    pen.global_alpha = (1.0 - 0.4 * wear) * (1.0 - 0.93 * ruin)
    pen.rotate(-0.02)
    write_by_hand(pen, lines.0, -21.0, 31, area.width - 36.0)
    write_by_hand(pen, lines.1, 8.0, 22, area.width - 50.0)
  })

  draw_drops_left(pen, x, area.y + area.height - 18.0, wettings, ink)
}

fn write_by_hand(pen: Pen, line: Str, y: F64, size: Int, max_width: F64) {
  pen.font = "italic {size}px {handwriting}"
  pen.fill_style = blue_ink
  pen.text_align = :center
  pen.text_baseline = :middle
  pen.fill_text(line, 0, y, max_width)
}

// Each run is a soft blot with a thin trickle under it.
fn draw_runs(pen: Pen, width: F64, wear: F64, ruin: F64) {
  pen.global_alpha = 0.16 * wear + 0.4 * ruin
  for n in 0..24 {
    (x, y) = ((F64(n) / 23.0 - 0.5) * width, scatter(n + 340) * 34.0 - 24.0)
    radius = 12.0 + scatter(n + 420) * 10.0 + 14.0 * ruin
    blot = pen.create_radial_gradient(x, y, 0, x, y, radius)
    blot.add_color_stop(0, "#31489f")
    blot.add_color_stop(1, "#31489f00")
    pen.fill_style = blot
    pen.fill(disc(x, y, radius))
    length = scatter(n + 380).powi(2) * (24.0 * wear + 70.0 * ruin)
    stroke(pen, Path2D("M{x} {y}q3 {length / 2.0} 0 {length}"), "#31489f90", 1.5 + 2.0 * scatter(n))
  }
}

// There's a drop for each wetting that the address can take, and the spent ones are hollow.
fn draw_drops_left(pen: Pen, x: F64, y: F64, wettings: F64, ink: Int) {
  for n in 0..ink {
    drop = drop_at(x + 17.0 * (F64(n) - F64(ink - 1) / 2.0), y, 5.0)
    if F64(ink - n) > wettings + 0.5 { fill(pen, drop, blue_ink) }
    stroke(pen, drop, blue_ink, 1.2)
  }
}

pub fn drop_at(x: F64, y: F64, radius: F64) -> Path2D {
  path = Path2D()
  path.move_to(x, y - 1.5 * radius)
  path.arc(x, y + 0.4 * radius, radius, -0.55, 3.69)
  path.close_path()
  path
}
