// Draws the envelope, which collectors call a cover. The pen's origin is its top left corner.
import browser
import ../rules/grid { Rect }
import ../rules/letter { Letter }
import ../rules/stamp { Stamp }
import ../stage/mount { uncovered_part }
import ../stage/pose { Pose }
import ./address { draw_address }
import ./album_page { draw_ruling }
import ./engravings { color_of }
import ./drawing { Area, Pen, disc, fill, layer, scatter, serif, set_shadow, stroke, write }
import ./stamps { draw_number, draw_stamp }

// The striped border lies outside the squares.
const border = 16.0

pub fn draw_cover(pen: Pen, letter: Letter, pose: Pose) {
  envelope = letter.puzzle.route.start()
  draw_paper(pen, pose.sheet)
  if pose.damp_patch is some(patch) {
    fill(pen, patch.path(), "rgb(120 85 40 / {(0.22 * pose.dampness).to_fixed(3)})")
  }

  draw_ruling(pen, envelope.sheet, "#7a5a2a30")
  draw_address(pen, letter.address, Area(envelope.address), pose.wettings, envelope.ink)
  places = pose.stamps.map(posed => posed.stamp.place)
  for stamp in letter.puzzle.picture() { draw_mount(pen, stamp, places) }
}

pub fn draw_stamps(pen: Pen, letter: Letter, pose: Pose) {
  for posed in pose.stamps.sorted_by(it => it.stamp.is_loose()) {
    draw_stamp(pen, posed.stamp.design, posed.area, lift: posed.lift)
  }

  draw_covered_mounts(pen, letter, pose)
  for posed in pose.stamps {
    draw_number(pen, posed.stamp, posed.area)
    if posed.lift == 0.0 and letter.puzzle.is_in_place(posed.stamp) { draw_tick(pen, posed.area) }
  }
}

fn draw_paper(pen: Pen, sheet: Area) {
  paper = sheet.inset(-border).path(radius: 7.0)
  layer(pen, () => {
    set_shadow(pen, "rgb(0 10 8 / 0.55)", 30.0, 12.0)
    fill(pen, paper, "#f7eed8")
  })

  layer(pen, () => {
    pen.clip(paper)
    for n in -1..((sheet.width + sheet.height) / 56.0).to_int_clamped() + 2 {
      stripe = Path2D("M{n * 56} -20h34l-800 800h-34z")
      fill(pen, stripe, if n % 2 == 0 { "#bd4438" } else { "#2f5b94" })
    }
  })

  (x, y) = sheet.middle()
  aging = pen.create_radial_gradient(x, y, 80, x, y, sheet.width * 0.65)
  aging.add_color_stop(0, "#f3e6c6")
  aging.add_color_stop(1, "#e3cd9f")
  pen.fill_style = aging
  pen.fill(sheet.inset(-3.0).path())
  for n in 0..50 {
    speck = disc(scatter(n) * sheet.width, scatter(n + 70) * sheet.height, 3.0 * scatter(n + 140))
    fill(pen, speck, "#94642a1c")
  }
}

// A mount marks where the picture has a stamp.
fn draw_mount(pen: Pen, stamp: Stamp, covered: [Rect]) {
  color = color_of(stamp.design)
  fill(pen, mount_outline(stamp), "{color}26")
  if uncovered_part(stamp.place, covered) is some(part) {
    (x, y) = Area(part).middle()
    write(pen, stamp.design.title, x, y, "italic bold 16px {serif}", color)
  }

  draw_dashes(pen, stamp, color, 2.5)
}

// An unfilled mount's dashes go on over any stamp that covers it, with a pale edge to set them off.
// They fade while the envelope is in the tongs.
fn draw_covered_mounts(pen: Pen, letter: Letter, pose: Pose) {
  covered = Path2D()
  for posed in pose.stamps { covered.add_path(posed.area.path()) }
  layer(pen, () => {
    pen.clip(covered)
    pen.global_alpha = 1.0 - pose.grip
    for stamp in letter.puzzle.picture() {
      if pose.stamps.any(it => it.stamp.design == stamp.design and it.stamp.place == stamp.place) {
        continue
      }

      draw_dashes(pen, stamp, "#fffaee", 5.5)
      draw_dashes(pen, stamp, color_of(stamp.design), 2.5)
    }
  })
}

fn mount_outline(stamp: Stamp) -> Path2D { Area(stamp.place).inset(8.0).path(radius: 4.0) }

fn draw_dashes(pen: Pen, stamp: Stamp, color: Str, width: F64) {
  layer(pen, () => {
    pen.set_line_dash([8, 7])
    stroke(pen, mount_outline(stamp), color, width)
  })
}

fn draw_tick(pen: Pen, area: Area) {
  (x, y) = (area.x + 16.0, area.y + 16.0)
  fill(pen, disc(x, y, 13.0), "#fffaee")
  fill(pen, disc(x, y, 11.0), "#237a45")
  stroke(pen, Path2D("M{x - 5.0} {y}l4 4l6-8"), "#fffaee", 2.6)
}
