// Draws the picture that the player is trying to make.
import browser
import ../rules/grid { Rect }
import ../rules/puzzle { Puzzle }
import ./drawing { Area, Pen, fill, serif, square, stroke, write }
import ./engravings { color_of }
import ./stamps { draw_stamp }

// Without `has_stamps`, the page has only the empty spaces where they will go.
pub fn paint_picture(canvas: HTMLCanvasElement, puzzle: Puzzle, has_stamps: Bool) {
  pen = canvas.get_context("2d") else return
  envelope = puzzle.route.end()
  sheet = Area(envelope.sheet)
  scale = min(F64(canvas.width) / sheet.width, F64(canvas.height) / sheet.height) * 0.99
  pen.translate(F64(canvas.width) / 2.0, F64(canvas.height) / 2.0)
  pen.scale(scale, scale)
  pen.translate(-sheet.width / 2.0, -sheet.height / 2.0)

  fill(pen, sheet.path(radius: 8.0), "#2a2523")
  draw_ruling(pen, envelope.sheet, "#ffffff24")
  address = Area(envelope.address)
  (x, y) = address.middle()
  fill(pen, address.inset(12.0).path(radius: 8.0), "#38322f")
  write(pen, "the address", x, y, "italic 32px {serif}", "#a89c8c")
  for stamp in puzzle.picture() {
    if has_stamps {
      draw_stamp(pen, stamp.design, Area(stamp.place))
    } else {
      space = Area(stamp.place).inset(10.0).path()
      fill(pen, space, "{color_of(stamp.design)}80")
      stroke(pen, space, "#a89c8c", 4.0)
    }
  }
}

pub fn draw_ruling(pen: Pen, sheet: Rect, color: Str) {
  (lines, area) = (Path2D(), Area(sheet))
  for column in 1..sheet.width() { lines.rect(F64(column) * square - 0.8, 0, 1.6, area.height) }
  for row in 1..sheet.height() { lines.rect(0, F64(row) * square - 0.8, area.width, 1.6) }
  fill(pen, lines, color)
}
