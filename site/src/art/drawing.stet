// What all the drawings share.
import browser
import math { tau }
import ../rules/grid { Rect }

pub type Pen = CanvasRenderingContext2D

// Everything is drawn with this many units to one of the envelope's squares.
pub const square = 100.0

pub const serif = `"Iowan Old Style", "Palatino Linotype", Palatino, "Liberation Serif", serif`

// A rectangle in drawing units.
pub data Area { x: F64, y: F64, width: F64, height: F64 }

pub fn Area.new(rect: Rect) -> Area {
  Area {
    x: F64(rect.left) * square,
    y: F64(rect.top) * square,
    width: F64(rect.width()) * square,
    height: F64(rect.height()) * square,
  }
}

pub fn Area.middle(self) -> (F64, F64) { (@x + @width / 2.0, @y + @height / 2.0) }

// The same size, with its middle at the origin.
pub fn Area.centered(self) -> Area { Area { ..self, x: -@width / 2.0, y: -@height / 2.0 } }

pub fn Area.inset(self, margin: F64) -> Area {
  Area {
    x: @x + margin,
    y: @y + margin,
    width: @width - 2.0 * margin,
    height: @height - 2.0 * margin,
  }
}

pub fn Area.path(self, radius: F64 = 0.0) -> Path2D {
  path = Path2D()
  path.round_rect(@x, @y, @width, @height, [radius])
  path
}

pub fn disc(x: F64, y: F64, radius: F64) -> Path2D {
  path = Path2D()
  path.arc(x, y, radius, 0, tau)
  path
}

pub fn fill(pen: Pen, path: Path2D, color: Str) {
  pen.fill_style = color
  pen.fill(path)
}

pub fn stroke(pen: Pen, path: Path2D, color: Str, width: F64) {
  pen.stroke_style = color
  pen.line_width = width
  pen.line_cap = :round
  pen.line_join = :round
  pen.stroke(path)
}

// Writes text with its middle at a point.
pub fn write(pen: Pen, text: Str, x: F64, y: F64, font: Str, color: Str) {
  pen.font = font
  pen.fill_style = color
  pen.text_align = :center
  pen.text_baseline = :middle
  pen.fill_text(text, x, y)
}

// A canvas measures shadows in its own pixels, whatever the scale, so this converts them.
pub fn set_shadow(pen: Pen, color: Str, blur: F64, drop: F64) {
  transform = pen.get_transform()
  scale = transform.a.hypot(transform.b)
  pen.shadow_color = color
  pen.shadow_blur = blur * scale
  pen.shadow_offset_y = drop * scale
}

// Draws something, and then puts the pen back as it was.
pub fn layer(pen: Pen, draw: fn()) {
  pen.save()
  draw()
  pen.restore()
}

// A number from 0 to 1 that looks random, but is the same in every frame.
pub fn scatter(n: Int) -> F64 { ((F64(n) * 12.9898 + 4.1).sin() * 43758.5453).floor_mod(1.0) }
