// Reads a digit off the canvas by its pixels, as a player would.
import test_tabs { BrowserTab }
import ../helpers { canvas }

// The digits from 0 to 9, roughly as Liberation Serif has them. A drawing is read as the nearest.
const shapes = """
  .###. ..#.. .###. ####. ...#. ##### .#### ##### .###. .###.
  ##.## .##.. #..## ...## ..##. #.... ##... #..## ##.## ##.##
  ##.## ..#.. ...## ...## .#.#. ##... ##... ...#. ##.## ##.##
  ##.## ..#.. ...#. .###. #..#. .###. ##### ...#. .###. #####
  ##.## ..#.. ..#.. ...## ##### ...## ##.## ..#.. ##.## ...##
  ##.## ..#.. .#... ...## ...#. ...## ##.## ..#.. ##.## ...##
  .###. .###. ##### ####. ...#. ####. .###. .#... .###. ####.
  """

// Of the 35 cells, this many may be wrong.
const most_difference = 7.0

// `middle` is in the canvas's pixels, and `square` is how many of them one square takes. Returns
// none if there's no ink there, or if it isn't like any digit.
pub fn read_digit(tab: BrowserTab, middle: (F64, F64), square: F64) -> Int? {
  cells = try shade_cells(find_ink(tab, middle, square))
  differences = List.filled_by(10, digit => difference(cells, digit))
  least = try differences.min_by(it => it)
  if least <= most_difference { differences.find(least) } else { none }
}

// The dark points, in hundredths of a square, within the ring that surrounds a stamp's number.
fn find_ink(tab: BrowserTab, middle: (F64, F64), square: F64) -> List<(Int, Int)> {
  var ink = List<(Int, Int)>()
  for y in -11..=11 {
    for x in -8..=8 {
      if x * x + y * y > 121 { continue }
      color = tab.color_at(
        canvas(),
        middle.0 + F64(x) * square / 100.0,
        middle.1 + F64(y) * square / 100.0,
      )
      if color.r + color.g + color.b < 380 { ink.push((x, y)) }
    }
  }

  ink
}

// Lays 5 by 7 cells over the ink, and gives how much of each is dark, row by row.
fn shade_cells(ink: [(Int, Int)]) -> List<F64>? {
  (xs, ys) = (ink.map(point => point.0), ink.map(point => point.1))
  (first, last, top) = (try xs.min(), try xs.max(), try ys.min())
  height = (try ys.max()) - top + 1

  // A small 1 may lose its serifs, and mustn't be stretched into a block.
  width = max(last - first + 1, height * 2 / 3)
  left = (first + last + 1 - width).floor_div(2)
  var cells = List.filled(35, 0.0)
  for y in 0..7 * height {
    for x in 0..5 * width {
      if ink.has((left + x / 5, top + y / 7)) {
        cells[y / height * 5 + x / width] += 1.0 / F64(width * height)
      }
    }
  }

  cells
}

fn difference(cells: [F64], digit: Int) -> F64 {
  var total = 0.0
  for row, line in shapes.lines() {
    for column in 0..5 {
      wanted = if line[digit * 6 + column] == '#' { 1.0 } else { 0.0 }
      total += (cells[row * 5 + column] - wanted).powi(2)
    }
  }

  total
}
