// A way to write envelopes and dips down, for the album and for tests.
//
// In a sketch, each character is a square. A design's letter is part of that stamp, # is part of
// the address, and a dot is bare paper.
import ./envelope { Envelope }
import ./grid { Dip, Edge, Rect }
import ./stamp { Design, Stamp }

// `glues` lists each stamp's letter and glue, as in "C1 W2".
pub fn read_envelope(sketch: Str, glues: Str, ink: Int) -> Envelope? {
  rows = sketch.lines()
  var stamps = List<Stamp>()
  for word in glues.words() {
    design = try Design.all.first_where(known => known.letter == word[0])
    stamps.push(Stamp(design, try find_block(rows, design.letter), try word[1..].to_int()))
  }

  sheet = Rect(0, 0, (try rows.first()).size, rows.size)
  Envelope.of(sheet, stamps, try find_block(rows, '#'), ink)
}

// Returns none unless the squares that have this mark make one rectangle.
fn find_block(rows: [Str], mark: u8) -> Rect? {
  top = try rows.find_where(row => row.has(mark))
  left = try rows[top].find(mark)
  right = (try rows[top].find_last(mark)) + 1
  bottom = (try rows.find_last_where(row => row.has(mark))) + 1
  block = Rect { left, top, right, bottom }
  for y, row in rows {
    for x, square in row.bytes {
      if (square == mark) != block.has(x, y) { return none }
    }
  }

  block
}

// Reads dips such as "left 2, top 3".
pub fn read_dips(text: Str) -> List<Dip>? {
  var dips = List<Dip>()
  for part in text.split(',') {
    (edge, depth) = part.trim().cut(' ')
    dips.push(Dip { edge: try Edge.from_name(edge), depth: try (try depth).to_int() })
  }

  dips
}
