import ./grid { Rect }

// The catalog. A design's letter stands for it in a sketch, and its size is in squares.
pub table Design | letter: u8 | title: Str   | width: Int | height: Int {
  crown          | 'C'        | "Crown"      | 1          | 1
  anchor         | 'A'        | "Anchor"     | 1          | 1
  moon           | 'M'        | "Moon"       | 1          | 1
  pear           | 'P'        | "Pear"       | 1          | 1
  butterfly      | 'Y'        | "Butterfly"  | 1          | 1
  lighthouse     | 'L'        | "Lighthouse" | 1          | 2
  tulip          | 'T'        | "Tulip"      | 1          | 2
  balloon        | 'B'        | "Balloon"    | 1          | 2
  whale          | 'W'        | "Whale"      | 2          | 1
  engine         | 'E'        | "Engine"     | 2          | 1
  volcano        | 'V'        | "Volcano"    | 2          | 1
  ship           | 'S'        | "Ship"       | 2          | 2
  owl            | 'O'        | "Owl"        | 2          | 2
  zeppelin       | 'Z'        | "Zeppelin"   | 3          | 1
}

// `glue` is how many soakings a newly stuck stamp takes, and `soakings_left` is the number that it
// displays.
pub data Stamp { design: Design, place: Rect, glue: Int, soakings_left: Int }
  where 0 <= soakings_left <= glue and glue >= 1

pub fn Stamp.new(design: Design, place: Rect, glue: Int) -> Stamp {
  Stamp { design, place, glue, soakings_left: glue }
}

pub fn Stamp.is_loose(self) -> Bool { @soakings_left == 0 }

// A stamp is soaked if any part of it is in the water.
pub fn Stamp.soaked(self, water: Rect) -> Stamp {
  require not @is_loose()

  if @place.overlaps(water) { Stamp { ..self, soakings_left: @soakings_left - 1 } } else { self }
}

// Out of the water, a loose stamp clings again as firmly as ever.
pub fn Stamp.dried(self) -> Stamp {
  if @is_loose() { Stamp { ..self, soakings_left: @glue } } else { self }
}

// Every stamp is on the sheet, and no two overlap.
pub fn are_tidy(stamps: [Stamp], sheet: Rect) -> Bool {
  every i, stamp in stamps {
    sheet.contains(stamp.place)
      and every j, other in stamps { i == j or not stamp.place.overlaps(other.place) }
  }
}
