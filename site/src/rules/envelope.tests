import ./album
import ./examples { dips_of, envelope_of }
import ./model { Line, Scatter, Side, is_wet, scattered, squares, whole_rise }
import ./stamp { Design }

fn after(dips: Str) -> Envelope {
  picture = """
    C..M..
    ...##.
    WW....
    """
  var envelope = envelope_of(picture, "C1 M3 W2", 1)
  for dip in dips_of(dips) { envelope = envelope.dipped(dip) }
  envelope
}

// Each stamp's column, its row and the number that it displays.
fn stamps_after(dips: Str) -> List<(Int, Int, Int)> {
  after(dips).stamps.map(stamp => (stamp.place.left, stamp.place.top, stamp.soakings_left))
}

test "weak glue lets go first, and a stamp that has floated needs all of its soakings again" {
  expect stamps_after("left 1") == [(1, 0, 1), (3, 0, 3), (0, 2, 1)]
  expect stamps_after("left 1, left 2") == [(2, 0, 1), (3, 0, 3), (2, 2, 2)]
}

test "a stamp is caught until the one over it comes loose, and then pushes it" {
  expect stamps_after("left 4") == [(2, 0, 1), (3, 0, 2), (0, 2, 1)]
  expect stamps_after("left 4, top 1") == [(2, 1, 1), (3, 0, 1), (0, 2, 1)]
  expect stamps_after("top 1, bottom 3, left 4") == [(4, 0, 1), (5, 0, 3), (4, 2, 2)]
}

test "a stamp that comes loose with nowhere to go clings where it is" {
  expect stamps_after("top 3, top 3")[2] == (0, 2, 2)
}

test "the address takes as many wettings as it has ink, and runs at the next" {
  expect after("left 3, top 1, bottom 1, right 1").wettings == 0
  expect after("right 2").is_readable()
  ruined = after("right 2, right 2")
  expect ruined.has_run() and not ruined.is_readable()
  expect not ruined.all_dips().any(dip => ruined.allows(dip))
}

test "a stamp on the address hides it without spoiling it" {
  covered = after("top 1, top 1, top 1")
  expect not covered.is_readable() and not covered.has_run()
}

test "a dip goes in by at least one square, and no further than the far edge" {
  envelope = after("left 1")
  expect envelope.all_dips().size == 18 and envelope.all_dips().all(dip => envelope.allows(dip))
  expect not envelope.allows(Dip { edge: :top, depth: each(-1, 0, 4) })
}

test "an address that hangs off the sheet is refused" {
  expect Envelope.of(Rect(0, 0, 3, 2), [], Rect(1, 1, 2, 1), 1) is not none
  expect Envelope.of(Rect(0, 0, 3, 2), [], Rect(2, 1, 2, 1), 1) is none
}

test "two stamps of one design are refused" {
  crown = Stamp(:crown, Rect(0, 0, 1, 1), 1)
  made = [Design.moon, :crown].map(design => {
    Envelope.of(Rect(0, 0, 3, 2), [crown, Stamp(design, Rect(1, 0, 1, 1), 1)], Rect(0, 1, 2, 1), 1)
  })

  expect made[0] is not none and made[1] is none
}

fn expect_as_modeled(before: Envelope, dip: Dip) {
  (now, bath) = (before.dipped(dip), Bath { sheet: before.sheet, dip })
  expect now.wettings == before.wettings + (if is_wet(before.address, bath) { 1 } else { 0 })
  soaked = before.stamps.map(stamp => {
    if is_wet(stamp.place, bath) {
      Stamp { ..stamp, soakings_left: stamp.soakings_left - 1 }
    } else {
      stamp
    }
  })

  for i, stamp in soaked {
    rise = whole_rise(stamp, soaked, bath)
    expect squares(now.stamps[i].place, bath)
      == squares(stamp.place, bath).map(((lane, height)) => (lane, height + rise))
    expect now.stamps[i].soakings_left
      == if stamp.soakings_left == 0 { stamp.glue } else { stamp.soakings_left }
  }
}

test "a series of dips agrees with the model, on a sheet of any shape" (
  width: Side,
  height: Side,
  tries: Scatter,
  address: (Line, Line),
  dips: [(Edge, Line); 6],
) {
  sheet = Rect(0, 0, width, height)
  label = Rect(address.0 % (width - 1), address.1 % height, 2, 1)
  var envelope = Envelope.of(sheet, scattered(tries, sheet), label, dips.size) else panic("untidy")
  for (edge, line) in dips {
    dip = Dip { edge, depth: 1 + line % sheet.span(edge) }
    expect_as_modeled(envelope, dip)
    envelope = envelope.dipped(dip)
  }
}

test "every dip agrees with the model, at each step of the album's routes" {
  for envelope in album.letters[each(0..album.letters.size)].puzzle.route.envelopes {
    for dip in envelope.all_dips() { expect_as_modeled(envelope, dip) }
  }
}
