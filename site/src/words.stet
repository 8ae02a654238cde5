// The game's state in words, for the status line and for anyone who can't see the canvas.
import ./rules/envelope { Envelope }
import ./rules/stamp { Stamp }

// Columns and rows count from 1, and are those of a stamp's top left square.
pub fn describe_picture(stamps: [Stamp]) -> Text {
  stamps.map(stamp => "{describe_place(stamp)}.").join(" ")
}

fn describe_place(stamp: Stamp) -> Text {
  "{stamp.design.title} at column {stamp.place.left + 1}, row {stamp.place.top + 1}"
}

pub fn describe_envelope(envelope: Envelope) -> Text {
  (sheet, address) = (envelope.sheet, envelope.address)
  stamps = envelope.stamps.map(stamp => " {describe_place(stamp)}, needs {stamp.soakings_left}.")
  "An envelope of {sheet.width()} by {sheet.height()} squares, addressed in columns "
    + "{address.left + 1} to {address.right} of row {address.top + 1}.{stamps.join("")}"
}
