import ./puzzle { Puzzle }

// A puzzle, and the words that go with it. `address` is the two handwritten lines.
pub data Letter { title: Text, note: Text, address: (Text, Text), puzzle: Puzzle }
