import ./album
import ./letter { Letter }

pub type Number = Int where 1 <= it <= album.letters.size

// Where a letter comes from. The page's address has this, so any letter can be linked to.
pub type Source = album(Number)

pub fn Source.numbered(number: Int) -> Source? { :album(try Number.of(number)) }

pub fn Source.letter(self) -> Letter {
  match self {
    :album(number) => album.letters[number - 1]
  }
}

pub fn Source.heading(self) -> Text {
  match self {
    :album(number) => "Envelope {number} of {album.letters.size}"
  }
}

pub fn Source.next(self) -> Source? {
  match self {
    :album(number) => Source.numbered(number + 1)
  }
}
