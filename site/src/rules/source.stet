import ./album
import ./letter { Letter }
import ./post

pub type Number = Int where 1 <= it <= album.letters.size

// Where a letter comes from. The page's address has this, so any letter can be linked to.
pub type Source = album(Number) | post(seed: Int)

pub fn Source.numbered(number: Int) -> Source? { :album(try Number.of(number)) }

pub fn Source.letter(self) -> Letter {
  match self {
    :album(number) => album.letters[number - 1]
    :post(seed) => post.letter_for(seed)
  }
}

pub fn Source.heading(self) -> Text {
  match self {
    :album(number) => "Envelope {number} of {album.letters.size}"
    :post(seed) => "From the post, no. {seed}"
  }
}

// Its name in the browser's storage.
pub fn Source.key(self) -> Text {
  match self {
    :album(number) => "envelope/{number}"
    :post(seed) => "post/{seed}"
  }
}

// The album's first six teach the rules, so being shown a dip there costs nothing.
pub fn Source.is_lesson(self) -> Bool { self is :album(number) and number <= 6 }

pub fn Source.next(self) -> Source? {
  if self is :album(number) { Source.numbered(number + 1) } else { none }
}
