// What's kept of a half-played envelope. It's only the dips, which are made again on each return,
// so no saved text can give a game that the rules wouldn't.
import json { Json }
import ./attempt { Attempt }
import ./grid { Dip }
import ./puzzle { Puzzle }

data Bookmark { dips: List<Dip> }
Bookmark is Json { is_saved = true }

// There's nothing to keep of an attempt that's fresh or won.
pub fn bookmark_of(attempt: Attempt) -> Text? {
  if attempt.dip_count() == 0 or attempt.outcome() == :matched { return none }
  json.encode(Bookmark { dips: attempt.trail.dips })
}

// Gives a fresh attempt if the text is damaged, if a dip isn't allowed, or if the dips win.
pub fn resume(puzzle: Puzzle, text: Text?) -> Attempt {
  claim result.puzzle == puzzle

  // Coming back never wins, so it can't earn a star.
  claim result.dip_count() == 0 or result.outcome() != :matched

  // It has all of the kept dips or none.
  claim result.dip_count() == 0
    or (text is some(kept) and json.try_decode<Bookmark>(kept)?.dips == result.trail.dips)

  fresh = Attempt(puzzle)
  bookmark = json.try_decode<Bookmark>(text else return fresh) else return fresh
  attempt = Attempt.replayed(puzzle, bookmark.dips) else return fresh
  if attempt.outcome() == :matched { fresh } else { attempt }
}

// A game comes back exactly as it was left, unless it was won.
pub proof fn comes_back(left: Attempt) {
  claim resume(left.puzzle, bookmark_of(left))
    == (if left.outcome() == :matched { Attempt(left.puzzle) } else { left })
}
