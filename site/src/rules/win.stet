// What's kept of an envelope's best win. Like a bookmark, its dips are made again on each
// return, so no saved text can give a win that the rules wouldn't.
import json { Json }
import ./attempt { Attempt }
import ./grid { Dip }
import ./puzzle { Puzzle }

pub type Win { pub readonly attempt: Attempt, pub readonly is_helped: Bool }
  claim @attempt.outcome() == :matched

// There's no default, so that damage can't make a helped win read as unaided.
data KeptWin { dips: List<Dip>, is_helped: Bool }
KeptWin is Json { is_saved = true }

pub fn Win.new(attempt: Attempt, is_helped: Bool) -> Win {
  proved require attempt.outcome() == :matched
  claim result.attempt == attempt and result.is_helped == is_helped

  Win { attempt, is_helped }
}

// Returns none if the text is damaged, if a dip isn't allowed, or if the dips don't win.
pub fn read_win(puzzle: Puzzle, text: Text?) -> Win? {
  // It's a win on this envelope, with all of the kept dips.
  claim if result is some(win) {
    win.attempt.puzzle == puzzle
      and text is some(written)
      and json.try_decode<KeptWin>(written) is some(decoded)
      and decoded.dips == win.attempt.trail.dips
      and decoded.is_helped == win.is_helped
  }

  kept = try json.try_decode<KeptWin>(try text)
  attempt = try Attempt.replayed(puzzle, kept.dips)
  if attempt.outcome() == :matched { Win(attempt, kept.is_helped) } else { none }
}

fn text_of(win: Win) -> Text {
  json.encode(KeptWin { dips: win.attempt.trail.dips, is_helped: win.is_helped })
}

// A win comes back exactly as it was made, and a helped one comes back helped.
proof fn reads_back(win: Win) { claim read_win(win.attempt.puzzle, text_of(win)) == win }

// The lower rank is the better win: the shorter, or among equals the unaided one.
fn Win.rank(self) -> (Int, Bool) { (@attempt.dip_count(), @is_helped) }

// The text to keep after a new win, given what was kept before it.
pub fn text_to_keep(kept: Text?, latest: Win) -> Text? {
  spec was = read_win(latest.attempt.puzzle, kept)

  // This is the whole rule: the earlier win stays if it's shorter, or if it's as short and only the
  // new one was helped. Otherwise the new one is kept.
  claim if read_win(latest.attempt.puzzle, result) returns now {
    if was is some(earlier)
        and (earlier.attempt.dip_count() < latest.attempt.dip_count()
          or (earlier.attempt.dip_count() == latest.attempt.dip_count()
            and latest.is_helped
            and not earlier.is_helped)) {
      now == was
    } else {
      now == latest
    }
  }

  // The next two follow from that rule. They say what it must never do, so that they still protect
  // the player if it's changed. First, a kept win is never lost, or replaced by a longer one.
  claim if read_win(latest.attempt.puzzle, result) returns now {
    if was is some(earlier) {
      now is some(later) and later.attempt.dip_count() <= earlier.attempt.dip_count()
    }
  }

  // Second, an unaided win only ever gives way to a helped one that's shorter.
  claim if read_win(latest.attempt.puzzle, result) returns now {
    if was is some(earlier) and now is some(later) and later.is_helped {
      earlier.is_helped or later.attempt.dip_count() < earlier.attempt.dip_count()
    }
  }

  best = read_win(latest.attempt.puzzle, kept)
  if best is some(win) and win.rank() < latest.rank() { return kept }
  proof reads_back(latest)
  text_of(latest)
}
