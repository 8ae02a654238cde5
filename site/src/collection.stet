// What the player has finished, which the browser keeps between visits.
import storage
import ./rules/album
import ./rules/attempt { Attempt }
import ./rules/scores { Best, Grade, Scores }
import ./rules/source { Source }

live album_scores = storage.slot("scores", Scores())
live post_scores = storage.slot("post_scores", Scores())

// These have slots of their own, so that an earlier version can't drop them or read them as
// unaided.
live helped_album_scores = storage.slot("helped_scores", Scores())
live helped_post_scores = storage.slot("helped_post_scores", Scores())

pub live stars = count_stars()

pub fn record(source: Source, attempt: Attempt, is_helped: Bool) {
  proved require attempt.outcome() == :matched

  dips = attempt.dip_count()
  match source {
    :album(number) if is_helped => @helped_album_scores.change(it => it.record(number, dips))
    :album(number) => @album_scores.change(it => it.record(number, dips))
    :post(seed) if is_helped => @helped_post_scores.change(it => it.record(seed, dips))
    :post(seed) => @post_scores.change(it => it.record(seed, dips))
  }
}

pub fn best_on(source: Source) -> Best {
  match source {
    :album(number) => Best(number, @album_scores.value, @helped_album_scores.value)
    :post(seed) => Best(seed, @post_scores.value, @helped_post_scores.value)
  }
}

// For a post that has been won, this has to search for the par.
pub fn grade_of(source: Source) -> Grade? {
  best = best_on(source)
  if best.is_won() { best.grade(source.letter().puzzle.par()) } else { none }
}

fn count_stars() -> Int {
  var total = 0
  for number in 1..=album.letters.size { total += grade_of(:album(number))?.stars else 0 }
  total
}

pub fn first_unfinished() -> Source {
  for number in 1..=album.letters.size {
    if grade_of(:album(number)) is none { return :album(number) }
  }

  :album(1)
}
