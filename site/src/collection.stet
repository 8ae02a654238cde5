// What the player has finished, which the browser keeps between visits.
import storage
import ./rules/album
import ./rules/attempt { Attempt }
import ./rules/scores { Grade, Scores }
import ./rules/source { Source }

live album_scores = storage.slot("scores", Scores())
live post_scores = storage.slot("post_scores", Scores())
pub live stars = count_stars()

pub fn record(source: Source, attempt: Attempt) {
  proved require attempt.outcome() == :matched

  dips = attempt.dip_count()
  match source {
    :album(number) => @album_scores.change(it => it.record(number, dips))
    :post(seed) => @post_scores.change(it => it.record(seed, dips))
  }
}

pub fn fewest_dips(source: Source) -> Int? {
  match source {
    :album(number) => @album_scores.value.fewest_dips.get(number)
    :post(seed) => @post_scores.value.fewest_dips.get(seed)
  }
}

// For a post that has been won, this has to search for the par.
pub fn grade_of(source: Source) -> Grade? {
  Grade(try fewest_dips(source), source.letter().puzzle.par())
}

fn count_stars() -> Int {
  var total = 0
  for number in 1..=album.letters.size { total += grade_of(:album(number))?.stars else 0 }
  total
}

pub fn first_unfinished() -> Source {
  for number in 1..=album.letters.size {
    if grade_of(:album(number)) is none { return :album(number) }
  }

  :album(1)
}
