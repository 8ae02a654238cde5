// What the player has finished, which the browser keeps between visits.
import storage
import ./rules/album
import ./rules/attempt { Attempt }
import ./rules/scores { Grade, Scores }
import ./rules/source { Number, Source }

live scores = storage.slot("scores", Scores())
pub live stars = count_stars()

pub fn record(number: Number, attempt: Attempt) {
  proved require attempt.outcome() == :matched

  dips = attempt.dip_count()
  @scores.change(it => it.record(number, dips))
}

pub fn grade_of(number: Number) -> Grade? {
  Grade(try @scores.value.fewest_dips.get(number), album.letters[number - 1].puzzle.par())
}

fn count_stars() -> Int {
  var total = 0
  for number in 1..=album.letters.size { total += grade_of(number)?.stars else 0 }
  total
}

pub fn first_unfinished() -> Source {
  for number in 1..=album.letters.size {
    if grade_of(number) is none { return :album(number) }
  }

  :album(1)
}
