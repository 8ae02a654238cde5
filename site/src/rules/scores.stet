import json { Json }

// Collectors' words for a stamp's condition.
pub table Grade | label: Str | stars: Int {
  fair          | "Fair"     | 1
  fine          | "Fine"     | 2
  superb        | "Superb"   | 3
}

pub fn Grade.new(dips: Int, par: Int, is_helped: Bool) -> Grade {
  spec usual = if dips <= par { 3 } else if dips - par <= 2 { 2 } else { 1 }
  claim result.stars == (if is_helped { min(usual, 2) } else { usual })

  // A helped win never earns three stars.
  claim if is_helped { result.stars < 3 }

  if dips <= par and not is_helped { :superb } else if dips <= par + 2 { :fine } else { :fair }
}

pub fn Grade.star_row(self) -> Text { "★".repeat(@stars) + "☆".repeat(3 - @stars) }

// The fewest dips in which the player has finished each envelope, by its number. The album and the
// post each have one of these for unaided wins, and another for helped ones.
pub type Scores { pub readonly fewest_dips: Map<Int, Int> = Map() }
pub Scores is Json

pub fn Scores.new() -> Scores { Scores {} }

pub fn Scores.record(edit self, number: Int, dips: Int) {
  claim @fewest_dips.get(number) == min(dips, (old @fewest_dips).get(number) else dips)

  // Playing again never loses a score, or makes one worse.
  claim every finished, best in old @fewest_dips {
    @fewest_dips.get(finished) is some(now) and now <= best
  }

  // No other envelope gains a score.
  claim every other, best in @fewest_dips {
    other == number or (old @fewest_dips).get(other) == best
  }

  @fewest_dips[number] = min(dips, @fewest_dips.get(number) else dips)
}

// The fewest dips of one envelope's wins, of each kind.
pub data Best { unaided: Int?, helped: Int? }

pub fn Best.new(number: Int, unaided: Scores, helped: Scores) -> Best {
  Best { unaided: unaided.fewest_dips.get(number), helped: helped.fewest_dips.get(number) }
}

pub fn Best.is_won(self) -> Bool { @unaided is not none or @helped is not none }

pub fn Best.grade(self, par: Int) -> Grade? {
  claim (result is not none) == @is_won()
  claim stars_of(result) == max(
    if @unaided is some(dips) { Grade(dips, par, false).stars } else { 0 },
    if @helped is some(dips) { Grade(dips, par, true).stars } else { 0 },
  )

  unaided = @unaided.map(dips => Grade(dips, par, false))
  helped = @helped.map(dips => Grade(dips, par, true))
  if (helped?.stars else 0) > (unaided?.stars else 0) { helped } else { unaided }
}

spec fn stars_of(grade: Grade?) -> Int { grade?.stars else 0 }

// Keeping only the fewest dips of each kind, as `Scores.record` does, loses no win's stars.
pub proof fn best_is_most_earned(was: Best, now: Best, dips: Int, par: Int, is_helped: Bool) {
  require if is_helped {
    now.unaided == was.unaided and now.helped == min(dips, was.helped else dips)
  } else {
    now.helped == was.helped and now.unaided == min(dips, was.unaided else dips)
  }

  claim stars_of(now.grade(par)) == max(stars_of(was.grade(par)), Grade(dips, par, is_helped).stars)
}
