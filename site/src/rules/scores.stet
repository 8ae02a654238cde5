import json { Json }

// Collectors' words for a stamp's condition.
pub table Grade | label: Str | stars: Int {
  fair          | "Fair"     | 1
  fine          | "Fine"     | 2
  superb        | "Superb"   | 3
}

pub fn Grade.new(dips: Int, par: Int) -> Grade {
  claim result.stars == (if dips <= par { 3 } else if dips - par <= 2 { 2 } else { 1 })

  if dips <= par { :superb } else if dips <= par + 2 { :fine } else { :fair }
}

pub fn Grade.star_row(self) -> Text { "★".repeat(@stars) + "☆".repeat(3 - @stars) }

// The fewest dips in which the player has finished each envelope, by its number. The album and the
// post have one of these each.
pub type Scores { pub readonly fewest_dips: Map<Int, Int> = Map() }
pub Scores is Json

pub fn Scores.new() -> Scores { Scores {} }

pub fn Scores.record(edit self, number: Int, dips: Int) {
  claim @fewest_dips.get(number) == min(dips, (old @fewest_dips).get(number) else dips)

  // Playing again never loses a score, or makes one worse.
  claim every finished, best in old @fewest_dips {
    @fewest_dips.get(finished) is some(now) and now <= best
  }

  // No other envelope gains a score.
  claim every other, best in @fewest_dips {
    other == number or (old @fewest_dips).get(other) == best
  }

  @fewest_dips[number] = min(dips, @fewest_dips.get(number) else dips)
}
