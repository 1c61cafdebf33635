// A score is the share of poured bronze that became sound sculpture, less a penalty for repairs.
import ./figures { Kg }
import ./tally { Tally }

// A point is one percent of the bronze that was poured.
pub type Points = Decimal(1)

// Repairs are charged in bronze and not in points, so a crew isn't punished for pouring often.
pub const forfeit_per_minute: Kg = 0.01

// `pour_day` is what the score would be if inspection had found nothing.
pub data Score { share: Points, penalty: Points, pour_day: Points }

pub fn Score.points(self) -> Points { @share - @penalty }

pub fn forfeit(metal: Tally) -> Kg { forfeit_per_minute * metal.repair_minutes }

// Whether `points` is 100 × part / whole, to the nearest tenth. A half goes up.
pub spec fn is_percent(points: Points, part: Kg, whole: Kg) -> Bool {
  -whole.units < 2 * (points.units * whole.units - 1_000 * part.units) <= whole.units
}

// The sculpture that's left once repairs have forfeited 0.6 kg an hour, which is 10 g a minute.
spec fn kept(metal: Tally) -> Kg { metal.sculpture() - Kg(0.01) * metal.repair_minutes }

// Returns none if no bronze was poured.
pub fn score_of(metal: Tally) -> Score? {
  claim (result is none) == (metal.poured() <= 0)

  // This is README.md's formula.
  claim if result is some(score) and metal.is_possible() {
    is_percent(score.points(), kept(metal), metal.poured())
      and is_percent(score.share, metal.sculpture(), metal.poured())
      and is_percent(score.pour_day, metal.sculpture() + metal.failed, metal.poured())
      and score.points() == score.share - score.penalty
  }

  // Nobody is credited with more bronze than they poured.
  claim if result is some(score) and metal.is_possible() { score.pour_day <= 100 }

  // Failures and repairs never lift a score above its pour-day figure.
  claim if result is some(score)
      and metal.sculpture() >= 0
      and metal.failed >= 0
      and metal.repair_minutes >= 0 {
    score.points() <= score.pour_day
  }

  poured = metal.poured()
  if poured <= 0 { return none }

  // The score is rounded once, or else two crews could swap. The penalty takes up the difference,
  // so that the sum on the page adds up.
  share = percent(metal.sculpture(), poured)
  Score {
    share,
    penalty: share - percent(metal.sculpture() - forfeit(metal), poured),
    pour_day: percent(metal.sculpture() + metal.failed, poured),
  }
}

// Whatever the sizes of two pours, rounding never puts the worse one ahead.
pub proof fn rounding_swaps_nobody(better: Tally, worse: Tally) {
  require better.is_possible() and worse.is_possible()
  require kept(better).units * worse.poured().units >= kept(worse).units * better.poured().units
  claim if score_of(better) is some(ahead) and score_of(worse) is some(behind) {
    behind.points() <= ahead.points()
  }

  if score_of(better) is some(ahead) and score_of(worse) is some(behind) {
    nearest_keeps_order(
      behind.points().units,
      1_000 * kept(worse).units,
      worse.poured().units,
      ahead.points().units,
      1_000 * kept(better).units,
      better.poured().units,
    )
  }
}

// If a / b <= c / d, the same goes for `low` and `high`, which are the whole numbers nearest them.
proof fn nearest_keeps_order(low: Int, a: Int, b: Int, high: Int, c: Int, d: Int) {
  require b > 0 and d > 0 and a * d <= c * b
  require 2 * (low * b - a) <= b and -d < 2 * (high * d - c)
  claim low <= high

  prove (2 * a - (2 * low - 1) * b) * d >= 0
  prove ((2 * high + 1) * d - 2 * c) * b > 0
  prove (high + 1 - low) * (b * d) > 0
}

// Of two equal pours, the one with less sound sculpture or longer repairs never scores higher.
pub proof fn worse_work_never_wins(better: Tally, worse: Tally) {
  require better.poured() == worse.poured()
  require 0 <= worse.sculpture() <= better.sculpture()
  require 0 <= better.repair_minutes <= worse.repair_minutes
  claim if score_of(better) is some(ahead) and score_of(worse) is some(behind) {
    behind.points() <= ahead.points()
  }

  if better.poured() > 0 {
    percent_keeps_order(kept(worse), kept(better), better.poured())
  }
}

// Nor does it tie, once the lost sculpture or the extra repairs are worth a tenth of a point.
pub proof fn worse_work_costs_points(better: Tally, worse: Tally) {
  require better.poured() == worse.poured()
  require 0 <= worse.sculpture() <= better.sculpture()
  require 0 <= better.repair_minutes <= worse.repair_minutes
  require (better.sculpture() - worse.sculpture()) * 1_000 >= worse.poured()
    or Kg(10) * (worse.repair_minutes - better.repair_minutes) >= worse.poured()
  claim if score_of(better) is some(ahead) and score_of(worse) is some(behind) {
    behind.points() < ahead.points()
  }

  if better.poured() > 0 {
    percent_keeps_order(kept(worse), kept(better), better.poured())
  }
}

proof fn percent_keeps_order(less: Kg, more: Kg, whole: Kg) {
  require less <= more and whole > 0
  claim percent(less, whole) <= percent(more, whole)
  claim if (more - less) * 1_000 >= whole { percent(less, whole) < percent(more, whole) }
}

// Rounds to the nearest tenth, and a half goes up.
pub fn percent(part: Kg, whole: Kg) -> Points {
  require whole > 0
  claim is_percent(result, part, whole)

  Points.units((part.units * 2_000 + whole.units).floor_div(whole.units * 2))
}
