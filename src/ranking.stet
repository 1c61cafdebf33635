// How melts add up to a crew's score, and how scores become ranks.
import ../share/figures { Kg }
import ../share/pour { Pour }
import ../share/score { Points }
import ../share/tally { Fate, Tally, metal_in_part, repairs_in_part, total_of }

pub data CrewTotal { metal: Tally, melt_count: Int, is_provisional: Bool }

// Whether `total` is what these pours come to. No pour that has a casting is left out, however
// badly it went, and no pour makes a difference to what another adds. A void one adds nothing.
pub spec fn is_total_of(total: CrewTotal, pours: [Pour]) -> Bool {
  counted = pours.filter(is_counted)
  total.melt_count == counted.size
    and total.is_provisional == (any pour in pours { not pour.is_settled and not pour.is_void })
    and total.metal.repair_minutes == counted.sum(repairs_in_pour)
    and every fate: Fate {
      total.metal.weight(fate) == counted.sum(pour => metal_in_pour(pour, fate))
    }
}

spec fn is_counted(pour: Pour) -> Bool {
  has_casting = any _, casting in pour.figures.castings { casting.part == pour.part }
  all_have_finished = every is_finished in pour.figures.finished { is_finished }
  not pour.is_void and (pour.is_settled or has_casting or all_have_finished)
}

spec fn metal_in_pour(pour: Pour, fate: Fate) -> Kg { metal_in_part(pour.figures, pour.part, fate) }
spec fn repairs_in_pour(pour: Pour) -> Int { repairs_in_part(pour.figures, pour.part) }

// The store lets no melt be void that has a casting.
spec fn failed_in_pour(pour: Pour) -> Kg {
  if pour.is_void { Kg(0) } else { metal_in_pour(pour, :failed) }
}

// A crew is scored on all of its bronze together, so a large pour counts for more than a small one.
pub fn add_up(pours: [Pour]) -> CrewTotal {
  claim is_total_of(result, pours)

  // Every failed casting stays a failure, whatever was poured after it.
  claim result.metal.failed == pours.sum(failed_in_pour)

  claim if every pour in pours { pour.figures.is_balanced() } { result.metal.is_possible() }

  counted = pours.filter(pour => pour.is_scored())
  tallies = counted.map(pour => pour.metal())

  // The proof goes from sums over the tallies to sums over the pours. One that isn't counted has no
  // castings, and so no failures.
  prove identical(counted, pours.filter(is_counted))
  prove tallies.sum(it => it.repair_minutes) == counted.sum(repairs_in_pour)
  prove every fate: Fate {
    tallies.sum(it => it.weight(fate)) == counted.sum(pour => metal_in_pour(pour, fate))
  }

  prove tallies.sum(it => it.failed) == counted.sum(pour => metal_in_pour(pour, :failed))
  prove counted.sum(pour => metal_in_pour(pour, :failed)) == pours.sum(failed_in_pour)

  CrewTotal {
    metal: total_of(tallies),
    melt_count: counted.size,
    is_provisional: not pours.all(pour => pour.is_settled or pour.is_void),
  }
}

// Whatever a crew pours next, its earlier failures, losses and repairs all still count.
pub proof fn repouring_erases_nothing(
  earlier: [Pour],
  repour: Pour,
  was: CrewTotal,
  now: CrewTotal,
) {
  require is_total_of(was, earlier) and is_total_of(now, earlier + [repour])
  require repour.figures.is_balanced()
  claim every fate: Fate { now.metal.weight(fate) >= was.metal.weight(fate) }
  claim now.metal.repair_minutes >= was.metal.repair_minutes
}

// A crew's total is just what it would be if a void melt had never been recorded.
pub proof fn void_melt_changes_no_total(
  earlier: [Pour],
  void: Pour,
  later: [Pour],
  total: CrewTotal,
) {
  require void.is_void
  claim is_total_of(total, earlier + [void] + later) == is_total_of(total, earlier + later)
}

// Crews that tie share a rank, and the next rank is skipped.
pub fn rank_among(everyone: [Points], points: Points) -> Int {
  1 + everyone.count(other => other > points)
}

pub proof fn higher_score_ranks_ahead(everyone: [Points], higher: Points, lower: Points) {
  require everyone.has(higher) and higher > lower
  claim rank_among(everyone, higher) < rank_among(everyone, lower)
}
