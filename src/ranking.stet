// How melts add up to a crew's score, and how scores become ranks.
import ../share/figures { Kg }
import ../share/score { Points }
import ../share/stage { stage_of }
import ../share/tally { Fate, Tally, metal_under, repairs_in, tally_of, total_of }
import ./melt { Melt }

pub data CrewTotal { metal: Tally, melt_count: Int, is_provisional: Bool }

// Whether `total` is what these melts come to. No melt that has a casting is left out, however
// badly it went, and no melt makes a difference to what another adds. A void one adds nothing.
pub spec fn is_total_of(total: CrewTotal, melts: [Melt]) -> Bool {
  counted = melts.filter(is_counted)
  total.melt_count == counted.size
    and total.is_provisional
      == (any saved in melts { not saved.is_settled() and not saved.is_void })
    and total.metal.repair_minutes == counted.sum(saved => repairs_in(saved.figures))
    and every fate: Fate {
      total.metal.weight(fate) == counted.sum(saved => metal_under(saved.figures, fate))
    }
}

spec fn is_counted(saved: Melt) -> Bool {
  not saved.is_void and (saved.is_settled() or saved.figures.castings.size > 0)
}

// The store lets no melt be void that has a casting.
spec fn failed_in(saved: Melt) -> Kg {
  if saved.is_void { Kg(0) } else { metal_under(saved.figures, :failed) }
}

// A crew is scored on all of its bronze together, so a large pour counts for more than a small one.
pub fn add_up(melts: [Melt]) -> CrewTotal {
  claim is_total_of(result, melts)

  // Every failed casting stays a failure, whatever was poured after it.
  claim result.metal.failed == melts.sum(failed_in)

  claim if every saved in melts { saved.figures.is_balanced() } { result.metal.is_possible() }

  counted =
    melts.filter(saved => stage_of(saved.figures, saved.is_settled(), saved.is_void).counts())
  tallies = counted.map(saved => tally_of(saved.figures))

  // The proof goes from sums over the tallies to sums over the melts. One that isn't counted has no
  // castings, and so no failures.
  prove identical(counted, melts.filter(is_counted))
  prove tallies.sum(it => it.repair_minutes) == counted.sum(saved => repairs_in(saved.figures))
  prove every fate: Fate {
    tallies.sum(it => it.weight(fate)) == counted.sum(saved => metal_under(saved.figures, fate))
  }

  prove tallies.sum(it => it.failed) == counted.sum(saved => metal_under(saved.figures, :failed))
  prove counted.sum(saved => metal_under(saved.figures, :failed)) == melts.sum(failed_in)

  CrewTotal {
    metal: total_of(tallies),
    melt_count: counted.size,
    is_provisional: not melts.all(saved => saved.is_settled() or saved.is_void),
  }
}

// Whatever a crew pours next, its earlier failures, losses and repairs all still count.
pub proof fn repouring_erases_nothing(
  earlier: [Melt],
  repour: Melt,
  was: CrewTotal,
  now: CrewTotal,
) {
  require is_total_of(was, earlier) and is_total_of(now, earlier + [repour])
  require repour.figures.is_balanced()
  claim every fate: Fate { now.metal.weight(fate) >= was.metal.weight(fate) }
  claim now.metal.repair_minutes >= was.metal.repair_minutes
}

// A crew's total is just what it would be if a void melt had never been recorded.
pub proof fn void_melt_changes_no_total(
  earlier: [Melt],
  void: Melt,
  later: [Melt],
  total: CrewTotal,
) {
  require void.is_void
  claim is_total_of(total, earlier + [void] + later) == is_total_of(total, earlier + later)
}

// Crews that tie share a rank, and the next rank is skipped.
pub fn rank_among(everyone: [Points], points: Points) -> Int {
  1 + everyone.count(other => other > points)
}

pub proof fn higher_score_ranks_ahead(everyone: [Points], higher: Points, lower: Points) {
  require everyone.has(higher) and higher > lower
  claim rank_among(everyone, higher) < rank_among(everyone, lower)
}
