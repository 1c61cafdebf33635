// How melts add up to a crew's score, and how scores become ranks.
import ../share/score { Points }
import ../share/stage { stage_of }
import ../share/tally { Tally, tally_of, total_of }
import ./melt { Melt }

pub data CrewTotal { metal: Tally, melt_count: Int, is_provisional: Bool }

// A crew is scored on all of its bronze together, so a large pour counts for more than a small one.
pub fn add_up(melts: [Melt]) -> CrewTotal {
  claim result.is_provisional == (any saved in melts { not saved.is_settled })

  // No melt that has a casting is left out, however badly it went.
  claim result.melt_count
    == melts.count(saved => saved.is_settled or saved.figures.castings.size > 0)

  counted = melts.filter(saved => stage_of(saved.figures, saved.is_settled).counts())
  CrewTotal {
    metal: total_of(counted.map(saved => tally_of(saved.figures))),
    melt_count: counted.size,
    is_provisional: not melts.all(saved => saved.is_settled),
  }
}

// Crews that tie share a rank, and the next rank is skipped.
pub fn rank_among(everyone: [Points], points: Points) -> Int {
  1 + everyone.count(other => other > points)
}

pub proof fn higher_score_ranks_ahead(everyone: [Points], higher: Points, lower: Points) {
  require everyone.has(higher) and higher > lower
  claim rank_among(everyone, higher) < rank_among(everyone, lower)
}
