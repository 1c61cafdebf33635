// Links a failed casting to the crew's next try at the same piece. Scores take no notice of this.
import unicode
import ../share/figures { Casting }
import ./melt { Melt }
import ./state { State }

// Gives the number of the melt in which each failed casting was poured again, by the casting's id.
pub fn find(db: State, number: Int, saved: Melt) -> Map<Text, Int> {
  var found = Map<Text, Int>()
  for index, part in saved.parts {
    failures =
      saved.figures.castings.filter((_, it) => it.part == index and it.finding?.verdict == :failed)
    if failures.size == 0 { continue }
    later = later_melts(db, part.crew_id, number, saved)
    for id, casting in failures {
      if later.first_where(((_, other)) => has_same_piece(other, part.crew_id, casting))
          is some((next, _)) {
        found[id] = next
      }
    }
  }

  found
}

// A melt may be recorded late, so the pour day counts before the number.
fn later_melts(db: State, crew_id: Str, number: Int, saved: Melt) -> List<(Int, Melt)> {
  db.melts
    .all_with_key(it => it.crew, crew_id)
    .to_list()
    .filter(
      ((other_number, other)) => (other.figures.furnace.poured_on, other_number)
        > (saved.figures.furnace.poured_on, number)
    )
    .sorted_by(((other_number, other)) => (other.figures.furnace.poured_on, other_number))
}

fn has_same_piece(other: Melt, crew_id: Str, casting: Casting) -> Bool {
  (name, part) = (unicode.name_key(casting.weighing.piece), other.part_of(crew_id))
  other.figures.castings.any(
    (_, it) => it.part == part and unicode.name_key(it.weighing.piece) == name
  )
}
