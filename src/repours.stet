// Links a failed casting to the crew's next try at the same piece. Scores take no notice of this.
import unicode
import ../share/figures { Casting }
import ./melt { Melt }
import ./state { State }

// Gives the number of the melt in which each failed casting was poured again, by the casting's id.
pub fn find(db: State, number: Int, saved: Melt) -> Map<Text, Int> {
  // A melt may be recorded late, so the pour day counts before the number.
  later = db.melts
    .all_with_key(it => it.crew, saved.parts[0].crew_id)
    .to_list()
    .filter(
      ((other_number, other)) => (other.figures.furnace.poured_on, other_number)
        > (saved.figures.furnace.poured_on, number)
    )
    .sorted_by(((other_number, other)) => (other.figures.furnace.poured_on, other_number))

  var found = Map<Text, Int>()
  for id, casting in saved.figures.castings {
    if casting.finding?.verdict != :failed { continue }
    if later.first_where(((_, other)) => has_same_piece(other, casting)) is some((next, _)) {
      found[id] = next
    }
  }

  found
}

fn has_same_piece(other: Melt, casting: Casting) -> Bool {
  name = unicode.name_key(casting.weighing.piece)
  other.figures.castings.any((_, it) => unicode.name_key(it.weighing.piece) == name)
}
