// What a logbook says about where a weight came from.
import ../../share/figures { Kg, Weighing }
import ../../src/ledger { FurnaceWeights, ShownEntry }

// Names who entered one of the furnace's weights as it now stands.
pub fn entered_by(log: [ShownEntry], weight: fn(FurnaceWeights?) -> Kg?) -> Text {
  latest = log.last_where(
    entry => entry.weights is some(:furnace(was, now)) and weight(now) != weight(was)
  )
  if latest is some(entry) { return entry.author }

  // The first release's entries have no weights, so it could have been any of those.
  unclear =
    log.filter(entry => entry.weights is none and entry.deed is :recorded | :changed_furnace)
  unclear.group_by(entry => copy entry.author).keys().join(" or ")
}

// Lists the weights that each casting had before they were changed, oldest first, by its id. A
// new name alone doesn't need review, so it adds nothing.
pub fn earlier_weights(log: [ShownEntry]) -> Map<Text, List<Weighing>> {
  var found = Map<Text, List<Weighing>>()
  for entry in log {
    if entry.needs_review and entry.weights is some(:casting(id, some(was), some(_))) {
      found.get_or_insert(id, []).push(was)
    }
  }

  found
}
