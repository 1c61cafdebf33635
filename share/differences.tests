import time
import ./figures { Furnace, Weighing }

fn with_casting(furnace: Furnace, casting: Casting) -> Figures {
  var entered = Figures { furnace }
  entered.castings["a"] = casting
  entered
}

test "only what has changed is listed, with its old figure" {
  furnace = Furnace { poured_on: time.date(Moment.epoch()), melted: 30, ingots: 6 }
  heron = Weighing { piece: "Heron", weight: 10, sprues: 4 }
  before = with_casting(furnace, Casting { weighing: heron })
  after = with_casting(
    Furnace { ..furnace, ingots: 7.5 },
    Casting { weighing: Weighing { ..heron, sprues: 3 } },
  )
  expect between(before, after) == [
    Difference { label: "Ingots", before: "6.00 kg", after: "7.50 kg" },
    Difference { label: "Heron, sprues", before: "4.00 kg", after: "3.00 kg" },
  ]
}

test "no change goes unlisted" (
  furnace: Furnace,
  other_furnace: Furnace,
  casting: Casting,
  other: Casting,
) {
  before = with_casting(furnace, casting)
  is_same = other.weighing == casting.weighing and other.finding == casting.finding
  expect between(before, with_casting(furnace, other)).is_empty() == is_same
  expect between(before, with_casting(other_furnace, casting)).is_empty()
    == (other_furnace == furnace)
}
