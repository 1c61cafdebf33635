import time
import ./figures { Finding, Furnace, Weighing, Weight }

fn casting(weight: Weight, sprues: Weight, finding: Finding?) -> Casting {
  Casting { weighing: Weighing { piece: "Piece", weight, sprues }, finding }
}

// A melt of 30 kg, with a casting of each kind.
fn mixed_melt(ingots: Weight?) -> Figures {
  var entered = Figures {
    furnace: Furnace { poured_on: time.date(Moment.epoch()), melted: 30, ingots },
  }

  entered.castings["a"] = casting(8, 2.5, Finding { verdict: :passed })
  entered.castings["b"] = casting(4, 1.25, Finding { verdict: :passed, repair_minutes: 90 })
  entered.castings["c"] = casting(3, 0.5, Finding { verdict: :failed, repair_minutes: 20 })
  entered.castings["d"] = casting(2, 1, none)
  entered
}

test "each casting goes under its own fate, and the remainder is loss" {
  expect tally_of(mixed_melt(6)) == Tally {
    sound: 8,
    repaired: 4,
    uninspected: 2,
    failed: 3,
    sprues: 5.25,
    loss: 1.75,
    ingots: 6,
    repair_minutes: 110,
  }
}

test "all of a melt counts as poured until its ingots are weighed" {
  metal = tally_of(mixed_melt(none))
  expect metal.poured() == 30 and metal.loss == 7.75
}

test "a total adds up each fate" {
  expect total_of([]) == Tally {}
  expect total_of([tally_of(mixed_melt(6)), tally_of(mixed_melt(1))]) == Tally {
    sound: 16,
    repaired: 8,
    uninspected: 4,
    failed: 6,
    sprues: 10.5,
    loss: 8.5,
    ingots: 7,
    repair_minutes: 220,
  }
}
