// Where the metal went, for one melt or for several together.
import ./figures { Casting, Figures, Kg }

// These are in the order that the cutaway stacks them, from the bottom.
pub table Fate | label: Str {
  sound        | "Sound as cast"
  repaired     | "Sound after repair"
  uninspected  | "Not yet inspected"
  failed       | "Failed"
  sprues       | "Sprues"
  loss         | "Loss"
  ingots       | "Ingots"
}

pub fn fate_of(casting: Casting) -> Fate {
  finding = casting.finding else return :uninspected
  if finding.verdict is :failed { return :failed }
  if finding.repair_minutes > 0 { :repaired } else { :sound }
}

pub data Tally {
  sound: Kg = 0,
  repaired: Kg = 0,
  uninspected: Kg = 0,
  failed: Kg = 0,
  sprues: Kg = 0,
  loss: Kg = 0,
  ingots: Kg = 0,
  repair_minutes: Int = 0,
}

pub fn Tally.weight(self, fate: Fate) -> Kg {
  match fate {
    :sound => @sound
    :repaired => @repaired
    :uninspected => @uninspected
    :failed => @failed
    :sprues => @sprues
    :loss => @loss
    :ingots => @ingots
  }
}

// A casting is taken to be sound until an inspector says otherwise.
pub fn Tally.sculpture(self) -> Kg { @sound + @repaired + @uninspected }
pub fn Tally.poured(self) -> Kg { @sculpture() + @failed + @sprues + @loss }
pub fn Tally.melted(self) -> Kg { @poured() + @ingots }

pub fn tally_of(entered: Figures) -> Tally {
  // Every gram of the melt goes somewhere, and the loss is just the remainder.
  claim result.melted() == entered.furnace.melted
  claim result.loss == entered.furnace.melted - entered.accounted_for()

  // Nothing that a crew enters, or leaves out, changes how much it's held to have poured.
  claim result.poured() == entered.furnace.melted - (entered.furnace.ingots else 0)

  // A failed casting earns nothing, and every minute of repair is charged.
  claim result.sculpture() == entered.castings.values().sum(casting => {
    if casting.finding?.verdict == :failed { Kg(0) } else { casting.weighing.weight }
  })

  claim result.repair_minutes
    == entered.castings.values().sum(casting => casting.finding?.repair_minutes else 0)

  var tally = Tally {
    loss: entered.furnace.melted - entered.accounted_for(),
    ingots: entered.furnace.ingots else 0,
  }

  castings = entered.castings.values()
  for done, casting in castings {
    invariant tally.failed == castings[..done].sum(it => it.weighing.weight) - tally.sculpture()
    invariant tally.sprues == castings[..done].sum(it => it.weighing.sprues)

    weight = casting.weighing.weight
    match fate_of(casting) {
      :sound => tally.sound += weight
      :repaired => tally.repaired += weight
      :failed => tally.failed += weight
      else => tally.uninspected += weight
    }

    tally.sprues += casting.weighing.sprues
    tally.repair_minutes += casting.finding?.repair_minutes else 0
  }

  tally
}

pub fn total_of(tallies: [Tally]) -> Tally {
  Tally {
    sound: tallies.sum(it => it.sound),
    repaired: tallies.sum(it => it.repaired),
    uninspected: tallies.sum(it => it.uninspected),
    failed: tallies.sum(it => it.failed),
    sprues: tallies.sum(it => it.sprues),
    loss: tallies.sum(it => it.loss),
    ingots: tallies.sum(it => it.ingots),
    repair_minutes: tallies.sum(it => it.repair_minutes),
  }
}
