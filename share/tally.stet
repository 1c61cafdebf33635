// Where the metal went, for one melt, for one part of it, or for several parts together.
import ./figures { Casting, Figures, Kg }
import ./sharing { share_of }

// These are in the order that the cutaway stacks them, from the bottom.
pub table Fate | label: Str {
  sound        | "Sound as cast"
  repaired     | "Sound after repair"
  uninspected  | "Not yet inspected"
  failed       | "Failed"
  sprues       | "Sprues"
  loss         | "Loss"
  ingots       | "Ingots"
}

pub fn fate_of(casting: Casting) -> Fate {
  // Only an inspector's verdict makes a casting passed or failed.
  spec verdict = casting.finding?.verdict
  spec minutes = casting.finding?.repair_minutes else 0
  claim (result is :uninspected) == (verdict is none)
  claim (result is :failed) == (verdict == :failed)
  claim (result is :sound) == (verdict == :passed and minutes == 0)
  claim (result is :repaired) == (verdict == :passed and minutes > 0)

  finding = casting.finding else return :uninspected
  if finding.verdict is :failed { return :failed }
  if finding.repair_minutes > 0 { :repaired } else { :sound }
}

pub data Tally {
  sound: Kg = 0,
  repaired: Kg = 0,
  uninspected: Kg = 0,
  failed: Kg = 0,
  sprues: Kg = 0,
  loss: Kg = 0,
  ingots: Kg = 0,
  repair_minutes: Int = 0,
}

pub fn Tally.weight(self, fate: Fate) -> Kg {
  match fate {
    :sound => @sound
    :repaired => @repaired
    :uninspected => @uninspected
    :failed => @failed
    :sprues => @sprues
    :loss => @loss
    :ingots => @ingots
  }
}

// A casting is taken to be sound until an inspector says otherwise.
pub fn Tally.sculpture(self) -> Kg { @sound + @repaired + @uninspected }
pub fn Tally.poured(self) -> Kg { @sculpture() + @failed + @sprues + @loss }
pub fn Tally.melted(self) -> Kg { @poured() + @ingots }

// Whether none of its figures is negative, as is true of any real pour.
pub spec fn Tally.is_possible(self) -> Bool {
  @sound >= 0
    and @repaired >= 0
    and @uninspected >= 0
    and @failed >= 0
    and @sprues >= 0
    and @loss >= 0
    and @ingots >= 0
    and @repair_minutes >= 0
}

// What one layer of a melt's cutaway should weigh.
pub spec fn metal_under(entered: Figures, fate: Fate) -> Kg {
  castings = entered.castings.values()
  sprues = castings.sum(it => it.weighing.sprues)
  ingots = entered.furnace.ingots else 0
  match fate {
    :sprues => sprues
    :ingots => ingots
    :loss => entered.furnace.melted - castings.sum(it => it.weighing.weight) - sprues - ingots
    else => cast_as(castings, fate)
  }
}

spec fn cast_as(castings: [Casting], fate: Fate) -> Kg {
  castings.sum(it => if fate_of(it) == fate { it.weighing.weight } else { Kg(0) })
}

pub spec fn repairs_in_melt(entered: Figures) -> Int {
  entered.castings.values().sum(casting => casting.finding?.repair_minutes else 0)
}

pub fn tally_of(entered: Figures) -> Tally {
  claim every fate: Fate { result.weight(fate) == metal_under(entered, fate) }

  // Every gram of the melt goes somewhere, and the loss is just the remainder.
  claim result.melted() == entered.furnace.melted
  claim result.loss == entered.furnace.melted - entered.accounted_for()

  // Every saved melt is balanced, so no layer of its cutaway is negative, not even the loss.
  claim if entered.is_balanced() { result.is_possible() }

  // No casting that a crew weighs, or leaves out, changes how much it has poured.
  claim result.poured() == entered.furnace.melted - (entered.furnace.ingots else 0)

  // No metal is shown as passed unless an inspector has passed it.
  claim result.sound + result.repaired == entered.castings.values().sum(casting => {
    if casting.finding?.verdict == :passed { casting.weighing.weight } else { Kg(0) }
  })

  // A failed casting earns nothing, and every minute of repair is charged.
  claim result.sculpture() == entered.castings.values().sum(casting => {
    if casting.finding?.verdict == :failed { Kg(0) } else { casting.weighing.weight }
  })

  claim result.repair_minutes == repairs_in_melt(entered)

  tally_castings(entered.castings.values(), entered.loss(), entered.furnace.ingots else 0)
}

// What one layer of a part's cutaway should weigh. Shared ingots belong to no crew.
pub spec fn metal_in_part(entered: Figures, part: Int, fate: Fate) -> Kg {
  castings = entered.castings.values().filter(it => it.part == part)
  match fate {
    :sprues => castings.sum(it => it.weighing.sprues)
    :ingots => if entered.finished.size > 1 { Kg(0) } else { entered.furnace.ingots else 0 }
    :loss => share_of(entered, part)
    else => cast_as(castings, fate)
  }
}

pub spec fn repairs_in_part(entered: Figures, part: Int) -> Int {
  entered.castings.values()
    .filter(it => it.part == part)
    .sum(it => it.finding?.repair_minutes else 0)
}

// What one crew is scored on.
pub fn tally_of_part(entered: Figures, part: Int) -> Tally {
  claim every fate: Fate { result.weight(fate) == metal_in_part(entered, part, fate) }
  claim result.repair_minutes == repairs_in_part(entered, part)
  claim result.poured() == entered.metal_of(part) + share_of(entered, part)
  claim if entered.is_balanced() { result.is_possible() }

  ingots = if entered.is_shared() { Kg(0) } else { entered.furnace.ingots else 0 }
  tally_castings(entered.castings_of(part), share_of(entered, part), ingots)
}

spec fn all_but_ingots(metal: Tally) -> Kg {
  metal.sound + metal.repaired + metal.uninspected + metal.failed + metal.sprues + metal.loss
}

// No bronze is charged to two crews, or to none.
pub proof fn parts_add_up(entered: Figures, parts: [Tally]) {
  require parts.size == entered.finished.size and parts.size >= 1
  require every i in 0..parts.size { tally_of_part(entered, i) returns _ }
  require every i in 0..parts.size { tally_of_part(entered, i) == parts[i] }
  require parts.size == 1 or every is_finished in entered.finished { is_finished }
  require every _, casting in entered.castings { 0 <= casting.part < parts.size }
  claim parts.sum(all_but_ingots) + (entered.furnace.ingots else 0) == entered.furnace.melted

  prove tally_of_part(entered, 0) == parts[0]

  shares = sharing.shares_in(entered)
  prove every i in 0..parts.size { all_but_ingots(parts[i]) == entered.metal_of(i) + shares[i] }
  poured_adds_up(entered, parts, shares)
  metals_add_up(entered, parts.size)
}

proof fn poured_adds_up(entered: Figures, parts: [Tally], shares: [Kg]) {
  require parts.size == shares.size
  require every i in 0..parts.size { all_but_ingots(parts[i]) == entered.metal_of(i) + shares[i] }
  claim parts.sum(all_but_ingots)
    == range_list(0, parts.size).sum(part => entered.metal_of(part)) + shares.sum()

  if parts.size > 0 {
    poured_adds_up(entered, parts[..parts.size - 1], shares[..parts.size - 1])
  }
}

proof fn metals_add_up(entered: Figures, count: Size) {
  claim range_list(0, count).sum(part => entered.metal_of(part))
    == entered.castings.values()
      .sum(it => if 0 <= it.part < count { it.weighing.weight + it.weighing.sprues } else { Kg(0) })

  if count > 0 { metals_add_up(entered, count - 1) }
}

fn tally_castings(castings: [Casting], loss: Kg, ingots: Kg) -> Tally {
  var tally = Tally { loss, ingots }
  for done, casting in castings {
    invariant tally.failed == castings[..done].sum(it => it.weighing.weight) - tally.sculpture()
    invariant tally.sound == cast_as(castings[..done], :sound)
    invariant tally.repaired == cast_as(castings[..done], :repaired)
    invariant tally.uninspected == cast_as(castings[..done], :uninspected)
    invariant tally.failed == cast_as(castings[..done], :failed)
    invariant tally.sprues == castings[..done].sum(it => it.weighing.sprues)

    weight = casting.weighing.weight
    match fate_of(casting) {
      :sound => tally.sound += weight
      :repaired => tally.repaired += weight
      :failed => tally.failed += weight
      else => tally.uninspected += weight
    }

    tally.sprues += casting.weighing.sprues
    tally.repair_minutes += casting.finding?.repair_minutes else 0
  }

  tally
}

pub fn total_of(tallies: [Tally]) -> Tally {
  claim every fate: Fate { result.weight(fate) == tallies.sum(it => it.weight(fate)) }
  claim result.repair_minutes == tallies.sum(it => it.repair_minutes)
  claim if every tally in tallies { tally.is_possible() } { result.is_possible() }

  Tally {
    sound: tallies.sum(it => it.sound),
    repaired: tallies.sum(it => it.repaired),
    uninspected: tallies.sum(it => it.uninspected),
    failed: tallies.sum(it => it.failed),
    sprues: tallies.sum(it => it.sprues),
    loss: tallies.sum(it => it.loss),
    ingots: tallies.sum(it => it.ingots),
    repair_minutes: tallies.sum(it => it.repair_minutes),
  }
}
