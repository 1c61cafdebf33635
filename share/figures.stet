// The figures that people enter about a melt. A form shows the message that follows each `where`.
import time

pub type Kg = Decimal(2)

// The upper limit catches a weight that was typed in grams.
pub type Weight = Kg where 0 <= it <= 1_000, "Enter kilograms, from 0 to 1,000."
pub type MeltWeight = Kg where 0 < it <= 1_000, "Enter kilograms, above 0 and up to 1,000."
pub type Minutes = Int where 0 <= it <= 12_000, "Enter whole minutes, from 0 to 12,000."
pub type Note = Text where it.char_count() <= 500, "Keep this to 500 characters."

pub type PieceName = Text
  where not it.is_blank() and it.char_count() <= 60, "Name the piece, in up to 60 characters."

pub type Reason = Text
  where not it.is_blank() and it.char_count() <= 300, "Say why, in up to 300 characters."

// The furnace lead's figures. `ingots` is none until they've cooled and been weighed.
pub data Furnace {
  poured_on: time.Date,
  melted: MeltWeight,
  ingots: Weight? = none,
  note: Note = "",
}

// The crew's figures for one casting. `weight` is what's left once the sprues are cut off.
pub data Weighing { piece: PieceName, weight: Weight, sprues: Weight }

pub type Verdict = passed | failed

pub table Flaw | label: Str {
  shrinkage    | "Shrinkage"
  porosity     | "Gas porosity"
  misrun       | "Misrun"
  cold_shut    | "Cold shut"
  inclusion    | "Inclusions"
  hot_tear     | "Hot tear"
  other        | "Other"
}

// The inspector's figures for one casting. The verdict is on the casting after any repairs.
pub data Finding {
  verdict: Verdict,
  flaws: List<Flaw> = [],
  repair_minutes: Minutes = 0,
  note: Note = "",
}

// `part` says whose it is, by that crew's position among its melt's crews. The first two releases
// saved none, since a melt had just one crew, so the default reads their castings as that crew's.
pub data Casting { weighing: Weighing, finding: Finding? = none, part: Int = 0 }

pub data Figures {
  furnace: Furnace,
  castings: Map<Text, Casting> = Map(),  // by id, in the order that they were weighed
  // Whether each part's crew has finished weighing. A crew that pours alone never says so. Its size
  // is also the count of parts, which lets a correction's old figures be scored by themselves. The
  // first two releases didn't save it, so the default gives their melts one part.
  finished: List<Bool> = [false],
}

pub fn Figures.is_shared(self) -> Bool { @finished.size > 1 }
pub fn Figures.all_have_finished(self) -> Bool { not @finished.has(false) }

// A correction's figures have no part for a crew that was added after it.
pub fn Figures.has_part(self, part: Int) -> Bool { part < @finished.size }

pub fn Figures.has_casting(self, part: Int) -> Bool {
  @castings.any((_, casting) => casting.part == part)
}

pub fn Figures.castings_of(self, part: Int) -> List<Casting> {
  claim identical(result, @castings.values().filter(casting => casting.part == part))

  var found = @castings.values()
  found.retain(casting => casting.part == part)
  found
}

// What one crew's castings and sprues weigh together, whether or not they failed.
pub fn Figures.metal_of(self, part: Int) -> Kg {
  @castings.values()
    .sum(it => if it.part == part { it.weighing.weight + it.weighing.sprues } else { Kg(0) })
}

// What the castings, sprues and ingots weigh together.
pub fn Figures.accounted_for(self) -> Kg {
  on_the_scale =
    @castings.values().sum(casting => casting.weighing.weight + casting.weighing.sprues)
  on_the_scale + (@furnace.ingots else 0)
}

pub fn Figures.loss(self) -> Kg { @furnace.melted - @accounted_for() }

// The mutations and the store's rules both rely on the next two, so each claims what it means.
pub fn Figures.is_balanced(self) -> Bool {
  spec cast = @castings.values().sum(it => it.weighing.weight)
  spec sprues = @castings.values().sum(it => it.weighing.sprues)
  claim result == (cast + sprues + (@furnace.ingots else 0) <= @furnace.melted)

  @accounted_for() <= @furnace.melted
}

// Whether everything is in that one part's sign-off needs.
pub fn Figures.is_complete(self, part: Int) -> Bool {
  spec is_inspected = every _, casting in @castings {
    casting.part != part or casting.finding is not none
  }

  spec is_weighed = @finished.size <= 1 or every is_finished in @finished { is_finished }
  claim result == (is_inspected and is_weighed and @furnace.ingots is not none)

  @furnace.ingots is not none
    and not @awaits_inspection(part)
    and (not @is_shared() or @all_have_finished())
}

pub fn Figures.awaits_inspection(self, part: Int) -> Bool {
  @castings.any((_, casting) => casting.part == part and casting.finding is none)
}

// The figures that one part's sign-off rests on, which leave out the other parts' findings.
pub fn Figures.bearing_on(self, part: Int) -> Figures {
  var kept = copy self
  for _, edit casting in kept.castings {
    if casting.part != part { casting.finding = none }
  }

  kept
}
