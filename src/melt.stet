// A melt as it's saved. It's one row, so a rule can see all that has been entered about it.
import time
import server/store
import ../share/figures { Figures, MeltWeight, Reason, Weighing, Weight }
import ../share/pour { Pour }

// What someone did to a melt. A case's `Text` is the name of the piece.
pub type Deed =
  | recorded
  | changed_furnace
  | weighed(Text)
  | reweighed(Text)
  | removed(Text)
  | inspected(Text)
  | reinspected(Text)
  | signed_off
  | discarded(Reason)
  | finished
  | reopened
  | added_crew(part: Int)

pub data FurnaceWeights { melted: MeltWeight, ingots: Weight? }

// Entering ingots that were unweighed replaces nothing.
pub fn FurnaceWeights.replaces(self, was: FurnaceWeights) -> Bool {
  @melted != was.melted or (was.ingots is not none and @ingots != was.ingots)
}

// The weights that a deed was about, from just before it and just after. A side is none if the melt
// or the casting wasn't there.
pub type Weights =
  | furnace(was: FurnaceWeights?, now: FurnaceWeights)
  | casting(id: Text, was: Weighing?, now: Weighing?)

// `weights` is none if the deed has nothing to do with them, and in all of the first release's
// entries. `part` is none if the deed was to the whole melt, and in entries from before parts.
pub data Entry {
  author_id: Text,
  at: Moment,
  deed: Deed,
  weights: Weights? = none,
  part: Int? = none,
}

// Whether a crew could hide a bad pour by this deed, so that the inspector has to be shown it.
pub fn Entry.needs_review(self) -> Bool {
  match (@deed, @weights) {
    (:removed(_), _) => true
    (_, some(:furnace(some(was), now))) => now.replaces(was)
    (_, some(:casting(_, some(was), some(now)))) =>
      was.weight != now.weight or was.sprues != now.sprues
    (:changed_furnace | :reweighed(_), none) => true  // An old entry doesn't say what changed.
    else => false
  }
}

// This keeps all of the melt's figures, from just before it and just after.
pub data Correction {
  author_id: Text,
  at: Moment,
  reason: Reason,
  old_figures: Figures,
  new_figures: Figures,
}

// One crew's part in a melt.
pub data Part {
  crew_id: Text,
  // Whoever was on the crew when it was put in the melt, or has weighed for it since.
  hand_ids: List<Text>,
  is_settled: Bool = false,
}

pub data Melt {
  parts: List<Part>,  // in the order that their crews were picked or added
  figures: Figures,
  is_void: Bool = false,  // Its last entry says who discarded it, when and why.
  log: List<Entry> = [],
  corrections: List<Correction> = [],
}

pub fn Melt.is_settled(self) -> Bool { @parts.all(part => part.is_settled) }

// One part's score rests on every weight in the melt, so its sign-off locks them all.
pub fn Melt.is_locked(self) -> Bool { @parts.any(part => part.is_settled) }

// The mutations and the store's rules both rely on this, so it claims what it means.
pub fn Melt.settled_parts_are_complete(self) -> Bool {
  claim result == (every i, part in @parts {
    if part.is_settled { @figures.is_complete(i) }
  })

  for i, part in @parts {
    if part.is_settled and not @figures.is_complete(i) { return false }
  }

  true
}

pub fn Melt.part_of(self, crew_id: Str) -> Int? {
  claim (result is none) == (every part in @parts { part.crew_id != crew_id })
  claim if result is some(i) { @parts.get(i)?.crew_id == crew_id }

  @parts.find_where(part => part.crew_id == crew_id)
}

pub fn Melt.pour(self, part: Int) -> Pour {
  Pour { figures: @figures, part, is_settled: @parts[part].is_settled, is_void: @is_void }
}

// A crew has this many days after the pour's, by the date in UTC.
const days_to_weigh = 7

pub fn Melt.is_overdue(self, now: Moment) -> Bool {
  time.days_between(@figures.furnace.poured_on, time.date(now)) > days_to_weigh
}

pub fn Melt.first_overdue_day(self) -> time.Date {
  @figures.furnace.poured_on.plus_days(days_to_weigh + 1)
    else panic("a melt is never dated far ahead")
}

// A lone crew doesn't say when it has finished, so while it has no casting, it may be yet to weigh.
pub fn Melt.is_too_early_to_sign_off(self, now: Moment) -> Bool {
  @parts.size == 1 and @figures.castings.size == 0 and not @is_overdue(now)
}

pub Melt is store.Row {
  version = 2

  fn upgrade(take old: MeltV1) -> Melt {
    Melt {
      parts: [Part { crew_id: old.crew_id, hand_ids: old.hand_ids, is_settled: old.is_settled }],
      figures: old.figures,
      is_void: old.is_void,
      log: old.log,
      corrections: old.corrections,
    }
  }
}

// A melt as the first two releases saved it, with one crew.
data MeltV1 {
  crew_id: Text,
  hand_ids: List<Text>,
  figures: Figures,
  is_settled: Bool = false,
  is_void: Bool = false,
  log: List<Entry> = [],
  corrections: List<Correction> = [],
}

pub MeltV1 is store.Row
