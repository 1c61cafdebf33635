// A melt as it's saved. It's one row, so a rule can see all that has been entered about it.
import ../share/figures { Figures, Reason }

// What someone did to a melt. A case's text is the name of the piece.
pub type Deed =
  | recorded
  | changed_furnace
  | weighed(Text)
  | reweighed(Text)
  | removed(Text)
  | inspected(Text)
  | reinspected(Text)
  | signed_off

pub data Entry { author_id: Text, at: Moment, deed: Deed }

// This keeps all of the melt's figures, from just before it and just after.
pub data Correction {
  author_id: Text,
  at: Moment,
  reason: Reason,
  old_figures: Figures,
  new_figures: Figures,
}

pub data Melt {
  crew_id: Text,
  // Whoever was on the crew when this was recorded, or has weighed its castings since.
  hand_ids: List<Text>,
  figures: Figures,
  is_settled: Bool = false,
  log: List<Entry> = [],
  corrections: List<Correction> = [],
}
