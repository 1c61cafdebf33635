// A corrected figure keeps its old values beside it, struck through.
import ../../share/figures { Figures }
import ../../share/pour { Pour }
import ../../share/sharing { share_of }
import ../../src/ledger { Sheet, ShownEntry }
import ./wording { kg, points_or_dash }

// Lists what one figure was before each correction that changed it.
pub fn replaced(sheet: Sheet, figure: fn(Figures) -> Text?) -> List<Text> {
  claim every correction in sheet.corrections {
    if figure(correction.before) is some(was) and figure(correction.after) != was {
      result.has(was)
    }
  }

  sheet.corrections.filter_map(correction => {
    before = figure(correction.before)
    if before == figure(correction.after) { none } else { before }
  })
}

pub fn replaced_points(sheet: Sheet, part: Int) -> List<Text> {
  replaced(sheet, it => points_for(sheet, it, part))
}

pub fn replaced_shares(sheet: Sheet, part: Int) -> List<Text> {
  replaced(sheet, it => share_for(it, part))
}

// The share of the loss that a part had with these figures. It's none if the part wasn't there yet,
// or its crew was still alone.
pub fn share_for(entered: Figures, part: Int) -> Text? {
  if entered.is_shared() and entered.has_part(part) { kg(share_of(entered, part)) } else { none }
}

// The score that a part had with these figures. It's none if the part wasn't scored yet, as when
// the technician adds its first casting before the sign-off.
pub fn points_for(sheet: Sheet, entered: Figures, part: Int) -> Text? {
  if not entered.has_part(part) { return none }

  // A correction doesn't keep whether the part was settled. That only matters for a lone crew with
  // no casting, since any other part is scored before it can be signed off.
  is_settled = not entered.is_shared() and was_settled_empty(sheet.log)
  pour = Pour { figures: entered, part, is_settled, is_void: sheet.is_void }
  points_or_dash((try pour.outcome()).points)
}

// Whether a lone crew's melt was signed off with no casting, which is so just if the sign-off came
// before any inspection. Then it came before every correction too, since an unsettled melt's needs
// an inspected casting, or adds one. Otherwise the melt has had a casting ever since that
// inspection, so any figures without one are from before the sign-off.
fn was_settled_empty(log: [ShownEntry]) -> Bool {
  log.first_where(entry => entry.deed is :inspected(_) | :signed_off)?.deed == :signed_off
}

pub view Struck(values: List<Text>) {
  for i, value in values key i { <del>{value}</del> " " }
}

// One line of a `.figures` list.
pub view Figure(label: Str, value: Str, was: List<Text> = []) {
  <div><dt>{label}</dt><dd><Struck values={was}/>{value}</dd></div>
}
