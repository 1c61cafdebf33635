// A corrected figure keeps its old values beside it, struck through.
import ../../share/figures { Figures }
import ../../src/ledger { Sheet }

// Lists what one figure was before each correction that changed it.
pub fn replaced(sheet: Sheet, figure: fn(Figures) -> Text?) -> List<Text> {
  claim every correction in sheet.corrections {
    if figure(correction.before) is some(was) and figure(correction.after) != was {
      result.has(was)
    }
  }

  sheet.corrections.filter_map(correction => {
    before = figure(correction.before)
    if before == figure(correction.after) { none } else { before }
  })
}

pub view Struck(values: List<Text>) {
  for i, value in values key i { <del>{value}</del> " " }
}

// One line of a `.figures` list.
pub view Figure(label: Str, value: Str, was: List<Text> = []) {
  <div><dt>{label}</dt><dd><Struck values={was}/>{value}</dd></div>
}
