// The parts of the melt that a screen shows.
import ../../share/pour { Pour }
import ../../src/ledger { Sheet, ShownPart }

pub fn pour_of(sheet: Sheet, part: ShownPart) -> Pour {
  from sheet

  Pour {
    figures: sheet.figures,
    part: part.index,
    is_settled: part.is_settled,
    is_void: sheet.is_void,
  }
}

// The id of a part's section on the melt's page, which a notice links to.
pub fn section_id(sheet: Sheet, part: ShownPart) -> HtmlName {
  if sheet.figures.is_shared() { "part-{part.index}" } else { "castings" }
}
