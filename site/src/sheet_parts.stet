// The parts of the melt that a screen shows.
import ../../share/pour { Pour }
import ../../src/ledger { Sheet, ShownPart }

pub fn pour_of(sheet: Sheet, part: ShownPart) -> Pour {
  from sheet

  Pour {
    figures: sheet.figures,
    part: part.index,
    is_settled: part.is_settled,
    is_void: sheet.is_void,
  }
}
