// Finishing and reopening a crew's weighing.
import calls
import widgets/dialog
import ../../share/figures { Kg }
import ../../src/castings
import ../../src/ledger { Sheet, ShownPart }
import ./wording { kg }

fn warning_for(metal: Kg) -> Text {
  effect: Text = if metal == 0 {
    "It has weighed no metal, and crews with none bear all of the loss."
  } else {
    "It has weighed {kg(metal)} of castings and sprues."
  }

  "{effect} The crew can reopen its weighing until this melt's first sign-off."
}

pub view FinishButtons(sheet: Sheet, part: ShownPart) {
  live metal = sheet.figures.metal_of(part.index)
  live decision = calls.deciding_on(@metal)

  if part.may.finish is :enter {
    <button
      aria-label="Finish weighing for {part.crew_name}"
      on.click={
        question = "Finish weighing for {part.crew_name}?"
        if await dialog.confirm(question, warning_for(@metal), accept: "Finish") {
          await Server.castings.finish(sheet.number, part.index, @decision.seen)
        }
      }
    >
      "Finish weighing"
    </button>
  }
  if part.may.reopen is :enter {
    <button
      aria-label="Reopen weighing for {part.crew_name}"
      on.click={await Server.castings.reopen(sheet.number, part.index)}
    >
      "Reopen weighing"
    </button>
  }
}
