// The furnace lead's figures for one melt.
import calls
import ../../share/figures { Figures }
import ../../src/ledger { Sheet }
import ../../src/melts
import ./furnace_forms { DiscardForm, FurnaceEditor }
import ./old_figures { Figure, replaced }
import ./wording { kg }

fn ingots_of(entered: Figures) -> Text {
  if entered.furnace.ingots is some(ingots) { kg(ingots) } else { "Not weighed yet" }
}

pub view FurnaceCard(sheet: Sheet) {
  live furnace = sheet.figures.furnace
  live may_discard = sheet.may.discard is :enter and sheet.figures.castings.size == 0
  var is_editing = false

  <article class="card stack furnace">
    <h2>"At the furnace"</h2>
    <dl class="figures">
      <Figure
        label="Melted"
        value={kg(@furnace.melted)}
        was={replaced(sheet, it => kg(it.furnace.melted))}
      />
      <Figure
        label="Ingots"
        value={ingots_of(sheet.figures)}
        was={replaced(sheet, it => ingots_of(it))}
      />
    </dl>
    if not @furnace.note.is_blank() { <p class="muted">{@furnace.note}</p> }
    if sheet.may.furnace is not :refused(_) {
      <div class="row">
        <button class="small" on.click={@is_editing = true}>
          if sheet.may.furnace is :correct {
            "Correct these"
          } else if @furnace.ingots is none {
            "Enter ingots"
          } else {
            "Edit these"
          }
        </button>
        if @may_discard { <DiscardButton sheet={sheet}/> }
      </div>
    }
    if @is_editing {
      <FurnaceEditor sheet={sheet} on.close={@is_editing = false}/>
    }
  </article>
}

view DiscardButton(sheet: Sheet) {
  live decision = calls.deciding_on(sheet.figures)
  var is_asking = false

  <button class="ghost small" on.click={@is_asking = true}>"Discard melt"</button>
  if @is_asking {
    <DiscardForm
      number={sheet.number}
      on.discard={await Server.melts.discard(sheet.number, @decision.seen, value)}
      on.close={@is_asking = false}
    />
  }
}
