// An inspector's sign-off of one part, with all that they should check first.
import calls
import icons { Icon }
import widgets/toasts
import ../../share/sharing { share_of }
import ../../src/inspections { Review }
import ../../src/ledger { Sheet, ShownEntry, ShownPart }
import ./form_parts { FormButtons, FormDialog }
import ./melt_history { EntryList }
import ./old_figures { Figure }
import ./weight_history { earlier_weights, entered_by }
import ./wording { kg }

pub view SignOffButton(sheet: Sheet, part: ShownPart, ...button) {
  live has_casting = sheet.figures.has_casting(part.index)
  live is_shared = sheet.figures.is_shared()

  if part.may.sign_off is :enter and sheet.figures.is_complete(part.index) {
    <button
      class.primary={@has_casting}
      aria-label={if @is_shared { "Sign off {part.crew_name}" }}
      ...
    >
      <Icon name={icons.stamp}/>
      if @is_shared or @has_casting { "Sign off" } else { "Sign off as all loss" }
    </button>
  }
}

pub view SignOffDialog(sheet: Sheet, part: ShownPart, edit is_open: Bool) {
  live to_review = sheet.log.filter(entry => entry.needs_review)
  live decision = calls.deciding_on(Review {
    figures: sheet.figures.bearing_on(part.index),
    entries_to_review: @to_review.size,
  })

  live for_whom = if sheet.figures.is_shared() { " for {part.crew_name}" } else { "" }

  fn sign_off() {
    await Server.inspections.sign_off(sheet.number, part.index, @decision.seen)
    toasts.show("Melt {sheet.number} is settled{@for_whom}.", kind: :success)
  }

  if @is_open and not part.is_settled {
    <FormDialog title="Settle melt {sheet.number}{@for_whom}?" on.close={@is_open = false}>
      <form on.submit={await sign_off()}>
        <Evidence sheet={sheet} part={part.index} to_review={@to_review}/>
        <FormButtons accept="Settle it" on.cancel={@is_open = false}/>
      </form>
    </FormDialog>
  }
}

view Evidence(sheet: Sheet, part: Int, to_review: List<ShownEntry>) {
  live count = sheet.figures.castings_of(part).size.with_noun("casting", "castings")
  live loss = kg(share_of(sheet.figures, part))

  // If a button had the focus, a long list would open scrolled to its end.
  <p tabindex="-1" autofocus>
    "It has {@count}, and {@loss} will stand as loss. Only the technician can correct it afterward."
  </p>
  <FurnaceFacts sheet={sheet}/>
  if sheet.figures.is_shared() {
    <h3>"Every crew's metal, and its share of the loss"</h3>
    <dl class="figures shares">
      for other in sheet.parts {
        (metal, share) = (sheet.figures.metal_of(other.index), share_of(sheet.figures, other.index))
        <Figure label={other.crew_name} value="{kg(metal)} of metal, {kg(share)} of loss"/>
      }
    </dl>
  }
  if not to_review.is_empty() {
    <h3>"Check these changes first"</h3>
    <EntryList sheet={sheet} entries={to_review} earlier={earlier_weights(sheet.log)}/>
  }
}

view FurnaceFacts(sheet: Sheet) {
  live furnace = sheet.figures.furnace

  <dl class="figures furnace-facts">
    <Figure
      label="Melted, entered by {entered_by(sheet.log, it => it?.melted)}"
      value={kg(@furnace.melted)}
    />
    if @furnace.ingots is some(ingots) {
      <Figure
        label="Ingots, entered by {entered_by(sheet.log, it => it?.ingots)}"
        value={kg(ingots)}
      />
    }
  </dl>
}
