// Says why a melt is still provisional, and lets an inspector settle it.
import calls
import icons { Icon }
import widgets/toasts
import ../../share/stage { Stage, stage_of }
import ../../share/tally { tally_of }
import ../../src/inspections { Review }
import ../../src/ledger { Sheet, ShownEntry, ShownPart }
import ./form_parts { FormButtons, FormDialog }
import ./melt_history { EntryList }
import ./old_figures { Figure }
import ./weight_history { earlier_weights, entered_by }
import ./wording { kg }

table next_step(reached: Stage) -> Str {
  :weighing         => "The crew has yet to weigh its castings, so this melt isn't in the standings."
  :inspection       => "Each casting counts as sound until someone from outside the crew inspects it."
  :other_crews      => "It bears none of the loss until every crew has finished."
  :ingots           => "The furnace lead has yet to weigh the ingots."
  :sign_off         => "Every figure is in. An inspector from outside the crew can sign it off."
  :settled or :void => ""
}

pub view SignOffNotice(sheet: Sheet, part: ShownPart) {
  live reached = stage_of(sheet.figures, part.index, part.is_settled, sheet.is_void)
  live has_castings_to_do =
    part.may.weigh is :enter or (part.may.inspect is :enter and @reached is :inspection)
  live to_review = sheet.log.filter(entry => entry.needs_review)
  live decision =
    calls.deciding_on(Review { figures: sheet.figures.bearing_on(part.index), entries_to_review: @to_review.size })
  var is_confirming = false

  fn sign_off() {
    await Server.inspections.sign_off(sheet.number, part.index, @decision.seen)
    toasts.show("Melt {sheet.number} is settled.", kind: :success)
  }

  if not sheet.is_settled {
    <div class="alert warning row next-step">
      <p>
        <strong>"{@reached.label}. "</strong>
        {next_step(@reached)}
        if @reached is not :weighing and sheet.figures.furnace.ingots is none {
          " Any ingots count as loss until they're weighed."
        }
      </p>
      if @has_castings_to_do { <a class="button" href="#castings">"Go to the castings"</a> }
      if part.may.sign_off is :enter and sheet.figures.is_complete(part.index) {
        <button class.primary={@reached is :sign_off} on.click={@is_confirming = true}>
          <Icon name={icons.stamp}/>
          if @reached is :sign_off { "Sign off" } else { "Sign off as all loss" }
        </button>
      }
    </div>
    if @is_confirming {
      <SignOffForm
        sheet={sheet}
        to_review={@to_review}
        on.settle={await sign_off()}
        on.close={@is_confirming = false}
      />
    }
  }
}

view SignOffForm(sheet: Sheet, to_review: List<ShownEntry>, on.settle, on.close) {
  live count = sheet.figures.castings.size.with_noun("casting", "castings")
  live loss = kg(tally_of(sheet.figures).loss)

  <FormDialog title="Settle melt {sheet.number}?" on.close={on.close()}>
    <form on.submit={await on.settle()}>
      // If a button had the focus, a long list would open scrolled to its end.
      <p tabindex="-1" autofocus>
        "It has {@count}, and {@loss} will stand as loss. Only the technician can correct it afterward."
      </p>
      <FurnaceFacts sheet={sheet}/>
      if not to_review.is_empty() {
        <h3>"Check these changes first"</h3>
        <EntryList sheet={sheet} entries={to_review} earlier={earlier_weights(sheet.log)}/>
      }
      <FormButtons accept="Settle it" on.cancel={on.close()}/>
    </form>
  </FormDialog>
}

view FurnaceFacts(sheet: Sheet) {
  live furnace = sheet.figures.furnace

  <dl class="figures furnace-facts">
    <Figure
      label="Melted, entered by {entered_by(sheet.log, it => it?.melted)}"
      value={kg(@furnace.melted)}
    />
    if @furnace.ingots is some(ingots) {
      <Figure
        label="Ingots, entered by {entered_by(sheet.log, it => it?.ingots)}"
        value={kg(ingots)}
      />
    }
  </dl>
}
