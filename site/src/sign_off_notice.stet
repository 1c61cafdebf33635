// Says why a melt is still provisional, and lets an inspector settle it.
import calls
import icons { Icon }
import widgets/dialog
import widgets/toasts
import ../../share/stage { Stage, stage_of }
import ../../share/tally { tally_of }
import ../../src/inspections
import ../../src/ledger { Sheet }
import ./wording { kg }

table next_step(reached: Stage) -> Str {
  :weighing   => "The crew has yet to weigh its castings, so this melt isn't in the standings."
  :inspection => "Each casting counts as sound until someone from outside the crew inspects it."
  :ingots     => "The furnace lead has yet to weigh the ingots."
  :sign_off   => "Every figure is in. An inspector from outside the crew can sign it off."
  :settled    => ""
}

pub view SignOffNotice(sheet: Sheet) {
  live reached = stage_of(sheet.figures, sheet.is_settled)
  live has_castings_to_do =
    sheet.may.weigh is :enter or (sheet.may.inspect is :enter and @reached is :inspection)
  live decision = calls.deciding_on(sheet.figures)

  fn sign_off() {
    count = sheet.figures.castings.size.with_noun("casting", "castings")
    loss = kg(tally_of(sheet.figures).loss)
    detail =
      "It has {count}, and {loss} will stand as loss. Only the technician can correct it afterward."
    if await dialog.confirm("Settle melt {sheet.number}?", detail, accept: "Settle it") {
      await Server.inspections.sign_off(sheet.number, @decision.seen)
      toasts.show("Melt {sheet.number} is settled.", kind: :success)
    }
  }

  if not sheet.is_settled {
    <div class="alert warning row next-step">
      <p>
        <strong>"{@reached.label}. "</strong>
        {next_step(@reached)}
        if @reached.counts() and sheet.figures.furnace.ingots is none {
          " Any ingots count as loss until they're weighed."
        }
      </p>
      if @has_castings_to_do { <a class="button" href="#castings">"Go to the castings"</a> }
      if sheet.may.sign_off is :enter and sheet.figures.is_complete() {
        <button class.primary={@reached is :sign_off} on.click={await sign_off()}>
          <Icon name={icons.stamp}/>
          if @reached is :sign_off { "Sign off" } else { "Sign off as all loss" }
        </button>
      }
    </div>
  }
}
