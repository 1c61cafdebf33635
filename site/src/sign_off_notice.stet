// Says why a one-crew melt is still provisional, and lets an inspector settle it.
import locale
import ../../share/stage { Stage }
import ../../src/ledger { Sheet, ShownPart }
import ./sheet_parts { pour_of }
import ./sign_off { SignOffButton, SignOffDialog }

table next_step(reached: Stage) -> Str {
  :weighing   => "The crew has yet to weigh its castings, so this melt isn't in the standings."
  :inspection => "Each casting counts as sound until someone from outside the crew inspects it."
  :ingots     => "The furnace lead has yet to weigh the ingots."
  :sign_off   => "Every figure is in. An inspector from outside the crew can sign it off."
  else        => ""
}

pub view SignOffNotice(sheet: Sheet, part: ShownPart) {
  live reached = pour_of(sheet, part).stage()
  live has_castings_to_do =
    part.may.weigh is :enter or (part.may.inspect is :enter and @reached is :inspection)
  var is_confirming = false

  if not sheet.is_settled {
    <div class="alert warning row next-step">
      <p>
        <strong>"{@reached.label}. "</strong>
        {next_step(@reached)}
        if @reached is not :weighing and sheet.figures.furnace.ingots is none {
          " Any ingots count as loss until they're weighed."
        }
        if sheet.may.sign_off_from is some(day) {
          " It can be signed off as all loss from {locale.date(day, :long)}, by the date in UTC."
        }
      </p>
      if @has_castings_to_do { <a class="button" href="#castings">"Go to the castings"</a> }
      <SignOffButton sheet={sheet} part={part} on.click={@is_confirming = true}/>
    </div>
  }
  <SignOffDialog sheet={sheet} part={part} is_open={edit @is_confirming}/>
}
