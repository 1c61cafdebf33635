// Each crew's part of a melt, on the melt's page.
import ../../share/pour { Outcome }
import ../../src/ledger { Sheet, ShownPart }
import ./casting_cards { CastingCards, WeighButton }
import ./finish_buttons { FinishButtons }
import ./melt_table { Status }
import ./old_figures { Struck, replaced_points, replaced_shares }
import ./score_card { StatusBadge }
import ./sheet_parts { pour_of, section_id }
import ./sign_off { SignOffButton, SignOffDialog }
import ./wording { kg, points_or_dash }

// The cards are drawn here for both kinds of part, so that any form that's open on one stays when a
// lone crew's melt gains a crew.
pub view PartSection(sheet: Sheet, part: ShownPart, on.weigh) {
  live is_shared = sheet.figures.is_shared()
  live is_empty = not sheet.figures.has_casting(part.index)

  <section id={section_id(sheet, part)} class.crew-part={@is_shared}>
    if @is_shared {
      <SharedHeading sheet={sheet} part={part} is_empty={@is_empty}/>
    } else {
      <LoneHeading sheet={sheet} is_empty={@is_empty} on.weigh={on.weigh()}/>
    }
    if not @is_empty { <CastingCards sheet={sheet} part={part.index}/> }
  </section>
}

view LoneHeading(sheet: Sheet, is_empty: Bool, on.weigh) {
  <header><h2>"Castings"</h2><WeighButton sheet={sheet} on.click={on.weigh()}/></header>
  if is_empty {
    <p class="empty">"Nothing has been weighed from this melt."</p>
  }
}

view SharedHeading(sheet: Sheet, part: ShownPart, is_empty: Bool) {
  var is_confirming = false

  <header>
    <hgroup>
      <h2>{part.crew_name}</h2>
      <p><Status reached={pour_of(sheet, part).stage()}/></p>
    </hgroup>
    <div class="row">
      <FinishButtons sheet={sheet} part={part}/>
      <SignOffButton sheet={sheet} part={part} on.click={@is_confirming = true}/>
    </div>
  </header>
  if pour_of(sheet, part).outcome() is some(outcome) {
    <PartFigures sheet={sheet} part={part} outcome={outcome}/>
  }
  <SignOffDialog sheet={sheet} part={part} is_open={edit @is_confirming}/>
  if is_empty { <p class="muted">"This crew has weighed nothing."</p> }
}

view PartFigures(sheet: Sheet, part: ShownPart, outcome: Outcome) {
  <dl class="stats">
    <div>
      <dt>"Score"</dt>
      <dd class="part-score">
        <a href="/melts/{sheet.number}/crews/{part.crew_id}" data-tip="Open this part's cutaway">
          {points_or_dash(outcome.points)}
        </a>
      </dd>
      <CorrectedFrom values={replaced_points(sheet, part.index)}/>
      <dd><StatusBadge is_provisional={not part.is_settled}/></dd>
    </div>
    <div><dt>"Castings and sprues"</dt><dd>{kg(sheet.figures.metal_of(part.index))}</dd></div>
    <div>
      <dt>"Share of the loss"</dt>
      <dd class="share">
        if sheet.figures.all_have_finished() { {kg(outcome.metal.loss)} } else { "None yet" }
      </dd>
      <CorrectedFrom values={replaced_shares(sheet, part.index)}/>
    </div>
    <div><dt>"Poured"</dt><dd>{kg(outcome.metal.poured())}</dd></div>
  </dl>
}

view CorrectedFrom(values: List<Text>) {
  if not values.is_empty() { <dd>"Corrected from " <Struck values={values}/></dd> }
}
