// What a shared melt is waiting for, and each crew's part of a melt.
import ../../share/pour { Outcome }
import ../../share/stage { Stage }
import ../../src/ledger { Sheet, ShownPart }
import ./casting_cards { CastingCards, WeighButton }
import ./correction_list { replaced_points, replaced_shares }
import ./finish_buttons { FinishButtons }
import ./melt_table { Status }
import ./old_figures { Struck }
import ./score_card { StatusBadge }
import ./sheet_parts { pour_of }
import ./sign_off { SignOffButton, SignOffDialog }
import ./wording { kg, points_or_dash }

fn names_of(parts: [ShownPart]) -> Text { parts.map(part => part.crew_name).join(", ") }

pub view WaitingNotice(sheet: Sheet) {
  live unfinished = sheet.parts.filter(part => not sheet.figures.finished[part.index])

  if not sheet.is_settled {
    <div class="alert warning row next-step">
      <p>
        if not @unfinished.is_empty() {
          <strong>"Waiting for {names_of(@unfinished)} to finish weighing. "</strong>
          "Until then nobody bears the loss, and each crew is scored on its own metal."
        } else if sheet.figures.furnace.ingots is none {
          <strong>"Waiting for a furnace lead to weigh the ingots. "</strong>
          "Until then they're shared as loss."
        } else {
          <PartsAt sheet={sheet} reached={:sign_off}/>
          <PartsAt sheet={sheet} reached={:inspection}/>
          "The first sign-off locks every crew's weights."
        }
      </p>
      if sheet.parts.first_where(part => has_work(sheet, part)) is some(next) {
        <a class="button" href="#part-{next.index}">"Go to {next.crew_name}"</a>
      }
    </div>
  }
}

view PartsAt(sheet: Sheet, reached: Stage) {
  live parts = sheet.parts.filter(part => pour_of(sheet, part).stage() == reached)

  if not @parts.is_empty() { <strong>"{reached.label}: {names_of(@parts)}. "</strong> }
}

// Whether a part is waiting for something that the reader can do.
fn has_work(sheet: Sheet, part: ShownPart) -> Bool {
  part.may.finish is :enter
    or (part.may.inspect is :enter and sheet.figures.awaits_inspection(part.index))
    or (part.may.sign_off is :enter and sheet.figures.is_complete(part.index))
}

// A lone crew's part is drawn by this too, so that its castings' cards, and any form that's open on
// one, stay when the melt gains a crew.
pub view PartSection(sheet: Sheet, part: ShownPart, on.weigh) {
  live is_shared = sheet.figures.is_shared()

  <section
    id={if @is_shared { "part-{part.index}" } else { "castings" }}
    class.crew-part={@is_shared}
  >
    if @is_shared {
      <PartSummary sheet={sheet} part={part}/>
    } else {
      <header><h2>"Castings"</h2><WeighButton sheet={sheet} on.click={on.weigh()}/></header>
    }
    if sheet.figures.has_casting(part.index) {
      <CastingCards sheet={sheet} part={part.index}/>
    } else if @is_shared {
      <p class="muted">"This crew has weighed nothing."</p>
    } else {
      <p class="empty">"Nothing has been weighed from this melt."</p>
    }
  </section>
}

view PartSummary(sheet: Sheet, part: ShownPart) {
  var is_confirming = false

  <header>
    <hgroup>
      <h2>{part.crew_name}</h2>
      <p><Status reached={pour_of(sheet, part).stage()}/></p>
    </hgroup>
    <div class="row">
      <FinishButtons sheet={sheet} part={part}/>
      <SignOffButton sheet={sheet} part={part} on.click={@is_confirming = true}/>
    </div>
  </header>
  if pour_of(sheet, part).outcome() is some(outcome) {
    <PartFigures sheet={sheet} part={part} outcome={outcome}/>
  }
  <SignOffDialog sheet={sheet} part={part} is_open={edit @is_confirming}/>
}

view PartFigures(sheet: Sheet, part: ShownPart, outcome: Outcome) {
  <dl class="stats">
    <div>
      <dt>"Score"</dt>
      <dd class="part-score">
        <a href="/melts/{sheet.number}/crews/{part.crew_id}" data-tip="Open this part's cutaway">
          {points_or_dash(outcome.points)}
        </a>
      </dd>
      <CorrectedFrom values={replaced_points(sheet, part.index)}/>
      <dd><StatusBadge is_provisional={not part.is_settled}/></dd>
    </div>
    <div><dt>"Castings and sprues"</dt><dd>{kg(sheet.figures.metal_of(part.index))}</dd></div>
    <div>
      <dt>"Share of the loss"</dt>
      <dd class="share">
        if sheet.figures.all_have_finished() { {kg(outcome.metal.loss)} } else { "None yet" }
      </dd>
      <CorrectedFrom values={replaced_shares(sheet, part.index)}/>
    </div>
    <div><dt>"Poured"</dt><dd>{kg(outcome.metal.poured())}</dd></div>
  </dl>
}

view CorrectedFrom(values: List<Text>) {
  if not values.is_empty() { <dd>"Corrected from " <Struck values={values}/></dd> }
}
