// The technician's corrections to a melt, with every figure that they replaced.
import editing { Draft }
import locale
import ../../share/differences
import ../../share/figures { Figures, Finding, Reason }
import ../../share/pour { Pour }
import ../../share/sharing { share_of }
import ../../src/corrections { MissedCasting, ShownCorrection }
import ../../src/ledger { Sheet, ShownEntry, ShownPart }
import ./finding_forms { FindingFields }
import ./form_parts { FormButtons, FormDialog, PartField, ReasonField }
import ./old_figures { Figure, replaced }
import ./weighing_forms { WeighingFields }
import ./wording { kg, points_or_dash }

pub view CorrectionList(sheet: Sheet) {
  live open_to_adding = sheet.parts.filter(part => part.may.add_missed is :correct)
  var is_adding = false

  <section>
    <h2>"Corrections"</h2>
    if sheet.corrections.is_empty() { <p class="muted">"Nothing has been corrected."</p> }
    for i, correction in sheet.corrections key i {
      <CorrectionCard sheet={sheet} correction={correction}/>
    }
    if not @open_to_adding.is_empty() {
      <div><button class="small" on.click={@is_adding = true}>"Add a missed casting"</button></div>
    }
    if @is_adding {
      <MissedCastingForm sheet={sheet} parts={@open_to_adding} on.close={@is_adding = false}/>
    }
  </section>
}

pub fn replaced_points(sheet: Sheet, part: Int) -> List<Text> {
  replaced(sheet, it => points_for(sheet, it, part))
}

pub fn replaced_shares(sheet: Sheet, part: Int) -> List<Text> {
  replaced(sheet, it => share_for(it, part))
}

// The share of the loss that a part had with these figures. It's none if the part wasn't there yet,
// or its crew was still alone.
fn share_for(entered: Figures, part: Int) -> Text? {
  if entered.is_shared() and entered.has_part(part) { kg(share_of(entered, part)) } else { none }
}

// The score that a part had with these figures. It's none if the part wasn't scored yet, as when
// the technician adds its first casting before the sign-off.
fn points_for(sheet: Sheet, entered: Figures, part: Int) -> Text? {
  if not entered.has_part(part) { return none }

  // A correction doesn't keep whether the part was settled. That only matters for a lone crew with
  // no casting, since any other part is scored before it can be signed off.
  is_settled = not entered.is_shared() and was_settled_empty(sheet.log)
  pour = Pour { figures: entered, part, is_settled, is_void: sheet.is_void }
  points_or_dash((try pour.outcome()).points)
}

// Whether a lone crew's melt was signed off with no casting, which is so just if the sign-off came
// before any inspection. Then it came before every correction too, since an unsettled melt's needs
// an inspected casting, or adds one. Otherwise the melt has had a casting ever since that
// inspection, so any figures without one are from before the sign-off.
fn was_settled_empty(log: [ShownEntry]) -> Bool {
  log.first_where(entry => entry.deed is :inspected(_) | :signed_off)?.deed == :signed_off
}

view CorrectionCard(sheet: Sheet, correction: ShownCorrection) {
  <article class="card stack correction">
    if sheet.figures.is_shared() {
      for id, casting in correction.after.castings
          if correction.before.castings.get(id) != casting
          key id {
        <h3>"For {sheet.parts[casting.part].crew_name}"</h3>
      }
    }
    <p>"“{correction.reason}”"</p>
    <dl class="figures">
      for i, difference in differences.between(correction.before, correction.after) key i {
        <Change label={difference.label} before={difference.before} after={difference.after}/>
      }
      for part in sheet.parts {
        <Effect sheet={sheet} correction={correction} part={part}/>
      }
    </dl>
    <small class="muted">"{correction.author}, {locale.date_time(correction.at)}"</small>
  </article>
}

// What a correction did to one part's share of the loss, and to its score.
view Effect(sheet: Sheet, correction: ShownCorrection, part: ShownPart) {
  live old_points = points_for(sheet, correction.before, part.index) else "none"
  live new_points = points_for(sheet, correction.after, part.index) else "none"
  live old_share = share_for(correction.before, part.index) else "none"
  live new_share = share_for(correction.after, part.index) else "none"
  live share_moved = @old_share != @new_share
  live label = if sheet.figures.is_shared() { "{part.crew_name}, score" } else { "Score" }

  if @share_moved {
    <Change label="{part.crew_name}, share of the loss" before={@old_share} after={@new_share}/>
  }
  if @old_points != @new_points {
    <Change label={@label} before={@old_points} after={@new_points}/>
  } else if @share_moved {
    <Figure label={@label} value="still {@new_points}"/>
  }
}

view Change(label: Str, before: Str, after: Str) {
  <div><dt>{label}</dt><dd><del>{before}</del> " {after}"</dd></div>
}

view MissedCastingForm(sheet: Sheet, parts: List<ShownPart>, on.close) {
  var draft =
    Draft<MissedCasting>.blank().preset((edit new) => new.finding.set(Finding { verdict: :passed }))

  fn add(missed: MissedCasting, part: Int, reason: Reason) {
    await Server.corrections.add_missed(sheet.number, part, missed, reason)
  }

  <FormDialog title="Missed casting" on.close={on.close()}>
    <form
      edits={edit @draft}
      key={sheet.number}
      on.submit={
        await add(form)
        on.close()
      }
    >
      <PartField parts={parts} is_shared={sheet.figures.is_shared()}/>
      <WeighingFields weighing={edit @draft.weighing}/>
      <FindingFields finding={edit @draft.finding}/>
      <ReasonField permission={:correct}/>
      <FormButtons on.cancel={on.close()}/>
    </form>
  </FormDialog>
}
