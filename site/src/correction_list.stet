// The technician's corrections to a melt, with every figure that they replaced.
import editing { Draft }
import locale
import ../../share/differences
import ../../share/figures { Figures, Finding }
import ../../share/score { score_of }
import ../../share/tally { tally_of }
import ../../src/corrections { MissedCasting, ShownCorrection }
import ../../src/ledger { Sheet }
import ./finding_forms { FindingFields }
import ./form_parts { FormButtons, FormDialog, ReasonField }
import ./old_figures { replaced }
import ./weighing_forms { WeighingFields }
import ./wording { points_or_dash }

pub view CorrectionList(sheet: Sheet) {
  var is_adding = false

  <section>
    <h2>"Corrections"</h2>
    if sheet.corrections.is_empty() { <p class="muted">"Nothing has been corrected."</p> }
    for i, correction in sheet.corrections key i {
      <CorrectionCard sheet={sheet} correction={correction}/>
    }
    if sheet.parts[0].may.add_missed is :correct {
      <div><button class="small" on.click={@is_adding = true}>"Add a missed casting"</button></div>
    }
    if @is_adding {
      <MissedCastingForm number={sheet.number} on.close={@is_adding = false}/>
    }
  </section>
}

pub fn replaced_points(sheet: Sheet) -> List<Text> { replaced(sheet, it => points_for(sheet, it)) }

// The score that this melt had with these figures. It's none if the melt wasn't scored yet, as when
// the technician adds its first casting before the sign-off.
fn points_for(sheet: Sheet, entered: Figures) -> Text? {
  first_verdict = sheet.log.first_where(entry => entry.deed is :inspected(_) | :signed_off)
  if entered.castings.size == 0 and first_verdict?.deed != :signed_off { return none }
  points_or_dash(score_of(tally_of(entered))?.points())
}

view CorrectionCard(sheet: Sheet, correction: ShownCorrection) {
  live old_points = points_for(sheet, correction.before) else "none"
  live new_points = points_for(sheet, correction.after) else "none"

  <article class="card stack correction">
    <p>"“{correction.reason}”"</p>
    <dl class="figures">
      for i, difference in differences.between(correction.before, correction.after) key i {
        <Change label={difference.label} before={difference.before} after={difference.after}/>
      }
      if @old_points != @new_points {
        <Change label="Score" before={@old_points} after={@new_points}/>
      }
    </dl>
    <small class="muted">"{correction.author}, {locale.date_time(correction.at)}"</small>
  </article>
}

view Change(label: Str, before: Str, after: Str) {
  <div><dt>{label}</dt><dd><del>{before}</del> " {after}"</dd></div>
}

view MissedCastingForm(number: Int, on.close) {
  var draft =
    Draft<MissedCasting>.blank().preset((edit new) => new.finding.set(Finding { verdict: :passed }))

  <FormDialog title="Missed casting" on.close={on.close()}>
    <form
      edits={edit @draft}
      key={number}
      on.submit={
        await Server.corrections.add_missed(number, 0, form)
        on.close()
      }
    >
      <WeighingFields weighing={edit @draft.weighing}/>
      <FindingFields finding={edit @draft.finding}/>
      <ReasonField permission={:correct}/>
      <FormButtons on.cancel={on.close()}/>
    </form>
  </FormDialog>
}
