// The technician's corrections to a melt, with every figure that they replaced.
import locale
import ../../share/differences
import ../../src/corrections { ShownCorrection }
import ../../src/ledger { Sheet, ShownPart }
import ./missed_casting { AddMissedCastingButton }
import ./old_figures { Figure, points_for, share_for }

pub view CorrectionList(sheet: Sheet) {
  <section>
    <h2>"Corrections"</h2>
    if sheet.corrections.is_empty() { <p class="muted">"Nothing has been corrected."</p> }
    for i, correction in sheet.corrections key i {
      <CorrectionCard sheet={sheet} correction={correction}/>
    }
    <AddMissedCastingButton sheet={sheet}/>
  </section>
}

view CorrectionCard(sheet: Sheet, correction: ShownCorrection) {
  <article class="card stack correction">
    if sheet.figures.is_shared() {
      for id, casting in correction.after.castings
          if correction.before.castings.get(id) != casting
          key id {
        <h3>"For {sheet.parts[casting.part].crew_name}"</h3>
      }
    }
    <p>"“{correction.reason}”"</p>
    <dl class="figures">
      for i, difference in differences.between(correction.before, correction.after) key i {
        <Change label={difference.label} before={difference.before} after={difference.after}/>
      }
      for part in sheet.parts {
        <Effect sheet={sheet} correction={correction} part={part}/>
      }
    </dl>
    <small class="muted">"{correction.author}, {locale.date_time(correction.at)}"</small>
  </article>
}

// What a correction did to one part's share of the loss, and to its score.
view Effect(sheet: Sheet, correction: ShownCorrection, part: ShownPart) {
  live old_points = points_for(sheet, correction.before, part.index) else "none"
  live new_points = points_for(sheet, correction.after, part.index) else "none"
  live old_share = share_for(correction.before, part.index) else "none"
  live new_share = share_for(correction.after, part.index) else "none"
  live share_moved = @old_share != @new_share
  live label = if sheet.figures.is_shared() { "{part.crew_name}, score" } else { "Score" }

  if @share_moved {
    <Change label="{part.crew_name}, share of the loss" before={@old_share} after={@new_share}/>
  }
  if @old_points != @new_points {
    <Change label={@label} before={@old_points} after={@new_points}/>
  } else if @share_moved {
    <Figure label={@label} value="still {@new_points}"/>
  }
}

view Change(label: Str, before: Str, after: Str) {
  <div><dt>{label}</dt><dd><del>{before}</del> " {after}"</dd></div>
}
