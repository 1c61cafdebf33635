// A score, and the sum that it comes from.
import icons { Icon }
import ../../share/score { forfeit, score_of }
import ../../share/tally { Tally }
import ./old_figures { Struck }
import ./wording { hours, kg }

pub view StatusBadge(is_provisional: Bool) {
  if is_provisional {
    <span class="badge warning"><Icon name={icons.hourglass}/>"Provisional"</span>
  } else {
    <span class="badge success"><Icon name={icons.stamp}/>"Settled"</span>
  }
}

// `is_provisional` is none for a score that's only an example.
pub view ScoreCard(metal: Tally, is_provisional: Bool?, old_points: List<Text> = []) {
  <article class="card stack score">
    <div class="row">
      <h2>"Score"</h2>
      if is_provisional is some(status) {
        <span class="end"><StatusBadge is_provisional={status}/></span>
      }
    </div>
    if score_of(metal) is some(earned) {
      <p class="points">"{earned.points()}"</p>
      if not old_points.is_empty() {
        <p class="muted">"Corrected from " <Struck values={old_points}/></p>
      }
      <dl class="figures">
        <div>
          <dt>
            "Sound sculpture "
            <small>"{kg(metal.sculpture())} of {kg(metal.poured())} poured"</small>
          </dt>
          <dd>"{earned.share}"</dd>
        </div>
        <div>
          <dt>
            "Repair penalty "
            <small>
              if metal.repair_minutes == 0 {
                "No repairs"
              } else {
                "{hours(metal.repair_minutes)} forfeits {kg(forfeit(metal))}"
              }
            </small>
          </dt>
          <dd>"{-earned.penalty}"</dd>
        </div>
      </dl>
      if earned.pour_day != earned.points() {
        <p class="muted">"On pour day it looked like {earned.pour_day}."</p>
      }
    } else {
      <p class="muted">"No bronze was poured, so there's no score."</p>
    }
  </article>
}
