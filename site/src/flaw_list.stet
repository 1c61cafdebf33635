// The flaws that inspectors have found, each with how to sprue against it.
import ../../share/figures { Flaw }
import ../../src/standings { FlawCount }
import ./wording { hours }

pub table remedy_for(flaw: Flaw) -> Str {
  :shrinkage => "Feed each thick section with a gate or a riser that will freeze after it does."
  :porosity  => "Vent every high point, and burn the mold out until it's dry and clean."
  :misrun    => "Run more gates to thin and distant parts, and vent their tips."
  :cold_shut => "Keep runs short, so that streams meet hot, and pour without a pause."
  :inclusion => "Round the sprues' corners, gate from below, and skim before the pour."
  :hot_tear  => "Fillet sharp corners, and don't let runners brace the piece as it shrinks."
  :other     => "Ask the inspector what they saw."
}

pub view FlawList(counts: List<FlawCount>) {
  if counts.is_empty() { <p class="muted">"The inspectors have found no flaws."</p> }
  <ul class="list flaws">
    for count in counts {
      <li>
        <div>
          <strong>{count.flaw.label}</strong>
          <span class="cost">" {cost_of(count)}"</span>
          <small>{remedy_for(count.flaw)}</small>
        </div>
      </li>
    }
  </ul>
}

fn cost_of(count: FlawCount) -> Text {
  var cost = "in {count.castings.with_noun("casting", "castings")}"
  if count.failures > 0 { cost += " · {count.failures} failed" }
  if count.repair_minutes > 0 { cost += " · {hours(count.repair_minutes)} of repair" }
  cost
}
