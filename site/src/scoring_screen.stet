// How a score is worked out, with a pour to experiment on.
import ../../share/figures { Kg }
import ../../share/score { forfeit_per_minute }
import ../../share/tally { Tally }
import ./cutaway { Cutaway }
import ./layout { Shell }
import ./score_card { ScoreCard }
import ./wording { hours, kg }

view ScoringScreen() at "/scoring" in Shell {
  <title>"Scoring"</title>
  <header>
    <hgroup>
      <h1>"How scoring works"</h1>
      <p>"Sprues cost a little on pour day. Too few cost a lot at inspection."</p>
    </hgroup>
  </header>
  <div class="cards">
    <Step title="1. The furnace lead">
      "Records the melt and its leftover ingots. The rest is your poured bronze, including whatever is spilled or never weighed."
    </Step>
    <Step title="2. The crew">
      "Weighs each casting and its cut-off sprues. You earn a point for each percent of your poured bronze that's sound sculpture, over all of your melts."
    </Step>
    <Step title="3. An inspector from outside the crew">
      "Marks flaws and settles the score. Each hour of repair forfeits {kg(forfeit_per_minute * 60)} of sculpture. A failed casting earns nothing, even if you pour it again."
    </Step>
  </div>
  <section>
    <h2>"Try a pour"</h2>
    <TrialPour/>
  </section>
  <section>
    <h2>"When crews share a crucible"</h2>
    <div class="cards">
      <Step title="Each crew has a part">
        "Your metal is your own castings and sprues. Your poured bronze is that metal plus your share of the loss. The ingots belong to no crew. Say when you've finished weighing: until every crew has, nobody bears the loss. Once the pour is over seven days old, an outside inspector can finish for you."
      </Step>
      <Step title="The loss is shared by metal">
        "Crews with 20, 12 and 8 kg of metal share 4 kg of loss as 2, 1.2 and 0.8 kg. Failed castings count as metal. If any crews have no metal, as when a mold bursts, they bear it all, equally. Shares are rounded down to 10 g, and the rest goes to the largest remainders, or in a tie to the crew picked first."
      </Step>
      <Step title="Each part is settled by itself">
        "An inspector from outside your crew signs off your part, once every crew has finished and the ingots are weighed. The first sign-off locks everyone's weights. If the technician corrects one, the loss is shared afresh, and the old shares and scores stay visible."
      </Step>
    </div>
  </section>
}

view Step(title: Str, children: view()) {
  <article class="card stack"><h2>{title}</h2><p>children()</p></article>
}

// A 12 kg piece from a 25 kg melt, of which 1 kg is lost.
fn trial(sprues: Kg, repair_minutes: Int, has_failed: Bool) -> Tally {
  rest = Tally { sprues, loss: 1, ingots: 12 - sprues, repair_minutes }
  if has_failed { return Tally { ..rest, failed: 12 } }
  if repair_minutes > 0 { Tally { ..rest, repaired: 12 } } else { Tally { ..rest, sound: 12 } }
}

view TrialPour() {
  var sprues = 7
  var repair_minutes = 0
  var has_failed = false
  live metal = trial(Kg(@sprues), @repair_minutes, @has_failed)

  <div class="spread">
    <Cutaway metal={@metal} caption="An imaginary melt."/>
    <div class="stack">
      <div class="card stack">
        <label>
          "Sprues: {@sprues} kg"
          <input type="range" aria-label="Weight of sprues" min="1" max="12" value={edit @sprues}/>
        </label>
        <label>
          "Repairs: {hours(@repair_minutes)}"
          <input
            type="range"
            aria-label="Minutes of repair"
            min="0"
            max="720"
            step="30"
            value={edit @repair_minutes}
          />
        </label>
        <label><input type="checkbox" checked={edit @has_failed}/>"The casting fails"</label>
      </div>
      <ScoreCard metal={@metal} is_provisional={none}/>
    </div>
  </div>
}
