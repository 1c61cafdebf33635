// A melt's castings, each on a card like the tag that's wired to it.
import icons { Icon }
import ../../share/figures { Casting }
import ../../share/tally { Fate, fate_of }
import ../../src/ledger { Sheet }
import ./casting_buttons { FindingButtons, WeighingButtons }
import ./weighing_forms { NewCastingForm }
import ./wording { hours, kg }

pub view Castings(sheet: Sheet) {
  var is_weighing = false

  <section>
    <header>
      <h2>"Castings"</h2>
      if sheet.may.weigh is :enter {
        <button class="primary" on.click={@is_weighing = true}>
          <Icon name={icons.weight}/>"Weigh a casting"
        </button>
      }
    </header>
    if sheet.figures.castings.size == 0 {
      <p class="empty">"Nothing has been weighed from this melt."</p>
    }
    <div class="cards">
      for id, casting in sheet.figures.castings key id {
        <CastingCard sheet={sheet} id={id} casting={casting}/>
      }
    </div>
    if @is_weighing {
      <NewCastingForm sheet={sheet} on.close={@is_weighing = false}/>
    }
  </section>
}

table tone_of(fate: Fate) -> Literal {
  :sound    => "success"
  :repaired => "warning"
  :failed   => "danger"
  else      => ""
}

view CastingCard(sheet: Sheet, id: Text, casting: Casting) {
  live fate = fate_of(casting)

  <article class="card stack casting">
    <div class="row">
      <h3>{casting.weighing.piece}</h3>
      <span class="badge end {tone_of(@fate)}">{@fate.label}</span>
    </div>
    <dl class="figures">
      <div><dt>"Casting"</dt><dd>{kg(casting.weighing.weight)}</dd></div>
      <div><dt>"Sprues"</dt><dd>{kg(casting.weighing.sprues)}</dd></div>
      if casting.finding is some(finding) and not finding.flaws.is_empty() {
        <div><dt>"Flaws"</dt><dd>{finding.flaws.map(flaw => flaw.label).join(", ")}</dd></div>
        <div><dt>"Repairs"</dt><dd>{hours(finding.repair_minutes)}</dd></div>
      }
    </dl>
    if casting.finding is some(finding) and not finding.note.is_blank() {
      <p class="muted">"“{finding.note}”"</p>
    }
    <div class="row buttons">
      <FindingButtons number={sheet.number} id={id} casting={casting} may={sheet.may}/>
      <WeighingButtons number={sheet.number} id={id} casting={casting} may={sheet.may}/>
    </div>
  </article>
}
