// One melt. Everyone who has a part in it does that here.
import locale
import ../../share/tally { tally_of }
import ../../src/ledger
import ./add_crew { AddCrewButton }
import ./casting_cards { WeighButton }
import ./correction_list { CorrectionList }
import ./cutaway { Cutaway }
import ./furnace_card { FurnaceCard }
import ./layout { Shell }
import ./melt_history { Logbook }
import ./melt_notices { MeltNotice }
import ./old_figures { replaced_points }
import ./part_sections { PartSection }
import ./score_card { ScoreCard }
import ./sheet_parts { pour_of }
import ./weighing_forms { NewCastingForm }

view MeltScreen(number: Int) at "/melts/{number}" in Shell {
  live sheet = await Server.ledger.sheet(number)
  live metal = tally_of(@sheet.figures)
  live is_shared = @sheet.figures.is_shared()
  live has_score = @sheet.parts.any(part => pour_of(@sheet, part).is_scored())

  // The form is drawn here, since its button moves when a one-crew melt gains a crew.
  var is_weighing = false

  <title>"Melt {number}"</title>
  <header>
    <hgroup>
      <h1>"Melt {number}"</h1>
      <p>
        "Poured by "
        for part in @sheet.parts {
          if part.index > 0 { ", " }
          <a href="/crews/{part.crew_id}">{part.crew_name}</a>
        }
        " on {locale.date(@sheet.figures.furnace.poured_on, :full)}"
      </p>
    </hgroup>
    <AddCrewButton sheet={@sheet}/>
    if @is_shared {
      <WeighButton sheet={@sheet} on.click={@is_weighing = true}/>
    }
  </header>
  if @is_weighing {
    <NewCastingForm sheet={@sheet} on.close={@is_weighing = false}/>
  }
  <MeltNotice sheet={@sheet}/>
  <div class="spread">
    if @has_score {
      <Cutaway
        metal={@metal}
        caption="Section through the crucible, showing where the metal went."
      />
    } else if @sheet.is_void {
      <p class="empty">"A void melt has no score, and isn't in the standings."</p>
    } else {
      <p class="empty">"The cutaway is drawn once the first casting has been weighed."</p>
    }
    <div class="stack">
      if @has_score and not @is_shared {
        <ScoreCard
          metal={@metal}
          is_provisional={not @sheet.is_settled}
          old_points={replaced_points(@sheet, 0)}
        />
      }
      <FurnaceCard sheet={@sheet}/>
    </div>
  </div>
  for part in @sheet.parts {
    <PartSection sheet={@sheet} part={part} on.weigh={@is_weighing = true}/>
  }
  <div class="columns">
    <CorrectionList sheet={@sheet}/>
    <Logbook sheet={@sheet}/>
  </div>
}
