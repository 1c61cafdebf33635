// One melt. Everyone who has a part in it does that here.
import locale
import ../../share/stage { is_scored }
import ../../share/tally { tally_of }
import ../../src/ledger
import ./casting_cards { Castings }
import ./correction_list { CorrectionList, replaced_points }
import ./cutaway { Cutaway }
import ./furnace_card { FurnaceCard }
import ./layout { Shell }
import ./melt_history { Logbook, VoidNotice }
import ./score_card { ScoreCard }
import ./sign_off_notice { SignOffNotice }

view MeltScreen(number: Int) at "/melts/{number}" in Shell {
  live sheet = await Server.ledger.sheet(number)
  live metal = tally_of(@sheet.figures)
  live has_score = is_scored(@sheet.figures, 0, @sheet.is_settled, @sheet.is_void)

  <title>"Melt {number}"</title>
  <header>
    <hgroup>
      <h1>"Melt {number}"</h1>
      <p>
        "Poured by "
        <a href="/crews/{@sheet.parts[0].crew_id}">{@sheet.parts[0].crew_name}</a>
        " on {locale.date(@sheet.figures.furnace.poured_on, :full)}"
      </p>
    </hgroup>
  </header>
  if @sheet.is_void {
    <VoidNotice log={@sheet.log}/>
  } else {
    <SignOffNotice sheet={@sheet} part={@sheet.parts[0]}/>
  }
  <div class="spread">
    if @has_score {
      <Cutaway
        metal={@metal}
        caption="Section through the crucible, showing where the metal went."
      />
    } else if @sheet.is_void {
      <p class="empty">"A void melt has no score, and isn't in the standings."</p>
    } else {
      <p class="empty">"The cutaway is drawn once the first casting has been weighed."</p>
    }
    <div class="stack">
      if @has_score {
        <ScoreCard
          metal={@metal}
          is_provisional={not @sheet.is_settled}
          old_points={replaced_points(@sheet)}
        />
      }
      <FurnaceCard sheet={@sheet}/>
    </div>
  </div>
  <Castings sheet={@sheet}/>
  <div class="columns">
    <CorrectionList sheet={@sheet}/>
    <Logbook log={@sheet.log}/>
  </div>
}
