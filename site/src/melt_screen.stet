// One melt. Everyone who has a part in it does that here.
import locale
import ../../src/ledger
import ./casting_cards { Castings }
import ./correction_list { CorrectionList }
import ./furnace_card { FurnaceCard }
import ./layout { Shell }
import ./melt_history { Logbook }
import ./sign_off_notice { SignOffNotice }

view MeltScreen(number: Int) at "/melts/{number}" in Shell {
  live sheet = await Server.ledger.sheet(number)

  <title>"Melt {number}"</title>
  <header>
    <hgroup>
      <h1>"Melt {number}"</h1>
      <p>
        "Poured by {@sheet.crew_name} on {locale.date(@sheet.figures.furnace.poured_on, :full)}"
      </p>
    </hgroup>
  </header>
  <SignOffNotice sheet={@sheet}/>
  <FurnaceCard sheet={@sheet}/>
  <Castings sheet={@sheet}/>
  <div class="columns">
    <CorrectionList sheet={@sheet}/>
    <Logbook log={@sheet.log}/>
  </div>
}
