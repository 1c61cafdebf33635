// What a part's score opens into.
import ../../share/stage { is_scored }
import ../../share/tally { tally_of_part }
import ../../src/ledger
import ./correction_list { replaced_points }
import ./cutaway { Cutaway }
import ./layout { Shell }
import ./score_card { ScoreCard }

view PartScreen(number: Int, crew_id: Text) at "/melts/{number}/crews/{crew_id}" in Shell {
  live sheet = await Server.ledger.sheet(number)
  live found = @sheet.parts.first_where(part => part.crew_id == crew_id)

  <title>"Melt {number}"</title>
  <header>
    <hgroup>
      <h1>{@found?.crew_name else "That crew has no part in this melt."}</h1>
      <p>"Part of " <a href="/melts/{number}">"melt {number}"</a></p>
    </hgroup>
  </header>

  part = @found else return

  if is_scored(@sheet.figures, part.index, part.is_settled, @sheet.is_void) {
    metal = tally_of_part(@sheet.figures, part.index)
    <div class="spread">
      <Cutaway
        metal={metal}
        caption="This crew's own metal, and its share of the loss."
        is_part={true}
      />
      <div class="stack">
        <ScoreCard
          metal={metal}
          is_provisional={not part.is_settled}
          old_points={replaced_points(@sheet, part.index)}
        />
      </div>
    </div>
  } else {
    <p class="empty">"This part has no score."</p>
  }
}
