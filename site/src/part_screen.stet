// What a part's score opens into.
import ../../src/ledger
import ./cutaway { Cutaway }
import ./layout { Shell }
import ./old_figures { replaced_points }
import ./score_card { ScoreCard }
import ./sheet_parts { pour_of }

view PartScreen(number: Int, crew_id: Text) at "/melts/{number}/crews/{crew_id}" in Shell {
  live sheet = await Server.ledger.sheet(number)
  live found = @sheet.parts.first_where(part => part.crew_id == crew_id)

  <title>"Melt {number}"</title>
  <header>
    <hgroup>
      <h1>{@found?.crew_name else "That crew has no part in this melt."}</h1>
      <p>"Part of " <a href="/melts/{number}">"melt {number}"</a></p>
    </hgroup>
  </header>

  part = @found else return

  if pour_of(@sheet, part).outcome() is some(outcome) {
    <div class="spread">
      <Cutaway
        metal={outcome.metal}
        caption="This crew's own metal, and its share of the loss."
        is_part={true}
      />
      <div class="stack">
        <ScoreCard
          metal={outcome.metal}
          is_provisional={not part.is_settled}
          old_points={replaced_points(@sheet, part.index)}
        />
      </div>
    </div>
  } else {
    <p class="empty">"This part has no score."</p>
  }
}
