// The first screen: the board.
import ../../share/tally { total_of }
import ../../src/chores
import ../../src/standings { Place }
import ./chore_list { ChoreList }
import ./flaw_list { FlawList }
import ./layout { Shell }
import ./rank_chart { RankChart }
import ./standings_table { StandingsTable }
import ./wording { hours, kg }

view StandingsScreen() at "/" in Shell {
  live board = await Server.standings.board()
  live flaws = await Server.standings.common_flaws()
  live waiting = await Server.chores.mine()

  <header>
    <hgroup>
      <h1>"Foundry Pour Standings"</h1>
      <p>
        "The share of each crew's poured bronze that became sound sculpture, less a penalty for repairs."
      </p>
    </hgroup>
  </header>
  <ChoreList waiting={@waiting}/>
  if @board.places.is_empty() {
    <p class="empty">
      "No crew has a score yet. The technician makes the crews, a furnace lead records a melt, and the first weighed casting puts its crew on the board."
    </p>
  } else {
    <div><StandingsTable places={@board.places}/></div>
  }
  if not @board.unscored.is_empty() {
    <p class="muted">"Yet to score: {@board.unscored.join(", ")}"</p>
  }
  if not @board.places.is_empty() {
    <FoundryTotals places={@board.places}/>
    <div class="columns lessons">
      <section>
        <h2>"Who held their lead"</h2>
        <RankChart places={@board.places}/>
      </section>
      <section>
        <h2>"What the inspectors keep finding"</h2>
        <FlawList counts={@flaws}/>
      </section>
    </div>
  }
}

view FoundryTotals(places: List<Place>) {
  live metal = total_of(places.map(place => place.total.metal))

  <dl class="stats">
    <div><dt>"Poured by all crews"</dt><dd>{kg(@metal.poured())}</dd></div>
    <div><dt>"Passed as sound"</dt><dd>{kg(@metal.sound + @metal.repaired)}</dd></div>
    <div><dt>"Not yet inspected"</dt><dd>{kg(@metal.uninspected)}</dd></div>
    <div><dt>"Spent on repairs"</dt><dd>{hours(@metal.repair_minutes)}</dd></div>
  </dl>
}
