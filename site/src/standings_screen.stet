// The first screen: the board.
import ../../src/standings
import ./layout { Shell }
import ./standings_table { StandingsTable }

view StandingsScreen() at "/" in Shell {
  live board = await Server.standings.board()

  <header>
    <hgroup>
      <h1>"Foundry Pour Standings"</h1>
      <p>
        "The share of each crew's poured bronze that became sound sculpture, less a penalty for repairs."
      </p>
    </hgroup>
  </header>
  if @board.places.is_empty() {
    <p class="empty">
      "No crew has a score yet. The technician makes the crews, a furnace lead records a melt, and the first weighed casting puts its crew on the board."
    </p>
  } else {
    <div><StandingsTable places={@board.places}/></div>
  }
  if not @board.unscored.is_empty() {
    <p class="muted">"Yet to score: {@board.unscored.join(", ")}"</p>
  }
}
