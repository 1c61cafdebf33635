// A line for each crew, from its place on pour day to its place after inspection.
import ../../src/standings { Place }

pub view RankChart(places: List<Place>) {
  live on_pour_day = places.sorted_by(place => place.pour_day_rank)

  <figure class="plate">
    <h3 class="before">"On pour day"</h3>
    <h3 class="after">"After inspection"</h3>
    <ol class="before">
      for place in @on_pour_day {
        <li><span>{place.name}</span> <b>" {place.score.pour_day}"</b></li>
      }
    </ol>
    <svg viewBox="0 -0.5 10 {places.size}" preserveAspectRatio="none" aria-hidden="true">
      // A rank is level with the first row that has it, so the lines of crews that tie meet there.
      for place in places {
        (start, end) = (place.pour_day_rank - 1, place.rank - 1)
        <path
          d="M0 {start} C5 {start} 5 {end} 10 {end}"
          class.sank={end > start}
          class.rose={end < start}
        />
      }
      <TieBrackets x={0} ranks={@on_pour_day.map(place => place.pour_day_rank)}/>
      <TieBrackets x={10} ranks={places.map(place => place.rank)}/>
    </svg>
    <ol class="after">
      for place in places {
        <li><b>"{place.score.points()} "</b> <span>{place.name}</span></li>
      }
    </ol>
    <figcaption>
      "On pour day every casting counts as sound. Failures and repairs come later. A bracket joins crews that tie."
    </figcaption>
  </figure>
}

view TieBrackets(x: Int, ranks: List<Int>) {
  live tip = if x == 0 { -0.6 } else { 10.6 }

  for row, rank in ranks if rank == row + 1 key row {
    tied = ranks.count(other => other == rank)
    (top, bottom) = (F64(row) - 0.3, F64(row + tied) - 0.7)
    if tied > 1 {
      <polyline class="tie" points="{@tip},{top} {x},{top} {x},{bottom} {@tip},{bottom}"/>
    }
  }
}
