// A line for each crew, from its place on pour day to its place after inspection.
import ../../src/standings { Place }

pub view RankChart(places: List<Place>) {
  live on_pour_day = places.sorted_by(place => place.pour_day_rank)

  <figure class="plate">
    <h3 class="before">"On pour day"</h3>
    <h3 class="after">"After inspection"</h3>
    <ol class="before">
      for place in @on_pour_day {
        <li><span>{place.name}</span> <b>" {place.score.pour_day}"</b></li>
      }
    </ol>
    <svg
      viewBox="0 -0.5 10 {places.size}"
      preserveAspectRatio="none"
      aria-hidden="true"
      style.height="{places.size * 3}rem"
    >
      for end, place in places {
        start = @on_pour_day.find_where(other => other.crew_id == place.crew_id) else continue
        <path
          d="M0 {start} C5 {start} 5 {end} 10 {end}"
          class.sank={place.rank > place.pour_day_rank}
          class.rose={place.rank < place.pour_day_rank}
        />
      }
    </svg>
    <ol class="after">
      for place in places {
        <li><b>"{place.score.points()} "</b> <span>{place.name}</span></li>
      }
    </ol>
    <figcaption>
      "On pour day every casting counts as sound. Failures and repairs come later."
    </figcaption>
  </figure>
}
