// The ranked crews, each with a bar of where its poured bronze went.
import fields
import icons { Icon }
import extra/data_table
import ../../share/score { Points }
import ../../share/tally { Fate, Tally }
import ../../src/standings { Place }
import ./score_card { StatusBadge }
import ./wording { hours, kg }

// The table sorts by a row's fields, so this has the points ready.
data Row { place: Place, points: Points }

Row is fields.Fields

pub view StandingsTable(places: List<Place>) {
  live rows = places.map(place => Row { place, points: place.score.points() })
  live columns = [
    data_table.column("place.rank", "Rank", width: 96, cell_class: "card-top"),
    data_table.column("place.name", "Crew", cell_class: "card-top"),
    data_table.column("metal", "Bronze poured", has_data: false),
    data_table.column("place.score.share", "Sound", cell_class: "wide-only"),
    data_table.column("place.total.metal.repair_minutes", "Repairs"),
    data_table.column("points", "Score", cell_class: "card-top"),
    data_table.column("place.total.is_provisional", "Status"),
  ]
  live table = data_table.table(@rows, row => row.place.crew_id, @columns)

  <data_table.Table table={@table} label="Standings" class="standings">
    view cell(row, field) { <Cell place={row.place} field={field}/> }
  </data_table.Table>
  if @table.page_count > 1 { <data_table.Footer table={@table}/> }
  <div class="row legend">
    for fate in Fate.all if fate is not :ingots {
      <small><i class="fate-{fate.name}"></i>{fate.label}</small>
    }
  </div>
}

view Cell(place: Place, field: Str) {
  match field {
    "place.rank" => <Rank place={place}/>
    "place.name" => <CrewName place={place}/>
    "metal" => <MetalBar metal={place.total.metal}/>
    "place.score.share" => "{place.score.share}%"
    "place.total.metal.repair_minutes" => "{hours(place.total.metal.repair_minutes)}"
    "points" => <strong class="points">"{place.score.points()}"</strong>
    else => <StatusBadge is_provisional={place.total.is_provisional}/>
  }
}

view Rank(place: Place) {
  live rise = place.pour_day_rank - place.rank

  <span class="rank">
    if @rise != 0 {
      words = "{if @rise > 0 { "Up" } else { "Down" }} {@rise.abs()} since pour day"
      <span
        role="img"
        aria-label={words}
        data-tip={words}
        class={if @rise > 0 { "success" } else { "danger" }}
      >
        if @rise > 0 { <Icon name={icons.arrow_up}/> } else { <Icon name={icons.arrow_down}/> }
      </span>
    }
    <span class="medal" class.first={place.rank == 1}>"{place.rank}"</span>
  </span>
}

view CrewName(place: Place) {
  <span class="crew-name">
    <a class="row-link" href="/crews/{place.crew_id}">{place.name}</a>
    <small class="muted">
      " {kg(place.total.metal.poured())} in {place.total.melt_count.with_noun("melt", "melts")}"
      if place.is_mine { <b class="own-crew">" · Your crew"</b> }
    </small>
  </span>
}

view MetalBar(metal: Tally) {
  <svg class="metal-bar" viewBox="0 0 {metal.poured()} 1" preserveAspectRatio="none">
    for i, fate in Fate.all if fate is not :ingots and metal.weight(fate) > 0 key fate {
      start = Fate.all[..i].sum(earlier => metal.weight(earlier))
      words = "{fate.label}, {kg(metal.weight(fate))}"
      <rect
        class="fate-{fate.name}"
        x="{start}"
        width="{metal.weight(fate)}"
        height="1"
        role="img"
        aria-label={words}
      />
    }
  </svg>
}
