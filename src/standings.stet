// The board, which is worked out afresh from the melts each time.
import unicode
import server/backend { User }
import ../share/pour { Pour }
import ../share/score { Points, Score, score_of }
import ./access
import ./crews
import ./flaws
import ./ledger { MeltRow }
import ./melt { Melt }
import ./ranking { CrewTotal, is_total_of, rank_among }
import ./state { State }

pub type FlawCount = flaws.FlawCount

pub data Place {
  key crew_id: Text,
  name: Text,
  is_mine: Bool,
  total: CrewTotal,
  score: Score,
  rank: Int = 0,
  pour_day_rank: Int = 0,
}

// `unscored` names the crews that have yet to pour anything.
pub data Board { places: List<Place> = [], unscored: List<Text> = [] }

export query board(user: User, db: State) -> Board {
  claim succeeds and is_fair(db, result.places)

  board_for(db, user.id)
}

fn board_for(db: State, user_id: Str) -> Board {
  claim is_fair(db, result.places)

  // Unlike the index of names, the table's keys show the prover that each crew comes just once.
  by_id = db.crews.all().to_list()
  prove every id: Text { by_id.count(row => row.0 == id) <= 1 }
  by_name = by_id.sorted_by(((_, crew)) => unicode.name_key(crew.name))

  var found = Board {}
  for done, (crew_id, crew) in by_name {
    invariant every place in found.places { is_earned(db, place) }
    invariant every (id, _) in by_name[..done] {
      if is_due_a_place(db, id) { found.places.count(place => place.crew_id == id) >= 1 }
    }

    invariant every id: Text {
      found.places.count(place => place.crew_id == id) <= by_name[..done].count(row => row.0 == id)
    }

    if crew.is_retired { continue }
    total = total_for(db, crew_id)
    if score_of(total.metal) is some(earned) {
      is_mine = crew.member_ids.has(user_id)
      found.places.push(Place { crew_id, name: crew.name, is_mine, total, score: earned })
    } else {
      found.unscored.push(crew.name)
    }
  }

  put_in_order(edit found.places)
  found
}

fn melts_of(db: State, crew_id: Str) -> List<(Int, Melt)> {
  claim identical(result, poured_by(db, crew_id))

  found = db.melts.all_with_key(it => it.crew, crew_id).to_list()
  prove every i in 0..found.size {
    every j in 0..i { found[j].0 < found[i].0 }
  }

  prove every row in found { row.1.part_of(crew_id) is not none }
  proof filter_is(db.melts.entries(), row => row.1.part_of(crew_id) is not none)
  proof same_members_sorted(found, poured_by(db, crew_id), (a, b) => a.0 < b.0)
  found
}

fn total_for(db: State, crew_id: Str) -> CrewTotal {
  claim is_total_of(result, pours_by(db, crew_id))

  rows = melts_of(db, crew_id)
  ranking.add_up(rows.filter_map(row => pour_of(row.1, crew_id)))
}

fn pour_of(saved: Melt, crew_id: Str) -> Pour? {
  from saved

  claim result?.part == saved.part_of(crew_id)
  claim if result is some(pour) {
    identical(pour.figures, saved.figures)
      and pour.is_settled == saved.parts[pour.part].is_settled
      and pour.is_void == saved.is_void
  }

  saved.pour(try saved.part_of(crew_id))
}

fn put_in_order(edit places: List<Place>) {
  claim is_ranked(places)

  // Only the ranks and the order change.
  claim every place in places {
    any was in old places {
      identical(place, Place { ..was, rank: place.rank, pour_day_rank: place.pour_day_rank })
    }
  }

  claim every id: Text {
    places.count(place => place.crew_id == id) == (old places).count(place => place.crew_id == id)
  }

  now = places.map(place => place.score.points())
  on_pour_day = places.map(place => place.score.pour_day)
  places = places.map(place => Place {
    ..place,
    rank: rank_among(now, place.score.points()),
    pour_day_rank: rank_among(on_pour_day, place.score.pour_day),
  })

  places.sort_by(place => place.rank)
}

// The flaws of all the crews that haven't retired.
export query common_flaws(db: State) -> List<FlawCount> {
  melts = db.melts.all().values()
  flaws.count_in(melts, crew_id => db.crews.get(crew_id)?.is_retired == false)
}

// `rank` is none for a crew that isn't on the board.
pub data CrewReport {
  name: Text,
  member_names: List<Text>,
  is_retired: Bool,
  rank: Int?,
  total: CrewTotal,
  melts: List<MeltRow>,
  flaws: List<FlawCount>,
}

export query crew_report(user: User, db: State, id: Text) -> CrewReport {
  claim succeeds == (db.crews.row(id) is not none)
  claim if succeeds { is_total_of(result.total, pours_by(db, id)) }

  crew = access.crew(db, id)
  rows = melts_of(db, id)
  melts = rows.map(row => row.1)
  CrewReport {
    name: crew.name,
    member_names: crews.member_names(db, crew),
    is_retired: crew.is_retired,
    rank: board_for(db, user.id).places.first_where(place => place.crew_id == id)?.rank,
    total: total_for(db, id),
    melts: rows.map(((number, saved)) => ledger.row_of(db, number, saved, saved.part_of(id))),
    flaws: flaws.count_in(melts, crew_id => crew_id == id),
  }
}

// ## What the board has to show

spec fn is_fair(db: State, places: [Place]) -> Bool {
  has_every_crew = every id: Text {
    if is_due_a_place(db, id) { places.count(place => place.crew_id == id) == 1 }
  }

  has_every_crew and is_ranked(places) and every place in places { is_earned(db, place) }
}

// Every saved melt that a crew has poured. This goes by the rows, where the code uses an index.
spec fn poured_by(db: State, crew_id: Str) -> [(Int, Melt)] {
  db.melts.entries().filter(row => row.1.part_of(crew_id) is not none)
}

spec fn pours_by(db: State, crew_id: Str) -> [Pour] {
  poured_by(db, crew_id).filter_map(row => pour_of(row.1, crew_id))
}

// Whether a place is an active crew's, and is scored on all of that crew's parts and no others.
spec fn is_earned(db: State, place: Place) -> Bool {
  crew = db.crews.row(place.crew_id) else return false
  not crew.is_retired
    and place.name == crew.name
    and is_total_of(place.total, pours_by(db, place.crew_id))
    and score_of(place.total.metal) == place.score
}

// Whether a crew hasn't retired, and has poured something that counts.
spec fn is_due_a_place(db: State, crew_id: Str) -> Bool {
  db.crews.row(crew_id)?.is_retired == false and total_for(db, crew_id).metal.poured() > 0
}

spec fn Place.points(self) -> Points { @score.share - @score.penalty }

// Whether the best score comes first, and each rank is one more than the number of crews ahead.
spec fn is_ranked(places: [Place]) -> Bool {
  has_ranks = every place in places {
    place.rank == 1 + places.count(other => other.points() > place.points())
      and place.pour_day_rank
        == 1 + places.count(other => other.score.pour_day > place.score.pour_day)
  }

  has_ranks and every i in 1..places.size { places[i - 1].rank <= places[i].rank }
}
