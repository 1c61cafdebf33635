// The board, which is worked out afresh from the melts each time.
import server/backend { User }
import ../share/score { Score, score_of }
import ./access
import ./crews
import ./flaws
import ./ledger { MeltRow }
import ./ranking { CrewTotal, rank_among }
import ./state { State }

pub type FlawCount = flaws.FlawCount

pub data Place {
  key crew_id: Text,
  name: Text,
  is_mine: Bool,
  total: CrewTotal,
  score: Score,
  rank: Int = 0,
  pour_day_rank: Int = 0,
}

// `unscored` names the crews that have yet to pour anything.
pub data Board { places: List<Place> = [], unscored: List<Text> = [] }

export query board(user: User, db: State) -> Board { board_for(db, user.id) }

fn board_for(db: State, user_id: Str) -> Board {
  var found = Board {}
  for row in db.crews.all_by(it => it.name) {
    (crew_id, crew) = (row.key(), row.value())
    if crew.is_retired { continue }
    total = ranking.add_up(db.melts.all_with_key(it => it.crew, crew_id).values())
    if score_of(total.metal) is some(earned) {
      is_mine = crew.member_ids.has(user_id)
      found.places.push(Place { crew_id, name: crew.name, is_mine, total, score: earned })
    } else {
      found.unscored.push(crew.name)
    }
  }

  put_in_order(edit found.places)
  found
}

fn put_in_order(edit places: List<Place>) {
  now = places.map(place => place.score.points())
  on_pour_day = places.map(place => place.score.pour_day)
  for edit place in places {
    place.rank = rank_among(now, place.score.points())
    place.pour_day_rank = rank_among(on_pour_day, place.score.pour_day)
  }

  places.sort_by(place => place.rank)
}

// The flaws of all the crews that haven't retired.
export query common_flaws(db: State) -> List<FlawCount> {
  melts = db.melts.all().values()
  flaws.count_in(melts.filter(saved => db.crews.get(saved.crew_id)?.is_retired == false))
}

// `rank` is none for a crew that isn't on the board.
pub data CrewReport {
  name: Text,
  member_names: List<Text>,
  is_retired: Bool,
  rank: Int?,
  total: CrewTotal,
  melts: List<MeltRow>,
  flaws: List<FlawCount>,
}

export query crew_report(user: User, db: State, id: Text) -> CrewReport {
  crew = access.crew(db, id)
  melts = db.melts.all_with_key(it => it.crew, id).values()
  CrewReport {
    name: crew.name,
    member_names: crews.member_names(db, crew),
    is_retired: crew.is_retired,
    rank: board_for(db, user.id).places.first_where(place => place.crew_id == id)?.rank,
    total: ranking.add_up(melts),
    melts: db.melts
      .all_with_key(it => it.crew, id)
      .map(row => ledger.row_of(db, row.key(), row.value())),
    flaws: flaws.count_in(melts),
  }
}
