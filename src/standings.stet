// The board, which is worked out afresh from the melts each time.
import server/backend { User }
import ../share/score { Score, score_of }
import ./ranking { CrewTotal, rank_among }
import ./state { State }

pub data Place {
  key crew_id: Text,
  name: Text,
  is_mine: Bool,
  total: CrewTotal,
  score: Score,
  rank: Int = 0,
  pour_day_rank: Int = 0,
}

// `unscored` names the crews that have yet to pour anything.
pub data Board { places: List<Place> = [], unscored: List<Text> = [] }

export query board(user: User, db: State) -> Board { board_for(db, user.id) }

fn board_for(db: State, user_id: Str) -> Board {
  var found = Board {}
  for row in db.crews.all_by(it => it.name) {
    (crew_id, crew) = (row.key(), row.value())
    if crew.is_retired { continue }
    total = ranking.add_up(db.melts.all_with_key(it => it.crew, crew_id).values())
    if score_of(total.metal) is some(earned) {
      is_mine = crew.member_ids.has(user_id)
      found.places.push(Place { crew_id, name: crew.name, is_mine, total, score: earned })
    } else {
      found.unscored.push(crew.name)
    }
  }

  put_in_order(edit found.places)
  found
}

fn put_in_order(edit places: List<Place>) {
  now = places.map(place => place.score.points())
  on_pour_day = places.map(place => place.score.pour_day)
  for edit place in places {
    place.rank = rank_among(now, place.score.points())
    place.pour_day_rank = rank_among(on_pour_day, place.score.pour_day)
  }

  places.sort_by(place => place.rank)
}
