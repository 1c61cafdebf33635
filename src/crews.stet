// The crews, which the technician makes and changes.
import calls
import unicode
import server/backend { Tx, User }
import ./access
import ./state { Crew, State }

pub type CrewName = state.CrewName

pub data ListedCrew { key id: Text, name: Text }
pub data CrewList { crews: List<ListedCrew>, may_manage: Bool }

export query list(user: User, db: State) -> CrewList {
  by_name = db.crews.all_by(it => it.name)
  CrewList {
    crews: by_name.map(row => ListedCrew { id: row.key(), name: row.value().name }),
    may_manage: access.reader(user).may_manage_crews(),
  }
}

export mutation add(edit db: State, edit tx: Tx, name: CrewName) -> Text {
  access.check_manages_crews(tx)
  if db.crews.find(it => it.name, unicode.name_key(name)) is not none {
    fail calls.invalid("Another crew has that name.", field: "name")
  }

  id = tx.new_id()
  db.crews.insert(id, Crew { name })
  id
}
