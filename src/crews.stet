// The crews, which the technician makes and changes.
import calls { Edit }
import unicode
import server/backend { Tx, User }
import ./access
import ./account
import ./state { Crew, State }

pub type CrewName = state.CrewName

// A crew as the technician's form has it.
pub data CrewDetails { name: CrewName, member_ids: List<Text> = [], is_retired: Bool = false }

pub data ListedCrew { key id: Text, details: CrewDetails, member_names: List<Text> }
pub data CrewList { crews: List<ListedCrew>, may_manage: Bool }

fn details_of(crew: Crew) -> CrewDetails {
  CrewDetails { name: crew.name, member_ids: crew.member_ids, is_retired: crew.is_retired }
}

pub fn member_names(db: State, crew: Crew) -> List<Text> {
  crew.member_ids.map(member_id => account.name_of(db, member_id))
}

fn listed(db: State, id: Str, crew: Crew) -> ListedCrew {
  ListedCrew { id, details: details_of(crew), member_names: member_names(db, crew) }
}

// Lists the crews by name, with the retired ones last.
export query list(user: User, db: State) -> CrewList {
  by_name = db.crews.all_by(it => it.name).map(row => listed(db, row.key(), row.value()))
  CrewList {
    crews: by_name.sorted_by(crew => crew.details.is_retired),
    may_manage: access.reader(user).may_manage_crews(),
  }
}

export mutation add(edit db: State, edit tx: Tx, details: CrewDetails) -> Text {
  access.check_manages_crews(tx)
  id = tx.new_id()
  save(edit db, id, details)
  id
}

export mutation update(
  edit db: State,
  edit tx: Tx,
  id: Text,
  change: Edit<CrewDetails>,
) -> CrewDetails {
  access.check_manages_crews(tx)
  details = change.over(details_of(access.crew(db, id)))
  save(edit db, id, details)
  details
}

fn save(edit db: State, id: Str, details: CrewDetails) {
  CrewDetails { name, member_ids, is_retired } = details
  if db.crews.find(it => it.name, unicode.name_key(name)) is some((other_id, _))
      and other_id != id {
    fail calls.invalid("Another crew has that name.", field: "name")
  }

  if not member_ids.all(member_id => db.names.has(member_id)) {
    fail calls.invalid("One of those people has no account.")
  }

  if Set.of(member_ids).size < member_ids.size { fail calls.invalid("Someone is listed twice.") }
  db.crews.put(id, Crew { name, member_ids, is_retired })
}

pub fn remove_from_all(edit db: State, member_id: Str) {
  for id in db.crews.all().keys() {
    _ = db.crews.update(id, crew => { crew.member_ids.retain(other => other != member_id) })
  }
}
