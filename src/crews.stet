// The crews, which the technician makes and changes.
import calls { Edit }
import unicode
import server/backend { Tx, User }
import ./access
import ./account
import ./state { Crew, State }

pub type CrewName = state.CrewName

// A crew as the technician's form has it.
pub data CrewDetails { name: CrewName, member_ids: List<Text> = [], is_retired: Bool = false }

pub data ListedCrew { key id: Text, details: CrewDetails, member_names: List<Text> }
pub data CrewList { crews: List<ListedCrew>, may_manage: Bool }

fn details_of(crew: Crew) -> CrewDetails {
  CrewDetails { name: crew.name, member_ids: crew.member_ids, is_retired: crew.is_retired }
}

pub fn member_names(db: State, crew: Crew) -> List<Text> {
  crew.member_ids.map(member_id => account.name_of(db, member_id))
}

fn listed(db: State, id: Str, crew: Crew) -> ListedCrew {
  ListedCrew { id, details: details_of(crew), member_names: member_names(db, crew) }
}

// Lists the crews by name, with the retired ones last.
export query list(user: User, db: State) -> CrewList {
  by_name = db.crews.all_by(it => it.name).map(row => listed(db, row.key(), row.value()))
  CrewList {
    crews: by_name.sorted_by(crew => crew.details.is_retired),
    may_manage: access.reader(user).may_manage_crews(),
  }
}

export mutation add(edit db: State, edit tx: Tx, details: CrewDetails) -> Text {
  access.check_manages_crews(tx)
  id = tx.new_id()
  save(edit db, id, details)
  id
}

export mutation update(
  edit db: State,
  edit tx: Tx,
  id: Text,
  change: Edit<CrewDetails>,
) -> CrewDetails {
  access.check_manages_crews(tx)
  details = change.over(details_of(access.crew(db, id)))
  save(edit db, id, details)
  details
}

fn save(edit db: State, id: Str, details: CrewDetails) {
  CrewDetails { name, member_ids, is_retired } = details

  // An earlier release may have saved two names that read the same, so a crew can always keep its
  // own.
  if db.crews.get(id)?.name != name and is_taken(db, id, name) {
    fail calls.invalid("Another crew has that name.", field: "name")
  }

  if not member_ids.all(member_id => db.names.has(member_id)) {
    fail calls.invalid("One of those people has no account.")
  }

  if Set.of(member_ids).size < member_ids.size { fail calls.invalid("Someone is listed twice.") }
  db.crews.put(id, Crew { name, member_ids, is_retired })
}

fn is_taken(db: State, own_id: Str, name: Str) -> Bool {
  wanted = reading_of(name)
  for row in db.crews.all() {
    if row.key() != own_id and reading_of(row.value().name) == wanted { return true }
  }

  false
}

// Unicode doesn't count this as a space, though it's drawn as one.
const blank_braille = '\u{2800}'

// What's left of a name without its capitals, its extra spaces and its invisible characters.
fn reading_of(name: Str) -> Text {
  var visible = ""
  for c in name.chars {
    is_invisible = unicode.is_default_ignorable(c) or unicode.category(c) is :control | :format
    if c.is_space() or c == blank_braille {
      visible.push(' ')
    } else if not is_invisible {
      visible.push_char(c)
    }
  }

  unicode.name_key(unicode.words(visible).join(" "))
}

pub fn remove_from_all(edit db: State, member_id: Str) {
  for id in db.crews.all().keys() {
    _ = db.crews.update(id, crew => { crew.member_ids.retain(other => other != member_id) })
  }
}
