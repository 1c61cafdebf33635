import random
import sim
import test_tabs { css }
import unicode
import server/scenarios { TestClient, anonymous }
import ./account { joined, signed_in }
import ./main { play }
import ./people { id_of, invited }
import ./roles { Role }

test "the technician adds crews, which can't share a name" with scenarios, test_tabs {
  play(() => {
    tab = signed_in("admin").open_tab("/crews")
    expect tab.is_visible("There are no crews yet.")
    for name in ["Tongs", "Embers", " tongs"] {
      tab.click("New crew")
      tab.type("Crew name", name)
      tab.click("Save")
    }

    expect tab.is_visible("Another crew has that name.")
    tab.click("Cancel")
    expect tab.texts(css(".crew h2")) == ["Embers", "Tongs"]
  })
}

test "a new or renamed crew can't have a name that looks like another's" with scenarios {
  play(() => {
    (tess, spare) = (signed_in("admin"), CrewDetails { name: "Spare" })
    _ = tess.send(Server.crews.add(CrewDetails { name: "Own lead" }))
    id = tess.send(Server.crews.add(spare))
    for name in ["own  LEAD", "Own\u{200b} lead"] {
      expect tess.send(Server.crews.add(CrewDetails { name })) fails e
        and e.message == name_is_taken
      renaming = Server.crews.update(id, Edit.of(spare, CrewDetails { name }))
      expect tess.send(renaming) fails e and e.message == name_is_taken
    }

    _ = tess.send(Server.crews.add(CrewDetails { name: "Ownlead" }))
  })
}

const name_is_taken = "Another crew has that name."

// No two of these read the same.
const plain_names: List<Text> = ["own lead", "ownlead", "ow nlead", "own léad", "own lead 2"]

const spaces: List<Text> = [" ", "\t", "\u{a0}", "\u{2009}", "\u{2800}", "\u{3000}"]

const invisibles: List<Text> = [
  "\u{1}",
  "\u{7f}",
  "\u{ad}",
  "\u{200b}",
  "\u{200d}",
  "\u{200e}",
  "\u{2060}",
  "\u{fe0f}",
  "\u{feff}",
  "\u{e0041}",
]

// Writes a name in another way that reads the same.
fn disguised(plain: Str, edit rng: random.Rng) -> CrewName {
  var name = ""
  for c in " {unicode.nfd(plain)} ".chars {
    if rng.below(4) == 0 { name += invisibles[rng.below(invisibles.size)] }
    if c == ' ' {
      for _ in 0..=rng.below(2) { name += spaces[rng.below(spaces.size)] }
    } else {
      name.push_char(if rng.below(2) == 0 { c } else { unicode.upper_char(c) })
    }
  }

  if rng.below(2) == 0 { unicode.nfc(name) } else { name }
}

test "a crew's name is refused just when another's reads the same, however each is typed" (
  seed: sim.Seed,
) with scenarios {
  play(() => {
    tess = signed_in("admin")
    var rng = random.new(seed), reads_as = Map<Text, Text>()  // by the crew's id
    for _ in 0..20 {
      plain = plain_names[rng.below(plain_names.size)]
      details = CrewDetails { name: disguised(plain, edit rng) }
      crews = tess.send(Server.crews.list()).crews
      renamed = crews.get(rng.below(2 * crews.size + 1))
      is_taken = reads_as.any((id, other) => other == plain and id != renamed?.id)
      if is_taken {
        expect name_crew(tess, renamed, details) fails e and e.message == name_is_taken
      } else {
        reads_as[name_crew(tess, renamed, details)] = plain
      }
    }
  })
}

// Renames a crew, or adds one. This returns its id.
fn name_crew(tess: TestClient, renamed: ListedCrew?, details: CrewDetails) -> Text {
  crew = renamed else return tess.send(Server.crews.add(details))
  _ = tess.send(Server.crews.update(crew.id, Edit.of(crew.details, details)))
  crew.id
}

test "the technician puts a student on a crew, and retires it" with scenarios, test_tabs {
  play(() => {
    (tess, ann) = (signed_in("admin"), joined("ann"))
    for name in ["Embers", "Tongs"] { _ = tess.send(Server.crews.add(CrewDetails { name })) }
    tab = tess.open_tab("/crews")
    tab.click("Edit Embers")
    tab.type("Members", "ann")
    tab.click("ann (ann@example.com)")
    tab.click("Retired from the standings")
    tab.click("Save")

    student = ann.open_tab("/crews")
    expect student.texts(css(".crew h2")) == ["Tongs", "Embers"]
    expect student.texts(css(".member")) == ["ann"] and student.is_visible("Retired")
    expect not student.is_visible("New crew") and not student.is_visible("Edit Embers")
  })
}

test "nobody else can add a crew or join one, and a visitor can't see them" with scenarios {
  play(() => {
    (ann, ann_id) = invited("ann", each(Role.student, Role.inspector, Role.furnace_lead))
    tongs = CrewDetails { name: "Tongs" }
    expect ann.send(Server.crews.add(tongs)) fails e and e.kind is :forbidden
    id = signed_in("admin").send(Server.crews.add(tongs))
    joining = Edit.of(tongs, CrewDetails { ..tongs, member_ids: [ann_id] })
    expect ann.send(Server.crews.update(id, joining)) fails e and e.kind is :forbidden
    expect anonymous().send(Server.crews.list()) fails e and e.kind is :signed_out
  })
}

test "a crew lists each member once, and only while they have an account" with scenarios {
  play(() => {
    tess = signed_in("admin")
    tess.send(Server.people.invite("ann", "ann@example.com", :student))
    ann_id = id_of(tess, "ann")
    twice = CrewDetails { name: "Embers", member_ids: [ann_id, ann_id] }
    expect tess.send(Server.crews.add(twice)) fails e and e.message == "Someone is listed twice."

    _ = tess.send(Server.crews.add(CrewDetails { name: "Tongs", member_ids: [ann_id] }))
    tess.send(Server.people.withdraw(ann_id))
    expect tess.send(Server.crews.list()).crews[0].member_names.is_empty()
    expect tess.send(Server.crews.add(twice)) fails e and e.message.contains("has no account")
  })
}
