// Opens the data in test/fourth_release/, which commit 9778b14 saved in a scene with class.tests.
// It has the crews "Own lead" and "Own  lead". Ivy settled Cedar's melt 1 as all loss on its pour
// day. In melt 2, Ann changed Bust to nothing, Ivy settled Cedar, and the technician corrected
// Hare.
import calls { Edit }
import test_tabs { css }
import server/scenarios
import ./account { signed_in }
import ./crews { CrewDetails }
import ./foundry { table_rows }
import ./main { play_with_files }
import ./people { id_of }

with scenarios, test_tabs

const spare_journal: [u8] = embed "../test/fourth_release/state.0"
const journal: [u8] = embed "../test/fourth_release/state.1"
const journal_end: [u8] = embed "../test/fourth_release/state.end"

fn play_on_old_data(scene: fn()) {
  play_with_files(
    [("data/state.0", spare_journal), ("data/state.1", journal), ("data/state.end", journal_end)],
    scene,
  )
}

test "the fourth release's data opens with the same standings, logbooks and corrections" {
  play_on_old_data(() => {
    tab = signed_in("cy").open_tab("/")
    expect table_rows(tab, 7) == [
      "1 | Ash 19.05 kg in 1 melt |  | 42.0% | 0 min | 42.0 | Provisional",
      "2 | Cedar 46.95 kg in 2 melts · Your crew |  | 19.2% | 0 min | 19.2 | Settled",
    ]
    tab.visit("/melts/1")
    expect tab.texts(css(".logbook span")) == ["olga recorded the melt", "ivy signed it off"]
    expect tab.texts(css(".score .points")) == ["0.0"] and tab.is_visible("Settled")
    tab.visit("/melts/2")
    expect tab.texts(css(".logbook span"))[4..] == [
      "ann changed the entry for Bust for Ash",
      "ann finished weighing for Ash",
      "cy finished weighing for Cedar",
      "ivy inspected Mask for Ash",
      "ivy inspected Bust for Ash",
      "ivy inspected Hare for Cedar",
      "ivy signed it off for Cedar",
      "Technician changed the entry for Hare for Cedar",
    ]
    expect tab.texts(css(".logbook .weights"))[4..]
      == ["Casting 16.00 kg to 0.00 kg · Sprues 4.00 kg to 0.00 kg", "Casting 8.00 kg to 9.00 kg"]
    expect tab.texts(css(".correction dd"))
      == ["8.00 kg 9.00 kg", "10.00 kg 9.05 kg", "40.0 42.0", "10.00 kg 9.95 kg", "40.0 43.0"]
  })
}

test "a sign-off lists the old changes to any crew's castings, the technician's too" {
  play_on_old_data(() => {
    tab = signed_in("ivy").open_tab("/melts/2")
    tab.click("Sign off Ash")
    expect tab.texts(css("dialog li span")) == [
      "ann changed the entry for Bust for Ash",
      "Technician changed the entry for Hare for Cedar",
    ]
  })
}

test "either of two old crews whose names look the same can have its members changed" {
  name = each("Own lead", "Own  lead")
  play_on_old_data(() => {
    // Every scene's calls get the same keys, so this one's would be taken for an old call's repeat.
    tess = signed_in("admin").with_header("idempotency-key", "after-the-upgrade")
    crew =
      tess.send(Server.crews.list()).crews.first_where(it => it.details.name == name) else never
    with_cy = CrewDetails { name, member_ids: [id_of(tess, "cy")] }
    expect tess.send(Server.crews.update(crew.id, Edit.of(crew.details, with_cy))) == with_cy
  })
}

test "one of those crews can be renamed, but not to another name that reads like its twin's" {
  play_on_old_data(() => {
    tab = signed_in("admin").open_tab("/crews")
    tab.click(css(".crew:last-child button"))
    tab.type("Crew name", "OWN   lead")
    tab.click("Save")
    expect tab.is_visible("Another crew has that name.")
    tab.type("Crew name", "Second lead")
    tab.click("Save")
    expect tab.texts(css(".crew h2"))[3..] == ["Own lead", "Second lead"]
  })
}
