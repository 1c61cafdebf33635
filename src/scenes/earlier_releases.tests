// Opens the data that each earlier release saved in a scene, with the cast that it had then.
import calls { Edit }
import test_tabs { css }
import server/scenarios { TestClient }
import ../account { signed_in }
import ../crews { CrewDetails }
import ../ledger
import ../main { play_with_files }
import ../melts
import ../people { id_of }
import ./foundry { furnace }
import ./screens { table_rows }

with scenarios, test_tabs

// The files that a release left in its data folder, each with its name.
type Saved = [(Str, [u8])]

fn play_on(release: Saved, scene: fn()) {
  paths = release.map(((name, _)) => Text("data/{name}"))
  play_with_files(List.filled_by(release.size, i => (paths[i][..], release[i].1)), scene)
}

// Every scene's calls get the same idempotency keys, so a change that's sent without this would be
// taken for a repeat of one in the saved data.
fn with_fresh_key(person: TestClient) -> TestClient {
  person.with_header("idempotency-key", "after-the-upgrade")
}

// ## The first release

// Commit 5de2643 played its term.tests. Then Lee changed melt 6 from 18 kg with 2 of ingots to 19
// kg with 3, weighed Shell from it, reweighed that and removed it. Last, he recorded melt 7 and
// discarded it.
const first_release: Saved = embed "../../test/first_release/"

test "the first release's data opens with the same standings" {
  play_on(first_release, () => {
    expect table_rows(signed_in("ann").open_tab("/"), 7) == [
      "1 | Lost Wax Legion 25.00 kg in 1 melt |  | 64.0% | 0 min | 64.0 | Settled",
      "1 | Slag Queens 20.00 kg in 1 melt |  | 67.0% | 1 h | 64.0 | Provisional",
      "3 | Patina Club 16.00 kg in 1 melt |  | 57.5% | 0 min | 57.5 | Provisional",
      "4 | Thin Gates 28.00 kg in 2 melts · Your crew |  | 57.1% | 8 h 20 min | 39.3 | Provisional",
    ]
  })
}

test "old entries show who and when but no weights, and a new one has the figure that it replaced" {
  play_on(first_release, () => {
    tess = signed_in("admin")
    change = Server.melts.update(6, Edit.of(furnace(19, 3), furnace(20, 3)), none)

    _ = with_fresh_key(tess).send(change)
    tab = tess.open_tab("/melts/6")
    expect tab.texts(css(".logbook span"))[3..] == [
      "lee updated the furnace figures", "lee weighed Shell", "lee changed the entry for Shell",
      "lee removed Shell", "Technician updated the furnace figures",
    ]
    expect tab.texts(css(".logbook small")).count(it => it.starts_with("Mar 1, 2027")) == 8
    expect tab.texts(css(".logbook .weights")) == ["Melted 19.00 kg to 20.00 kg"]
  })
}

test "an old melt's inspector is shown its changed and removed casting by name alone" {
  play_on(first_release, () => {
    tab = signed_in("admin").open_tab("/melts/6")
    tab.click("Sign off")
    expect tab.texts(css("dialog li span"))
      == ["lee updated the furnace figures", "lee changed the entry for Shell", "lee removed Shell"]
    expect tab.count(css("dialog .weights")) == 0
    expect tab.texts(css("dialog dt")) == ["Melted, entered by lee", "Ingots, entered by lee"]
    tab.click("Settle it")
    expect tab.is_visible("Settled")
  })
}

test "a melt that the first release discarded stays gone" {
  play_on(first_release, () => {
    expect signed_in("ann").send(Server.ledger.book()).melts.map(row => row.number)
      == [1, 2, 3, 4, 5, 6]
  })
}

test "once a crew is added to an old melt, its old entries are shown as the first crew's" {
  play_on(first_release, () => {
    tess = signed_in("admin")
    adding = Server.melts.add_crew(6, tess.send(Server.crews.list()).crews[0].id)
    with_fresh_key(tess).send(adding)
    expect tess.open_tab("/melts/6").texts(css(".logbook span")) == [
      "lee recorded the melt",
      "lee weighed Kelp for Patina Club",
      "Technician inspected Kelp for Patina Club",
      "lee updated the furnace figures",
      "lee weighed Shell for Patina Club",
      "lee changed the entry for Shell for Patina Club",
      "lee removed Shell for Patina Club",
      "Technician added Lost Wax Legion",
    ]
  })
}

// ## The second release

// Commit 5877e63 played its term.tests. Then the technician corrected melt 1's ingots, added a
// missed Ear to melt 2 and changed melt 6 to 19 kg. Lee weighed Shell from it, changed that to
// nothing and removed it. Last, he recorded melt 7 and discarded it.
const second_release: Saved = embed "../../test/second_release/"

test "the second release's data opens with the same standings and book" {
  play_on(second_release, () => {
    tab = signed_in("ann").open_tab("/")
    expect table_rows(tab, 7) == [
      "1 | Lost Wax Legion 24.00 kg in 1 melt |  | 66.7% | 0 min | 66.7 | Settled",
      "2 | Slag Queens 20.00 kg in 1 melt |  | 67.0% | 1 h | 64.0 | Provisional",
      "3 | Patina Club 17.00 kg in 1 melt |  | 54.1% | 0 min | 54.1 | Provisional",
      "4 | Thin Gates 28.00 kg in 2 melts · Your crew |  | 59.3% | 8 h 20 min | 41.4 | Provisional",
    ]
    tab.click("Melts")
    expect tab.texts(css("tbody .status")) == [
      "Void", "Awaiting sign-off", "Awaiting weights", "Awaiting inspection", "Settled",
      "Settled, corrected", "Settled, corrected",
    ]
  })
}

test "the second release's logbooks and corrections read as they did" {
  play_on(second_release, () => {
    tab = signed_in("ann").open_tab("/melts/1")
    expect tab.texts(css(".correction dd")) == ["7.00 kg 8.00 kg", "64.0 66.7"]
    expect tab.is_visible("“Missed an ingot”") and tab.texts(css(".score del")) == ["64.0"]
    expect tab.texts(css(".logbook span")) == [
      "lee recorded the melt", "mateo weighed Heron", "ivy inspected Heron",
      "mateo weighed Seated hare", "ivy inspected Seated hare", "ivy signed it off",
      "Technician updated the furnace figures",
    ]
    tab.visit("/melts/2")
    expect tab.texts(css(".correction dd")).last() == "30.0 33.0"
    tab.visit("/melts/6")
    expect tab.texts(css(".logbook .weights"))[2..] == [
      "Melted 18.00 kg to 19.00 kg",
      "Casting 1.00 kg · Sprues 0.50 kg",
      "Casting 1.00 kg to 0.00 kg · Sprues 0.50 kg to 0.00 kg",
      "Casting was 0.00 kg · Sprues were 0.00 kg",
    ]
  })
}

// ## The third release

// Commit 9632e62 played `pour_together` and `settle_ash`, and the technician corrected Bell to 11
// kg. Then Olga recorded melt 2 for Ash alone, Ann weighed Torso, and the technician added a missed
// Ear.
const third_release: Saved = embed "../../test/third_release/"

test "the third release's data opens with the same standings, logbooks and corrections" {
  play_on(third_release, () => {
    tab = signed_in("cy").open_tab("/")
    expect table_rows(tab, 7) == [
      "1 | Birch 14.67 kg in 1 melt |  | 75.0% | 0 min | 75.0 | Provisional",
      "2 | Ash 46.95 kg in 2 melts |  | 61.8% | 0 min | 61.8 | Provisional",
      "3 | Cedar 8.38 kg in 1 melt · Your crew |  | 83.5% | 4 h | 54.9 | Provisional",
    ]
    tab.visit("/melts/1")
    expect tab.texts(css(".logbook span")) == [
      "lee recorded the melt",
      "ann weighed Mask for Ash",
      "bo weighed Bell for Birch",
      "cy weighed Hare for Cedar",
      "ann finished weighing for Ash",
      "bo finished weighing for Birch",
      "cy finished weighing for Cedar",
      "ivy inspected Mask for Ash",
      "ivy signed it off for Ash",
      "ivy inspected Hare for Cedar",
      "Technician changed the entry for Bell for Birch",
    ]
    expect tab.texts(css(".correction dd")) == [
      "9.00 kg 11.00 kg",
      "2.00 kg 0.95 kg", "72.7 76.4",
      "1.20 kg 0.67 kg", "68.2 75.0",
      "0.80 kg 0.38 kg", "52.3 54.9",
    ]
    tab.visit("/melts/2")
    expect tab.texts(css(".logbook span"))
      == ["olga recorded the melt", "ann weighed Torso", "Technician inspected Ear"]
    expect tab.texts(css(".correction dd"))
      == ["none “Ear”", "none 1.00 kg", "none 1.00 kg", "none passed", "46.2 50.0"]
  })
}

test "a lone crew's correction stays its own once another crew is added" {
  play_on(third_release, () => {
    tess = signed_in("admin")
    birch = tess.send(Server.crews.list()).crews[1].id

    with_fresh_key(tess).send(Server.melts.add_crew(2, birch))
    tab = tess.open_tab("/melts/2")
    expect tab.texts(css(".correction h3")) == ["For Ash"]
    expect tab.texts(css(".correction dt"))[4..] == ["Ash, score"]
    expect tab.texts(css(".correction dd"))[4..] == ["46.2 50.0"]
    expect tab.texts(css(".stats del")) == ["46.2"]
    tab.visit("/crews/{birch}")
    expect tab.texts(css("tbody .status")) == ["Awaiting weights", "Awaiting inspection, corrected"]
  })
}

// ## The fourth release

// Commit 9778b14 saved this, with the crews "Own lead" and "Own  lead". Ivy settled Cedar's melt 1
// as all loss on its pour day. In melt 2, Ann changed Bust to nothing, Ivy settled Cedar, and the
// technician corrected Hare.
const fourth_release: Saved = embed "../../test/fourth_release/"

test "the fourth release's data opens with the same standings, logbooks and corrections" {
  play_on(fourth_release, () => {
    tab = signed_in("cy").open_tab("/")
    expect table_rows(tab, 7) == [
      "1 | Ash 19.05 kg in 1 melt |  | 42.0% | 0 min | 42.0 | Provisional",
      "2 | Cedar 46.95 kg in 2 melts · Your crew |  | 19.2% | 0 min | 19.2 | Settled",
    ]
    tab.visit("/melts/1")
    expect tab.texts(css(".logbook span")) == ["olga recorded the melt", "ivy signed it off"]
    expect tab.texts(css(".score .points")) == ["0.0"] and tab.is_visible("Settled")
    tab.visit("/melts/2")
    expect tab.texts(css(".logbook span"))[4..] == [
      "ann changed the entry for Bust for Ash",
      "ann finished weighing for Ash",
      "cy finished weighing for Cedar",
      "ivy inspected Mask for Ash",
      "ivy inspected Bust for Ash",
      "ivy inspected Hare for Cedar",
      "ivy signed it off for Cedar",
      "Technician changed the entry for Hare for Cedar",
    ]
    expect tab.texts(css(".logbook .weights"))[4..]
      == ["Casting 16.00 kg to 0.00 kg · Sprues 4.00 kg to 0.00 kg", "Casting 8.00 kg to 9.00 kg"]
    expect tab.texts(css(".correction dd"))
      == ["8.00 kg 9.00 kg", "10.00 kg 9.05 kg", "40.0 42.0", "10.00 kg 9.95 kg", "40.0 43.0"]
  })
}

test "a sign-off lists the old changes to any crew's castings, the technician's too" {
  play_on(fourth_release, () => {
    tab = signed_in("ivy").open_tab("/melts/2")
    tab.click("Sign off Ash")
    expect tab.texts(css("dialog li span")) == [
      "ann changed the entry for Bust for Ash",
      "Technician changed the entry for Hare for Cedar",
    ]
  })
}

test "either of two old crews whose names look the same can have its members changed" {
  name = each("Own lead", "Own  lead")
  play_on(fourth_release, () => {
    tess = with_fresh_key(signed_in("admin"))
    crew =
      tess.send(Server.crews.list()).crews.first_where(it => it.details.name == name) else never
    with_cy = CrewDetails { name, member_ids: [id_of(tess, "cy")] }
    expect tess.send(Server.crews.update(crew.id, Edit.of(crew.details, with_cy))) == with_cy
  })
}

test "one of those crews can be renamed, but not to another name that reads like its twin's" {
  play_on(fourth_release, () => {
    tab = signed_in("admin").open_tab("/crews")
    tab.click(css(".crew:last-child button"))
    tab.type("Crew name", "OWN   lead")
    tab.click("Save")
    expect tab.is_visible("Another crew has that name.")
    tab.type("Crew name", "Second lead")
    tab.click("Save")
    expect tab.texts(css(".crew h2"))[3..] == ["Own lead", "Second lead"]
  })
}
