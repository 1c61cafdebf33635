// Opens the data in test/third_release/, which commit 9632e62 saved in a scene. That played
// `pour_together` and `settle_ash` from class.tests, and the technician corrected Bell to 11 kg.
// Then Olga recorded melt 2 for Ash alone, Ann weighed Torso, and the technician added a missed
// Ear.
import test_tabs { css }
import server/scenarios
import ./account { signed_in }
import ./crews
import ./foundry { table_rows }
import ./main { play_with_files }
import ./melts

with scenarios, test_tabs

const spare_journal: [u8] = embed "../test/third_release/state.0"
const journal: [u8] = embed "../test/third_release/state.1"
const journal_end: [u8] = embed "../test/third_release/state.end"

fn play_on_old_data(scene: fn()) {
  play_with_files(
    [("data/state.0", spare_journal), ("data/state.1", journal), ("data/state.end", journal_end)],
    scene,
  )
}

test "the third release's data opens with the same standings, logbooks and corrections" {
  play_on_old_data(() => {
    tab = signed_in("cy").open_tab("/")
    expect table_rows(tab, 7) == [
      "1 | Birch 14.67 kg in 1 melt |  | 75.0% | 0 min | 75.0 | Provisional",
      "2 | Ash 46.95 kg in 2 melts |  | 61.8% | 0 min | 61.8 | Provisional",
      "3 | Cedar 8.38 kg in 1 melt · Your crew |  | 83.5% | 4 h | 54.9 | Provisional",
    ]
    tab.visit("/melts/1")
    expect tab.texts(css(".logbook span")) == [
      "lee recorded the melt",
      "ann weighed Mask for Ash",
      "bo weighed Bell for Birch",
      "cy weighed Hare for Cedar",
      "ann finished weighing for Ash",
      "bo finished weighing for Birch",
      "cy finished weighing for Cedar",
      "ivy inspected Mask for Ash",
      "ivy signed it off for Ash",
      "ivy inspected Hare for Cedar",
      "Technician changed the entry for Bell for Birch",
    ]
    expect tab.texts(css(".correction dd")) == [
      "9.00 kg 11.00 kg",
      "2.00 kg 0.95 kg", "72.7 76.4",
      "1.20 kg 0.67 kg", "68.2 75.0",
      "0.80 kg 0.38 kg", "52.3 54.9",
    ]
    tab.visit("/melts/2")
    expect tab.texts(css(".logbook span"))
      == ["olga recorded the melt", "ann weighed Torso", "Technician inspected Ear"]
    expect tab.texts(css(".correction dd"))
      == ["none “Ear”", "none 1.00 kg", "none 1.00 kg", "none passed", "46.2 50.0"]
  })
}

test "a lone crew's correction stays its own once another crew is added" {
  play_on_old_data(() => {
    tess = signed_in("admin")
    birch = tess.send(Server.crews.list()).crews[1].id

    // Every scene's calls get the same keys, so this one's would be taken for an old call's repeat.
    tess.with_header("idempotency-key", "after-the-upgrade").send(Server.melts.add_crew(2, birch))
    tab = tess.open_tab("/melts/2")
    expect tab.texts(css(".correction h3")) == ["For Ash"]
    expect tab.texts(css(".correction dt"))[4..] == ["Ash, score"]
    expect tab.texts(css(".correction dd"))[4..] == ["46.2 50.0"]
    expect tab.texts(css(".stats del")) == ["46.2"]
    tab.visit("/crews/{birch}")
    expect tab.texts(css("tbody .status")) == ["Awaiting weights", "Awaiting inspection, corrected"]
  })
}
