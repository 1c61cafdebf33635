// Opens the data in test/second_release/, which commit 5877e63 saved in a scene. That played
// term.tests, and then the technician corrected melt 1's ingots, added a missed Ear to melt 2 and
// changed melt 6 to 19 kg. Lee weighed Shell from it, changed that to nothing and removed it. Last,
// he recorded melt 7 and discarded it.
import test_tabs { css }
import server/scenarios
import ./account { signed_in }
import ./foundry { table_rows }
import ./main { play_with_files }

with scenarios, test_tabs

const spare_journal: [u8] = embed "../test/second_release/state.0"
const journal: [u8] = embed "../test/second_release/state.1"
const journal_end: [u8] = embed "../test/second_release/state.end"

fn play_on_old_data(scene: fn()) {
  play_with_files(
    [("data/state.0", spare_journal), ("data/state.1", journal), ("data/state.end", journal_end)],
    scene,
  )
}

test "the second release's data opens with the same standings and book" {
  play_on_old_data(() => {
    tab = signed_in("ann").open_tab("/")
    expect table_rows(tab, 7) == [
      "1 | Lost Wax Legion 24.00 kg in 1 melt |  | 66.7% | 0 min | 66.7 | Settled",
      "2 | Slag Queens 20.00 kg in 1 melt |  | 67.0% | 1 h | 64.0 | Provisional",
      "3 | Patina Club 17.00 kg in 1 melt |  | 54.1% | 0 min | 54.1 | Provisional",
      "4 | Thin Gates 28.00 kg in 2 melts · Your crew |  | 59.3% | 8 h 20 min | 41.4 | Provisional",
    ]
    tab.click("Melts")
    expect tab.texts(css("tbody .status")) == [
      "Void", "Awaiting sign-off", "Awaiting weights", "Awaiting inspection", "Settled",
      "Settled, corrected", "Settled, corrected",
    ]
  })
}

test "the second release's logbooks and corrections read as they did" {
  play_on_old_data(() => {
    tab = signed_in("ann").open_tab("/melts/1")
    expect tab.texts(css(".correction dd")) == ["7.00 kg 8.00 kg", "64.0 66.7"]
    expect tab.is_visible("“Missed an ingot”") and tab.texts(css(".score del")) == ["64.0"]
    expect tab.texts(css(".logbook span")) == [
      "lee recorded the melt", "mateo weighed Heron", "ivy inspected Heron",
      "mateo weighed Seated hare", "ivy inspected Seated hare", "ivy signed it off",
      "Technician updated the furnace figures",
    ]
    tab.visit("/melts/2")
    expect tab.texts(css(".correction dd")).last() == "30.0 33.0"
    tab.visit("/melts/6")
    expect tab.texts(css(".logbook .weights"))[2..] == [
      "Melted 18.00 kg to 19.00 kg",
      "Casting 1.00 kg · Sprues 0.50 kg",
      "Casting 1.00 kg to 0.00 kg · Sprues 0.50 kg to 0.00 kg",
      "Casting was 0.00 kg · Sprues were 0.00 kg",
    ]
  })
}
