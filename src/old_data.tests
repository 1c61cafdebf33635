// Opens the data in test/first_release/, which commit 5de2643 saved in a scene. That played
// term.tests, and then Lee changed melt 6 from 18 kg with 2 of ingots to 19 kg with 3, weighed
// Shell from it, reweighed that and removed it. Last, he recorded melt 7 and discarded it.
import calls { Edit }
import test_tabs { css }
import server/scenarios
import ./account { signed_in }
import ./crews
import ./foundry { furnace, table_rows }
import ./ledger
import ./main { play_with_files }
import ./melts

with scenarios, test_tabs

const spare_journal: [u8] = embed "../test/first_release/state.0"
const journal: [u8] = embed "../test/first_release/state.1"
const journal_end: [u8] = embed "../test/first_release/state.end"

fn play_on_old_data(scene: fn()) {
  play_with_files(
    [("data/state.0", spare_journal), ("data/state.1", journal), ("data/state.end", journal_end)],
    scene,
  )
}

test "the first release's data opens with the same standings" {
  play_on_old_data(() => {
    expect table_rows(signed_in("ann").open_tab("/"), 7) == [
      "1 | Lost Wax Legion 25.00 kg in 1 melt |  | 64.0% | 0 min | 64.0 | Settled",
      "1 | Slag Queens 20.00 kg in 1 melt |  | 67.0% | 1 h | 64.0 | Provisional",
      "3 | Patina Club 16.00 kg in 1 melt |  | 57.5% | 0 min | 57.5 | Provisional",
      "4 | Thin Gates 28.00 kg in 2 melts · Your crew |  | 57.1% | 8 h 20 min | 39.3 | Provisional",
    ]
  })
}

test "old entries show who and when but no weights, and a new one has the figure that it replaced" {
  play_on_old_data(() => {
    tess = signed_in("admin")
    change = Server.melts.update(6, Edit.of(furnace(19, 3), furnace(20, 3)), none)

    // Every scene's calls get the same keys, so this one's would be taken for an old call's repeat.
    _ = tess.with_header("idempotency-key", "after-the-upgrade").send(change)
    tab = tess.open_tab("/melts/6")
    expect tab.texts(css(".logbook span"))[3..] == [
      "lee updated the furnace figures", "lee weighed Shell", "lee changed the entry for Shell",
      "lee removed Shell", "Technician updated the furnace figures",
    ]
    expect tab.texts(css(".logbook small")).count(it => it.starts_with("Mar 1, 2027")) == 8
    expect tab.texts(css(".logbook .weights")) == ["Melted 19.00 kg to 20.00 kg"]
  })
}

test "an old melt's inspector is shown its changed and removed casting by name alone" {
  play_on_old_data(() => {
    tab = signed_in("admin").open_tab("/melts/6")
    tab.click("Sign off")
    expect tab.texts(css("dialog li span"))
      == ["lee updated the furnace figures", "lee changed the entry for Shell", "lee removed Shell"]
    expect tab.count(css("dialog .weights")) == 0
    expect tab.texts(css("dialog dt")) == ["Melted, entered by lee", "Ingots, entered by lee"]
    tab.click("Settle it")
    expect tab.is_visible("Settled")
  })
}

test "a melt that the first release discarded stays gone" {
  play_on_old_data(() => {
    expect signed_in("ann").send(Server.ledger.book()).melts.map(row => row.number)
      == [1, 2, 3, 4, 5, 6]
  })
}

test "once a crew is added to an old melt, its old entries are shown as the first crew's" {
  play_on_old_data(() => {
    tess = signed_in("admin")
    adding = Server.melts.add_crew(6, tess.send(Server.crews.list()).crews[0].id)
    tess.with_header("idempotency-key", "after-the-upgrade").send(adding)
    expect tess.open_tab("/melts/6").texts(css(".logbook span")) == [
      "lee recorded the melt",
      "lee weighed Kelp for Patina Club",
      "Technician inspected Kelp for Patina Club",
      "lee updated the furnace figures",
      "lee weighed Shell for Patina Club",
      "lee changed the entry for Shell for Patina Club",
      "lee removed Shell for Patina Club",
      "Technician added Lost Wax Legion",
    ]
  })
}
