// Adding a crew that was left off a melt.
import calls { Seen }
import sim
import tasks
import test_tabs { css }
import server/scenarios { becomes_true, kill, start }
import ../../share/figures { Weighing }
import ../corrections { MissedCasting }
import ../inspections
import ../main { play }
import ../melts
import ../people { id_of }
import ./foundry { add_crew, add_to_melt, eight_days_ago, furnace, open_foundry, sound, weigh }
import ./screens { chores_of, pick, shows, table_rows }

with scenarios, test_tabs

test "an added crew takes back the bronze that had been the others' loss, through a restart" {
  play(() => {
    shop = open_foundry()
    _ = shop.lee.send(Server.melts.record([shop.ash, shop.birch], furnace(50, 6)))
    mask = weigh(shop.ann, 1, "Mask", 16, 4)
    _ = weigh(shop.bo, 1, "Bell", 9, 3, part: 1)
    shop.finish(shop.ann, 1, 0)
    shop.finish(shop.bo, 1, 1)
    expect shop.scores() == ["Ash 58.2", "Birch 54.5"]

    add_to_melt(shop.olga, 1, shop.cedar)
    expect shop.scores() == ["Ash 80.0", "Birch 75.0"]
    expect shop.figures(1).finished == [true, true, false]
    expect shows(shop.bo.open_tab("/melts/1"), "Waiting for Cedar to finish weighing.")
    expect chores_of(shop.cy) == ["Weigh the castings from melt 1 (Cedar)"]
    _ = weigh(shop.cy, 1, "Hare", 7, 1, part: 2)
    shop.finish(shop.cy, 1, 2)
    shop.inspect(shop.ivy, 1, mask, sound)
    if each(false, true) {
      kill()
      start([])
    }

    expect shop.shares(1) == [2, 1.2, 0.8]
    expect shop.scores() == ["Ash 72.7", "Birch 68.2", "Cedar 79.5"]
    tab = shop.cy.open_tab("/melts/1")
    logbook = tab.texts(css(".logbook span"))
    expect logbook[0] == "lee recorded the melt" and logbook[5] == "olga added Cedar"
    expect tab.texts(css(".logbook small"))[5].starts_with("Mar 1, 2027")
    expect tab.texts(css(".next-step strong"))
      == ["Awaiting sign-off: Ash.", "Awaiting inspection: Birch, Cedar."]
    tab.visit("/melts")
    expect table_rows(tab, 7) == [
      "Melt 1 | Ash, Birch, Cedar | Feb 22, 2027 | Mask, Bell, Hare | 44.00 kg | – | Awaiting inspection",
    ]
    tab.visit("/crews/{shop.cedar}")
    expect table_rows(tab, 6)
      == ["Melt 1 | Feb 22, 2027 | Hare | 8.80 kg | 79.5 | Awaiting inspection"]
  })
}

test "a one-crew melt becomes a shared one, and keeps its findings" {
  play(() => {
    shop = open_foundry()
    mask = weigh(shop.ann, shop.melt([shop.ash], 30, 4), "Mask", 12, 3)
    expect shop.scores() == ["Ash 46.2"]
    shop.inspect(shop.ivy, 1, mask, sound)
    add_to_melt(shop.tess, 1, shop.birch)
    expect shop.casting(1, mask).finding == sound and shop.scores() == ["Ash 80.0"]
    tab = shop.cy.open_tab("/melts/1")
    expect shows(tab, "Waiting for Ash, Birch to finish weighing.")
    tab.click("80.0")
    expect tab.texts(css(".key .name")) == ["Sprues", "Sound as cast"]

    _ = weigh(shop.bo, 1, "Bell", 7, 3, part: 1)
    shop.finish(shop.ann, 1, 0)
    shop.finish(shop.bo, 1, 1)
    expect shop.shares(1) == [0.6, 0.4] and shop.scores() == ["Ash 76.9", "Birch 67.3"]
  })
}

test "an added crew comes last for the odd 10 g" {
  play(() => {
    shop = open_foundry()
    add_to_melt(shop.olga, shop.melt([shop.cedar, shop.birch], 15.1, 0), shop.ash)
    for part, member in [copy shop.cy, copy shop.bo, copy shop.ann] {
      _ = weigh(member, 1, "Bell", 4, 1, part)
      shop.finish(member, 1, part)
    }

    expect shop.shares(1) == [0.04, 0.03, 0.03]
    expect shop.scores() == ["Ash 79.5", "Birch 79.5", "Cedar 79.4"]
  })
}

test "a melt takes no crew twice, no retired one, no ninth, and none once it's void" {
  play(() => {
    shop = open_foundry()
    olga = copy shop.olga
    _ = shop.melt(List.filled_by(7, i => add_crew(shop.tess, "Crew {i}", [])), 50, 6)
    add_to_melt(olga, 1, shop.ash)
    expect add_to_melt(olga, 1, shop.birch) fails e and e.message.contains("more than 8 crews")

    _ = shop.melt([shop.ash], 50, 6)
    shop.change_crew(shop.cedar, crew => { crew.is_retired = true })
    expect add_to_melt(olga, 2, shop.ash) fails e and e.message.contains("already in this melt")
    expect add_to_melt(olga, 2, shop.cedar) fails e and e.message == "That crew has retired."
    expect add_to_melt(olga, 2, "nobody") fails e and e.message == "There's no such crew."
    shop.discard(olga, 2)
    expect add_to_melt(olga, 2, shop.birch) fails e and e.message.contains("This melt is void")
  })
}

test "only a lead adds a crew, and only an outside one once the melt has had a casting" {
  play(() => {
    shop = open_foundry()
    _ = shop.melt([shop.ash], 50, 6)
    for other in [copy shop.ann, copy shop.ivy] {
      expect add_to_melt(other, 1, shop.birch) fails e and e.message.contains("Only a furnace lead")
    }

    add_to_melt(shop.lee, 1, shop.birch)
    shop.remove(shop.ann, 1, weigh(shop.ann, 1, "Mask", 12, 3))
    expect add_to_melt(shop.lee, 1, shop.cedar) fails e and e.message.contains("an outside lead")
    add_to_melt(shop.olga, 1, shop.cedar)

    // It's the crews already in the melt that count, and not the one that's being added.
    _ = weigh(shop.bo, shop.melt([shop.birch], 50, 6), "Bell", 9, 3)
    add_to_melt(shop.lee, 2, shop.ash)
    expect add_to_melt(shop.lee, 2, shop.cedar) fails e and e.message.contains("an outside lead")
  })
}

test "whoever is on a crew when it's added is no outsider to its part, even after leaving" {
  play(() => {
    shop = open_foundry()
    add_to_melt(shop.olga, shop.melt([shop.ash], 30, 4), shop.birch)
    ivy_id = id_of(shop.tess, "ivy")
    shop.change_crew(shop.birch, crew => crew.member_ids.retain(id => id != ivy_id))
    bell = weigh(shop.bo, 1, "Bell", 7, 3, part: 1)
    expect shop.inspect(shop.ivy, 1, bell, sound) fails e
      and e.message.contains("outside your crew")
    shop.inspect(shop.ivy, 1, weigh(shop.ann, 1, "Mask", 12, 3), sound)
  })
}

test "nobody adds a crew once any part is signed off" {
  play(() => {
    shop = open_foundry()
    (mask, _, hare) = shop.pour_together()
    shop.settle_ash(mask, hare)
    shop.sign_off(shop.ivy, shop.melt([shop.ash], 30, 4, eight_days_ago))
    dune = add_crew(shop.tess, "Dune", [])
    for number in 1..=2 {
      for lead in [copy shop.olga, copy shop.tess] {
        expect add_to_melt(lead, number, dune) fails e and e.message.contains("after a sign-off")
      }
    }
  })
}

test "an earlier correction keeps its old shares and scores, and has nothing for the added crew" {
  play(() => {
    shop = open_foundry()
    _ = weigh(shop.ann, shop.melt([shop.ash, shop.birch], 50, 6), "Mask", 16, 4)
    shop.finish(shop.ann, 1, 0)
    shop.finish(shop.bo, 1, 1)
    bell = Weighing { piece: "Bell", weight: 9, sprues: 3 }
    missed = MissedCasting { weighing: bell, finding: sound }
    shop.tess.send(Server.corrections.add_missed(1, 1, missed, "Found"))
    add_to_melt(shop.olga, 1, shop.cedar)
    _ = weigh(shop.cy, 1, "Hare", 7, 1, part: 2)

    tab = shop.cy.open_tab("/melts/1")
    expect tab.texts(css(".correction dd"))[4..]
      == ["0.00 kg 7.50 kg", "80.0 58.2", "24.00 kg 4.50 kg", "0.0 54.5"]
    expect tab.texts(css(".stats del")) == ["80.0", "0.00 kg", "0.0", "24.00 kg"]
    expect tab.texts(css("#part-2 .stats dd"))
      == ["87.5", "Provisional", "8.00 kg", "None yet", "8.00 kg"]
    tab.click("87.5")
    expect tab.texts(css(".points")) == ["87.5"] and tab.count(css("del")) == 0
    tab.visit("/crews/{shop.cedar}")
    expect tab.texts(css("tbody .status")) == ["Awaiting weights"]
    tab.visit("/crews/{shop.ash}")
    expect tab.texts(css("tbody .status")) == ["Awaiting inspection, corrected"]
  })
}

// A scene is long, so `simulate` alone tries few orders. Each seed gets another.
test "if a sign-off and two additions of one crew arrive together, just one is saved" (
  _seed: sim.Seed,
) {
  play(() => {
    shop = open_foundry()
    shop.inspect(shop.ivy, 1, weigh(shop.ann, shop.melt([shop.ash], 30, 4), "Mask", 12, 3), sound)
    signing = Server.inspections.sign_off(1, 0, Seen.of(shop.review(1)))
    adding = Server.melts.add_crew(1, shop.birch)
    simulate(only: [], () => {
      replies = tasks.map_index(3, i => match i {
        0 => shop.ivy.post_call(signing)
        1 => shop.olga.post_call(adding)
        else => shop.tess.post_call(adding)
      })

      expect replies.count(reply => reply.status() == 200) == 1
      expect shop.scores()
        == [if replies[0].status() == 200 { "Ash 46.2 settled" } else { "Ash 80.0" }]
    })
  })
}

// ## On the page

test "a lead is warned, and picks one of the active crews that aren't in the melt" {
  play(() => {
    shop = open_foundry()
    shop.change_crew(add_crew(shop.tess, "Dune", []), crew => { crew.is_retired = true })
    tab = shop.olga.open_tab("/melts/{shop.melt([shop.birch], 30, 4)}")
    tab.click("Add a crew")
    expect shows(tab, "A crew can't be taken off again")
    tab.click("Add crew")
    expect shop.figures(1).finished == [false]
    tab.click("Crew that was left off")
    expect tab.texts(css("[role=option]")) == ["Ash", "Cedar"]

    pick(tab, "Crew that was left off", "Cedar")
    tab.set_network(each(:ok, :lost_reply(1)))
    tab.click("Add crew")
    expect becomes_true(15s, () => tab.count(css("dialog")) == 0)
    expect shows(tab, "Poured by Birch, Cedar on")
    expect tab.texts(css(".logbook span")) == ["olga recorded the melt", "olga added Cedar"]
  })
}

test "only a lead or the technician is offered a crew to add" {
  play(() => {
    shop = open_foundry()
    _ = shop.melt([shop.ash], 30, 4)
    people = [copy shop.ann, copy shop.ivy, copy shop.lee, copy shop.tess]
    expect people.map(it => it.open_tab("/melts/1").is_visible("Add a crew"))
      == [false, false, true, true]
  })
}

test "the page says why a lead can't add a crew" {
  play(() => {
    shop = open_foundry()
    _ = weigh(shop.ann, shop.melt([shop.ash], 30, 4), "Mask", 12, 3)
    insider = shop.lee.open_tab("/melts/1")
    insider.click("Add a crew")
    expect shows(insider, "Ask an outside lead or the technician to add a crew to it.")
    expect insider.texts(css("dialog button")) == ["Close"]

    tab = shop.olga.open_tab("/melts/{shop.melt([shop.ash], 30, 4, eight_days_ago)}")
    tab.click("Add a crew")
    shop.sign_off(shop.ivy, 2)
    expect becomes_true(15s, () => shows(tab, "No crew can be added after a sign-off"))

    eight = List.filled_by(8, i => add_crew(shop.tess, "Crew {i}", []))
    tab.visit("/melts/{shop.melt(eight, 30, 4)}")
    tab.click("Add a crew")
    pick(tab, "Crew that was left off", "Ash")
    tab.click("Add crew")
    expect tab.is_visible("A melt can't have more than 8 crews.")
  })
}
