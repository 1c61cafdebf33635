// Scenes in which a crew that was left off a melt is added to it.
import calls { Seen }
import sim
import tasks
import test_tabs { css }
import server/scenarios { kill, start }
import ../share/figures { Weighing }
import ./class { add_crew, add_to_melt, open_class }
import ./corrections { MissedCasting }
import ./foundry { chores_of, furnace, shows, sound, table_rows, weigh }
import ./inspections
import ./main { play }
import ./melts
import ./people { id_of }

with scenarios, test_tabs

test "an added crew takes back the bronze that had been the others' loss, through a restart" {
  play(() => {
    lab = open_class()
    shop = lab.shop
    _ = shop.lee.send(Server.melts.record([lab.ash, lab.birch], furnace(50, 6)))
    mask = weigh(shop.ann, 1, "Mask", 16, 4)
    _ = weigh(lab.bo, 1, "Bell", 9, 3, part: 1)
    shop.finish(shop.ann, 1, 0)
    shop.finish(lab.bo, 1, 1)
    expect lab.scores() == ["Ash 58.2", "Birch 54.5"]

    add_to_melt(lab.olga, 1, lab.cedar)
    expect lab.scores() == ["Ash 80.0", "Birch 75.0"]
    expect shop.figures(1).finished == [true, true, false]
    expect shows(lab.bo.open_tab("/melts/1"), "Waiting for Cedar to finish weighing.")
    expect chores_of(lab.cy) == ["Weigh the castings from melt 1 (Cedar)"]
    _ = weigh(lab.cy, 1, "Hare", 7, 1, part: 2)
    shop.finish(lab.cy, 1, 2)
    shop.inspect(shop.ivy, 1, mask, sound)
    if each(false, true) {
      kill()
      start([])
    }

    expect lab.shares(1) == [2, 1.2, 0.8]
    expect lab.scores() == ["Ash 72.7", "Birch 68.2", "Cedar 79.5"]
    tab = lab.cy.open_tab("/melts/1")
    logbook = tab.texts(css(".logbook span"))
    expect logbook[0] == "lee recorded the melt" and logbook[5] == "olga added Cedar"
    expect tab.texts(css(".logbook small"))[5].starts_with("Mar 1, 2027")
    expect tab.texts(css(".next-step strong"))
      == ["Awaiting sign-off: Ash.", "Awaiting inspection: Birch, Cedar."]
    tab.visit("/melts")
    expect table_rows(tab, 7) == [
      "Melt 1 | Ash, Birch, Cedar | Feb 22, 2027 | Mask, Bell, Hare | 44.00 kg | – | Awaiting inspection",
    ]
    tab.visit("/crews/{lab.cedar}")
    expect table_rows(tab, 6)
      == ["Melt 1 | Feb 22, 2027 | Hare | 8.80 kg | 79.5 | Awaiting inspection"]
  })
}

test "a one-crew melt becomes a shared one, and keeps its findings" {
  play(() => {
    lab = open_class()
    shop = lab.shop
    mask = weigh(shop.ann, lab.melt([lab.ash], 30, 4), "Mask", 12, 3)
    expect lab.scores() == ["Ash 46.2"]
    shop.inspect(shop.ivy, 1, mask, sound)
    add_to_melt(shop.tess, 1, lab.birch)
    expect shop.casting(1, mask).finding == sound and lab.scores() == ["Ash 80.0"]
    tab = lab.cy.open_tab("/melts/1")
    expect shows(tab, "Waiting for Ash, Birch to finish weighing.")
    tab.click("80.0")
    expect tab.texts(css(".key .name")) == ["Sprues", "Sound as cast"]

    _ = weigh(lab.bo, 1, "Bell", 7, 3, part: 1)
    shop.finish(shop.ann, 1, 0)
    shop.finish(lab.bo, 1, 1)
    expect lab.shares(1) == [0.6, 0.4] and lab.scores() == ["Ash 76.9", "Birch 67.3"]
  })
}

test "an added crew comes last for the odd 10 g" {
  play(() => {
    lab = open_class()
    add_to_melt(lab.olga, lab.melt([lab.cedar, lab.birch], 15.1, 0), lab.ash)
    for part, member in [copy lab.cy, copy lab.bo, copy lab.shop.ann] {
      _ = weigh(member, 1, "Bell", 4, 1, part)
      lab.shop.finish(member, 1, part)
    }

    expect lab.shares(1) == [0.04, 0.03, 0.03]
    expect lab.scores() == ["Ash 79.5", "Birch 79.5", "Cedar 79.4"]
  })
}

test "a melt takes no crew twice, no retired one, no ninth, and none once it's void" {
  play(() => {
    lab = open_class()
    (shop, olga) = (copy lab.shop, copy lab.olga)
    _ = lab.melt(List.filled_by(7, i => add_crew(shop.tess, "Crew {i}", [])), 50, 6)
    add_to_melt(olga, 1, lab.ash)
    expect add_to_melt(olga, 1, lab.birch) fails e and e.message.contains("more than 8 crews")

    _ = lab.melt([lab.ash], 50, 6)
    shop.change_crew(lab.cedar, crew => { crew.is_retired = true })
    expect add_to_melt(olga, 2, lab.ash) fails e and e.message.contains("already in this melt")
    expect add_to_melt(olga, 2, lab.cedar) fails e and e.message == "That crew has retired."
    expect add_to_melt(olga, 2, "nobody") fails e and e.message == "There's no such crew."
    olga.send(Server.melts.discard(2, Seen.of(shop.figures(2)), "Recorded twice"))
    expect add_to_melt(olga, 2, lab.birch) fails e and e.message.contains("This melt is void")
  })
}

test "only a lead adds a crew, and only an outside one once the melt has had a casting" {
  play(() => {
    lab = open_class()
    shop = lab.shop
    _ = lab.melt([lab.ash], 50, 6)
    for other in [copy shop.ann, copy shop.ivy] {
      expect add_to_melt(other, 1, lab.birch) fails e and e.message.contains("Only a furnace lead")
    }

    add_to_melt(shop.lee, 1, lab.birch)
    shop.remove(shop.ann, 1, weigh(shop.ann, 1, "Mask", 12, 3))
    expect add_to_melt(shop.lee, 1, lab.cedar) fails e and e.message.contains("an outside lead")
    add_to_melt(lab.olga, 1, lab.cedar)

    // It's the crews already in the melt that count, and not the one that's being added.
    _ = weigh(lab.bo, lab.melt([lab.birch], 50, 6), "Bell", 9, 3)
    add_to_melt(shop.lee, 2, lab.ash)
    expect add_to_melt(shop.lee, 2, lab.cedar) fails e and e.message.contains("an outside lead")
  })
}

test "whoever is on a crew when it's added is no outsider to its part, even after leaving" {
  play(() => {
    lab = open_class()
    shop = lab.shop
    add_to_melt(lab.olga, lab.melt([lab.ash], 30, 4), lab.birch)
    ivy_id = id_of(shop.tess, "ivy")
    shop.change_crew(lab.birch, crew => crew.member_ids.retain(id => id != ivy_id))
    bell = weigh(lab.bo, 1, "Bell", 7, 3, part: 1)
    expect shop.inspect(shop.ivy, 1, bell, sound) fails e
      and e.message.contains("outside your crew")
    shop.inspect(shop.ivy, 1, weigh(shop.ann, 1, "Mask", 12, 3), sound)
  })
}

test "nobody adds a crew once any part is signed off" {
  play(() => {
    lab = open_class()
    shop = lab.shop
    (mask, _, hare) = lab.pour_together()
    lab.settle_ash(mask, hare)
    shop.sign_off(shop.ivy, shop.overdue_melt(lab.ash, 30, 4))
    dune = add_crew(shop.tess, "Dune", [])
    for number in 1..=2 {
      for lead in [copy lab.olga, copy shop.tess] {
        expect add_to_melt(lead, number, dune) fails e and e.message.contains("after a sign-off")
      }
    }
  })
}

test "an earlier correction keeps its old shares and scores, and has nothing for the added crew" {
  play(() => {
    lab = open_class()
    shop = lab.shop
    _ = weigh(shop.ann, lab.melt([lab.ash, lab.birch], 50, 6), "Mask", 16, 4)
    shop.finish(shop.ann, 1, 0)
    shop.finish(lab.bo, 1, 1)
    bell = Weighing { piece: "Bell", weight: 9, sprues: 3 }
    missed = MissedCasting { weighing: bell, finding: sound }
    shop.tess.send(Server.corrections.add_missed(1, 1, missed, "Found"))
    add_to_melt(lab.olga, 1, lab.cedar)
    _ = weigh(lab.cy, 1, "Hare", 7, 1, part: 2)

    tab = lab.cy.open_tab("/melts/1")
    expect tab.texts(css(".correction dd"))[4..]
      == ["0.00 kg 7.50 kg", "80.0 58.2", "24.00 kg 4.50 kg", "0.0 54.5"]
    expect tab.texts(css(".stats del")) == ["80.0", "0.00 kg", "0.0", "24.00 kg"]
    expect tab.texts(css("#part-2 .stats dd"))
      == ["87.5", "Provisional", "8.00 kg", "None yet", "8.00 kg"]
    tab.click("87.5")
    expect tab.texts(css(".points")) == ["87.5"] and tab.count(css("del")) == 0
    tab.visit("/crews/{lab.cedar}")
    expect tab.texts(css("tbody .status")) == ["Awaiting weights"]
    tab.visit("/crews/{lab.ash}")
    expect tab.texts(css("tbody .status")) == ["Awaiting inspection, corrected"]
  })
}

// A scene is long, so `simulate` alone tries few orders. Each seed gets another.
test "if a sign-off and two additions of one crew arrive together, just one is saved" (
  _seed: sim.Seed,
) {
  play(() => {
    lab = open_class()
    shop = lab.shop
    shop.inspect(shop.ivy, 1, weigh(shop.ann, lab.melt([lab.ash], 30, 4), "Mask", 12, 3), sound)
    signing = Server.inspections.sign_off(1, 0, Seen.of(shop.review(1)))
    adding = Server.melts.add_crew(1, lab.birch)
    simulate(only: [], () => {
      replies = tasks.map_index(3, i => match i {
        0 => shop.ivy.post_call(signing)
        1 => lab.olga.post_call(adding)
        else => shop.tess.post_call(adding)
      })

      expect replies.count(reply => reply.status() == 200) == 1
      expect lab.scores()
        == [if replies[0].status() == 200 { "Ash 46.2 settled" } else { "Ash 80.0" }]
    })
  })
}
