// Scenes in which a crew tries to tilt its score out of sight.
import calls { Edit, Seen }
import test_tabs { css }
import server/scenarios { TestClient, kill, start }
import ../share/figures { Furnace, Weighing }
import ./account { joined }
import ./castings
import ./chores
import ./corrections { MissedCasting }
import ./foundry { Foundry, furnace, repaired, shows, sound, table_rows, weigh }
import ./inspections
import ./ledger
import ./main { play }
import ./melts
import ./people { id_of, invited }

with scenarios, test_tabs

// Lee is alone on Embers here, so Ivy is on no crew. Nor is Olga, a second lead, who is returned.
fn open_with_olga() -> (Foundry, TestClient) {
  shop = foundry.open_foundry()
  shop.change_crew(shop.embers, crew => { crew.member_ids = [id_of(shop.tess, "lee")] })
  (shop, invited("olga", :furnace_lead).0)
}

// Reads the score and the status of the one crew that's on the board.
fn standing(shop: Foundry) -> Text {
  tab = shop.ann.open_tab("/")
  (tab.texts(css(".points")) + tab.texts(css("tbody .badge"))).join(" ")
}

test "the inspector sees that a casting was left out, and the technician puts it back" {
  play(() => {
    (shop, _) = open_with_olga()
    bell = weigh(shop.ann, shop.melt(shop.tongs, 20, 0), "Bell", 10, 2)
    shop.remove(shop.ann, 1, weigh(shop.ann, 1, "Hare", 2, 1))
    expect standing(shop) == "50.0 Provisional"
    shop.inspect(shop.ivy, 1, bell, sound)

    tab = shop.ivy.open_tab("/melts/1")
    tab.click("Sign off")
    expect tab.texts(css("dialog li span")) == ["ann removed Hare"]
    expect tab.texts(css("dialog .weights")) == ["Casting was 2.00 kg · Sprues were 1.00 kg"]
    tab.click("Cancel")
    expect not tab.is_visible("Add a missed casting")

    hare = MissedCasting {
      weighing: Weighing { piece: "Hare", weight: 2, sprues: 1 },
      finding: repaired(480),
    }

    expect shop.ivy.send(Server.corrections.add_missed(1, 0, hare, "Left out")) fails e
      and e.message == "Only the technician can add a missed casting."

    office = shop.tess.open_tab("/melts/1")
    office.click("Add a missed casting")
    office.type("Name of the piece", "Hare")
    office.type("Casting (kg)", "8")
    office.type("Cut-off sprues (kg)", "1")
    office.click("Shrinkage")
    office.type("Minutes of repair", "480")
    office.type("Reason for the correction", " ")
    office.click("Save")
    expect shows(office, "Say why")
    office.type("Reason for the correction", "Left out")
    office.click("Save")
    expect shows(office, "1.00 kg more than the 20.00 kg")
    office.type("Casting (kg)", "2")
    office.click("Save")
    expect standing(shop) == "36.0 Provisional" and office.count(css(".correction")) == 1
    expect shop.remove(shop.ann, 1, shop.figures(1).castings.keys()[1]) fails e
      and e.message.contains("stays on the record")

    shop.sign_off(shop.ivy, 1)
    expect standing(shop) == "36.0 Settled"
  })
}

test "the inspector is shown who entered the ingots, and what a removed casting had weighed" {
  play(() => {
    (shop, _) = open_with_olga()
    shop.change_crew(shop.tongs, crew => crew.member_ids.push(id_of(shop.tess, "lee")))
    mask = weigh(shop.ann, shop.melt(shop.tongs, 28, none), "Mask", 9, 1)
    hare = weigh(shop.ann, 1, "Hare", 2, 1)
    shop.reweigh(shop.ann, 1, hare, Weighing { piece: "Hare", weight: 0, sprues: 0 })
    shop.remove(shop.ann, 1, hare)
    shop.set_furnace(shop.lee, 1, furnace(28, 18))
    shop.inspect(shop.ivy, 1, mask, sound)

    tab = shop.ivy.open_tab("/melts/1")
    tab.click("Sign off")
    expect tab.texts(css("dialog dt")) == ["Melted, entered by lee", "Ingots, entered by lee"]
    expect tab.texts(css("dialog dd")) == ["28.00 kg", "18.00 kg"]
    expect tab.texts(css("dialog li span"))
      == ["ann changed the entry for Hare", "ann removed Hare"]
    expect tab.texts(css(".earlier")) == ["It had been 2.00 kg with 1.00 kg of sprues"]
    tab.click("Settle it")
    expect standing(shop) == "90.0 Settled"
  })
}

test "a sign-off names whoever last changed each weight, and takes no renaming for a reweighing" {
  play(() => {
    (shop, olga) = open_with_olga()
    shop.set_furnace(olga, shop.melt(shop.tongs, 28, 3), furnace(28, 4))
    shop.set_furnace(shop.tess, 1, Furnace { ..furnace(28, 4), note: "Hot" })
    (kept, id) = (weigh(shop.ann, 1, "Hare", 7, 1), weigh(shop.ann, 1, "Hare", 2, 1))
    shop.reweigh(shop.ann, 1, kept, Weighing { piece: "Hare", weight: 6, sprues: 1 })
    shop.reweigh(shop.ann, 1, id, Weighing { piece: "Scrap", weight: 2, sprues: 1 })
    shop.reweigh(shop.ann, 1, id, Weighing { piece: "Scrap", weight: 2, sprues: 0 })
    shop.reweigh(shop.ann, 1, id, Weighing { piece: "Scrap", weight: 0, sprues: 0 })
    shop.remove(shop.ann, 1, id)
    shop.inspect(shop.ivy, 1, kept, sound)

    tab = shop.ivy.open_tab("/melts/1")
    tab.click("Sign off")
    expect tab.texts(css("dialog dt")) == ["Melted, entered by lee", "Ingots, entered by olga"]
    expect tab.texts(css(".earlier"))
      == ["It had been 2.00 kg with 1.00 kg of sprues, then 2.00 kg with 0.00 kg of sprues"]
  })
}

fn discard(shop: Foundry, lead: TestClient, number: Int) {
  lead.send(Server.melts.discard(number, Seen.of(shop.figures(number)), "Recorded twice"))
}

test "a void melt's logbook still has its removed casting's weights" {
  play(() => {
    (shop, olga) = open_with_olga()
    shop.remove(shop.lee, 1, weigh(shop.lee, shop.melt(shop.embers, 30, 0), "Mask", 9, 1))
    expect discard(shop, olga, 1) fails e and e.message.contains("only the technician")
    discard(shop, shop.tess, 1)
    tab = shop.ann.open_tab("/melts/1")
    expect shows(tab, "Void.") and tab.is_visible("Casting was 9.00 kg · Sprues were 1.00 kg")
  })
}

test "a void melt stays in the book but not in the standings, through a restart" {
  play(() => {
    (shop, olga) = open_with_olga()
    shop.inspect(shop.ivy, 1, weigh(shop.ann, shop.melt(shop.tongs, 10, 0), "Mask", 8, 2), sound)
    shop.sign_off(shop.ivy, 1)
    _ = olga.send(Server.melts.record([shop.tongs], furnace(30, 2)))
    expect standing(shop) == "80.0 Provisional"
    scenarios.wait(1h)
    discard(shop, olga, 2)
    kill()
    start([])

    tab = joined("bo").open_tab("/")
    expect table_rows(tab, 7)
      == ["1 | Tongs 10.00 kg in 1 melt |  | 80.0% | 0 min | 80.0 | Settled"]
    tab.click("Tongs")
    expect table_rows(tab, 6)[0] == "Melt 2 | Feb 22, 2027 |  | 28.00 kg | – | Void"
    expect tab.texts(css(".dimension text")) == ["10.00 kg melted", "10.00 kg poured"]
    tab.click("Melts")
    expect table_rows(tab, 7)[0] == "Melt 2 | Tongs | Feb 22, 2027 |  | 28.00 kg | – | Void"
    tab.click("Melt 2")
    expect tab.texts(css(".void"))
      == ["Void. olga discarded this melt on Mar 1, 2027, 10:00 AM: “Recorded twice”"]
    expect tab.texts(css(".furnace dd")) == ["30.00 kg", "2.00 kg"]
    expect tab.count(css(".score")) == 0 and not shows(tab, "Awaiting")
    expect shop.melt(shop.tongs, 30, 2) == 3
  })
}

test "nobody is reminded of a void melt, and not even the technician can change it" {
  play(() => {
    (shop, olga) = open_with_olga()
    entered = furnace(30, each(none, some(2)))
    discard(shop, olga, olga.send(Server.melts.record([shop.tongs], entered)))
    before = shop.ann.send(Server.ledger.sheet(1))
    scenarios.wait(24h * 8)

    hare = MissedCasting {
      weighing: Weighing { piece: "Hare", weight: 2, sprues: 1 },
      finding: sound,
    }

    for person in [copy shop.tess, copy shop.ivy, copy shop.ann, olga] {
      expect person.send(Server.chores.mine()).is_empty()
      replies = [
        person.post_call(Server.castings.weigh(1, 0, hare.weighing)),
        person.post_call(Server.melts.update(1, Edit.of(entered, furnace(30, 3)), "Oops")),
        person.post_call(Server.inspections.sign_off(1, 0, Seen.of(shop.review(1)))),
        person.post_call(Server.corrections.add_missed(1, 0, hare, "Oops")),
        person.post_call(Server.melts.discard(1, Seen.of(before.figures), "Again")),
      ]
      expect replies.all(reply => reply.status() == 403 and reply.contains("This melt is void"))
    }

    expect shop.ann.send(Server.ledger.sheet(1)) == before
  })
}
