// Scenes in which a crew tries to tilt its score out of sight.
import calls { Edit, Seen }
import test_tabs { css }
import server/scenarios { TestClient, kill, start }
import ../share/figures { Furnace, Weighing }
import ./corrections { MissedCasting }
import ./foundry { Foundry, furnace, repaired, shows, sound, table_rows, weigh }
import ./main { play }
import ./people { id_of, invited }

with scenarios, test_tabs

// Lee is alone on Embers here, so Ivy is on no crew. Nor is Olga, a second lead, who is returned.
fn open_with_olga() -> (Foundry, TestClient) {
  shop = foundry.open_foundry()
  shop.change_crew(shop.embers, crew => { crew.member_ids = [id_of(shop.tess, "lee")] })
  (shop, invited("olga", :furnace_lead).0)
}

// Reads the score and the status of the one crew that's on the board.
fn standing(shop: Foundry) -> Text {
  tab = shop.ann.open_tab("/")
  (tab.texts(css(".points")) + tab.texts(css("tbody .badge"))).join(" ")
}

test "the inspector sees that a casting was left out, and the technician puts it back" {
  play(() => {
    (shop, _) = open_with_olga()
    bell = weigh(shop.ann, shop.melt(shop.tongs, 20, 0), "Bell", 10, 2)
    shop.remove(shop.ann, 1, weigh(shop.ann, 1, "Hare", 2, 1))
    expect standing(shop) == "50.0 Provisional"
    shop.inspect(shop.ivy, 1, bell, sound)

    tab = shop.ivy.open_tab("/melts/1")
    tab.click("Sign off")
    expect tab.texts(css("dialog li span")) == ["ann removed Hare"]
    expect tab.texts(css("dialog .weights")) == ["Casting was 2.00 kg · Sprues were 1.00 kg"]
    tab.click("Cancel")
    expect not tab.is_visible("Add a missed casting")

    hare = MissedCasting {
      weighing: Weighing { piece: "Hare", weight: 2, sprues: 1 },
      finding: repaired(480),
    }

    expect shop.ivy.send(Server.corrections.add_missed(1, 0, hare, "Left out")) fails e
      and e.message == "Only the technician can add a missed casting."

    office = shop.tess.open_tab("/melts/1")
    office.click("Add a missed casting")
    office.type("Name of the piece", "Hare")
    office.type("Casting (kg)", "8")
    office.type("Cut-off sprues (kg)", "1")
    office.click("Shrinkage")
    office.type("Minutes of repair", "480")
    office.type("Reason for the correction", " ")
    office.click("Save")
    expect shows(office, "Say why")
    office.type("Reason for the correction", "Left out")
    office.click("Save")
    expect shows(office, "1.00 kg more than the 20.00 kg")
    office.type("Casting (kg)", "2")
    office.click("Save")
    expect standing(shop) == "36.0 Provisional" and office.count(css(".correction")) == 1
    expect shop.remove(shop.ann, 1, shop.figures(1).castings.keys()[1]) fails e
      and e.message.contains("stays on the record")

    shop.sign_off(shop.ivy, 1)
    expect standing(shop) == "36.0 Settled"
  })
}

test "the inspector is shown who entered the ingots, and what a removed casting had weighed" {
  play(() => {
    (shop, _) = open_with_olga()
    shop.change_crew(shop.tongs, crew => crew.member_ids.push(id_of(shop.tess, "lee")))
    mask = weigh(shop.ann, shop.melt(shop.tongs, 28, none), "Mask", 9, 1)
    hare = weigh(shop.ann, 1, "Hare", 2, 1)
    shop.reweigh(shop.ann, 1, hare, Weighing { piece: "Hare", weight: 0, sprues: 0 })
    shop.remove(shop.ann, 1, hare)
    shop.set_furnace(shop.lee, 1, furnace(28, 18))
    shop.inspect(shop.ivy, 1, mask, sound)

    tab = shop.ivy.open_tab("/melts/1")
    tab.click("Sign off")
    expect tab.texts(css("dialog dt")) == ["Melted, entered by lee", "Ingots, entered by lee"]
    expect tab.texts(css("dialog dd")) == ["28.00 kg", "18.00 kg"]
    expect tab.texts(css("dialog li span"))
      == ["ann changed the entry for Hare", "ann removed Hare"]
    expect tab.texts(css(".earlier")) == ["It had been 2.00 kg with 1.00 kg of sprues"]
    tab.click("Settle it")
    expect standing(shop) == "90.0 Settled"
  })
}

test "a sign-off names whoever last changed each weight, and takes no renaming for a reweighing" {
  play(() => {
    (shop, olga) = open_with_olga()
    shop.set_furnace(olga, shop.melt(shop.tongs, 28, 3), furnace(28, 4))
    shop.set_furnace(shop.tess, 1, Furnace { ..furnace(28, 4), note: "Hot" })
    (kept, id) = (weigh(shop.ann, 1, "Hare", 7, 1), weigh(shop.ann, 1, "Hare", 2, 1))
    shop.reweigh(shop.ann, 1, kept, Weighing { piece: "Hare", weight: 6, sprues: 1 })
    shop.reweigh(shop.ann, 1, id, Weighing { piece: "Scrap", weight: 2, sprues: 1 })
    shop.reweigh(shop.ann, 1, id, Weighing { piece: "Scrap", weight: 2, sprues: 0 })
    shop.reweigh(shop.ann, 1, id, Weighing { piece: "Scrap", weight: 0, sprues: 0 })
    shop.remove(shop.ann, 1, id)
    shop.inspect(shop.ivy, 1, kept, sound)

    tab = shop.ivy.open_tab("/melts/1")
    tab.click("Sign off")
    expect tab.texts(css("dialog dt")) == ["Melted, entered by lee", "Ingots, entered by olga"]
    expect tab.texts(css(".earlier"))
      == ["It had been 2.00 kg with 1.00 kg of sprues, then 2.00 kg with 0.00 kg of sprues"]
  })
}
