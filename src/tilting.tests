// Scenes in which a crew tries to tilt its score out of sight.
import test_tabs { css }
import server/scenarios { TestClient }
import ../share/figures { Furnace, Weighing }
import ./foundry { Foundry, furnace, shows, sound, weigh }
import ./ledger
import ./main { play }
import ./people { id_of, invited }

with scenarios, test_tabs

// Lee is alone on Embers here, so Ivy is on no crew. Nor is Olga, a second lead, who is returned.
fn open_with_olga() -> (Foundry, TestClient) {
  shop = foundry.open_foundry()
  shop.change_crew(shop.embers, crew => { crew.member_ids = [id_of(shop.tess, "lee")] })
  (shop, invited("olga", :furnace_lead).0)
}

// Reads the score and the status of the one crew that's on the board.
fn standing(shop: Foundry) -> Text {
  tab = shop.ann.open_tab("/")
  (tab.texts(css(".points")) + tab.texts(css("tbody .badge"))).join(" ")
}

const ask_an_outsider = "Ask an outside lead or the technician"

test "once their crew has weighed a casting, a lead can't shrink its melt" {
  play(() => {
    (shop, olga) = open_with_olga()
    shop.set_furnace(shop.lee, shop.melt(shop.embers, 30, none), furnace(28, none))
    mask = weigh(shop.lee, 1, "Mask", 9, 1)
    expect standing(shop) == "32.1 Provisional"
    expect shop.set_furnace(shop.lee, 1, furnace(10, none)) fails e
      and e.message.contains(ask_an_outsider)
    expect shop.ann.send(Server.ledger.sheet(1)).log.size == 3

    shop.set_furnace(shop.lee, 1, furnace(28, 3))
    expect standing(shop) == "36.0 Provisional"
    for tilted in [furnace(28, 18), furnace(28, none)] {
      expect shop.set_furnace(shop.lee, 1, tilted) fails e and e.message.contains(ask_an_outsider)
    }

    shop.set_furnace(shop.lee, 1, Furnace { ..furnace(28, 3, "2027-02-21"), note: "Hot" })
    shop.set_furnace(olga, 1, furnace(28, 4))
    expect standing(shop) == "37.5 Provisional"
    shop.reweigh(shop.lee, 1, mask, Weighing { piece: "Mask", weight: 9.6, sprues: 1 })
    expect standing(shop) == "40.0 Provisional"

    tab = shop.ivy.open_tab("/melts/1")
    expect tab.texts(css(".logbook .weights")) == [
      "Melted 30.00 kg", "Melted 30.00 kg to 28.00 kg", "Casting 9.00 kg · Sprues 1.00 kg",
      "Ingots 3.00 kg", "", "Ingots 3.00 kg to 4.00 kg", "Casting 9.00 kg to 9.60 kg",
    ]
    expect tab.texts(css(".logbook strong"))[5] == "olga"

    shop.inspect(shop.ivy, 1, mask, sound)
    tab.reload()
    tab.click("Sign off")
    expect tab.texts(css("dialog li strong")) == ["lee", "olga"]
    expect tab.texts(css("dialog .weights"))
      == ["Melted 30.00 kg to 28.00 kg", "Ingots 3.00 kg to 4.00 kg"]
  })
}

test "neither removing the last casting nor leaving the crew unlocks a melt's weight" {
  play(() => {
    (shop, _) = open_with_olga()
    shop.remove(shop.lee, 1, weigh(shop.lee, shop.melt(shop.embers, 30, 0), "Mask", 9, 1))
    expect shop.set_furnace(shop.lee, 1, furnace(10, 0)) fails e
      and e.message.contains(ask_an_outsider)
    shop.change_crew(shop.embers, crew => crew.member_ids.clear())
    expect shop.set_furnace(shop.lee, 1, furnace(30, 20)) fails e
      and e.message.contains(ask_an_outsider)
  })
}

test "a crew's own lead is offered only the furnace figures that they may change" {
  play(() => {
    (shop, olga) = open_with_olga()
    _ = weigh(shop.lee, shop.melt(shop.embers, 28, none), "Mask", 9, 1)
    tab = shop.lee.open_tab("/melts/1")
    tab.click("Enter ingots")
    expect shows(tab, ask_an_outsider) and tab.count(css("input[readonly]")) == 1
    tab.type("Leftover ingots (kg)", "3")
    tab.click("Save")
    tab.click("Edit these")
    expect tab.count(css("input[readonly]")) == 2
    tab.type("Note", "Hot")
    tab.click("Save")
    expect shop.figures(1).furnace == Furnace { ..furnace(28, 3), note: "Hot" }

    outsider = olga.open_tab("/melts/1")
    outsider.click("Edit these")
    expect not shows(outsider, ask_an_outsider) and outsider.count(css("input[readonly]")) == 0
  })
}
