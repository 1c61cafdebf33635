// Changing a melt's furnace figures, which a crew's own lead could do to hide its loss.
import test_tabs { css }
import server/scenarios
import ../../share/figures { Furnace, Weighing }
import ../ledger
import ../main { play }
import ./foundry { eight_days_ago, furnace, open_foundry, sound, weigh }
import ./screens { shows, standing }

with scenarios, test_tabs

const ask_an_outsider = "Ask an outside lead or the technician"

test "once their crew has weighed a casting, a lead can't shrink its melt" {
  play(() => {
    shop = open_foundry()
    shop.set_furnace(shop.lee, shop.melt([shop.ash], 30, none), furnace(28, none))
    mask = weigh(shop.lee, 1, "Mask", 9, 1)
    expect standing(shop.ann) == "32.1 Provisional"
    expect shop.set_furnace(shop.lee, 1, furnace(10, none)) fails e
      and e.message.contains(ask_an_outsider)
    expect shop.ann.send(Server.ledger.sheet(1)).log.size == 3

    shop.set_furnace(shop.lee, 1, furnace(28, 3))
    expect standing(shop.ann) == "36.0 Provisional"
    for tilted in [furnace(28, 18), furnace(28, none)] {
      expect shop.set_furnace(shop.lee, 1, tilted) fails e and e.message.contains(ask_an_outsider)
    }

    shop.set_furnace(shop.lee, 1, Furnace { ..furnace(28, 3, eight_days_ago), note: "Hot" })
    shop.set_furnace(shop.olga, 1, furnace(28, 4))
    expect standing(shop.ann) == "37.5 Provisional"
    shop.reweigh(shop.lee, 1, mask, Weighing { piece: "Mask", weight: 9.6, sprues: 1 })
    expect standing(shop.ann) == "40.0 Provisional"

    tab = shop.ivy.open_tab("/melts/1")
    expect tab.texts(css(".logbook .weights")) == [
      "Melted 30.00 kg", "Melted 30.00 kg to 28.00 kg", "Casting 9.00 kg · Sprues 1.00 kg",
      "Ingots 3.00 kg", "", "Ingots 3.00 kg to 4.00 kg", "Casting 9.00 kg to 9.60 kg",
    ]
    expect tab.texts(css(".logbook strong"))[5] == "olga"

    shop.inspect(shop.ivy, 1, mask, sound)
    tab.reload()
    tab.click("Sign off")
    expect tab.texts(css("dialog li strong")) == ["lee", "olga", "lee"]
    expect tab.texts(css("dialog .weights"))
      == ["Melted 30.00 kg to 28.00 kg", "Ingots 3.00 kg to 4.00 kg", "Casting 9.00 kg to 9.60 kg"]
  })
}

test "neither removing the last casting nor leaving the crew unlocks a melt's weight" {
  play(() => {
    shop = open_foundry()
    shop.remove(shop.lee, 1, weigh(shop.lee, shop.melt([shop.ash], 30, 0), "Mask", 9, 1))
    expect shop.set_furnace(shop.lee, 1, furnace(10, 0)) fails e
      and e.message.contains(ask_an_outsider)
    shop.change_crew(shop.ash, crew => crew.member_ids.clear())
    expect shop.set_furnace(shop.lee, 1, furnace(30, 20)) fails e
      and e.message.contains(ask_an_outsider)
  })
}

test "a crew's own lead is offered only the furnace figures that they may change" {
  play(() => {
    shop = open_foundry()
    _ = weigh(shop.lee, shop.melt([shop.ash], 28, none), "Mask", 9, 1)
    tab = shop.lee.open_tab("/melts/1")
    tab.click("Enter ingots")
    expect shows(tab, ask_an_outsider) and tab.count(css("input[readonly]")) == 1
    tab.type("Leftover ingots (kg)", "3")
    tab.click("Save")
    tab.click("Edit these")
    expect tab.count(css("input[readonly]")) == 2
    tab.type("Note", "Hot")
    tab.click("Save")
    expect shop.figures(1).furnace == Furnace { ..furnace(28, 3), note: "Hot" }

    outsider = shop.olga.open_tab("/melts/1")
    outsider.click("Edit these")
    expect not shows(outsider, ask_an_outsider) and outsider.count(css("input[readonly]")) == 0
  })
}

test "a lead whose form was open at the first casting is refused, and can still enter ingots" {
  play(() => {
    shop = open_foundry()
    tab = shop.lee.open_tab("/melts/{shop.melt([shop.ash], 28, none)}")
    tab.click("Enter ingots")
    tab.type("Bronze melted (kg)", "10")
    _ = weigh(shop.lee, 1, "Mask", 9, 1)
    tab.click("Save")
    expect shows(tab, ask_an_outsider) and shop.figures(1).furnace.melted == 28

    tab.click("Cancel")
    tab.click("Enter ingots")
    tab.type("Leftover ingots (kg)", "3")
    tab.click("Save")
    expect shop.figures(1).furnace == furnace(28, 3)
  })
}

test "in a shared melt, any crew's casting stops every crew's lead reweighing" {
  play(() => {
    shop = open_foundry()
    _ = weigh(shop.bo, shop.melt([shop.birch, shop.ash], 50, none), "Mask", 9, 3)
    expect shop.set_furnace(shop.lee, 1, furnace(40, none)) fails e and e.kind is :forbidden
    shop.set_furnace(shop.lee, 1, furnace(50, 6))
    expect shop.set_furnace(shop.lee, 1, furnace(50, 7)) fails e and e.kind is :forbidden
    shop.set_furnace(shop.olga, 1, furnace(40, 6))
    expect shop.scores() == ["Birch 75.0"]
  })
}
