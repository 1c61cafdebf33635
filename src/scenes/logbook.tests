// The weights in a melt's logbook, read back from the page.
import test_tabs { css }
import server/scenarios { kill, start }
import ../../share/figures { Furnace, Weighing }
import ../main { play }
import ./foundry { furnace, open_foundry, weigh }

with scenarios, test_tabs

test "the logbook shows each furnace weight that was entered, changed or cleared" {
  play(() => {
    shop = open_foundry()
    _ = shop.melt([shop.ash], 30, none)
    noted = Furnace { ..furnace(29, none), note: "Hot" }
    for entered in [furnace(28, none), furnace(28, 0), furnace(29, 4), furnace(29, none), noted] {
      shop.set_furnace(shop.olga, 1, entered)
    }

    expect shop.ann.open_tab("/melts/1").texts(css(".logbook .weights")) == [
      "Melted 30.00 kg",
      "Melted 30.00 kg to 28.00 kg",
      "Ingots 0.00 kg",
      "Melted 28.00 kg to 29.00 kg · Ingots 0.00 kg to 4.00 kg",
      "Ingots 4.00 kg to unweighed",
      "",
    ]
  })
}

test "the logbook keeps all of a removed casting's weights, through a restart" {
  play(() => {
    shop = open_foundry()
    id = weigh(shop.ann, shop.melt([shop.ash], 30, 6), "Mask", 9, 1)
    shop.reweigh(shop.ann, 1, id, Weighing { piece: "Mask", weight: 9.6, sprues: 1 })
    shop.reweigh(shop.ann, 1, id, Weighing { piece: "Scrap", weight: 9.6, sprues: 2 })
    shop.remove(shop.ann, 1, id)
    kill()
    start([])

    expect shop.olga.open_tab("/melts/1").texts(css(".logbook .weights")) == [
      "Melted 30.00 kg · Ingots 6.00 kg",
      "Casting 9.00 kg · Sprues 1.00 kg",
      "Casting 9.00 kg to 9.60 kg",
      "Renamed from Mask · Sprues 1.00 kg to 2.00 kg",
      "Casting was 9.60 kg · Sprues were 2.00 kg",
    ]
  })
}
