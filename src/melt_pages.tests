// Scenes in which each person does their part of a melt through the page.
import test_tabs { BrowserTab, css }
import server/scenarios
import ./foundry { open_foundry, shows }
import ./main { play }

with scenarios, test_tabs

test "the book lists each melt with its score and what it's waiting for, newest first" {
  play(() => {
    shop = open_foundry()
    _ = foundry.weigh(shop.ann, shop.melt(shop.tongs, 30, 5), "Heron", 10, 4)
    _ = foundry.weigh(shop.ann, 1, "Hare", 5, 2)
    shop.inspect(
      shop.tess,
      2,
      foundry.weigh(shop.lee, shop.melt(shop.embers, 20, none), "Bell", 9, 3),
      foundry.repaired(60),
    )
    _ = shop.melt(shop.tongs, 12, 2)

    tab = shop.ann.open_tab("/melts")
    expect foundry.table_rows(tab, 7) == [
      "Melt 3 | Tongs | Feb 22, 2027 |  | 10.00 kg | – | Awaiting weights",
      "Melt 2 | Embers | Feb 22, 2027 | Bell | 20.00 kg | 42.0 | Awaiting ingots",
      "Melt 1 | Tongs | Feb 22, 2027 | Heron, Hare | 25.00 kg | 60.0 | Awaiting inspection",
    ]
    expect not tab.is_visible("Record a melt")
  })
}

test "the cutaway and the score show where every kilogram of a melt went" {
  play(() => {
    shop = open_foundry()
    number = shop.melt(shop.tongs, 30, 5)
    shop.inspect(shop.ivy, number, foundry.weigh(shop.ann, number, "Heron", 8, 2.5), foundry.sound)
    shop.inspect(
      shop.ivy,
      number,
      foundry.weigh(shop.ann, number, "Hare", 4, 2),
      foundry.repaired(90),
    )
    shop.inspect(shop.ivy, number, foundry.weigh(shop.ann, number, "Mask", 3, 1), foundry.failed)
    _ = foundry.weigh(shop.ann, number, "Bell", 2, 1)

    tab = shop.lee.open_tab("/melts/1")
    expect tab.texts(css(".key .name")) == [
      "Ingots", "Loss", "Sprues", "Failed", "Not yet inspected", "Sound after repair",
      "Sound as cast",
    ]
    expect tab.texts(css(".key strong"))
      == ["5.00 kg", "1.50 kg", "6.50 kg", "3.00 kg", "2.00 kg", "4.00 kg", "8.00 kg"]
    expect tab.texts(css(".key small"))[..3]
      == ["not poured", "6.0% of the pour", "26.0% of the pour"]
    expect tab.texts(css(".dimension text")) == ["30.00 kg melted", "25.00 kg poured"]
    expect tab.texts(css(".balloon text")) == tab.texts(css(".key .part")).reversed()

    // The bottom 8 kg of 30 reach a radius of √(66² + (108² − 66²) × 8 / 30), which is 79.40.
    corners = tab.attribute(css(".layer.fate-sound .metal"), "points") else ""
    expect corners.starts_with("-79.40") and corners.ends_with("66,370 -66,370")

    // The poured 25 kg reach a radius of 102.21, which is 241.4 above the floor.
    expect tab.count(css(`.dimension .thin[d^="M0 128.6"]`)) == 1

    expect tab.texts(css(".score dd")) == ["56.0", "-3.6"] and tab.texts(css(".points")) == ["52.4"]
    expect tab.is_visible("Provisional") and tab.is_visible("On pour day it looked like 68.0.")
  })
}

test "the layers that are shown are numbered from 1, without gaps" {
  play(() => {
    shop = open_foundry()
    torso = foundry.weigh(shop.ann, shop.melt(shop.tongs, 26, 6), "Torso", 11, 1.8)
    shop.inspect(shop.ivy, 1, torso, foundry.repaired(60))
    shop.inspect(shop.ivy, 1, foundry.weigh(shop.ann, 1, "Mask", 5, 1.2), foundry.failed)

    tab = shop.ann.open_tab("/melts/1")
    expect tab.texts(css(".key .name"))
      == ["Ingots", "Loss", "Sprues", "Failed", "Sound after repair"]
    expect tab.texts(css(".key .part")) == ["1", "2", "3", "4", "5"]
    expect tab.texts(css(".balloon text")) == ["5", "4", "3", "2", "1"]  // from the bottom
  })
}

test "a melt that all went into ingots has no score" {
  play(() => {
    shop = open_foundry()
    shop.sign_off(shop.ivy, shop.overdue_melt(shop.tongs, 30, 30))
    tab = shop.ann.open_tab("/melts/1")
    expect shows(tab, "No bronze was poured") and tab.texts(css(".key .name")) == ["Ingots"]
  })
}
