// The tables of melts, in the book and on a crew's screen.
import test_tabs { css }
import server/scenarios
import ../main { play }
import ./foundry { failed, open_foundry, repaired, weigh }
import ./screens { table_rows }

with scenarios, test_tabs

test "the book lists each melt with its score and what it's waiting for, newest first" {
  play(() => {
    shop = open_foundry()
    _ = weigh(shop.ann, shop.melt([shop.ash], 30, 5), "Heron", 10, 4)
    _ = weigh(shop.ann, 1, "Hare", 5, 2)
    shop.inspect(
      shop.tess,
      2,
      weigh(shop.bo, shop.melt([shop.birch], 20, none), "Bell", 9, 3),
      repaired(60),
    )
    _ = shop.melt([shop.ash], 12, 2)

    tab = shop.ann.open_tab("/melts")
    expect table_rows(tab, 7) == [
      "Melt 3 | Ash | Feb 22, 2027 |  | 10.00 kg | – | Awaiting weights",
      "Melt 2 | Birch | Feb 22, 2027 | Bell | 20.00 kg | 42.0 | Awaiting ingots",
      "Melt 1 | Ash | Feb 22, 2027 | Heron, Hare | 25.00 kg | 60.0 | Awaiting inspection",
    ]
    expect not tab.is_visible("Record a melt")
  })
}

test "the book lists a shared melt once, and finds it under each of its crews" {
  play(() => {
    shop = open_foundry()
    _ = weigh(shop.bo, shop.melt([shop.birch, shop.ash], 50, 6), "Bell", 9, 3)
    for id in [copy shop.ash, copy shop.cedar] { _ = shop.melt([id], 20, 0) }
    tab = shop.cy.open_tab("/melts")
    expect table_rows(tab, 7)[2..]
      == ["Melt 1 | Birch, Ash | Feb 22, 2027 | Bell | 44.00 kg | – | Awaiting weights"]
    tab.click(css("th button", text: "Crew"))
    expect tab.texts(css("tbody a")) == ["Melt 2", "Melt 1", "Melt 3"]
    tab.type("Search", "birch")
    expect scenarios.becomes_true(5s, () => tab.texts(css("tbody a")) == ["Melt 1"])
    tab.type("Search", "")
    tab.click("Filter by Crew")
    tab.click("Ash")
    expect tab.texts(css("tbody a")) == ["Melt 2", "Melt 1"]
  })
}

test "a crew's screen, flaws and repours go by its own part" {
  play(() => {
    shop = open_foundry()
    shop.inspect(
      shop.tess,
      1,
      weigh(shop.bo, shop.melt([shop.birch, shop.ash], 50, 6), "Mask", 9, 3),
      failed,
    )
    _ = weigh(shop.ann, 1, "Bell", 3, 1, part: 1)
    _ = weigh(shop.ann, shop.melt([shop.ash, shop.birch], 50, 6), "Mask", 8, 2)
    tab = shop.cy.open_tab("/melts/1")
    expect tab.count(css(".repour")) == 0
    _ = weigh(shop.bo, shop.melt([shop.ash, shop.birch], 50, 6), "Mask", 9, 3, part: 1)
    tab.reload()
    expect tab.texts(css(".repour a")) == ["melt 3"]

    tab.visit("/crews/{shop.ash}")
    expect table_rows(tab, 6) == [
      "Melt 3 | Feb 22, 2027 |  | 0.00 kg | – | Awaiting weights",
      "Melt 2 | Feb 22, 2027 | Mask | 10.00 kg | 80.0 | Awaiting weights",
      "Melt 1 | Feb 22, 2027 | Bell | 4.00 kg | 75.0 | Awaiting weights",
    ]
    expect tab.count(css(".flaws li")) == 0
    tab.visit("/crews/{shop.birch}")
    expect tab.texts(css(".flaws .cost")) == ["in 1 casting · 1 failed"]
    tab.visit("/")
    expect tab.texts(css(".flaws .cost")) == ["in 1 casting · 1 failed"]
    shop.change_crew(shop.birch, crew => { crew.is_retired = true })
    tab.reload()
    expect tab.count(css(".flaws li")) == 0
  })
}
