// Scenes in which several crews pour from one crucible.
import test_tabs { css }
import server/scenarios { TestClient }
import ./class { Class, add_crew, open_class }
import ./foundry { failed, furnace, table_rows, weigh }
import ./main { play }

with scenarios, test_tabs

test "a crew's screen, flaws and repours go by its own part" {
  play(() => {
    lab = open_class()
    shop = lab.shop
    shop.inspect(
      shop.tess,
      1,
      weigh(lab.bo, lab.melt([lab.birch, lab.ash], 50, 6), "Mask", 9, 3),
      failed,
    )
    _ = weigh(shop.ann, 1, "Bell", 3, 1, part: 1)
    _ = weigh(shop.ann, lab.melt([lab.ash, lab.birch], 50, 6), "Mask", 8, 2)
    tab = lab.cy.open_tab("/melts/1")
    expect tab.count(css(".repour")) == 0
    _ = weigh(lab.bo, lab.melt([lab.ash, lab.birch], 50, 6), "Mask", 9, 3, part: 1)
    tab.reload()
    expect tab.texts(css(".repour a")) == ["melt 3"]

    tab.visit("/crews/{lab.ash}")
    expect table_rows(tab, 6) == [
      "Melt 3 | Feb 22, 2027 |  | 0.00 kg | – | Awaiting weights",
      "Melt 2 | Feb 22, 2027 | Mask | 10.00 kg | 80.0 | Awaiting weights",
      "Melt 1 | Feb 22, 2027 | Bell | 4.00 kg | 75.0 | Awaiting weights",
    ]
    expect tab.count(css(".flaws li")) == 0
    tab.visit("/crews/{lab.birch}")
    expect tab.texts(css(".flaws .cost")) == ["in 1 casting · 1 failed"]
    tab.visit("/")
    expect tab.texts(css(".flaws .cost")) == ["in 1 casting · 1 failed"]
    shop.change_crew(lab.birch, crew => { crew.is_retired = true })
    tab.reload()
    expect tab.count(css(".flaws li")) == 0
  })
}

test "the book lists a shared melt once, and finds it under each of its crews" {
  play(() => {
    lab = open_class()
    _ = weigh(lab.bo, lab.melt([lab.birch, lab.ash], 50, 6), "Bell", 9, 3)
    for id in [copy lab.ash, copy lab.cedar] { _ = lab.melt([id], 20, 0) }
    tab = lab.cy.open_tab("/melts")
    expect table_rows(tab, 7)[2..]
      == ["Melt 1 | Birch, Ash | Feb 22, 2027 | Bell | 44.00 kg | – | Awaiting weights"]
    tab.click(css("th button", text: "Crew"))
    expect tab.texts(css("tbody a")) == ["Melt 2", "Melt 1", "Melt 3"]
    tab.type("Search", "birch")
    expect scenarios.becomes_true(5s, () => tab.texts(css("tbody a")) == ["Melt 1"])
    tab.type("Search", "")
    tab.click("Filter by Crew")
    tab.click("Ash")
    expect tab.texts(css("tbody a")) == ["Melt 2", "Melt 1"]
  })
}
