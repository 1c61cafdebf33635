// The board, and a crew's screen, read back from the page. term.tests works out the answers.
import test_tabs { css }
import server/scenarios { anonymous, becomes_true }
import ../account { joined }
import ../main { play }
import ../standings
import ./foundry { eight_days_ago, failed, open_foundry, repaired, sound, weigh }
import ./screens { shows, table_rows }
import ./term { play_term }

with scenarios, test_tabs

test "the board ranks crews after inspection, and a tie shares its rank" {
  play(() => {
    tab = play_term().ann.open_tab("/")
    expect table_rows(tab, 7) == [
      "1 | Cedar 25.00 kg in 1 melt |  | 64.0% | 0 min | 64.0 | Settled",
      "1 | Dune 20.00 kg in 1 melt |  | 67.0% | 1 h | 64.0 | Provisional",
      "3 | Birch 16.00 kg in 1 melt |  | 57.5% | 0 min | 57.5 | Provisional",
      "4 | Ash 28.00 kg in 2 melts · Your crew |  | 57.1% | 8 h 20 min | 39.3 | Provisional",
    ]
    expect tab.is_visible("Yet to score: Elm")
    expect tab.attribute(css(".rank .danger"), "aria-label") == "Down 3 since pour day"
    expect tab.count(css(".rank .success")) == 3
    expect tab.attribute(css(".metal-bar .fate-failed"), "aria-label") == "Failed, 5.00 kg"
    expect tab.attribute(css(".metal-bar .fate-failed"), "x") == "16.00"
    expect tab.attribute(css(".metal-bar .fate-failed"), "width") == "5.00"
  })
}

test "tied crews are listed by name, whichever was made first" {
  play(() => {
    shop = open_foundry()
    shop.change_crew(shop.birch, crew => { crew.name = "alder" })
    _ = weigh(shop.ann, shop.melt([shop.ash], 30, 0), "Heron", 15, 5)
    _ = weigh(shop.bo, shop.melt([shop.birch], 20, 0), "Bell", 10, 5)
    expect shop.ann.open_tab("/").texts(css(".after li")) == ["50.0 alder", "50.0 Ash"]
  })
}

// Of 30 kg each, Birch keeps 14.96 kg after its repairs, and Ash 14.95 kg.
test "rounding doesn't put the worse crew ahead" {
  play(() => {
    shop = open_foundry()
    heron = weigh(shop.bo, shop.melt([shop.birch], 30, 0), "Heron", 15.01, 5)
    bell = weigh(shop.ann, shop.melt([shop.ash], 30, 0), "Bell", 14.99, 5)
    shop.inspect(shop.tess, 1, heron, repaired(5))
    shop.inspect(shop.tess, 2, bell, repaired(4))
    expect shop.ann.open_tab("/").texts(css(".after li")) == ["49.9 Birch", "49.8 Ash"]
  })
}

test "a failed casting still counts once the piece is poured again, on a board that's left open" {
  play(() => {
    shop = open_foundry()
    first = weigh(shop.ann, shop.melt([shop.ash], 12, 2), "Mask", 8, 2)
    tab = shop.lee.open_tab("/")
    expect tab.texts(css(".points")) == ["80.0"]
    shop.inspect(shop.ivy, 1, first, failed)
    expect becomes_true(15s, () => tab.texts(css(".points")) == ["0.0"])

    shop.inspect(shop.ivy, 2, weigh(shop.ann, shop.melt([shop.ash], 12, 2), "Mask", 8, 2), sound)
    shop.sign_off(shop.ivy, 2)
    expect becomes_true(15s, () => tab.texts(css(".points")) == ["40.0"])
    expect tab.is_visible("Provisional")
    shop.sign_off(shop.ivy, 1)
    expect becomes_true(15s, () => tab.is_visible("Settled"))
  })
}

test "a melt that the crew never weighs counts as loss once it's signed off" {
  play(() => {
    shop = open_foundry()
    _ = weigh(shop.ann, shop.melt([shop.ash], 10, 0), "Mask", 8, 2)
    shop.sign_off(shop.ivy, shop.melt([shop.ash], 30, 0, eight_days_ago))
    expect shop.ann.open_tab("/").texts(css(".points")) == ["20.0"]
  })
}

test "a retired crew leaves the board, and the others move up" {
  play(() => {
    shop = play_term()
    shop.change_crew(shop.birch, crew => { crew.is_retired = true })
    expect shop.ann.open_tab("/").texts(css(".medal")) == ["1", "1", "3"]
    shop.change_crew(shop.ash, crew => { crew.is_retired = true })
    expect shop.ann.open_tab("/").texts(css(".flaws .cost")) == ["in 1 casting · 1 h of repair"]
  })
}

test "anyone who is signed in sees the board, even an empty one, but a visitor doesn't" {
  play(() => {
    expect shows(joined("bo").open_tab("/"), "No crew has a score yet.")
    expect anonymous().send(Server.standings.board()) fails e and e.kind is :signed_out
  })
}

test "a crew's score opens into its cutaway, its melts and its flaws" {
  play(() => {
    tab = play_term().lee.open_tab("/")
    tab.click("Ash")
    expect tab.is_visible("Rank 4 in the standings") and tab.texts(css(".points")) == ["39.3"]
    expect tab.is_visible("Provisional") and tab.texts(css(".member")) == ["ann", "lee"]
    expect tab.texts(css(".dimension text")) == ["38.00 kg melted", "28.00 kg poured"]
    expect tab.texts(css(".key strong"))
      == ["10.00 kg", "1.50 kg", "5.50 kg", "5.00 kg", "5.00 kg", "11.00 kg"]
    expect table_rows(tab, 6) == [
      "Melt 4 | Feb 22, 2027 | Mask | 8.00 kg | 62.5 | Awaiting inspection",
      "Melt 2 | Feb 22, 2027 | Torso, Mask | 20.00 kg | 30.0 | Settled",
    ]
    expect tab.texts(css(".flaws strong")) == ["Shrinkage", "Gas porosity", "Misrun"]
    expect tab.texts(css(".flaws .cost")) == [
      "in 1 casting · 8 h of repair",
      "in 1 casting · 8 h of repair",
      "in 1 casting · 1 failed · 20 min of repair",
    ]

    tab.click("Melt 2")
    expect tab.is_visible("Settled") and tab.is_visible("“The shoulders needed a riser.”")

    tab.click("Crews")
    tab.click("Elm")
    expect shows(tab, "once this crew has weighed a casting") and not shows(tab, "Rank")
  })
}

test "the board shows who sank after inspection, the foundry's totals and its commonest flaws" {
  play(() => {
    tab = play_term().lee.open_tab("/")
    expect tab.texts(css(".before li")) == ["Ash 75.0", "Dune 67.0", "Cedar 64.0", "Birch 57.5"]
    expect tab.texts(css(".after li")) == ["64.0 Cedar", "64.0 Dune", "57.5 Birch", "39.3 Ash"]
    expect tab.attribute(css(".sank"), "d") == "M0 0 C5 0 5 3 10 3"
    expect tab.texts(css(".stats dd")) == ["89.00 kg", "49.60 kg", "5.00 kg", "9 h 20 min"]
    expect tab.texts(css(".flaws .cost"))[0] == "in 2 castings · 9 h of repair"
  })
}

test "the chart's lines agree with the board's arrows when crews tie" {
  // Ash is listed first in a tie, whether it was ahead on pour day or behind.
  birch_led = each(false, true)
  play(() => {
    shop = open_foundry()
    _ = weigh(shop.bo, shop.melt([shop.birch], 20, 0), "Heron", 10, 5)
    _ = weigh(shop.ann, shop.melt([shop.ash], 20, 0), "Bell", 10, 5)
    (leader, number) = if birch_led { (shop.bo, 1) } else { (shop.ann, 2) }
    shop.inspect(shop.tess, number, weigh(leader, number, "Hare", 2, 1), failed)

    tab = shop.ann.open_tab("/")
    expect tab.texts(css(".medal")) == ["1", "1"] and tab.count(css(".rank [data-tip]")) == 1
    expect tab.attribute(css(".rank .success"), "aria-label") == "Up 1 since pour day"
    expect tab.attribute(css(".rose"), "d") == "M0 1 C5 1 5 0 10 0"
    expect tab.count(css(`.plate path[d="M0 0 C5 0 5 0 10 0"]`)) == 1
    expect tab.attribute(css(".tie"), "points") == "10.6,-0.3 10,-0.3 10,1.3 10.6,1.3"
  })
}

test "the trial pour shows what sprues and repairs cost" {
  play(() => {
    tab = joined("bo").open_tab("/scoring")
    expect shows(tab, "Each hour of repair forfeits 0.60 kg")
      and tab.texts(css(".points")) == ["60.0"]
    tab.type("Weight of sprues", "2")
    expect tab.texts(css(".points")) == ["80.0"]
    tab.type("Minutes of repair", "360")
    expect tab.texts(css(".points")) == ["56.0"]
    tab.click("The casting fails")
    expect tab.texts(css(".points")) == ["-24.0"]
  })
}
