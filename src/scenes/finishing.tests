// The crews of a shared melt finishing and reopening their weighing, and how the loss is shared.
import calls { Seen }
import test_tabs { css }
import server/scenarios
import ../../share/figures { Weighing }
import ../castings
import ../main { play }
import ../melts
import ./foundry { open_foundry, weigh }
import ./screens { chores_of, shows }

with scenarios, test_tabs

test "each crew is scored on its own metal until all have finished, and then bears its share" {
  play(() => {
    shop = open_foundry()
    _ = weigh(shop.ann, shop.melt([shop.ash, shop.birch, shop.cedar], 50, 6), "Mask", 16, 4)
    expect chores_of(shop.ann) == ["Finish weighing melt 1 (Ash)"]
    expect chores_of(shop.tess) == ["Inspect melt 1 (Ash)"]
    shop.finish(shop.ann, 1, 0)
    expect shop.scores() == ["Ash 80.0"] and chores_of(shop.ann).is_empty()
    expect chores_of(shop.bo) == ["Weigh the castings from melt 1 (Birch)"]
    expect chores_of(shop.cy) == ["Weigh the castings from melt 1 (Cedar)"]

    _ = weigh(shop.bo, 1, "Bell", 9, 3, part: 1)
    shop.finish(shop.bo, 1, 1)
    expect weigh(shop.cy, 1, "Hare", 11.01, 1, part: 2) fails e
      and e.message.contains("0.01 kg more")
    _ = weigh(shop.cy, 1, "Hare", 7, 1, part: 2)
    expect shop.scores() == ["Ash 80.0", "Birch 75.0", "Cedar 87.5"]
    shop.finish(shop.cy, 1, 2)
    expect shop.shares(1) == [2, 1.2, 0.8]
    expect shop.scores() == ["Ash 72.7", "Birch 68.2", "Cedar 79.5"]
    expect shop.cy.open_tab("/").texts(css(".stats dd"))[0] == "44.00 kg"
  })
}

test "a finished crew changes nothing until it reopens, which takes the loss off everyone" {
  play(() => {
    shop = open_foundry()
    (_, _, hare) = shop.pour_together()
    lighter = Weighing { piece: "Hare", weight: 3, sprues: 1 }
    expect shop.reweigh(shop.cy, 1, hare, lighter) fails e and e.message.contains("Reopen")
    expect shop.remove(shop.cy, 1, hare) fails e and e.message.contains("Reopen")
    expect weigh(shop.cy, 1, "Ear", 1, 0, part: 2) fails e and e.message.contains("Reopen")

    reopening = Server.castings.reopen(1, 2)
    for other in [copy shop.ann, copy shop.tess] {
      expect other.send(reopening) fails e and e.message.contains("Only this crew")
    }

    shop.cy.send(reopening)
    stale = Server.castings.finish(1, 2, Seen.of(8))
    shop.reweigh(shop.cy, 1, hare, lighter)
    expect shop.cy.send(stale) fails e and e.code == "changed_elsewhere"
    expect shop.scores() == ["Ash 80.0", "Birch 75.0", "Cedar 75.0"]
  })
}

test "the odd 10 g go to the crew that was picked first, whatever becomes of it" {
  play(() => {
    shop = open_foundry()
    _ = shop.melt([shop.cedar, shop.ash, shop.birch], 15.1, 0)
    for part, member in [copy shop.cy, copy shop.ann, copy shop.bo] {
      _ = weigh(member, 1, "Bell", 4, 1, part)
      shop.finish(member, 1, part)
    }

    expect shop.scores() == ["Ash 79.5", "Birch 79.5", "Cedar 79.4"]
    shop.change_crew(shop.cedar, crew => { crew.name = "Yew" })
    expect shop.scores() == ["Ash 79.5", "Birch 79.5", "Yew 79.4"]
    shop.change_crew(shop.cedar, crew => { crew.is_retired = true })
    expect shop.scores() == ["Ash 79.5", "Birch 79.5"] and shop.shares(1) == [0.04, 0.03, 0.03]
  })
}

test "unweighed ingots are shared as loss, and their lead is reminded once" {
  play(() => {
    shop = open_foundry()
    _ = shop.melt([shop.ash, shop.birch], 30, none)
    shop.finish(shop.ann, 1, 0)
    shop.finish(shop.bo, 1, 1)
    expect shop.shares(1) == [15, 15]
    expect chores_of(shop.olga) == ["Weigh the ingots from melt 1 (Ash, Birch)"]
  })
}

test "nobody finishes weighing a void melt, or one that isn't shared" {
  play(() => {
    shop = open_foundry()
    _ = shop.melt([shop.birch, shop.ash], 30, 4)
    shop.olga.send(Server.melts.discard(1, Seen.of(shop.figures(1)), "Twice"))
    _ = shop.melt([shop.birch], 30, 4)
    scenarios.wait(24h)
    for person in [copy shop.bo, copy shop.tess] {
      expect shop.finish(person, 1, 0) fails e and e.message.contains("void")
      expect shop.finish(person, 2, 0) fails e and e.message.contains("pours alone")
    }
  })
}

test "a crew finishes and reopens its weighing, and the page says whom it's waiting for" {
  play(() => {
    shop = open_foundry()
    _ = weigh(shop.ann, shop.melt([shop.ash, shop.birch], 30, none), "Mask", 12, 3)
    tab = shop.ann.open_tab("/melts/1")
    expect shows(tab, "Waiting for Ash, Birch to finish weighing.")
    tab.click("Finish weighing for Ash")
    tab.click("Finish")
    expect shows(tab, "Waiting for Birch to finish weighing.")
    expect tab.texts(css("main button")) == ["Reopen weighing"]

    burst = shop.bo.open_tab("/melts/1")
    burst.click("Finish weighing for Birch")
    expect shows(burst, "It has weighed no metal")
    burst.click("Finish")
    expect shows(burst, "Waiting for a furnace lead to weigh the ingots.")
    expect burst.texts(css(".share")) == ["0.00 kg", "15.00 kg"]
    burst.click("Reopen weighing for Birch")
    expect burst.texts(css(".part-score")) == ["80.0"]
    expect burst.texts(css(".logbook span")).last() == "bo reopened the weighing for Birch"
  })
}
