// Scenes in which the crews of a shared melt finish weighing, and the loss is shared.
import calls { Seen }
import test_tabs { css }
import server/scenarios
import ../share/figures { Weighing }
import ./castings
import ./class { open_class }
import ./foundry { chores_of, weigh }
import ./main { play }
import ./melts

with scenarios, test_tabs

test "each crew is scored on its own metal until all have finished, and then bears its share" {
  play(() => {
    lab = open_class()
    shop = lab.shop
    _ = weigh(shop.ann, lab.melt([lab.ash, lab.birch, lab.cedar], 50, 6), "Mask", 16, 4)
    expect chores_of(shop.ann) == ["Finish weighing melt 1 (Ash)"]
    expect chores_of(shop.tess) == ["Inspect melt 1 (Ash)"]
    shop.finish(shop.ann, 1, 0)
    expect lab.scores() == ["Ash 80.0"] and chores_of(shop.ann).is_empty()
    expect chores_of(lab.bo) == ["Weigh the castings from melt 1 (Birch)"]
    expect chores_of(lab.cy) == ["Weigh the castings from melt 1 (Cedar)"]

    _ = weigh(lab.bo, 1, "Bell", 9, 3, part: 1)
    shop.finish(lab.bo, 1, 1)
    expect weigh(lab.cy, 1, "Hare", 11.01, 1, part: 2) fails e
      and e.message.contains("0.01 kg more")
    _ = weigh(lab.cy, 1, "Hare", 7, 1, part: 2)
    expect lab.scores() == ["Ash 80.0", "Birch 75.0", "Cedar 87.5"]
    shop.finish(lab.cy, 1, 2)
    expect lab.shares(1) == [2, 1.2, 0.8]
    expect lab.scores() == ["Ash 72.7", "Birch 68.2", "Cedar 79.5"]
    expect lab.cy.open_tab("/").texts(css(".stats dd"))[0] == "44.00 kg"
  })
}

test "a finished crew changes nothing until it reopens, which takes the loss off everyone" {
  play(() => {
    lab = open_class()
    shop = lab.shop
    (_, _, hare) = lab.pour_together()
    lighter = Weighing { piece: "Hare", weight: 3, sprues: 1 }
    expect shop.reweigh(lab.cy, 1, hare, lighter) fails e and e.message.contains("Reopen")
    expect shop.remove(lab.cy, 1, hare) fails e and e.message.contains("Reopen")
    expect weigh(lab.cy, 1, "Ear", 1, 0, part: 2) fails e and e.message.contains("Reopen")

    reopening = Server.castings.reopen(1, 2)
    for other in [copy shop.ann, copy shop.tess] {
      expect other.send(reopening) fails e and e.message.contains("Only this crew")
    }

    lab.cy.send(reopening)
    stale = Server.castings.finish(1, 2, Seen.of(8))
    shop.reweigh(lab.cy, 1, hare, lighter)
    expect lab.cy.send(stale) fails e and e.code == "changed_elsewhere"
    expect lab.scores() == ["Ash 80.0", "Birch 75.0", "Cedar 75.0"]
  })
}

test "the odd 10 g go to the crew that was picked first, whatever becomes of it" {
  play(() => {
    lab = open_class()
    _ = lab.melt([lab.cedar, lab.ash, lab.birch], 15.1, 0)
    for part, member in [copy lab.cy, copy lab.shop.ann, copy lab.bo] {
      _ = weigh(member, 1, "Bell", 4, 1, part)
      lab.shop.finish(member, 1, part)
    }

    expect lab.scores() == ["Ash 79.5", "Birch 79.5", "Cedar 79.4"]
    lab.shop.change_crew(lab.cedar, crew => { crew.name = "Yew" })
    expect lab.scores() == ["Ash 79.5", "Birch 79.5", "Yew 79.4"]
    lab.shop.change_crew(lab.cedar, crew => { crew.is_retired = true })
    expect lab.scores() == ["Ash 79.5", "Birch 79.5"] and lab.shares(1) == [0.04, 0.03, 0.03]
  })
}

test "from the eighth day an outside inspector is reminded, and can finish for a crew" {
  play(() => {
    lab = open_class()
    shop = lab.shop
    _ = weigh(shop.ann, lab.melt([lab.ash, lab.birch], 30, 4), "Mask", 12, 3)
    shop.finish(shop.ann, 1, 0)
    expect shop.finish(shop.tess, 1, 1) fails e and e.message.contains("over seven days old")
    expect chores_of(shop.tess) == ["Inspect melt 1 (Ash)"]

    scenarios.wait(24h)
    expect chores_of(shop.tess)
      == ["Inspect melt 1 (Ash)", "Finish the overdue weighing of melt 1 (Birch)"]
    expect chores_of(shop.ivy) == ["Inspect melt 1 (Ash)", "Weigh the castings from melt 1 (Birch)"]
    for other in [copy shop.ann, copy lab.olga] {
      expect shop.finish(other, 1, 1) fails e and e.kind is :forbidden
    }

    shop.finish(shop.tess, 1, 1)
    expect lab.shares(1) == [0, 11] and lab.scores() == ["Ash 80.0", "Birch 0.0"]
  })
}

test "unweighed ingots are shared as loss, and their lead is reminded once" {
  play(() => {
    lab = open_class()
    _ = lab.melt([lab.ash, lab.birch], 30, none)
    lab.shop.finish(lab.shop.ann, 1, 0)
    lab.shop.finish(lab.bo, 1, 1)
    expect lab.shares(1) == [15, 15]
    expect chores_of(lab.olga) == ["Weigh the ingots from melt 1 (Ash, Birch)"]
  })
}

test "nobody finishes weighing a void melt, or one that isn't shared" {
  play(() => {
    lab = open_class()
    shop = lab.shop
    _ = lab.melt([lab.birch, lab.ash], 30, 4)
    lab.olga.send(Server.melts.discard(1, Seen.of(shop.figures(1)), "Twice"))
    _ = lab.melt([lab.birch], 30, 4)
    scenarios.wait(24h)
    for person in [copy lab.bo, copy shop.tess] {
      expect shop.finish(person, 1, 0) fails e and e.message.contains("void")
      expect shop.finish(person, 2, 0) fails e and e.message.contains("pours alone")
    }
  })
}
