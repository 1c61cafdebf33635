// Signing a part off: who may, what it waits for, and what it locks.
import calls { Edit, Seen }
import sim
import tasks
import server/scenarios
import ../../share/figures { Furnace, Weighing }
import ../castings
import ../inspections
import ../ledger
import ../main { play }
import ./foundry { eight_days_ago, failed, furnace, open_foundry, sound, weigh }

with scenarios

test "a sign-off waits for the ingots and for every finding" {
  play(() => {
    shop = open_foundry()
    (no_ingots, no_finding) =
      (shop.melt([shop.ash], 30, none, eight_days_ago), shop.melt([shop.ash], 30, 6))
    _ = weigh(shop.ann, no_finding, "Heron", 10, 4)
    for number in [no_ingots, no_finding] {
      expect shop.sign_off(shop.ivy, number) fails e
        and e.message.contains("every casting inspected")
    }
  })
}

test "a part is signed off by an outsider to its crew, once every crew has finished" {
  play(() => {
    shop = open_foundry()
    (mask, bell, _) = shop.pour_together()
    expect shop.sign_off(shop.ivy, 1) fails e and e.message.contains("every casting inspected")
    shop.inspect(shop.ivy, 1, mask, sound)
    expect shop.inspect(shop.ivy, 1, bell, sound) fails e
      and e.message.contains("outside your crew")

    shop.cy.send(Server.castings.reopen(1, 2))
    expect shop.scores()[0] == "Ash 80.0"
    expect shop.sign_off(shop.ivy, 1) fails e and e.message.contains("every crew has finished")
    shop.finish(shop.cy, 1, 2)

    // A finding on another part doesn't put her screen out of date.
    signing = Server.inspections.sign_off(1, 0, Seen.of(shop.review(1)))
    shop.inspect(shop.tess, 1, bell, sound)
    shop.ivy.send(signing)
    expect shop.scores() == ["Ash 72.7 settled", "Birch 68.2", "Cedar 79.5"]
    expect shop.sign_off(shop.ivy, 1, part: 1) fails e and e.message.contains("outside your crew")
  })
}

test "the first sign-off locks every weight, and leaves the other parts' findings open" {
  play(() => {
    shop = open_foundry()
    (mask, bell, hare) = shop.pour_together()
    shop.settle_ash(mask, hare)
    expect shop.scores() == ["Ash 72.7 settled", "Birch 68.2", "Cedar 52.3"]

    heavy_bell = Weighing { piece: "Bell", weight: 11, sprues: 3 }
    locked = "A part of this melt has been signed off"
    expect shop.cy.send(Server.castings.reopen(1, 2)) fails e and e.message.contains(locked)
    expect shop.reweigh(shop.bo, 1, bell, heavy_bell) fails e and e.message.contains(locked)
    expect shop.remove(shop.bo, 1, bell) fails e and e.message.contains(locked)
    for entered in [furnace(50, 7), Furnace { ..furnace(50, 6), note: "Hot" }] {
      expect shop.set_furnace(shop.olga, 1, entered) fails e and e.message.contains(locked)
    }

    failing = Server.inspections.revise(1, mask, Edit.of(sound, failed), "Looked again")
    expect shop.ivy.send(failing) fails e and e.message.contains("This crew's part is settled")

    shop.sign_off(shop.ivy, 1, part: 2)
    expect shop.cy.send(Server.ledger.book()).melts[0].stage is :inspection
    shop.inspect(shop.tess, 1, bell, failed)
    shop.sign_off(shop.tess, 1, part: 1)
    expect shop.cy.send(Server.ledger.book()).melts[0].stage is :settled
    expect shop.scores() == ["Ash 72.7 settled", "Birch 0.0 settled", "Cedar 52.3 settled"]
  })
}

// A scene is long, so `simulate` alone tries few orders. Each seed gets another.
test "if a sign-off and a last casting arrive together, just one of them is saved" (
  _seed: sim.Seed,
) {
  play(() => {
    shop = open_foundry()
    number = shop.melt([shop.ash], 30, 6, eight_days_ago)
    signing = Server.inspections.sign_off(number, 0, Seen.of(shop.review(number)))
    weighing = Server.castings.weigh(number, 0, Weighing { piece: "Heron", weight: 10, sprues: 4 })
    simulate(only: [], () => {
      replies = tasks.map_index(2, i => {
        if i == 0 { shop.ivy.post_call(signing) } else { shop.ann.post_call(weighing) }
      })

      sheet = shop.ann.send(Server.ledger.sheet(number))
      expect replies.count(reply => reply.status() == 200) == 1
      expect sheet.is_settled == (sheet.figures.castings.size == 0)
    })
  })
}

// A scene is long, so `simulate` alone tries few orders. Each seed gets another.
test "if a sign-off and another crew's reopening arrive together, just one is saved" (
  _seed: sim.Seed,
) {
  play(() => {
    shop = open_foundry()
    shop.inspect(shop.ivy, 1, shop.pour_together().0, sound)
    signing = Server.inspections.sign_off(1, 0, Seen.of(shop.review(1)))
    simulate(only: [], () => {
      replies = tasks.map_index(2, i => {
        if i == 0 {
          shop.ivy.post_call(signing)
        } else {
          shop.cy.post_call(Server.castings.reopen(1, 2))
        }
      })

      expect replies.count(reply => reply.status() == 200) == 1
      expect shop.scores()[0]
        == if replies[0].status() == 200 { "Ash 72.7 settled" } else { "Ash 80.0" }
    })
  })
}
