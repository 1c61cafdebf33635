import sim
import tasks
import server/scenarios
import ../share/figures { Weighing }
import ./castings
import ./foundry { failed, open_foundry, repaired, sound }
import ./ledger
import ./main { play }

with scenarios

test "a sign-off waits for the ingots and for every finding" {
  play(() => {
    shop = open_foundry()
    (no_ingots, no_finding) =
      (shop.overdue_melt(shop.tongs, 30, none), shop.melt(shop.tongs, 30, 6))
    _ = foundry.weigh(shop.ann, no_finding, "Heron", 10, 4)
    for number in [no_ingots, no_finding] {
      expect shop.sign_off(shop.ivy, number) fails e
        and e.message.contains("every casting inspected")
    }
  })
}

// A scene is long, so `simulate` alone tries few orders. Each seed gets another.
test "if a sign-off and a last casting arrive together, just one of them is saved" (
  _seed: sim.Seed,
) {
  play(() => {
    shop = open_foundry()
    number = shop.overdue_melt(shop.tongs, 30, 6)
    signing = Server.inspections.sign_off(number, 0, Seen.of(shop.review(number)))
    weighing = Server.castings.weigh(number, 0, Weighing { piece: "Heron", weight: 10, sprues: 4 })
    simulate(only: [], () => {
      replies = tasks.map_index(2, i => {
        if i == 0 { shop.ivy.post_call(signing) } else { shop.ann.post_call(weighing) }
      })

      sheet = shop.ann.send(Server.ledger.sheet(number))
      expect replies.count(reply => reply.status() == 200) == 1
      expect sheet.is_settled == (sheet.figures.castings.size == 0)
    })
  })
}
