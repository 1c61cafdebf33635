// Scenes in which the parts of a shared melt are inspected, signed off and corrected.
import calls { Edit, Seen }
import sim
import tasks
import server/scenarios { kill, start }
import ../share/figures { Furnace, Weighing }
import ./castings
import ./class { open_class }
import ./corrections { MissedCasting }
import ./foundry { failed, furnace, sound, weigh }
import ./inspections
import ./ledger
import ./main { play }
import ./people { id_of }

with scenarios

const light_bell = Weighing { piece: "Bell", weight: 9, sprues: 3 }
const heavy_bell = Weighing { ..light_bell, weight: 11 }

test "a part is signed off by an outsider to its crew, once every crew has finished" {
  play(() => {
    lab = open_class()
    shop = lab.shop
    (mask, bell, _) = lab.pour_together()
    expect shop.sign_off(shop.ivy, 1) fails e and e.message.contains("every casting inspected")
    shop.inspect(shop.ivy, 1, mask, sound)
    expect shop.inspect(shop.ivy, 1, bell, sound) fails e
      and e.message.contains("outside your crew")

    lab.cy.send(Server.castings.reopen(1, 2))
    expect lab.scores()[0] == "Ash 80.0"
    expect shop.sign_off(shop.ivy, 1) fails e and e.message.contains("every crew has finished")
    shop.finish(lab.cy, 1, 2)

    // A finding on another part doesn't put her screen out of date.
    signing = Server.inspections.sign_off(1, 0, Seen.of(shop.review(1)))
    shop.inspect(shop.tess, 1, bell, sound)
    shop.ivy.send(signing)
    expect lab.scores() == ["Ash 72.7 settled", "Birch 68.2", "Cedar 79.5"]
    expect shop.sign_off(shop.ivy, 1, part: 1) fails e and e.message.contains("outside your crew")
  })
}

test "a sign-off is confirmed again if another crew's metal has changed" {
  play(() => {
    lab = open_class()
    shop = lab.shop
    (mask, bell, _) = lab.pour_together()
    shop.inspect(shop.ivy, 1, mask, sound)
    signing = Server.inspections.sign_off(1, 0, Seen.of(shop.review(1)))
    lab.bo.send(Server.castings.reopen(1, 1))
    shop.reweigh(lab.bo, 1, bell, heavy_bell)
    shop.finish(lab.bo, 1, 1)
    expect shop.ivy.send(signing) fails e and e.code == "changed_elsewhere"
  })
}

test "the first sign-off locks every weight, and leaves the other parts' findings open" {
  play(() => {
    lab = open_class()
    shop = lab.shop
    (mask, bell, hare) = lab.pour_together()
    lab.settle_ash(mask, hare)
    expect lab.scores() == ["Ash 72.7 settled", "Birch 68.2", "Cedar 52.3"]

    locked = "A part of this melt has been signed off"
    expect lab.cy.send(Server.castings.reopen(1, 2)) fails e and e.message.contains(locked)
    expect shop.reweigh(lab.bo, 1, bell, heavy_bell) fails e and e.message.contains(locked)
    expect shop.remove(lab.bo, 1, bell) fails e and e.message.contains(locked)
    for entered in [furnace(50, 7), Furnace { ..furnace(50, 6), note: "Hot" }] {
      expect shop.set_furnace(lab.olga, 1, entered) fails e and e.message.contains(locked)
    }

    failing = Server.inspections.revise(1, mask, Edit.of(sound, failed), "Looked again")
    expect shop.ivy.send(failing) fails e and e.message.contains("This crew's part is settled")

    shop.sign_off(shop.ivy, 1, part: 2)
    expect lab.cy.send(Server.ledger.book()).melts[0].stage is :inspection
    shop.inspect(shop.tess, 1, bell, failed)
    shop.sign_off(shop.tess, 1, part: 1)
    expect lab.cy.send(Server.ledger.book()).melts[0].stage is :settled
    expect lab.scores() == ["Ash 72.7 settled", "Birch 0.0 settled", "Cedar 52.3 settled"]
  })
}

test "the technician's correction of an uninspected casting shares the loss afresh" {
  play(() => {
    lab = open_class()
    shop = lab.shop
    (mask, bell, hare) = lab.pour_together()
    lab.settle_ash(mask, hare)
    expect shop.reweigh(shop.tess, 1, bell, heavy_bell) fails e and e.message.contains("Say why")
    _ = shop.tess.send(Server.castings.reweigh(1, bell, Edit.of(light_bell, heavy_bell), "Misread"))
    kill()
    start([])
    expect lab.shares(1) == [0.95, 0.67, 0.38]
    expect lab.scores() == ["Ash 76.4 settled", "Birch 75.0", "Cedar 54.9"]
  })
}

test "a technician adds a missed casting to any part but her own crew's" {
  play(() => {
    lab = open_class()
    shop = lab.shop
    shop.change_crew(lab.ash, crew => crew.member_ids.push(id_of(shop.tess, "admin")))
    _ = weigh(shop.ann, lab.melt([lab.ash, lab.birch], 30, 4), "Mask", 8, 2)
    missed = MissedCasting { weighing: light_bell, finding: sound }
    expect shop.tess.send(Server.corrections.add_missed(1, 0, missed, "Found")) fails e
      and e.message.contains("outside your crew")
    shop.tess.send(Server.corrections.add_missed(1, 1, missed, "Found"))
    expect lab.scores() == ["Ash 80.0", "Birch 75.0"]
  })
}

// A scene is long, so `simulate` alone tries few orders. Each seed gets another.
test "if a sign-off and another crew's reopening arrive together, just one is saved" (
  _seed: sim.Seed,
) {
  play(() => {
    lab = open_class()
    shop = lab.shop
    shop.inspect(shop.ivy, 1, lab.pour_together().0, sound)
    signing = Server.inspections.sign_off(1, 0, Seen.of(shop.review(1)))
    simulate(only: [], () => {
      replies = tasks.map_index(2, i => {
        if i == 0 {
          shop.ivy.post_call(signing)
        } else {
          lab.cy.post_call(Server.castings.reopen(1, 2))
        }
      })

      expect replies.count(reply => reply.status() == 200) == 1
      expect lab.scores()[0]
        == if replies[0].status() == 200 { "Ash 72.7 settled" } else { "Ash 80.0" }
    })
  })
}
