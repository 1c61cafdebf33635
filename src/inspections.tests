import sim
import tasks
import server/scenarios
import ../share/figures { Weighing }
import ./castings
import ./foundry { failed, open_foundry, repaired, sound }
import ./ledger
import ./main { play }
import ./people { id_of }

with scenarios

test "only an inspector from outside the crew inspects or signs off" {
  play(() => {
    shop = open_foundry()
    number = shop.melt(shop.embers, 30, 6)
    id = foundry.weigh(shop.lee, number, "Heron", 10, 4)
    for other in [copy shop.ivy, copy shop.lee, copy shop.ann] {
      expect shop.inspect(other, number, id, sound) fails e and e.kind is :forbidden
    }

    shop.inspect(shop.tess, number, id, failed)
    passing = Server.inspections.revise(number, id, Edit.of(failed, sound), none)
    expect shop.ivy.send(passing) fails e and e.message.contains("outside your crew")
    expect shop.sign_off(shop.ivy, number) fails e and e.message.contains("outside your crew")
    expect shop.sign_off(shop.ann, number) fails e and e.message.contains("Only an inspector")
    expect not shop.ann.send(Server.ledger.sheet(number)).is_settled
    shop.sign_off(shop.tess, number)
    expect shop.ann.send(Server.ledger.sheet(number)).is_settled
  })
}

test "leaving a crew doesn't let someone inspect a melt that they poured or weighed" {
  play(() => {
    shop = open_foundry()
    (ivy_id, weighed) = (id_of(shop.tess, "ivy"), shop.melt(shop.tongs, 30, 6))
    shop.change_crew(shop.tongs, crew => crew.member_ids.push(ivy_id))
    poured = shop.overdue_melt(shop.tongs, 30, 6)
    id = foundry.weigh(shop.ivy, weighed, "Heron", 10, 4)
    shop.change_crew(shop.tongs, crew => crew.member_ids.clear())

    expect shop.inspect(shop.ivy, weighed, id, sound) fails e and e.kind is :forbidden
    expect shop.sign_off(shop.ivy, poured) fails e and e.kind is :forbidden
    shop.sign_off(shop.ivy, shop.overdue_melt(shop.tongs, 30, 6))
  })
}

test "a sign-off waits for the ingots and for every finding" {
  play(() => {
    shop = open_foundry()
    (no_ingots, no_finding) =
      (shop.overdue_melt(shop.tongs, 30, none), shop.melt(shop.tongs, 30, 6))
    _ = foundry.weigh(shop.ann, no_finding, "Heron", 10, 4)
    for number in [no_ingots, no_finding] {
      expect shop.sign_off(shop.ivy, number) fails e
        and e.message.contains("every casting inspected")
    }
  })
}

test "an inspector can't approve figures that they haven't seen" {
  play(() => {
    shop = open_foundry()
    number = shop.melt(shop.tongs, 30, 6)
    id = foundry.weigh(shop.ann, number, "Heron", 10, 4)
    seen = shop.casting(number, id)
    heavier = Edit.of(seen.weighing, Weighing { ..seen.weighing, weight: 19 })
    _ = shop.ann.send(Server.castings.reweigh(number, id, heavier, none))
    inspecting = Server.inspections.inspect(number, id, Seen.of(seen), sound)
    expect shop.ivy.send(inspecting) fails e and e.code == "changed_elsewhere"

    signing = Server.inspections.sign_off(number, 0, Seen.of(shop.review(number)))
    shop.inspect(shop.tess, number, id, failed)
    expect shop.ivy.send(inspecting) fails e and e.message.contains("Someone has just inspected")
    expect shop.ivy.send(signing) fails e and e.code == "changed_elsewhere"
  })
}

test "a failure or a repair has to name its flaws, once each" {
  play(() => {
    shop = open_foundry()
    number = shop.melt(shop.tongs, 30, 6)
    id = foundry.weigh(shop.ann, number, "Heron", 10, 4)
    expect shop.inspect(shop.ivy, number, id, Finding { ..failed, flaws: [] }) fails e
      and e.message.contains("at least one flaw")
    expect shop.inspect(shop.ivy, number, id, Finding { ..failed, flaws: [:other, :other] }) fails e
      and e.message.contains("twice")

    shop.inspect(shop.ivy, number, id, sound)
    unexplained = Edit.of(sound, Finding { ..repaired(30), flaws: [] })
    expect shop.ivy.send(Server.inspections.revise(number, id, unexplained, none)) fails e
      and e.message.contains("at least one flaw")
  })
}

test "a technician who is too late with a first finding is told that the melt is settled" {
  play(() => {
    shop = open_foundry()
    id = foundry.weigh(shop.ann, shop.melt(shop.tongs, 30, 6), "Heron", 10, 4)
    late = Server.inspections.inspect(1, id, Seen.of(shop.casting(1, id)), failed)
    shop.inspect(shop.ivy, 1, id, sound)
    shop.sign_off(shop.ivy, 1)
    expect shop.tess.send(late) fails e and e.message.contains("This melt is settled")
  })
}

// A scene is long, so `simulate` alone tries few orders. Each seed gets another.
test "if a sign-off and a last casting arrive together, just one of them is saved" (
  _seed: sim.Seed,
) {
  play(() => {
    shop = open_foundry()
    number = shop.overdue_melt(shop.tongs, 30, 6)
    signing = Server.inspections.sign_off(number, 0, Seen.of(shop.review(number)))
    weighing = Server.castings.weigh(number, 0, Weighing { piece: "Heron", weight: 10, sprues: 4 })
    simulate(only: [], () => {
      replies = tasks.map_index(2, i => {
        if i == 0 { shop.ivy.post_call(signing) } else { shop.ann.post_call(weighing) }
      })

      sheet = shop.ann.send(Server.ledger.sheet(number))
      expect replies.count(reply => reply.status() == 200) == 1
      expect sheet.is_settled == (sheet.figures.castings.size == 0)
    })
  })
}
