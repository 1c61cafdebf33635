import sim
import tasks
import server/scenarios
import ./foundry { furnace, open_foundry }
import ./main { play }

with scenarios

const heron = Weighing { piece: "Heron", weight: 10, sprues: 4 }

test "a crew weighs, reweighs and removes its own castings, and nobody else can" {
  play(() => {
    shop = open_foundry()
    number = shop.melt(shop.tongs, 30, 6)
    id = shop.ann.send(Server.castings.weigh(number, 0, heron))
    lighter = Weighing { ..heron, weight: 9 }
    reweighing = Server.castings.reweigh(number, id, Edit.of(heron, lighter), "A reason")
    removing = Server.castings.remove(number, id, Seen.of(Casting { weighing: lighter }))
    for other in [copy shop.lee, copy shop.ivy, copy shop.tess] {
      expect other.send(Server.castings.weigh(number, 0, heron)) fails e
        and e.message == "Only this crew can enter its weights."
      expect other.send(reweighing) fails e and e.kind is :forbidden
      expect other.send(removing) fails e and e.kind is :forbidden
    }

    expect shop.ann.send(removing) fails e and e.code == "changed_elsewhere"
    _ = shop.ann.send(reweighing)
    expect shop.figures(number).castings.get(id)?.weighing == lighter
    shop.ann.send(removing)
    expect shop.figures(number).castings.size == 0
    expect shop.ann.send(reweighing) fails e and e.message == "That casting has been removed."
  })
}

test "nothing outweighs the melt, whichever figure comes last" {
  play(() => {
    shop = open_foundry()
    number = shop.melt(shop.tongs, 20, none)
    id = shop.ann.send(Server.castings.weigh(number, 0, heron))
    for wrong in [furnace(20, 6.01), furnace(13.99, none)] {
      expect shop.lee.send(
        Server.melts.update(number, Edit.of(furnace(20, none), wrong), none)
      ) fails e and e.message.contains("0.01 kg more")
    }

    _ = shop.lee.send(Server.melts.update(number, Edit.of(furnace(20, none), furnace(20, 6)), none))
    crumb = Weighing { piece: "Crumb", weight: 0.01, sprues: 0 }
    expect shop.ann.send(Server.castings.weigh(number, 0, crumb)) fails e
      and e.message.contains("0.01 kg more")
    heavier = Edit.of(heron, Weighing { ..heron, sprues: 4.01 })
    expect shop.ann.send(Server.castings.reweigh(number, id, heavier, none)) fails e
      and e.message.contains("0.01 kg more")
  })
}

// A scene is long, so `simulate` alone tries few orders. Each seed gets another.
test "when castings and ingots race for the same metal, only those that fit are saved" (
  _seed: sim.Seed,
) {
  play(() => {
    shop = open_foundry()
    number = shop.melt(shop.tongs, 30, none)
    adding_ingots = Server.melts.update(number, Edit.of(furnace(30, none), furnace(30, 14)), none)
    simulate(only: [], () => {
      replies = tasks.map_index(4, i => {
        if i == 0 {
          shop.lee.post_call(adding_ingots)
        } else {
          shop.ann.post_call(Server.castings.weigh(number, 0, heron))
        }
      })

      expect replies.count(reply => reply.status() == 200) == 2
      expect shop.figures(number).accounted_for() == 28
    })
  })
}

test "a casting is saved once, even if the server crashes or its disk fails" {
  play(() => {
    shop = open_foundry()
    number = shop.melt(shop.tongs, 30, none)
    same_call = shop.ann.with_header("idempotency-key", "heron")
    _ = simulate(() => same_call.post_call(Server.castings.weigh(number, 0, heron)))
    _ = same_call.send(Server.castings.weigh(number, 0, heron))
    expect shop.figures(number).castings.size == 1
  })
}
