// A melt is saved and sent whole, so nobody may make one grow without end.
import calls { Edit, Seen }
import server/scenarios
import ../../share/figures { Casting, Finding, Weighing }
import ../castings
import ../inspections
import ../ledger
import ../main { play }
import ../people { id_of }
import ./foundry { add_crew, add_to_melt, failed, open_foundry, weigh }

with scenarios

test "a crew can't bury a melt in castings that weigh nothing" {
  set_time_limit(120s)
  play(() => {
    shop = open_foundry()
    _ = weigh(shop.ann, shop.melt([shop.ash], 30, 0), "Heron", 30, 0)
    for _ in 1..200 { _ = weigh(shop.ann, 1, "Dust", 0, 0) }
    expect weigh(shop.ann, 1, "Dust", 0, 0) fails e and e.message.contains("200 castings")
  })
}

test "someone who floods a logbook is stopped, and the melt can still be settled" {
  set_time_limit(120s)
  play(() => {
    shop = open_foundry()
    id = weigh(shop.ann, shop.melt([shop.ash], 30, 0), "Try 1", 10, 4)
    for attempt in 2..=1_001 {
      was = Weighing { piece: "Try {attempt - 1}", weight: 10, sprues: 4 }
      change = Edit.of(was, Weighing { ..was, piece: "Try {attempt}" })
      reply = shop.ann.post_call(Server.castings.reweigh(1, id, change, none))
      expect reply.status() == if attempt <= 1_000 { 200 } else { 403 }
    }

    shop.inspect(shop.ivy, 1, id, failed)
    shop.sign_off(shop.ivy, 1)
    _ = weigh(shop.ann, shop.melt([shop.ash], 30, 0), "Heron", 10, 4)
  })
}

test "the largest melt can be inspected, signed off and corrected" {
  set_time_limit(120s)
  play(() => {
    shop = open_foundry()
    medal = Weighing { piece: "🏅".repeat(60), weight: 4, sprues: 1 }
    finding = Finding { ..failed, note: "🔥".repeat(500) }
    _ = shop.melt([shop.ash], 1_000, 0)
    ids = List.filled_by(200, _ => shop.ann.send(Server.castings.weigh(1, 0, medal)))
    seen = Seen.of(Casting { weighing: medal })
    for id in ids {
      shop.ivy.send(Server.inspections.inspect(1, id, seen, finding))
    }

    shop.sign_off(shop.ivy, 1)

    lighter = Edit.of(medal, Weighing { ..medal, weight: 3 })
    _ = shop.tess.send(Server.castings.reweigh(1, ids[0], lighter, "Misread"))
    expect shop.ann.send(Server.ledger.sheet(1)).corrections.size == 1
  })
}

test "the largest shared melt can be settled part by part, and corrected" {
  set_time_limit(120s)
  play(() => {
    shop = open_foundry()
    cy_id = id_of(shop.tess, "cy")
    _ = shop.melt(List.filled_by(8, i => add_crew(shop.tess, "Crew {i}", [cy_id])), 1_000, 0)
    medal = Weighing { piece: "🏅".repeat(60), weight: 3, sprues: 1 }
    finding = Finding { ..failed, note: "🔥".repeat(500) }
    ids = List.filled_by(200, i => shop.cy.send(Server.castings.weigh(1, i / 25, medal)))
    for part in 0..8 { shop.finish(shop.cy, 1, part) }
    for i, id in ids {
      seen = Seen.of(Casting { weighing: medal, part: i / 25 })
      shop.ivy.send(Server.inspections.inspect(1, id, seen, finding))
      if i % 25 == 24 { shop.sign_off(shop.ivy, 1, i / 25) }
    }

    lighter = Edit.of(medal, Weighing { ..medal, weight: 0 })
    _ = shop.tess.send(Server.castings.reweigh(1, ids[0], lighter, "Misread"))
    expect shop.shares(1) == [24.71, 25.47, 25.47, 25.47, 25.47, 25.47, 25.47, 25.47]
  })
}

test "a melt that's full of castings can still gain its eighth crew" {
  set_time_limit(120s)
  play(() => {
    shop = open_foundry()
    cy_id = id_of(shop.tess, "cy")
    _ = shop.melt(List.filled_by(7, i => add_crew(shop.tess, "Crew {i}", [cy_id])), 1_000, 0)
    for i in 0..200 { _ = weigh(shop.cy, 1, "🏅".repeat(60), 3, 1, part: i % 7) }
    add_to_melt(shop.olga, 1, shop.birch)
    expect shop.figures(1).finished.size == 8
    expect weigh(shop.bo, 1, "Bell", 9, 3, part: 7) fails e and e.message.contains("200 castings")
  })
}
