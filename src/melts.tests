import server/scenarios { anonymous }
import ./foundry { furnace, open_foundry }
import ./ledger
import ./main { play }

with scenarios

test "only a furnace lead or the technician records a melt or its ingots" {
  play(() => {
    shop = open_foundry()
    recording = Server.melts.record([shop.tongs], furnace(30, none))
    expect shop.lee.send(recording) == 1 and shop.tess.send(recording) == 2

    adding_ingots = Server.melts.update(1, Edit.of(furnace(30, none), furnace(30, 6)), none)
    for other in [copy shop.ann, copy shop.ivy] {
      expect other.send(recording) fails e and e.kind is :forbidden
      expect other.send(adding_ingots) fails e and e.kind is :forbidden
    }

    _ = shop.lee.send(adding_ingots)
    expect shop.figures(1).furnace.ingots == 6
    expect anonymous().send(Server.ledger.sheet(1)) fails e and e.kind is :signed_out
  })
}

test "ingots can equal their melt, but not outweigh it" {
  play(() => {
    shop = open_foundry()
    expect shop.melt(shop.tongs, 30, 30.01) fails e
      and e.message.contains("0.01 kg more than the 30.00 kg")
    expect shop.melt(shop.tongs, 30, 30) == 1
  })
}

test "a melt can be recorded late, but not ahead of its day" {
  play(() => {
    shop = open_foundry()
    (long_ago, tomorrow) = (furnace(30, 6, "2026-09-14"), furnace(30, 6, "2027-03-02"))
    number = shop.lee.send(Server.melts.record([shop.tongs], long_ago))
    expect shop.lee.send(Server.melts.record([shop.tongs], tomorrow)) fails e
      and e.message == "That day hasn't come yet."

    moving = Server.melts.update(number, Edit.of(long_ago, tomorrow), none)
    expect shop.lee.send(moving) fails e and e.message == "That day hasn't come yet."
    scenarios.wait(1h)  // It's now midnight on the Line Islands.
    expect shop.lee.send(moving) == tomorrow
  })
}

test "a retired crew gets no new melts" {
  play(() => {
    shop = open_foundry()
    shop.change_crew(shop.tongs, crew => { crew.is_retired = true })
    expect shop.melt(shop.tongs, 30, 6) fails e and e.message == "That crew has retired."
  })
}

test "a lead can discard another crew's blank melt, whose number isn't used again" {
  play(() => {
    shop = open_foundry()
    (own, other) = (shop.melt(shop.embers, 30, 6), shop.melt(shop.tongs, 30, 6))
    seen = Seen.of(shop.figures(own))
    expect shop.lee.send(Server.melts.discard(own, seen, "Twice")) fails e
      and e.message.contains("outside your crew")
    shop.change_crew(shop.embers, crew => crew.member_ids.clear())
    expect shop.lee.send(Server.melts.discard(own, seen, "Twice")) fails e and e.kind is :forbidden
    expect shop.ann.send(Server.melts.discard(other, seen, "Twice")) fails e
      and e.kind is :forbidden
    shop.lee.send(Server.melts.discard(other, seen, "Twice"))
    expect shop.ann.send(Server.ledger.sheet(other)).is_void
    expect shop.melt(shop.tongs, 30, 6) == 3
  })
}
