import server/scenarios { anonymous }
import ./foundry { furnace, open_foundry }
import ./ledger
import ./main { play }

with scenarios

test "a lead can discard another crew's blank melt, whose number isn't used again" {
  play(() => {
    shop = open_foundry()
    (own, other) = (shop.melt(shop.embers, 30, 6), shop.melt(shop.tongs, 30, 6))
    seen = Seen.of(shop.figures(own))
    expect shop.lee.send(Server.melts.discard(own, seen, "Twice")) fails e
      and e.message.contains("outside your crew")
    shop.change_crew(shop.embers, crew => crew.member_ids.clear())
    expect shop.lee.send(Server.melts.discard(own, seen, "Twice")) fails e and e.kind is :forbidden
    expect shop.ann.send(Server.melts.discard(other, seen, "Twice")) fails e
      and e.kind is :forbidden
    shop.lee.send(Server.melts.discard(other, seen, "Twice"))
    expect shop.ann.send(Server.ledger.sheet(other)).is_void
    expect shop.melt(shop.tongs, 30, 6) == 3
  })
}
