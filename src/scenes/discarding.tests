// Discarding a melt that was recorded by mistake, and what's left of it once it's void.
import calls { Edit, Seen }
import test_tabs { css }
import server/scenarios { kill, start }
import ../../share/figures { Weighing }
import ../castings
import ../chores
import ../corrections { MissedCasting }
import ../inspections
import ../ledger
import ../main { play }
import ../melts
import ./foundry { furnace, open_foundry, sound, weigh }
import ./screens { shows, standing, table_rows }

with scenarios, test_tabs

test "a lead discards a melt that was recorded by mistake" {
  play(() => {
    shop = open_foundry()
    tab = shop.olga.open_tab("/melts/{shop.melt([shop.ash], 30, 6)}")
    tab.click("Discard melt")
    tab.type("Reason for discarding it", " ")
    tab.click("Discard")
    expect tab.is_visible("Say why, in up to 300 characters.") and tab.count(css(".void")) == 0
    tab.type("Reason for discarding it", "Recorded twice")
    tab.click("Discard")
    expect tab.texts(css(".logbook span")).last() == "olga discarded the melt: “Recorded twice”"
    expect tab.count(css("main button")) == 0
  })
}

test "a lead can discard another crew's blank melt, whose number isn't used again" {
  play(() => {
    shop = open_foundry()
    (own, other) = (shop.melt([shop.ash], 30, 6), shop.melt([shop.birch], 30, 6))
    seen = Seen.of(shop.figures(own))
    expect shop.lee.send(Server.melts.discard(own, seen, "Twice")) fails e
      and e.message.contains("outside your crew")
    shop.change_crew(shop.ash, crew => crew.member_ids.clear())
    expect shop.lee.send(Server.melts.discard(own, seen, "Twice")) fails e and e.kind is :forbidden
    expect shop.bo.send(Server.melts.discard(other, seen, "Twice")) fails e and e.kind is :forbidden
    shop.lee.send(Server.melts.discard(other, seen, "Twice"))
    expect shop.ann.send(Server.ledger.sheet(other)).is_void
    expect shop.melt([shop.birch], 30, 6) == 3
  })
}

test "only a lead from outside all of its crews discards a shared melt" {
  play(() => {
    shop = open_foundry()
    _ = shop.melt([shop.birch, shop.ash], 50, 6)
    expect shop.discard(shop.lee, 1) fails e and e.message.contains("outside your crew")
    shop.discard(shop.olga, 1)
    for id in [copy shop.ash, copy shop.birch] {
      expect shop.cy.open_tab("/crews/{id}").texts(css("tbody .status")) == ["Void"]
    }
  })
}

test "a melt can't be discarded once it has a casting" {
  play(() => {
    shop = open_foundry()
    number = shop.melt([shop.ash], 30, 6)
    _ = weigh(shop.ann, number, "Heron", 10, 4)
    expect shop.discard(shop.tess, number) fails e and e.message.contains("it has to stay")
  })
}

test "a pour can't vanish by its crew removing a casting and a lead discarding the melt" {
  play(() => {
    shop = open_foundry()
    shop.remove(shop.ann, 1, weigh(shop.ann, shop.melt([shop.ash], 30, 6), "Heron", 10, 4))
    discarding = Server.melts.discard(1, Seen.of(shop.figures(1)), "Twice")
    expect shop.olga.send(discarding) fails e and e.message.contains("only the technician")

    // The crew may just have weighed it under the wrong melt.
    shop.tess.send(discarding)
  })
}

test "a void melt's logbook still has its removed casting's weights" {
  play(() => {
    shop = open_foundry()
    shop.remove(shop.lee, 1, weigh(shop.lee, shop.melt([shop.ash], 30, 0), "Mask", 9, 1))
    expect shop.discard(shop.olga, 1) fails e and e.message.contains("only the technician")
    shop.discard(shop.tess, 1)
    tab = shop.ann.open_tab("/melts/1")
    expect shows(tab, "Void.") and tab.is_visible("Casting was 9.00 kg · Sprues were 1.00 kg")
  })
}

test "a void melt stays in the book but not in the standings, through a restart" {
  play(() => {
    shop = open_foundry()
    shop.inspect(shop.ivy, 1, weigh(shop.ann, shop.melt([shop.ash], 10, 0), "Mask", 8, 2), sound)
    shop.sign_off(shop.ivy, 1)
    _ = shop.melt([shop.ash], 30, 2)
    expect standing(shop.ann) == "80.0 Provisional"
    scenarios.wait(1h)
    shop.discard(shop.olga, 2)
    kill()
    start([])

    tab = shop.bo.open_tab("/")
    expect table_rows(tab, 7) == ["1 | Ash 10.00 kg in 1 melt |  | 80.0% | 0 min | 80.0 | Settled"]
    tab.click("Ash")
    expect table_rows(tab, 6)[0] == "Melt 2 | Feb 22, 2027 |  | 28.00 kg | – | Void"
    expect tab.texts(css(".dimension text")) == ["10.00 kg melted", "10.00 kg poured"]
    tab.click("Melts")
    expect table_rows(tab, 7)[0] == "Melt 2 | Ash | Feb 22, 2027 |  | 28.00 kg | – | Void"
    tab.click("Melt 2")
    expect tab.texts(css(".void"))
      == ["Void. olga discarded this melt on Mar 1, 2027, 10:00 AM: “Recorded twice”"]
    expect tab.texts(css(".furnace dd")) == ["30.00 kg", "2.00 kg"]
    expect tab.count(css(".score")) == 0 and not shows(tab, "Awaiting")
    expect shop.melt([shop.ash], 30, 2) == 3
  })
}

test "nobody is reminded of a void melt, and not even the technician can change it" {
  play(() => {
    shop = open_foundry()
    entered = furnace(30, each(none, some(2)))
    shop.discard(shop.olga, shop.olga.send(Server.melts.record([shop.ash], entered)))
    before = shop.ann.send(Server.ledger.sheet(1))
    scenarios.wait(24h * 8)

    hare = MissedCasting {
      weighing: Weighing { piece: "Hare", weight: 2, sprues: 1 },
      finding: sound,
    }

    for person in [copy shop.tess, copy shop.ivy, copy shop.ann, copy shop.olga] {
      expect person.send(Server.chores.mine()).is_empty()
      replies = [
        person.post_call(Server.castings.weigh(1, 0, hare.weighing)),
        person.post_call(Server.melts.update(1, Edit.of(entered, furnace(30, 3)), "Oops")),
        person.post_call(Server.inspections.sign_off(1, 0, Seen.of(shop.review(1)))),
        person.post_call(Server.corrections.add_missed(1, 0, hare, "Oops")),
        person.post_call(Server.melts.discard(1, Seen.of(before.figures), "Again")),
      ]
      expect replies.all(reply => reply.status() == 403 and reply.contains("This melt is void"))
    }

    expect shop.ann.send(Server.ledger.sheet(1)) == before
  })
}
