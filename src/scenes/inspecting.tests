// An inspector's findings on castings.
import calls { Edit, Seen }
import test_tabs { css }
import server/scenarios { becomes_true }
import ../../share/figures { Finding, Weighing }
import ../castings
import ../inspections
import ../ledger
import ../main { play }
import ../people { id_of }
import ./foundry { eight_days_ago, failed, open_foundry, repaired, sound, weigh }
import ./screens { shows }

with scenarios, test_tabs

test "only an inspector from outside the crew inspects or signs off" {
  play(() => {
    shop = open_foundry()
    number = shop.melt([shop.birch], 30, 6)
    id = weigh(shop.bo, number, "Heron", 10, 4)
    for other in [copy shop.ivy, copy shop.bo, copy shop.lee, copy shop.ann] {
      expect shop.inspect(other, number, id, sound) fails e and e.kind is :forbidden
    }

    shop.inspect(shop.tess, number, id, failed)
    passing = Server.inspections.revise(number, id, Edit.of(failed, sound), none)
    expect shop.ivy.send(passing) fails e and e.message.contains("outside your crew")
    expect shop.sign_off(shop.ivy, number) fails e and e.message.contains("outside your crew")
    expect shop.sign_off(shop.ann, number) fails e and e.message.contains("Only an inspector")
    expect not shop.ann.send(Server.ledger.sheet(number)).is_settled
    shop.sign_off(shop.tess, number)
    expect shop.ann.send(Server.ledger.sheet(number)).is_settled
  })
}

test "leaving a crew doesn't let someone inspect a melt that they poured or weighed" {
  play(() => {
    shop = open_foundry()
    (ivy_id, weighed) = (id_of(shop.tess, "ivy"), shop.melt([shop.ash], 30, 6))
    shop.change_crew(shop.ash, crew => crew.member_ids.push(ivy_id))
    poured = shop.melt([shop.ash], 30, 6, eight_days_ago)
    id = weigh(shop.ivy, weighed, "Heron", 10, 4)
    shop.change_crew(shop.ash, crew => crew.member_ids.clear())

    expect shop.inspect(shop.ivy, weighed, id, sound) fails e and e.kind is :forbidden
    expect shop.sign_off(shop.ivy, poured) fails e and e.kind is :forbidden
    shop.sign_off(shop.ivy, shop.melt([shop.ash], 30, 6, eight_days_ago))
  })
}

test "an inspector can't approve figures that they haven't seen" {
  play(() => {
    shop = open_foundry()
    number = shop.melt([shop.ash], 30, 6)
    id = weigh(shop.ann, number, "Heron", 10, 4)
    seen = shop.casting(number, id)
    heavier = Edit.of(seen.weighing, Weighing { ..seen.weighing, weight: 19 })
    _ = shop.ann.send(Server.castings.reweigh(number, id, heavier, none))
    inspecting = Server.inspections.inspect(number, id, Seen.of(seen), sound)
    expect shop.ivy.send(inspecting) fails e and e.code == "changed_elsewhere"

    signing = Server.inspections.sign_off(number, 0, Seen.of(shop.review(number)))
    shop.inspect(shop.tess, number, id, failed)
    expect shop.ivy.send(inspecting) fails e and e.message.contains("Someone has just inspected")
    expect shop.ivy.send(signing) fails e and e.code == "changed_elsewhere"
  })
}

test "a failure or a repair has to name its flaws, once each" {
  play(() => {
    shop = open_foundry()
    number = shop.melt([shop.ash], 30, 6)
    id = weigh(shop.ann, number, "Heron", 10, 4)
    expect shop.inspect(shop.ivy, number, id, Finding { ..failed, flaws: [] }) fails e
      and e.message.contains("at least one flaw")
    expect shop.inspect(shop.ivy, number, id, Finding { ..failed, flaws: [:other, :other] }) fails e
      and e.message.contains("twice")

    shop.inspect(shop.ivy, number, id, sound)
    unexplained = Edit.of(sound, Finding { ..repaired(30), flaws: [] })
    expect shop.ivy.send(Server.inspections.revise(number, id, unexplained, none)) fails e
      and e.message.contains("at least one flaw")
  })
}

test "a technician who is too late with a first finding is told that the melt is settled" {
  play(() => {
    shop = open_foundry()
    id = weigh(shop.ann, shop.melt([shop.ash], 30, 6), "Heron", 10, 4)
    late = Server.inspections.inspect(1, id, Seen.of(shop.casting(1, id)), failed)
    shop.inspect(shop.ivy, 1, id, sound)
    shop.sign_off(shop.ivy, 1)
    expect shop.tess.send(late) fails e and e.message.contains("This melt is settled")
  })
}

// ## On the page

test "an inspector marks flaws and repairs, changes their mind, and signs off" {
  play(() => {
    shop = open_foundry()
    _ = weigh(shop.ann, shop.melt([shop.ash], 30, 6), "Heron", 15, 7)
    (tab, crew) = (shop.ivy.open_tab("/melts/1"), shop.ann.open_tab("/melts/1"))
    expect shows(tab, "Awaiting inspection.") and not shows(tab, "Sign off")
    tab.click("Inspect Heron")
    tab.type("Minutes of repair", "95")
    tab.click("Save")
    expect shows(tab, "Tick at least one flaw")
    tab.click("Shrinkage")
    tab.click("Cold shut")
    tab.click("Save")
    expect tab.texts(css(".casting .badge")) == ["Sound after repair"]
    expect tab.texts(css(".casting dd"))
      == ["15.00 kg", "7.00 kg", "Shrinkage, Cold shut", "1 h 35 min"]

    tab.click("Edit finding for Heron")
    tab.click("Beyond repair")
    tab.click("Save")
    tab.click("Sign off")
    expect shows(tab, "It has 1 casting, and 2.00 kg will stand as loss.")
    tab.click("Settle it")
    expect shows(tab, "Melt 1 is settled.")
    expect becomes_true(15s, () => shows(crew, "ivy signed it off"))
    expect crew.texts(css(".casting .badge")) == ["Failed"]
    expect tab.count(css("main button")) == 0 and crew.count(css("main button")) == 0
  })
}

test "an inspector isn't offered their own crew's castings" {
  play(() => {
    shop = open_foundry()
    id = weigh(shop.bo, shop.melt([shop.birch], 30, 6), "Bell", 15, 7)
    expect not shop.ivy.open_tab("/melts/1").is_visible("Inspect Bell")
    shop.inspect(shop.tess, 1, id, sound)
    expect shop.ivy.open_tab("/melts/1").texts(css("main button")) == ["Weigh a casting"]
    expect shop.tess.open_tab("/melts/1").is_visible("Sign off")
  })
}

test "an inspector is stopped once if the weights change under their form" {
  play(() => {
    shop = open_foundry()
    id = weigh(shop.ann, shop.melt([shop.ash], 30, 6), "Heron", 10, 4)
    tab = shop.ivy.open_tab("/melts/1")
    tab.click("Inspect Heron")
    was = shop.casting(1, id).weighing
    _ = shop.ann.send(
      Server.castings.reweigh(1, id, Edit.of(was, Weighing { ..was, weight: 19 }), none)
    )
    expect becomes_true(15s, () => shows(tab, "The crew weighed it at 19.00 kg"))
    tab.click("Save")
    expect shows(tab, "has changed since") and shop.casting(1, id).finding is none
    tab.click("Save")
    expect shop.casting(1, id).finding == sound
  })
}
