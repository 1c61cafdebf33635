import calls { Edit }
import random
import sim
import test_tabs { BrowserTab, css }
import server/scenarios { kill, start }
import ../share/differences
import ../share/figures { Flaw }
import ./foundry { Foundry, failed, furnace, open_foundry, shows, sound }
import ./ledger
import ./main { play }
import ./people { id_of }

with scenarios

const heron = Weighing { piece: "Heron", weight: 10, sprues: 4 }

const hare = MissedCasting {
  weighing: Weighing { piece: "Hare", weight: 3, sprues: 1 },
  finding: sound,
}

// Settles melt 1, in which Tongs' heron failed, and returns that casting's id.
fn settle_heron(shop: Foundry, finding: Finding = failed) -> Text {
  id = foundry.weigh(shop.ann, shop.melt(shop.tongs, 30, 6), "Heron", 10, 4)
  shop.inspect(shop.ivy, 1, id, finding)
  shop.sign_off(shop.ivy, 1)
  id
}

test "those who entered a result can't change it once it's settled" {
  play(() => {
    shop = open_foundry()
    id = settle_heron(shop)
    replies = [
      shop.lee.post_call(Server.melts.update(1, Edit.of(furnace(30, 6), furnace(30, 7)), "Oops")),
      shop.ann.post_call(Server.castings.weigh(1, 0, hare.weighing)),
      shop.ann.post_call(Server.castings.reweigh(1, id, Edit.of(heron, hare.weighing), "Oops")),
      shop.ivy.post_call(Server.inspections.revise(1, id, Edit.of(failed, sound), "Oops")),
      shop.ivy.post_call(Server.corrections.add_missed(1, 0, hare, "Oops")),
    ]
    expect replies.all(reply => reply.status() == 403 and reply.contains("This melt is settled"))
  })
}

test "each correction keeps the figures from before it, through a restart" {
  play(() => {
    shop = open_foundry()
    id = settle_heron(shop)
    first = shop.figures(1)
    _ = shop.tess.send(Server.inspections.revise(1, id, Edit.of(failed, sound), "Wrong tag"))
    second = shop.figures(1)
    shop.tess.send(Server.corrections.add_missed(1, 0, hare, "Found in the sand pit"))
    kill()
    start([])

    sheet = shop.ann.send(Server.ledger.sheet(1))
    expect sheet.is_settled and sheet.figures.castings.size == 2
    expect sheet.corrections.map(it => it.reason) == ["Wrong tag", "Found in the sand pit"]
    expect sheet.corrections.map(it => it.before) == [first, second]
    expect sheet.corrections.map(it => it.after) == [second, sheet.figures]
  })
}

test "a correction needs a reason and a change, and can't outweigh the melt" {
  play(() => {
    shop = open_foundry()
    _ = settle_heron(shop)
    was = furnace(30, 6)
    expect shop.tess.send(Server.melts.update(1, Edit.of(was, furnace(30, 7)), none)) fails e
      and e.message.contains("Say why")
    expect shop.tess.send(Server.melts.update(1, Edit.of(was, furnace(30, 17)), "Oops")) fails e
      and e.message.contains("1.00 kg more")
    expect shop.tess.send(Server.melts.update(1, Edit.of(was, furnace(30, none)), "Oops")) fails e
      and e.message.contains("needs its ingots")
    _ = shop.tess.send(Server.melts.update(1, Edit.of(was, was), "Oops"))
    expect shop.tess.send(Server.ledger.sheet(1)).corrections.is_empty()
  })
}

test "a technician who is on the crew can't overturn its findings" {
  play(() => {
    shop = open_foundry()
    id = settle_heron(shop)
    shop.change_crew(shop.tongs, crew => crew.member_ids.push(id_of(shop.tess, "admin")))
    expect shop.tess.send(Server.inspections.revise(1, id, Edit.of(failed, sound), "Mine")) fails e
      and e.message.contains("outside your crew")
    expect shop.tess.send(Server.corrections.add_missed(1, 0, hare, "Mine")) fails e
      and e.message.contains("outside your crew")
  })
}

test "everyone sees the old figures beside the technician's corrections" with test_tabs {
  play(() => {
    shop = open_foundry()
    _ = settle_heron(shop)
    tab = shop.tess.open_tab("/melts/1")
    tab.click("Correct finding for Heron")
    tab.click("Sound, or repaired")
    tab.type("Minutes of repair", "120")
    save_with_reason(tab, "It was welded after all")
    tab.click("Correct weights for Heron")
    tab.type("Casting (kg)", "16")
    save_with_reason(tab, "Misread the scale")
    tab.click("Correct these")
    tab.type("Leftover ingots (kg)", "10")
    save_with_reason(tab, "Missed an ingot")

    crew = shop.ann.open_tab("/melts/1")
    expect crew.texts(css(".furnace dd")) == ["30.00 kg", "6.00 kg 10.00 kg"]
    expect crew.texts(css(".casting del")) == ["Failed", "10.00 kg", "None"]
    expect crew.is_visible("“Misread the scale”")
    expect crew.texts(css(".correction dd")) == [
      "failed passed", "0 min 120 min", "0.0 36.7",
      "10.00 kg 16.00 kg", "36.7 61.7",
      "6.00 kg 10.00 kg", "61.7 74.0",
    ]
    expect crew.texts(css(".score del")) == ["0.0", "36.7", "61.7"]
    crew.click("Melts")
    expect crew.is_visible("Settled, corrected")
    crew.click("Standings")
    expect crew.texts(css(".points")) == ["74.0"]
  })
}

test "a figure that's corrected twice shows both old values, even if it's put back" with test_tabs {
  play(() => {
    shop = open_foundry()
    id = settle_heron(shop)
    for (was, now) in [(furnace(30, 6), furnace(31, 6)), (furnace(31, 6), furnace(30, 6))] {
      _ = shop.tess.send(Server.melts.update(1, Edit.of(was, now), "Misread"))
    }

    fewer_sprues = Edit.of(heron, Weighing { ..heron, sprues: 3 })
    _ = shop.tess.send(Server.castings.reweigh(1, id, fewer_sprues, "Misread"))
    _ = shop.tess.send(Server.inspections.revise(1, id, Edit.of(failed, sound), "Wrong tag"))

    tab = shop.ann.open_tab("/melts/1")
    expect tab.texts(css(".furnace dd")) == ["30.00 kg 31.00 kg 30.00 kg", "6.00 kg"]
    expect tab.texts(css(".casting dd")) == ["10.00 kg", "4.00 kg 3.00 kg", "Misrun None"]
  })
}

test "the technician adds a casting that was missed" with test_tabs {
  play(() => {
    shop = open_foundry()
    _ = settle_heron(shop)
    tab = shop.tess.open_tab("/melts/1")
    tab.click("Add a missed casting")
    tab.type("Name of the piece", "Hare")
    tab.type("Casting (kg)", "6")
    tab.type("Cut-off sprues (kg)", "2")
    save_with_reason(tab, "Found in the sand pit")
    expect tab.texts(css(".casting h3")) == ["Heron", "Hare"]
    expect tab.texts(css(".correction dd")).last() == "0.0 25.0"
    expect tab.texts(css(".logbook span")).last() == "Technician inspected Hare"
    expect tab.texts(css(".logbook .weights")).last() == "Casting 6.00 kg · Sprues 2.00 kg"
  })
}

test "a technician who is on the crew can't add a missed casting before the sign-off either" {
  play(() => {
    shop = open_foundry()
    shop.change_crew(shop.tongs, crew => crew.member_ids.push(id_of(shop.tess, "admin")))
    adding = Server.corrections.add_missed(shop.melt(shop.tongs, 30, 6), 0, hare, "Mine")
    expect shop.tess.send(adding) fails e and e.message.contains("outside your crew")
  })
}

test "a melt whose first casting was missed has an old score only if it had been signed off"
    with test_tabs {
  was_settled = each(false, true)
  play(() => {
    shop = open_foundry()
    _ = shop.overdue_melt(shop.tongs, 30, 0)
    if was_settled { shop.sign_off(shop.ivy, 1) }
    shop.tess.send(Server.corrections.add_missed(1, 0, hare, "Found in the sand pit"))
    if not was_settled { shop.sign_off(shop.ivy, 1) }

    tab = shop.ann.open_tab("/melts/1")
    expect tab.texts(css(".correction dd")).last()
      == if was_settled { "0.0 10.0" } else { "none 10.0" }
    expect shows(tab, "Corrected from") == was_settled
  })
}

test "ticking a flaw off and on again corrects nothing" with test_tabs {
  play(() => {
    shop = open_foundry()
    _ = settle_heron(shop, Finding { ..failed, flaws: [:shrinkage, :misrun] })
    tab = shop.tess.open_tab("/melts/1")
    tab.click("Correct finding for Heron")
    for _ in 0..2 { tab.click("Shrinkage") }
    save_with_reason(tab, "Looked again")
    expect tab.texts(css(".correction dd")) == [] and not tab.is_visible("Save")
  })
}

test "a finding's correction lists just what differs, in whatever order its flaws are ticked" (
  seed: sim.Seed,
) {
  play(() => {
    shop = open_foundry()
    id = settle_heron(shop)
    var rng = random.new(seed), expected = List<List<Text>>()
    for _ in 0..12 {
      was = copy (shop.casting(1, id).finding else never)
      var flaws: List<Flaw> = [:shrinkage, :porosity, :misrun]
      rng.shuffle(edit flaws)
      flaws.truncate(1 + rng.below(3))
      now = Finding { ..was, flaws, repair_minutes: rng.below(2) }
      _ = shop.tess.send(Server.inspections.revise(1, id, Edit.of(was, now), "Looked again"))

      var labels = List<Text>()
      if Flaw.all.any(it => was.flaws.has(it) != now.flaws.has(it)) { labels.push("Heron, flaws") }
      if was.repair_minutes != now.repair_minutes { labels.push("Heron, repairs") }
      if not labels.is_empty() { expected.push(labels) }
    }

    expect expected == shop.ann.send(Server.ledger.sheet(1)).corrections
      .map(made => differences.between(made.before, made.after).map(it => copy it.label))
  })
}

fn save_with_reason(tab: BrowserTab, reason: Str) {
  tab.type("Reason for the correction", reason)
  tab.click("Save")
}
