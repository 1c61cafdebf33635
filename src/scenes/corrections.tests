// The technician's corrections, and the old figures that they leave visible.
import calls { Edit }
import random
import sim
import test_tabs { css }
import server/scenarios { kill, start }
import ../../share/differences
import ../../share/figures { Finding, Flaw, Furnace, Weighing }
import ../castings
import ../corrections
import ../inspections
import ../ledger
import ../main { play }
import ../melts
import ./foundry { Foundry, failed, furnace, missed_hare, open_foundry, sound, weigh }
import ./screens { save_with_reason }

with scenarios, test_tabs

const heron = Weighing { piece: "Heron", weight: 10, sprues: 4 }

test "those who entered a result can't change it once it's settled" {
  play(() => {
    shop = open_foundry()
    id = shop.settle_heron()
    replies = [
      shop.olga.post_call(Server.melts.update(1, Edit.of(furnace(30, 6), furnace(30, 7)), "Oops")),
      shop.ann.post_call(Server.castings.weigh(1, 0, missed_hare.weighing)),
      shop.ann.post_call(
        Server.castings.reweigh(1, id, Edit.of(heron, missed_hare.weighing), "Oops")
      ),
      shop.ivy.post_call(Server.inspections.revise(1, id, Edit.of(failed, sound), "Oops")),
      shop.ivy.post_call(Server.corrections.add_missed(1, 0, missed_hare, "Oops")),
    ]
    expect replies.all(reply => reply.status() == 403 and reply.contains("This melt is settled"))
  })
}

test "each correction keeps the figures from before it, through a restart" {
  play(() => {
    shop = open_foundry()
    id = shop.settle_heron()
    first = shop.figures(1)
    _ = shop.tess.send(Server.inspections.revise(1, id, Edit.of(failed, sound), "Wrong tag"))
    second = shop.figures(1)
    shop.tess.send(Server.corrections.add_missed(1, 0, missed_hare, "Found in the sand pit"))
    kill()
    start([])

    sheet = shop.ann.send(Server.ledger.sheet(1))
    expect sheet.is_settled and sheet.figures.castings.size == 2
    expect sheet.corrections.map(it => it.reason) == ["Wrong tag", "Found in the sand pit"]
    expect sheet.corrections.map(it => it.before) == [first, second]
    expect sheet.corrections.map(it => it.after) == [second, sheet.figures]
  })
}

test "a correction needs a reason and a change, and can't outweigh the melt" {
  play(() => {
    shop = open_foundry()
    _ = shop.settle_heron()
    was = furnace(30, 6)
    expect shop.tess.send(Server.melts.update(1, Edit.of(was, furnace(30, 7)), none)) fails e
      and e.message.contains("Say why")
    expect shop.tess.send(Server.melts.update(1, Edit.of(was, furnace(30, 17)), "Oops")) fails e
      and e.message.contains("1.00 kg more")
    expect shop.tess.send(Server.melts.update(1, Edit.of(was, furnace(30, none)), "Oops")) fails e
      and e.message.contains("needs its ingots")
    _ = shop.tess.send(Server.melts.update(1, Edit.of(was, was), "Oops"))
    expect shop.tess.send(Server.ledger.sheet(1)).corrections.is_empty()
  })
}

test "a technician who is on the crew can't overturn its findings" {
  play(() => {
    shop = open_foundry()
    id = shop.settle_heron()
    shop.put_on_crew("admin", shop.ash)
    expect shop.tess.send(Server.inspections.revise(1, id, Edit.of(failed, sound), "Mine")) fails e
      and e.message.contains("outside your crew")
    expect shop.tess.send(Server.corrections.add_missed(1, 0, missed_hare, "Mine")) fails e
      and e.message.contains("outside your crew")
  })
}

test "everyone sees the old figures beside the technician's corrections" {
  play(() => {
    shop = open_foundry()
    _ = shop.settle_heron()
    tab = shop.tess.open_tab("/melts/1")
    tab.click("Correct finding for Heron")
    tab.click("Sound, or repaired")
    tab.type("Minutes of repair", "120")
    save_with_reason(tab, "It was welded after all")
    tab.click("Correct weights for Heron")
    tab.type("Casting (kg)", "16")
    save_with_reason(tab, "Misread the scale")
    tab.click("Correct these")
    tab.type("Leftover ingots (kg)", "10")
    save_with_reason(tab, "Missed an ingot")

    crew = shop.ann.open_tab("/melts/1")
    expect crew.texts(css(".furnace dd")) == ["30.00 kg", "6.00 kg 10.00 kg"]
    expect crew.texts(css(".casting del")) == ["Failed", "10.00 kg", "None"]
    expect crew.is_visible("“Misread the scale”")
    expect crew.texts(css(".correction dd")) == [
      "failed passed", "0 min 120 min", "0.0 36.7",
      "10.00 kg 16.00 kg", "36.7 61.7",
      "6.00 kg 10.00 kg", "61.7 74.0",
    ]
    expect crew.texts(css(".score del")) == ["0.0", "36.7", "61.7"]
    crew.click("Melts")
    expect crew.is_visible("Settled, corrected")
    crew.click("Standings")
    expect crew.texts(css(".points")) == ["74.0"]
  })
}

test "a figure that's corrected twice shows both old values, even if it's put back" {
  play(() => {
    shop = open_foundry()
    id = shop.settle_heron()
    for (was, now) in [(furnace(30, 6), furnace(31, 6)), (furnace(31, 6), furnace(30, 6))] {
      _ = shop.tess.send(Server.melts.update(1, Edit.of(was, now), "Misread"))
    }

    fewer_sprues = Edit.of(heron, Weighing { ..heron, sprues: 3 })
    _ = shop.tess.send(Server.castings.reweigh(1, id, fewer_sprues, "Misread"))
    _ = shop.tess.send(Server.inspections.revise(1, id, Edit.of(failed, sound), "Wrong tag"))

    tab = shop.ann.open_tab("/melts/1")
    expect tab.texts(css(".furnace dd")) == ["30.00 kg 31.00 kg 30.00 kg", "6.00 kg"]
    expect tab.texts(css(".casting dd")) == ["10.00 kg", "4.00 kg 3.00 kg", "Misrun None"]
  })
}

test "ticking a flaw off and on again corrects nothing" {
  play(() => {
    shop = open_foundry()
    _ = shop.settle_heron(Finding { ..failed, flaws: [:shrinkage, :misrun] })
    tab = shop.tess.open_tab("/melts/1")
    tab.click("Correct finding for Heron")
    for _ in 0..2 { tab.click("Shrinkage") }
    save_with_reason(tab, "Looked again")
    expect tab.texts(css(".correction dd")) == [] and not tab.is_visible("Save")
  })
}

test "a finding's correction lists just what differs, in whatever order its flaws are ticked" (
  seed: sim.Seed,
) {
  play(() => {
    shop = open_foundry()
    id = shop.settle_heron()
    var rng = random.new(seed), expected = List<List<Text>>()
    for _ in 0..12 {
      was = copy (shop.casting(1, id).finding else never)
      var flaws: List<Flaw> = [:shrinkage, :porosity, :misrun]
      rng.shuffle(edit flaws)
      flaws.truncate(1 + rng.below(3))
      now = Finding { ..was, flaws, repair_minutes: rng.below(2) }
      _ = shop.tess.send(Server.inspections.revise(1, id, Edit.of(was, now), "Looked again"))

      var labels = List<Text>()
      if Flaw.all.any(it => was.flaws.has(it) != now.flaws.has(it)) { labels.push("Heron, flaws") }
      if was.repair_minutes != now.repair_minutes { labels.push("Heron, repairs") }
      if not labels.is_empty() { expected.push(labels) }
    }

    expect expected == shop.ann.send(Server.ledger.sheet(1)).corrections
      .map(made => differences.between(made.before, made.after).map(it => copy it.label))
  })
}

// ## In a shared melt

test "the technician's correction of an uninspected casting shares the loss afresh" {
  play(() => {
    shop = open_foundry()
    (mask, bell, hare) = shop.pour_together()
    shop.settle_ash(mask, hare)
    light_bell = Weighing { piece: "Bell", weight: 9, sprues: 3 }
    heavy_bell = Weighing { ..light_bell, weight: 11 }
    expect shop.reweigh(shop.tess, 1, bell, heavy_bell) fails e and e.message.contains("Say why")
    _ = shop.tess.send(Server.castings.reweigh(1, bell, Edit.of(light_bell, heavy_bell), "Misread"))
    kill()
    start([])
    expect shop.shares(1) == [0.95, 0.67, 0.38]
    expect shop.scores() == ["Ash 76.4 settled", "Birch 75.0", "Cedar 54.9"]
  })
}

test "every part that a correction moves keeps its old share and score, through a restart" {
  play(() => {
    shop = open_foundry()
    (mask, _, hare) = shop.pour_together()
    shop.settle_ash(mask, hare)
    office = shop.tess.open_tab("/melts/1")
    office.click("Correct weights for Bell")
    office.type("Casting (kg)", "11")
    save_with_reason(office, "Misread")
    kill()
    start([])

    tab = shop.bo.open_tab("/melts/1")
    expect tab.texts(css(".part-score")) == ["76.4", "75.0", "54.9"]
    expect tab.texts(css(".stats .badge")) == ["Settled", "Provisional", "Provisional"]
    expect tab.texts(css(".stats del")) == ["72.7", "2.00 kg", "68.2", "1.20 kg", "52.3", "0.80 kg"]
    expect tab.texts(css(".correction h3")) == ["For Birch"] and tab.is_visible("“Misread”")
    expect tab.texts(css(".correction dt"))[..3]
      == ["Bell, casting", "Ash, share of the loss", "Ash, score"]
    expect tab.texts(css(".correction dd")) == [
      "9.00 kg 11.00 kg",
      "2.00 kg 0.95 kg", "72.7 76.4",
      "1.20 kg 0.67 kg", "68.2 75.0",
      "0.80 kg 0.38 kg", "52.3 54.9",
    ]
    expect tab.has_text(css(".correction small"), "Technician")
      and tab.count(css("main button")) == 0
    tab.click("76.4")
    expect tab.texts(css(".score del")) == ["72.7"]
    tab.visit("/crews/{shop.ash}")
    expect tab.texts(css("tbody .status")) == ["Settled, corrected"]
  })
}

// Ash and Cedar share melt 1, which is so large that a small correction moves neither's score.
fn settle_ash_in_a_large_melt(shop: Foundry) {
  bell = weigh(shop.ann, shop.melt([shop.ash, shop.cedar], 1_000, 90), "Bell", 400, 100)
  _ = weigh(shop.cy, 1, "Horse", 300, 100, part: 1)
  shop.finish(shop.ann, 1, 0)
  shop.finish(shop.cy, 1, 1)
  shop.inspect(shop.ivy, 1, bell, sound)
  shop.sign_off(shop.ivy, 1)
}

fn correct_furnace(shop: Foundry, number: Int, entered: Furnace) {
  change = Edit.of(shop.figures(number).furnace, entered)
  _ = shop.tess.send(Server.melts.update(number, change, "Misread"))
}

test "a correction that moves the shares but no score strikes out just the shares" {
  play(() => {
    shop = open_foundry()
    settle_ash_in_a_large_melt(shop)
    correct_furnace(shop, 1, furnace(1_000, 90.1))

    tab = shop.bo.open_tab("/melts/1")
    expect tab.texts(css(".correction dt")) == [
      "Ingots",
      "Ash, share of the loss",
      "Ash, score",
      "Cedar, share of the loss",
      "Cedar, score",
    ]
    expect tab.texts(css(".correction dd"))
      == ["90.00 kg 90.10 kg", "5.56 kg 5.50 kg", "still 79.1", "4.44 kg 4.40 kg", "still 74.2"]
    expect tab.texts(css(".correction del")) == ["90.00 kg", "5.56 kg", "4.44 kg"]
    expect tab.texts(css(".stats del")) == ["5.56 kg", "4.44 kg"]
  })
}

test "correcting a note marks a melt as corrected, and a crew's part only if it poured alone" {
  play(() => {
    shop = open_foundry()
    settle_ash_in_a_large_melt(shop)
    correct_furnace(shop, 1, Furnace { ..furnace(1_000, 90), note: "Hot" })

    tab = shop.bo.open_tab("/melts/1")
    expect tab.texts(css(".correction dt")) == ["Furnace note"]
    tab.visit("/melts")
    expect tab.texts(css("tbody .status")) == ["Awaiting inspection, corrected"]
    tab.visit("/crews/{shop.ash}")
    expect tab.texts(css("tbody .status")) == ["Settled"]
    tab.visit("/crews/{shop.cedar}")
    expect tab.texts(css("tbody .status")) == ["Awaiting inspection"]

    shop.inspect(shop.ivy, 2, weigh(shop.ann, shop.melt([shop.ash], 30, 4), "Mask", 12, 3), sound)
    shop.sign_off(shop.ivy, 2)
    correct_furnace(shop, 2, Furnace { ..furnace(30, 4), note: "Hot" })
    tab.visit("/crews/{shop.ash}")
    expect tab.texts(css("tbody .status")) == ["Settled, corrected", "Settled"]
  })
}
