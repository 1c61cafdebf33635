// The technician adding a casting that its crew missed.
import test_tabs { css }
import server/scenarios
import ../../share/figures { Weighing }
import ../corrections { MissedCasting }
import ../main { play }
import ./foundry { eight_days_ago, missed_hare, open_foundry, repaired, sound, weigh }
import ./screens { fill_in_weights, save_with_reason, shows, standing }

with scenarios, test_tabs

test "the technician adds a casting that was missed" {
  play(() => {
    shop = open_foundry()
    _ = shop.settle_heron()
    tab = shop.tess.open_tab("/melts/1")
    tab.click("Add a missed casting")
    fill_in_weights(tab, "Hare", "6", "2")
    save_with_reason(tab, "Found in the sand pit")
    expect tab.texts(css(".casting h3")) == ["Heron", "Hare"]
    expect tab.texts(css(".correction dd")).last() == "0.0 25.0"
    expect tab.texts(css(".logbook span")).last() == "Technician inspected Hare"
    expect tab.texts(css(".logbook .weights")).last() == "Casting 6.00 kg · Sprues 2.00 kg"
  })
}

test "the inspector sees that a casting was left out, and the technician puts it back" {
  play(() => {
    shop = open_foundry()
    bell = weigh(shop.ann, shop.melt([shop.ash], 20, 0), "Bell", 10, 2)
    shop.remove(shop.ann, 1, weigh(shop.ann, 1, "Hare", 2, 1))
    expect standing(shop.ann) == "50.0 Provisional"
    shop.inspect(shop.ivy, 1, bell, sound)

    tab = shop.ivy.open_tab("/melts/1")
    tab.click("Sign off")
    expect tab.texts(css("dialog li span")) == ["ann removed Hare"]
    expect tab.texts(css("dialog .weights")) == ["Casting was 2.00 kg · Sprues were 1.00 kg"]
    tab.click("Cancel")
    expect not tab.is_visible("Add a missed casting")

    welded = MissedCasting {
      weighing: Weighing { piece: "Hare", weight: 2, sprues: 1 },
      finding: repaired(480),
    }

    expect shop.ivy.send(Server.corrections.add_missed(1, 0, welded, "Left out")) fails e
      and e.message == "Only the technician can add a missed casting."

    office = shop.tess.open_tab("/melts/1")
    office.click("Add a missed casting")
    fill_in_weights(office, "Hare", "8", "1")
    office.click("Shrinkage")
    office.type("Minutes of repair", "480")
    save_with_reason(office, " ")
    expect shows(office, "Say why")
    save_with_reason(office, "Left out")
    expect shows(office, "1.00 kg more than the 20.00 kg")
    office.type("Casting (kg)", "2")
    office.click("Save")
    expect standing(shop.ann) == "36.0 Provisional" and office.count(css(".correction")) == 1
    expect shop.remove(shop.ann, 1, shop.figures(1).castings.keys()[1]) fails e
      and e.message.contains("stays on the record")

    shop.sign_off(shop.ivy, 1)
    expect standing(shop.ann) == "36.0 Settled"
  })
}

test "a technician who is on the crew can't add a missed casting before the sign-off either" {
  play(() => {
    shop = open_foundry()
    shop.put_on_crew("admin", shop.ash)
    adding = Server.corrections.add_missed(shop.melt([shop.ash], 30, 6), 0, missed_hare, "Mine")
    expect shop.tess.send(adding) fails e and e.message.contains("outside your crew")
  })
}

test "a melt whose first casting was missed has an old score only if it had been signed off" {
  was_settled = each(false, true)
  play(() => {
    shop = open_foundry()
    _ = shop.melt([shop.ash], 30, 0, eight_days_ago)
    if was_settled { shop.sign_off(shop.ivy, 1) }
    shop.tess.send(Server.corrections.add_missed(1, 0, missed_hare, "Found in the sand pit"))
    if not was_settled { shop.sign_off(shop.ivy, 1) }

    tab = shop.ann.open_tab("/melts/1")
    expect tab.texts(css(".correction dd")).last()
      == if was_settled { "0.0 10.0" } else { "none 10.0" }
    expect shows(tab, "Corrected from") == was_settled
  })
}

test "a technician adds a missed casting to any part but her own crew's" {
  play(() => {
    shop = open_foundry()
    shop.put_on_crew("admin", shop.ash)
    _ = weigh(shop.ann, shop.melt([shop.ash, shop.birch], 30, 4), "Mask", 8, 2)
    bell = Weighing { piece: "Bell", weight: 9, sprues: 3 }
    missed = MissedCasting { weighing: bell, finding: sound }
    expect shop.tess.send(Server.corrections.add_missed(1, 0, missed, "Found")) fails e
      and e.message.contains("outside your crew")
    shop.tess.send(Server.corrections.add_missed(1, 1, missed, "Found"))
    expect shop.scores() == ["Ash 80.0", "Birch 75.0"]
  })
}

test "a missed casting gives a crew metal, so that a settled part bears some of the loss" {
  play(() => {
    shop = open_foundry()
    mask = weigh(shop.ann, shop.melt([shop.ash, shop.birch], 30, 4), "Mask", 12, 3)
    shop.finish(shop.ann, 1, 0)
    expect not shop.tess.open_tab("/melts/1").is_visible("Finish weighing for Birch")
    scenarios.wait(24h)
    shop.inspect(shop.tess, 1, mask, sound)
    tab = shop.tess.open_tab("/melts/1")
    tab.click("Finish weighing for Birch")
    tab.click("Finish")
    for crew in ["Ash", "Birch"] {
      tab.click("Sign off {crew}")
      tab.click("Settle it")
    }

    tab.click("Add a missed casting")
    tab.type("Whose casting is it?", "Birch")
    fill_in_weights(tab, "Bell", "8", "2")
    tab.click("Beyond repair")
    tab.click("Misrun")
    save_with_reason(tab, "Found in the sand pit")
    expect tab.texts(css("#part-0 .stats dd")) == [
      "76.9",
      "Corrected from 80.0",
      "Settled",
      "15.00 kg",
      "0.60 kg",
      "Corrected from 0.00 kg",
      "15.60 kg",
    ]
    expect tab.texts(css("#part-1 .stats dd"))
      == ["0.0", "Settled", "10.00 kg", "0.40 kg", "Corrected from 11.00 kg", "10.40 kg"]
    expect tab.texts(css(".logbook span")).has("Technician finished weighing for Birch")
  })
}
