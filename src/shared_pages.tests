// Scenes in which people work on a shared melt through the page.
import test_tabs { BrowserTab, css }
import server/scenarios { becomes_true, kill, start }
import ./class { open_class }
import ./foundry { shows, sound, weigh }
import ./main { play }

with scenarios, test_tabs

fn fill_in_weights(tab: BrowserTab, piece: Str, weight: Str, sprues: Str) {
  tab.type("Name of the piece", piece)
  tab.type("Casting (kg)", weight)
  tab.type("Cut-off sprues (kg)", sprues)
}

test "the page shows the whole crucible and each part, whose score opens into its own cutaway" {
  play(() => {
    lab = open_class()
    _ = lab.pour_together()
    tab = lab.olga.open_tab("/melts/1")
    expect shows(tab, "Poured by Ash, Birch, Cedar on") and tab.count(css(".score")) == 0
    expect tab.texts(css(".next-step strong")) == ["Awaiting inspection: Ash, Birch, Cedar."]
    expect tab.texts(css(".key strong")) == ["6.00 kg", "4.00 kg", "8.00 kg", "32.00 kg"]
    expect tab.texts(css(".part-score")) == ["72.7", "68.2", "79.5"]
    expect tab.texts(css("#part-1 .stats dd"))
      == ["68.2", "Provisional", "12.00 kg", "1.20 kg", "13.20 kg"]
    expect tab.texts(css("#part-1 h3")) == ["Bell"]
    expect tab.texts(css("#part-1 .status")) == ["Awaiting inspection"]
    expect tab.texts(css(".logbook span"))[3..5]
      == ["cy weighed Hare for Cedar", "ann finished weighing for Ash"]

    tab.click("72.7")
    expect tab.texts(css(".key .name")) == ["Loss", "Sprues", "Not yet inspected"]
    expect tab.texts(css(".key strong")) == ["2.00 kg", "4.00 kg", "16.00 kg"]
    expect tab.texts(css(".dimension text")) == ["22.00 kg poured"]
    tab.visit("/melts/1/crews/nobody")
    expect tab.is_visible("That crew has no part in this melt.")
  })
}

test "the notice says which crews await a sign-off, and which inspection" {
  play(() => {
    lab = open_class()
    shop = lab.shop
    mask = weigh(shop.ann, lab.melt([lab.ash, lab.birch], 30, 4), "Mask", 12, 3)
    shop.finish(shop.ann, 1, 0)
    shop.finish(lab.bo, 1, 1)

    // Birch has no casting to inspect.
    tab = lab.cy.open_tab("/melts/1")
    expect tab.texts(css(".next-step strong"))
      == ["Awaiting sign-off: Birch.", "Awaiting inspection: Ash."]
    shop.inspect(shop.ivy, 1, mask, sound)
    tab.reload()
    expect tab.texts(css(".next-step strong")) == ["Awaiting sign-off: Ash, Birch."]
  })
}

test "every part that a correction moves keeps its old share and score, through a restart" {
  play(() => {
    lab = open_class()
    (mask, _, hare) = lab.pour_together()
    lab.settle_ash(mask, hare)
    office = lab.shop.tess.open_tab("/melts/1")
    office.click("Correct weights for Bell")
    office.type("Casting (kg)", "11")
    office.type("Reason for the correction", "Misread")
    office.click("Save")
    kill()
    start([])

    tab = lab.bo.open_tab("/melts/1")
    expect tab.texts(css(".part-score")) == ["76.4", "75.0", "54.9"]
    expect tab.texts(css(".stats .badge")) == ["Settled", "Provisional", "Provisional"]
    expect tab.texts(css(".stats del")) == ["72.7", "2.00 kg", "68.2", "1.20 kg", "52.3", "0.80 kg"]
    expect tab.texts(css(".correction h3")) == ["For Birch"] and tab.is_visible("“Misread”")
    expect tab.texts(css(".correction dt"))[..3]
      == ["Bell, casting", "Ash, share of the loss", "Ash, score"]
    expect tab.texts(css(".correction dd")) == [
      "9.00 kg 11.00 kg",
      "2.00 kg 0.95 kg", "72.7 76.4",
      "1.20 kg 0.67 kg", "68.2 75.0",
      "0.80 kg 0.38 kg", "52.3 54.9",
    ]
    expect tab.has_text(css(".correction small"), "Technician")
      and tab.count(css("main button")) == 0
    tab.click("76.4")
    expect tab.texts(css(".score del")) == ["72.7"]
    tab.visit("/crews/{lab.ash}")
    expect tab.texts(css("tbody .status")) == ["Settled, corrected"]
  })
}

test "a missed casting gives a crew metal, so that a settled part bears some of the loss" {
  play(() => {
    lab = open_class()
    shop = lab.shop
    mask = weigh(shop.ann, lab.melt([lab.ash, lab.birch], 30, 4), "Mask", 12, 3)
    shop.finish(shop.ann, 1, 0)
    expect not shop.tess.open_tab("/melts/1").is_visible("Finish weighing for Birch")
    scenarios.wait(24h)
    shop.inspect(shop.tess, 1, mask, sound)
    tab = shop.tess.open_tab("/melts/1")
    tab.click("Finish weighing for Birch")
    tab.click("Finish")
    for crew in ["Ash", "Birch"] {
      tab.click("Sign off {crew}")
      tab.click("Settle it")
    }

    tab.click("Add a missed casting")
    tab.type("Whose casting is it?", "Birch")
    fill_in_weights(tab, "Bell", "8", "2")
    tab.click("Beyond repair")
    tab.click("Misrun")
    tab.type("Reason for the correction", "Found in the sand pit")
    tab.click("Save")
    expect tab.texts(css("#part-0 .stats dd")) == [
      "76.9",
      "Corrected from 80.0",
      "Settled",
      "15.00 kg",
      "0.60 kg",
      "Corrected from 0.00 kg",
      "15.60 kg",
    ]
    expect tab.texts(css("#part-1 .stats dd"))
      == ["0.0", "Settled", "10.00 kg", "0.40 kg", "Corrected from 11.00 kg", "10.40 kg"]
    expect tab.texts(css(".logbook span")).has("Technician finished weighing for Birch")
  })
}
