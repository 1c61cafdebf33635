// Scenes in which people work on a shared melt through the page.
import test_tabs { BrowserTab, css }
import server/scenarios { becomes_true, kill, start }
import ./class { open_class }
import ./foundry { shows, sound, weigh }
import ./main { play }

with scenarios, test_tabs

test "the page shows the whole crucible and each part, whose score opens into its own cutaway" {
  play(() => {
    lab = open_class()
    _ = lab.pour_together()
    tab = lab.olga.open_tab("/melts/1")
    expect shows(tab, "Poured by Ash, Birch, Cedar on") and tab.count(css(".score")) == 0
    expect tab.texts(css(".next-step strong")) == ["Awaiting inspection: Ash, Birch, Cedar."]
    expect tab.texts(css(".key strong")) == ["6.00 kg", "4.00 kg", "8.00 kg", "32.00 kg"]
    expect tab.texts(css(".part-score")) == ["72.7", "68.2", "79.5"]
    expect tab.texts(css("#part-1 .stats dd"))
      == ["68.2", "Provisional", "12.00 kg", "1.20 kg", "13.20 kg"]
    expect tab.texts(css("#part-1 h3")) == ["Bell"]
    expect tab.texts(css("#part-1 .status")) == ["Awaiting inspection"]
    expect tab.texts(css(".logbook span"))[3..5]
      == ["cy weighed Hare for Cedar", "ann finished weighing for Ash"]

    tab.click("72.7")
    expect tab.texts(css(".key .name")) == ["Loss", "Sprues", "Not yet inspected"]
    expect tab.texts(css(".key strong")) == ["2.00 kg", "4.00 kg", "16.00 kg"]
    expect tab.texts(css(".dimension text")) == ["22.00 kg poured"]
    tab.visit("/melts/1/crews/nobody")
    expect tab.is_visible("That crew has no part in this melt.")
  })
}

test "the notice says which crews await a sign-off, and which inspection" {
  play(() => {
    lab = open_class()
    shop = lab.shop
    mask = weigh(shop.ann, lab.melt([lab.ash, lab.birch], 30, 4), "Mask", 12, 3)
    shop.finish(shop.ann, 1, 0)
    shop.finish(lab.bo, 1, 1)

    // Birch has no casting to inspect.
    tab = lab.cy.open_tab("/melts/1")
    expect tab.texts(css(".next-step strong"))
      == ["Awaiting sign-off: Birch.", "Awaiting inspection: Ash."]
    shop.inspect(shop.ivy, 1, mask, sound)
    tab.reload()
    expect tab.texts(css(".next-step strong")) == ["Awaiting sign-off: Ash, Birch."]
  })
}
