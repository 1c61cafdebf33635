// Scenes in which a melt changes while someone has a form open on it.
import test_tabs { css }
import server/scenarios { becomes_true }
import ./class { add_to_melt, open_class }
import ./foundry { shows, weigh }
import ./main { play }

with scenarios, test_tabs

test "a finding that's being entered survives its melt becoming shared" {
  play(() => {
    lab = open_class()
    _ = weigh(lab.shop.ann, lab.melt([lab.ash], 30, 4), "Mask", 16, 4)
    tab = lab.shop.ivy.open_tab("/melts/1")
    tab.click("Inspect Mask")
    tab.click("Beyond repair")
    tab.click("Misrun")
    tab.type("Minutes of repair", "95")
    add_to_melt(lab.olga, 1, lab.birch)
    expect becomes_true(15s, () => shows(tab, "Waiting for Ash, Birch to finish weighing."))
    expect tab.is_visible("Finding for Mask") and tab.value("Minutes of repair") == "95"
    expect tab.is_checked("Beyond repair") and tab.is_checked("Misrun")
    tab.click("Save")
    expect tab.texts(css(".casting .badge")) == ["Failed"]
    expect tab.texts(css(".casting dd")) == ["16.00 kg", "4.00 kg", "Misrun", "1 h 35 min"]
  })
}

test "a half-typed change to a casting's weights survives its melt becoming shared" {
  play(() => {
    lab = open_class()
    _ = weigh(lab.shop.ann, lab.melt([lab.ash], 30, 4), "Mask", 16, 4)
    tab = lab.shop.ann.open_tab("/melts/1")
    tab.click("Edit weights for Mask")
    tab.type("Casting (kg)", "15.")
    add_to_melt(lab.olga, 1, lab.birch)
    expect becomes_true(15s, () => shows(tab, "Waiting for Ash, Birch to finish weighing."))
    expect tab.is_visible("Weights for Mask") and tab.value("Casting (kg)") == "15."
    tab.press("5")
    tab.click("Save")
    expect tab.texts(css(".casting dd")) == ["15.50 kg", "4.00 kg"]
  })
}
