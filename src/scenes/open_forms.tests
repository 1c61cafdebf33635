// A melt changing while someone has a form open on one of its castings.
import test_tabs { css }
import server/scenarios { becomes_true }
import ../main { play }
import ./foundry { add_to_melt, furnace, open_foundry, sound, weigh }
import ./screens { shows }

with scenarios, test_tabs

test "a casting that's being typed in survives its melt becoming shared" {
  play(() => {
    shop = open_foundry()
    tab = shop.ann.open_tab("/melts/{shop.melt([shop.ash], 30, 4)}")
    tab.click("Weigh a casting")
    tab.type("Name of the piece", "Mask")
    add_to_melt(shop.olga, 1, shop.birch)
    expect becomes_true(15s, () => shows(tab, "Waiting for Ash, Birch to finish weighing."))
    tab.type("Casting (kg)", "12")
    tab.type("Cut-off sprues (kg)", "3")
    tab.click("Save")
    expect tab.texts(css("#part-0 h3")) == ["Mask"]
  })
}

test "a finding that's being entered survives its melt becoming shared" {
  play(() => {
    shop = open_foundry()
    _ = weigh(shop.ann, shop.melt([shop.ash], 30, 4), "Mask", 16, 4)
    tab = shop.ivy.open_tab("/melts/1")
    tab.click("Inspect Mask")
    tab.click("Beyond repair")
    tab.click("Misrun")
    tab.type("Minutes of repair", "95")
    add_to_melt(shop.olga, 1, shop.birch)
    expect becomes_true(15s, () => shows(tab, "Waiting for Ash, Birch to finish weighing."))
    expect tab.is_visible("Finding for Mask") and tab.value("Minutes of repair") == "95"
    expect tab.is_checked("Beyond repair") and tab.is_checked("Misrun")
    tab.click("Save")
    expect tab.texts(css(".casting .badge")) == ["Failed"]
    expect tab.texts(css(".casting dd")) == ["16.00 kg", "4.00 kg", "Misrun", "1 h 35 min"]
  })
}

test "a half-typed change to a casting's weights survives its melt becoming shared" {
  play(() => {
    shop = open_foundry()
    _ = weigh(shop.ann, shop.melt([shop.ash], 30, 4), "Mask", 16, 4)
    tab = shop.ann.open_tab("/melts/1")
    tab.click("Edit weights for Mask")
    tab.type("Casting (kg)", "15.")
    add_to_melt(shop.olga, 1, shop.birch)
    expect becomes_true(15s, () => shows(tab, "Waiting for Ash, Birch to finish weighing."))
    expect tab.is_visible("Weights for Mask") and tab.value("Casting (kg)") == "15."
    tab.press("5")
    tab.click("Save")
    expect tab.texts(css(".casting dd")) == ["15.50 kg", "4.00 kg"]
  })
}

// Each form about a casting: the button that opens it, the field that's typed in, if any, the
// button that sends it, and the logbook's entry once it's saved.
table CastingForm | opener: Str                | field: Str          | sender: Str | entry: Str {
  weigh           | "Weigh a casting"          | "Casting (kg)"      | "Save"      | "ann weighed Ear"
  reweigh         | "Edit weights for Mask"    | "Casting (kg)"      | "Save"      | "ann changed the entry for Mask"
  remove          | "Remove Mask"              | ""                  | "Remove it" | "ann removed Mask"
  inspect         | "Inspect Mask"             | "Note for the crew" | "Save"      | "ivy inspected Mask"
  revise          | "Edit finding for Bell"    | "Note for the crew" | "Save"      | "ivy changed the finding for Bell"
  correct         | "Correct weights for Bell" | "Casting (kg)"      | "Save"      | "Technician changed the entry for Bell"
  add_missed      | "Add a missed casting"     | "Casting (kg)"      | "Save"      | "Technician inspected Ear"
}

test "a form on a casting stays as it was left and still saves, whatever else happens to its melt" {
  opened = each(CastingForm.all)
  play(() => {
    shop = open_foundry()
    (scrap, _) = (
      weigh(shop.ann, shop.melt([shop.ash], 60, none), "Scrap", 1, 1),
      weigh(shop.ann, 1, "Mask", 16, 4),
    )
    shop.inspect(shop.ivy, 1, weigh(shop.ann, 1, "Bell", 9, 3), sound)
    person = match opened {
      :weigh | :reweigh | :remove => shop.ann
      :inspect | :revise => shop.ivy
      :correct | :add_missed => shop.tess
    }

    tab = person.open_tab("/melts/1")
    tab.click(opened.opener)
    if opened is not :remove { tab.type(opened.field, "7") }
    if opened is :correct | :add_missed { tab.type("Reason for the correction", "Misread") }
    if opened is :weigh | :add_missed {
      tab.type("Name of the piece", "Ear")
      tab.type("Cut-off sprues (kg)", "1")
    }

    for change in 0..8 {
      match change {
        0 => shop.remove(shop.lee, 1, scrap)
        1 => shop.set_furnace(shop.olga, 1, furnace(60, 4))
        2 => add_to_melt(shop.olga, 1, shop.birch)
        3 => add_to_melt(shop.olga, 1, shop.cedar)
        4 => shop.inspect(shop.tess, 1, weigh(shop.cy, 1, "Hare", 7, 1, part: 2), sound)
        5 => shop.finish(shop.bo, 1, 1)
        6 => shop.change_crew(shop.birch, crew => { crew.name = "Beech" })
        else => _ = weigh(shop.lee, 1, "Foot", 1, 1)
      }

      scenarios.wait(5s)
      expect tab.is_visible(opened.sender)
      expect opened is :remove or tab.value(opened.field) == "7"
    }

    expect shows(tab, "lee weighed Foot")
    tab.click(opened.sender)
    expect tab.texts(css(".logbook span")).last() == "{opened.entry} for Ash"
  })
}
