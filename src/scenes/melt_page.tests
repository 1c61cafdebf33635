// What a melt's page shows: its cutaway, its parts, its notice and its links to a repour.
import test_tabs { css }
import server/scenarios { TestClient }
import ../main { play }
import ./foundry { eight_days_ago, failed, furnace, open_foundry, repaired, sound, weigh }
import ./screens { shows }

with scenarios, test_tabs

test "the cutaway and the score show where every kilogram of a melt went" {
  play(() => {
    shop = open_foundry()
    number = shop.melt([shop.ash], 30, 5)
    shop.inspect(shop.ivy, number, weigh(shop.ann, number, "Heron", 8, 2.5), sound)
    shop.inspect(shop.ivy, number, weigh(shop.ann, number, "Hare", 4, 2), repaired(90))
    shop.inspect(shop.ivy, number, weigh(shop.ann, number, "Mask", 3, 1), failed)
    _ = weigh(shop.ann, number, "Bell", 2, 1)

    tab = shop.olga.open_tab("/melts/1")
    expect tab.texts(css(".key .name")) == [
      "Ingots", "Loss", "Sprues", "Failed", "Not yet inspected", "Sound after repair",
      "Sound as cast",
    ]
    expect tab.texts(css(".key strong"))
      == ["5.00 kg", "1.50 kg", "6.50 kg", "3.00 kg", "2.00 kg", "4.00 kg", "8.00 kg"]
    expect tab.texts(css(".key small"))[..3]
      == ["not poured", "6.0% of the pour", "26.0% of the pour"]
    expect tab.texts(css(".dimension text")) == ["30.00 kg melted", "25.00 kg poured"]
    expect tab.texts(css(".balloon text")) == tab.texts(css(".key .part")).reversed()

    // The bottom 8 kg of 30 reach a radius of √(66² + (108² − 66²) × 8 / 30), which is 79.40.
    corners = tab.attribute(css(".layer.fate-sound .metal"), "points") else ""
    expect corners.starts_with("-79.40") and corners.ends_with("66,370 -66,370")

    // The poured 25 kg reach a radius of 102.21, which is 241.4 above the floor.
    expect tab.count(css(`.dimension .thin[d^="M0 128.6"]`)) == 1

    expect tab.texts(css(".score dd")) == ["56.0", "-3.6"] and tab.texts(css(".points")) == ["52.4"]
    expect tab.is_visible("Provisional") and tab.is_visible("On pour day it looked like 68.0.")
  })
}

test "the layers that are shown are numbered from 1, without gaps" {
  play(() => {
    shop = open_foundry()
    torso = weigh(shop.ann, shop.melt([shop.ash], 26, 6), "Torso", 11, 1.8)
    shop.inspect(shop.ivy, 1, torso, repaired(60))
    shop.inspect(shop.ivy, 1, weigh(shop.ann, 1, "Mask", 5, 1.2), failed)

    tab = shop.ann.open_tab("/melts/1")
    expect tab.texts(css(".key .name"))
      == ["Ingots", "Loss", "Sprues", "Failed", "Sound after repair"]
    expect tab.texts(css(".key .part")) == ["1", "2", "3", "4", "5"]
    expect tab.texts(css(".balloon text")) == ["5", "4", "3", "2", "1"]  // from the bottom
  })
}

test "a melt that all went into ingots has no score" {
  play(() => {
    shop = open_foundry()
    shop.sign_off(shop.ivy, shop.melt([shop.ash], 30, 30, eight_days_ago))
    tab = shop.ann.open_tab("/melts/1")
    expect shows(tab, "No bronze was poured") and tab.texts(css(".key .name")) == ["Ingots"]
  })
}

test "the page shows the whole crucible and each part, whose score opens into its own cutaway" {
  play(() => {
    shop = open_foundry()
    _ = shop.pour_together()
    tab = shop.olga.open_tab("/melts/1")
    expect shows(tab, "Poured by Ash, Birch, Cedar on") and tab.count(css(".score")) == 0
    expect tab.texts(css(".next-step strong")) == ["Awaiting inspection: Ash, Birch, Cedar."]
    expect tab.texts(css(".key strong")) == ["6.00 kg", "4.00 kg", "8.00 kg", "32.00 kg"]
    expect tab.texts(css(".part-score")) == ["72.7", "68.2", "79.5"]
    expect tab.texts(css("#part-1 .stats dd"))
      == ["68.2", "Provisional", "12.00 kg", "1.20 kg", "13.20 kg"]
    expect tab.texts(css("#part-1 h3")) == ["Bell"]
    expect tab.texts(css("#part-1 .status")) == ["Awaiting inspection"]
    expect tab.texts(css(".logbook span"))[3..5]
      == ["cy weighed Hare for Cedar", "ann finished weighing for Ash"]

    tab.click("72.7")
    expect tab.texts(css(".key .name")) == ["Loss", "Sprues", "Not yet inspected"]
    expect tab.texts(css(".key strong")) == ["2.00 kg", "4.00 kg", "16.00 kg"]
    expect tab.texts(css(".dimension text")) == ["22.00 kg poured"]
    tab.visit("/melts/1/crews/nobody")
    expect tab.is_visible("That crew has no part in this melt.")
  })
}

test "a failed casting links to its own crew's next try at the piece" {
  play(() => {
    shop = open_foundry()
    shop.inspect(shop.ivy, 1, weigh(shop.ann, shop.melt([shop.ash], 30, 6), "Mask", 5, 1), failed)
    shop.inspect(shop.ivy, 1, weigh(shop.ann, 1, "Bell", 5, 1), sound)
    _ = weigh(shop.bo, shop.melt([shop.birch], 30, 6), "Mask", 5, 1)
    recorded_late = shop.melt([shop.ash], 30, 6, "2027-01-11")
    _ = weigh(shop.ann, recorded_late, "Mask", 5, 1)
    _ = weigh(shop.ann, shop.melt([shop.ash], 30, 6), "mask ", 5, 2)
    _ = weigh(shop.ann, 4, "Bell", 5, 1)

    tab = shop.ivy.open_tab("/melts/1")
    expect tab.texts(css(".repour")) == ["Poured again in melt 4. This failure still counts."]
  })
}

// ## The notice

fn notice_for(reader: TestClient) -> Text {
  reader.open_tab("/melts/1").texts(css(".next-step p")).join("")
}

fn links_for(reader: TestClient) -> List<Text> {
  reader.open_tab("/melts/1").texts(css(".next-step a"))
}

test "a lone crew's notice says what comes next, and leads those who can do it to the castings" {
  play(() => {
    shop = open_foundry()
    mask = weigh(shop.ann, shop.melt([shop.ash], 30, none), "Mask", 12, 3)
    expect shop.scores() == ["Ash 40.0"]
    expect notice_for(shop.ann).starts_with("Awaiting inspection.")
    expect notice_for(shop.ann).contains("Any ingots count as loss until they're weighed.")
    expect links_for(shop.ann) == ["Go to the castings"]
    expect links_for(shop.ivy) == ["Go to the castings"] and links_for(shop.olga).is_empty()

    shop.inspect(shop.ivy, 1, mask, sound)
    expect notice_for(shop.ann).starts_with("Awaiting ingots.")
    shop.set_furnace(shop.olga, 1, furnace(30, 4))
    expect shop.scores() == ["Ash 46.2"]
    expect notice_for(shop.ann).starts_with("Awaiting sign-off. Every figure is in.")
  })
}

test "a shared melt's notice leads each person to the first part that they can work on" {
  play(() => {
    shop = open_foundry()
    (mask, _, hare) = shop.pour_together()
    expect links_for(shop.ivy) == ["Go to Ash"] and links_for(shop.olga).is_empty()
    shop.inspect(shop.ivy, 1, mask, sound)
    shop.sign_off(shop.ivy, 1)
    shop.inspect(shop.ivy, 1, hare, sound)
    expect links_for(shop.ivy) == ["Go to Cedar"] and links_for(shop.tess) == ["Go to Birch"]
  })
}

test "a notice's link leads to the section that has the reader's castings" {
  play(() => {
    shop = open_foundry()
    _ = shop.melt([shop.ash], 30, 4)
    _ = shop.melt([shop.birch, shop.ash], 30, 4)
    for (number, target, heading) in [(1, "#castings", "Castings"), (2, "#part-1", "Ash")] {
      tab = shop.ann.open_tab("/melts/{number}")
      expect tab.attribute(css(".next-step a"), "href") == target
      expect tab.texts(css("{target} h2")) == [heading]
    }
  })
}

test "the notice says which crews await a sign-off, and which inspection" {
  play(() => {
    shop = open_foundry()
    mask = weigh(shop.ann, shop.melt([shop.ash, shop.birch], 30, 4), "Mask", 12, 3)
    shop.finish(shop.ann, 1, 0)
    shop.finish(shop.bo, 1, 1)

    // Birch has no casting to inspect.
    tab = shop.cy.open_tab("/melts/1")
    expect tab.texts(css(".next-step strong"))
      == ["Awaiting sign-off: Birch.", "Awaiting inspection: Ash."]
    shop.inspect(shop.ivy, 1, mask, sound)
    tab.reload()
    expect tab.texts(css(".next-step strong")) == ["Awaiting sign-off: Ash, Birch."]
  })
}
