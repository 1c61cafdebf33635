// Recording a melt, with its crews and its day.
import calls { Edit }
import test_tabs { css }
import server/scenarios { anonymous }
import ../ledger
import ../main { play }
import ../melts
import ./foundry { add_crew, furnace, open_foundry }
import ./screens { shows }

with scenarios, test_tabs

test "only a furnace lead or the technician records a melt or its ingots" {
  play(() => {
    shop = open_foundry()
    recording = Server.melts.record([shop.ash], furnace(30, none))
    expect shop.olga.send(recording) == 1 and shop.tess.send(recording) == 2

    adding_ingots = Server.melts.update(1, Edit.of(furnace(30, none), furnace(30, 6)), none)
    for other in [copy shop.ann, copy shop.ivy] {
      expect other.send(recording) fails e and e.kind is :forbidden
      expect other.send(adding_ingots) fails e and e.kind is :forbidden
    }

    _ = shop.olga.send(adding_ingots)
    expect shop.figures(1).furnace.ingots == 6
    expect anonymous().send(Server.ledger.sheet(1)) fails e and e.kind is :signed_out
  })
}

test "ingots can equal their melt, but not outweigh it" {
  play(() => {
    shop = open_foundry()
    expect shop.melt([shop.ash], 30, 30.01) fails e
      and e.message.contains("0.01 kg more than the 30.00 kg")
    expect shop.melt([shop.ash], 30, 30) == 1
  })
}

test "a melt can be recorded late, but not ahead of its day" {
  play(() => {
    shop = open_foundry()
    (long_ago, tomorrow) = (furnace(30, 6, "2026-09-14"), furnace(30, 6, "2027-03-02"))
    number = shop.olga.send(Server.melts.record([shop.ash], long_ago))
    expect shop.olga.send(Server.melts.record([shop.ash], tomorrow)) fails e
      and e.message == "That day hasn't come yet."

    moving = Server.melts.update(number, Edit.of(long_ago, tomorrow), none)
    expect shop.olga.send(moving) fails e and e.message == "That day hasn't come yet."
    scenarios.wait(1h)  // It's now midnight on the Line Islands.
    expect shop.olga.send(moving) == tomorrow
  })
}

test "a retired crew gets no new melts" {
  play(() => {
    shop = open_foundry()
    shop.change_crew(shop.ash, crew => { crew.is_retired = true })
    expect shop.melt([shop.ash], 30, 6) fails e and e.message == "That crew has retired."
  })
}

test "a melt has one to eight different crews, none of them retired" {
  play(() => {
    shop = open_foundry()
    nine = List.filled_by(9, i => add_crew(shop.tess, "Crew {i}", []))
    shop.change_crew(shop.cedar, crew => { crew.is_retired = true })
    expect shop.melt([], 50, 6) fails e and e.message == "Pick from 1 to 8 crews."
    expect shop.melt(nine, 50, 6) fails e and e.message == "Pick from 1 to 8 crews."
    expect shop.melt([shop.ash, shop.birch, shop.ash], 50, 6) fails e
      and e.message.contains("twice")
    expect shop.melt([shop.ash, shop.cedar], 50, 6) fails e and e.message.contains("retired")
    expect shop.melt([shop.ash, "nobody"], 50, 6) fails e and e.kind is :not_found
    expect shop.melt(nine[..8], 50, 6) == 1
  })
}

test "a lead records a melt, and comes back with its ingots" {
  play(() => {
    tab = open_foundry().olga.open_tab("/melts")
    expect tab.is_visible("No melts have been recorded yet.")
    tab.click("Record a melt")
    tab.type("Poured by", "Ash")
    tab.click("Ash")
    tab.type("Bronze melted (kg)", "30500")
    tab.click("Save")
    expect tab.is_visible("Enter kilograms, above 0 and up to 1,000.")
    tab.type("Bronze melted (kg)", "30.5")
    tab.click("Save")
    expect tab.address() == "/melts/1" and shows(tab, "Poured by Ash on Monday, March 1, 2027")
    expect tab.texts(css(".furnace dd")) == ["30.50 kg", "Not weighed yet"]

    tab.click("Enter ingots")
    tab.type("Leftover ingots (kg)", "31")
    tab.click("Save")
    expect shows(tab, "0.50 kg more than the 30.50 kg that was melted")
    tab.type("Leftover ingots (kg)", "3.1")
    tab.click("Save")
    expect tab.texts(css(".furnace dd")) == ["30.50 kg", "3.10 kg"]
    expect tab.texts(css(".logbook span"))
      == ["olga recorded the melt", "olga updated the furnace figures"]
  })
}

test "a lead picks a melt's crews, which keep the order that they were picked in" {
  play(() => {
    tab = open_foundry().olga.open_tab("/melts")
    tab.click("Record a melt")
    tab.type("Bronze melted (kg)", "15.1")
    tab.click("Save")
    expect tab.is_visible("Pick from 1 to 8 crews.")
    for crew in ["Cedar", "Ash", "Birch"] {
      tab.type("Poured by", crew)
      tab.click(crew)
    }

    tab.click("Save")
    expect shows(tab, "Poured by Cedar, Ash, Birch on")
    expect tab.texts(css(".crew-part h2")) == ["Cedar", "Ash", "Birch"]
    tab.click("Scoring")
    expect tab.is_visible("When crews share a crucible")
  })
}
