// Scenes in which a crew is added to a melt through the page.
import test_tabs { BrowserTab, css }
import server/scenarios { becomes_true }
import ./class { add_crew, add_to_melt, open_class }
import ./foundry { shows, weigh }
import ./main { play }

with scenarios, test_tabs

fn pick(tab: BrowserTab, crew: Str) {
  tab.type("Crew that was left off", crew)
  tab.click(css("[role=option]", text: crew))
}

test "a lead is warned, and picks one of the active crews that aren't in the melt" {
  play(() => {
    lab = open_class()
    lab.shop.change_crew(add_crew(lab.shop.tess, "Dune", []), crew => { crew.is_retired = true })
    tab = lab.olga.open_tab("/melts/{lab.melt([lab.birch], 30, 4)}")
    tab.click("Add a crew")
    expect shows(tab, "A crew can't be taken off again")
    tab.click("Add crew")
    expect lab.shop.figures(1).finished == [false]
    tab.click("Crew that was left off")
    expect tab.texts(css("[role=option]")) == ["Ash", "Cedar"]

    pick(tab, "Cedar")
    tab.set_network(each(:ok, :lost_reply(1)))
    tab.click("Add crew")
    expect becomes_true(15s, () => tab.count(css("dialog")) == 0)
    expect shows(tab, "Poured by Birch, Cedar on")
    expect tab.texts(css(".logbook span")) == ["olga recorded the melt", "olga added Cedar"]
  })
}

test "only a lead or the technician is offered a crew to add" {
  play(() => {
    lab = open_class()
    _ = lab.melt([lab.ash], 30, 4)
    people = [copy lab.shop.ann, copy lab.shop.ivy, copy lab.shop.lee, copy lab.shop.tess]
    expect people.map(it => it.open_tab("/melts/1").is_visible("Add a crew"))
      == [false, false, true, true]
  })
}

test "the page says why a lead can't add a crew" {
  play(() => {
    lab = open_class()
    shop = lab.shop
    _ = weigh(shop.ann, lab.melt([lab.ash], 30, 4), "Mask", 12, 3)
    insider = shop.lee.open_tab("/melts/1")
    insider.click("Add a crew")
    expect shows(insider, "Ask an outside lead or the technician to add a crew to it.")
    expect insider.texts(css("dialog button")) == ["Close"]

    tab = lab.olga.open_tab("/melts/{shop.overdue_melt(lab.ash, 30, 4)}")
    tab.click("Add a crew")
    shop.sign_off(shop.ivy, 2)
    expect becomes_true(15s, () => shows(tab, "No crew can be added after a sign-off"))

    eight = List.filled_by(8, i => add_crew(shop.tess, "Crew {i}", []))
    tab.visit("/melts/{lab.melt(eight, 30, 4)}")
    tab.click("Add a crew")
    pick(tab, "Ash")
    tab.click("Add crew")
    expect tab.is_visible("A melt can't have more than 8 crews.")
  })
}

test "a casting that's being typed in survives its melt becoming shared" {
  play(() => {
    lab = open_class()
    tab = lab.shop.ann.open_tab("/melts/{lab.melt([lab.ash], 30, 4)}")
    tab.click("Weigh a casting")
    tab.type("Name of the piece", "Mask")
    add_to_melt(lab.olga, 1, lab.birch)
    expect becomes_true(15s, () => shows(tab, "Waiting for Ash, Birch to finish weighing."))
    tab.type("Casting (kg)", "12")
    tab.type("Cut-off sprues (kg)", "3")
    tab.click("Save")
    expect tab.texts(css("#part-0 h3")) == ["Mask"]
  })
}
