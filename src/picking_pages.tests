// Scenes in which crews or members are picked from a list.
import test_tabs { BrowserTab, css }
import server/scenarios
import ./class { open_class }
import ./crews
import ./foundry { shows, weigh }
import ./ledger
import ./main { play }

with scenarios, test_tabs

fn pick(tab: BrowserTab, field: Str, label: Str) {
  tab.type(field, label)
  tab.click(css("[role=option]", text: label))
}

test "a melt isn't recorded while a crew is typed but not picked" {
  play(() => {
    lab = open_class()
    tab = lab.olga.open_tab("/melts")
    tab.click("Record a melt")
    tab.type("Bronze melted (kg)", "50")
    tab.type("Leftover ingots (kg)", "6")
    pick(tab, "Poured by", "Ash")
    tab.type("Poured by", "Birch")
    tab.press("tab")
    tab.click("Save")
    expect lab.olga.send(Server.ledger.book()).melts.is_empty()
    expect tab.texts(css(".field-error"))
      == ["“Birch” hasn't been picked. Pick it from the list, or clear it."]
    expect ["Poured by", "Bronze melted (kg)", "Leftover ingots (kg)"].map(it => tab.value(it))
      == ["Birch", "50", "6"]

    pick(tab, "Poured by", "Birch")
    expect tab.count(css(".field-error")) == 0
    tab.click("Save")
    expect shows(tab, "Poured by Ash, Birch on")
    _ = weigh(lab.shop.ann, 1, "Mask", 16, 4)
    expect lab.scores() == ["Ash 80.0"]
  })
}

test "a crew isn't saved while a member is typed but not picked" {
  play(() => {
    tab = open_class().shop.tess.open_tab("/crews")
    tab.click("Edit Ash")
    tab.type("Members", "ivy")
    tab.press("tab")
    tab.click("Save")
    expect tab.texts(css(".field-error"))
      == ["“ivy” hasn't been picked. Pick it from the list, or clear it."]
    expect tab.value("Members") == "ivy"

    tab.type("Members", "")
    tab.press("tab")
    tab.click("Save")
    expect tab.count(css("dialog")) == 0
    expect tab.texts(css(".member")) == ["ann", "lee", "bo", "ivy", "cy"]
  })
}
