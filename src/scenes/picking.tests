// The fields in which crews or members are picked from a list.
import random
import test_tabs { BrowserTab, css }
import server/scenarios { TestClient }
import ../crews
import ../ledger
import ../main { play }
import ./foundry { open_foundry, weigh }
import ./screens { pick, shows }

with scenarios, test_tabs

test "a melt isn't recorded while a crew is typed but not picked" {
  play(() => {
    shop = open_foundry()
    tab = shop.olga.open_tab("/melts")
    tab.click("Record a melt")
    tab.type("Bronze melted (kg)", "50")
    tab.type("Leftover ingots (kg)", "6")
    pick(tab, "Poured by", "Ash")
    tab.type("Poured by", "Birch")
    tab.press("tab")
    tab.click("Save")
    expect shop.olga.send(Server.ledger.book()).melts.is_empty()
    expect tab.texts(css(".field-error"))
      == ["“Birch” hasn't been picked. Pick it from the list, or clear it."]
    expect ["Poured by", "Bronze melted (kg)", "Leftover ingots (kg)"].map(it => tab.value(it))
      == ["Birch", "50", "6"]

    pick(tab, "Poured by", "Birch")
    expect tab.count(css(".field-error")) == 0
    tab.click("Save")
    expect shows(tab, "Poured by Ash, Birch on")
    _ = weigh(shop.ann, 1, "Mask", 16, 4)
    expect shop.scores() == ["Ash 80.0"]
  })
}

test "a crew isn't saved while a member is typed but not picked" {
  play(() => {
    tab = open_foundry().tess.open_tab("/crews")
    tab.click("Edit Ash")
    tab.type("Members", "ivy")
    tab.press("tab")
    tab.click("Save")
    expect tab.texts(css(".field-error"))
      == ["“ivy” hasn't been picked. Pick it from the list, or clear it."]
    expect tab.value("Members") == "ivy"

    tab.type("Members", "")
    tab.press("tab")
    tab.click("Save")
    expect tab.count(css("dialog")) == 0
    expect tab.texts(css(".member")) == ["ann", "lee", "bo", "ivy", "cy"]
  })
}

test "a crew can be picked by keyboard, and taken out again if it retires meanwhile" {
  play(() => {
    shop = open_foundry()
    tab = shop.olga.open_tab("/melts")
    tab.click("Record a melt")
    tab.type("Bronze melted (kg)", "50")
    pick(tab, "Poured by", "Ash")
    tab.type("Poured by", "bir")
    tab.press("down")
    tab.press("enter")
    shop.change_crew(shop.ash, crew => { crew.is_retired = true })
    tab.click("Save")
    expect tab.is_visible("That crew has retired.")
    tab.click("Remove: Ash")
    tab.press_in("Poured by", "tab")
    tab.click("Save")
    expect shows(tab, "Poured by Birch on")
  })
}

// Does a few of the things that a person might do in a field for picking several of `labels`.
fn fumble(tab: BrowserTab, field: Str, labels: [Text], edit rng: random.Rng) {
  for _ in 0..1 + rng.below(5) {
    label = labels[rng.below(labels.size)]
    match rng.below(6) {
      0 | 1 if tab.is_visible("Remove: {label}") => tab.click("Remove: {label}")
      0 | 1 => pick(tab, field, label)
      2 => tab.type(field, label.first_bytes(rng.below(label.size + 1)))
      3 => tab.paste(field, label)
      4 => tab.type(field, ["", " ", "Nobody"][rng.below(3)])
      else => tab.press_in(field, "backspace")
    }
  }

  tab.press_in(field, "tab")
}

type PickingForm = new_melt | new_crew | changed_crew

// This runs in Chromium, so it has few seeds.
test "a form saves just the crews or members that it shows, or else stays as it is" {
  set_time_limit(120s)
  (opened, seed) = (each(PickingForm.all), each(0..6))
  play(() => {
    tess = open_foundry().tess
    var rng = random.new(seed)
    tab = tess.open_tab(if opened is :new_melt { "/melts" } else { "/crews" })
    match opened {
      :new_melt => {
        tab.click("Record a melt")
        tab.type("Bronze melted (kg)", "50")
      }
      :new_crew => {
        tab.click("New crew")
        tab.type("Crew name", "Alder")
      }
      :changed_crew => tab.click("Edit Ash")
    }

    field: Str = if opened is :new_melt { "Poured by" } else { "Members" }
    labels = if opened is :new_melt { crew_names } else { ["ann", "ivy", "lee"].map(with_address) }
    fumble(tab, field, labels, edit rng)
    (typed, shown) = (tab.value(field), labels.filter(it => tab.is_visible("Remove: {it}")))
    before = saved_labels(tess, opened)
    tab.click("Save")

    if typed.is_blank() and not (opened is :new_melt and shown.is_empty()) {
      expect tab.count(css("dialog")) == 0 and saved_labels(tess, opened) == shown
    } else {
      expect saved_labels(tess, opened) == before and tab.value(field) == typed
      expect labels.filter(it => tab.is_visible("Remove: {it}")) == shown
      expect shows(tab, "hasn't been picked") == not typed.is_blank()
    }
  })
}

const crew_names: List<Text> = ["Ash", "Birch", "Cedar"]

fn with_address(name: Str) -> Text { "{name} ({name}@example.com)" }

// The first melt's crews, or the first crew's members.
fn saved_labels(tess: TestClient, opened: PickingForm) -> List<Text> {
  if opened is :new_melt {
    return tess.send(Server.ledger.book()).melts.flat_map(row => row.crews).sorted()
  }

  tess.send(Server.crews.list()).crews[0].member_names.map(with_address).sorted()
}
