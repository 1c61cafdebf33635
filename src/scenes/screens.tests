// Shortcuts for reading a screen, and for filling in its forms.
import test_tabs { BrowserTab, css }
import server/scenarios { TestClient }

pub fn shows(tab: BrowserTab, text: Str) -> Bool { tab.has_text(css("body"), text) }

// Reads the table on a screen, as a line for each row.
pub fn table_rows(tab: BrowserTab, column_count: Int) -> List<Text> {
  var rows = List<Text>()
  for cells in tab.texts(css("tbody td")).chunks(column_count) { rows.push(cells.join(" | ")) }
  rows
}

pub fn chores_of(person: TestClient) -> List<Text> { person.open_tab("/").texts(css(".chores a")) }

// Reads the score and the status of the one crew that's on the board.
pub fn standing(reader: TestClient) -> Text {
  tab = reader.open_tab("/")
  (tab.texts(css(".points")) + tab.texts(css("tbody .badge"))).join(" ")
}

pub fn pick(tab: BrowserTab, field: Str, label: Str) {
  tab.type(field, label)
  tab.click(css("[role=option]", text: label))
}

pub fn fill_in_weights(tab: BrowserTab, piece: Str, weight: Str, sprues: Str) {
  tab.type("Name of the piece", piece)
  tab.type("Casting (kg)", weight)
  tab.type("Cut-off sprues (kg)", sprues)
}

pub fn save_with_reason(tab: BrowserTab, reason: Str) {
  tab.type("Reason for the correction", reason)
  tab.click("Save")
}
