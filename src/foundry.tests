// The people that the scenes share, and shortcuts for what they do.
import calls { Edit, Seen }
import test_tabs { BrowserTab, css }
import time
import server/scenarios { TestClient }
import ../share/figures {
  Casting, Figures, Finding, Furnace, MeltWeight, Minutes, Weighing, Weight,
}
import ./account { signed_in }
import ./castings
import ./crews { CrewDetails }
import ./inspections { Review }
import ./ledger
import ./melts
import ./people { invited }

pub data Foundry {
  tess: TestClient,  // the technician
  lee: TestClient,   // a furnace lead, who is on Embers
  ivy: TestClient,   // an inspector, who is on Embers
  ann: TestClient,   // a student, who is on Tongs
  tongs: Text,       // the ids of the two crews
  embers: Text,
}

pub fn open_foundry() -> Foundry {
  tess = signed_in("admin")
  (lee, lee_id) = invited("lee", :furnace_lead)
  (ivy, ivy_id) = invited("ivy", :inspector)
  (ann, ann_id) = invited("ann")
  tongs = tess.send(Server.crews.add(CrewDetails { name: "Tongs", member_ids: [ann_id] }))
  embers = tess.send(Server.crews.add(CrewDetails { name: "Embers", member_ids: [lee_id, ivy_id] }))
  Foundry { tess, lee, ivy, ann, tongs, embers }
}

pub fn furnace(melted: MeltWeight, ingots: Weight?, day: Str = "2027-02-22") -> Furnace {
  Furnace { poured_on: time.Date.parse(day) else panic("that's not a date"), melted, ingots }
}

// Records a melt, and returns its number.
pub fn Foundry.melt(self, crew_id: Str, melted: MeltWeight, ingots: Weight?) -> Int {
  @lee.send(Server.melts.record([crew_id], furnace(melted, ingots)))
}

// The same for a melt that's old enough to be signed off with no casting.
pub fn Foundry.overdue_melt(self, crew_id: Str, melted: MeltWeight, ingots: Weight?) -> Int {
  @lee.send(Server.melts.record([crew_id], furnace(melted, ingots, "2027-02-21")))
}

pub fn Foundry.figures(self, number: Int) -> Figures {
  @tess.send(Server.ledger.sheet(number)).figures
}

pub fn Foundry.set_furnace(self, lead: TestClient, number: Int, entered: Furnace) {
  _ = lead.send(Server.melts.update(number, Edit.of(@figures(number).furnace, entered), none))
}

pub fn Foundry.change_crew(self, id: Str, make_edit: fn(edit CrewDetails)) {
  listed = @tess.send(Server.crews.list()).crews.first_where(crew => crew.id == id) else never
  var edited = copy listed.details
  make_edit(edit edited)
  _ = @tess.send(Server.crews.update(id, Edit.of(listed.details, edited)))
}

pub fn Foundry.casting(self, number: Int, id: Str) -> Casting {
  entered = @figures(number)
  entered.castings.get(id) else panic("there's no such casting")
}

// Returns the new casting's id.
pub fn weigh(
  member: TestClient,
  number: Int,
  piece: Str,
  weight: Weight,
  sprues: Weight,
  part: Int = 0,
) -> Text {
  member.send(Server.castings.weigh(number, part, Weighing { piece, weight, sprues }))
}

pub fn Foundry.reweigh(self, member: TestClient, number: Int, id: Str, weighing: Weighing) {
  change = Edit.of(@casting(number, id).weighing, weighing)
  _ = member.send(Server.castings.reweigh(number, id, change, none))
}

pub fn Foundry.remove(self, member: TestClient, number: Int, id: Str) {
  member.send(Server.castings.remove(number, id, Seen.of(@casting(number, id))))
}

pub fn Foundry.finish(self, person: TestClient, number: Int, part: Int) {
  person.send(Server.castings.finish(number, part, Seen.of(@figures(number).metal_of(part))))
}

pub const sound = Finding { verdict: :passed }
pub const failed = Finding { verdict: :failed, flaws: [:misrun] }

pub fn repaired(repair_minutes: Minutes) -> Finding {
  Finding { verdict: :passed, flaws: [:shrinkage], repair_minutes }
}

pub fn Foundry.inspect(self, inspector: TestClient, number: Int, id: Str, finding: Finding) {
  inspector.send(Server.inspections.inspect(number, id, Seen.of(@casting(number, id)), finding))
}

pub fn Foundry.review(self, number: Int, part: Int = 0) -> Review {
  review_of(@tess.send(Server.ledger.sheet(number)), part)
}

pub fn review_of(sheet: ledger.Sheet, part: Int) -> Review {
  Review {
    figures: sheet.figures.bearing_on(part),
    entries_to_review: sheet.log.count(entry => entry.needs_review),
  }
}

pub fn Foundry.sign_off(self, inspector: TestClient, number: Int, part: Int = 0) {
  inspector.send(Server.inspections.sign_off(number, part, Seen.of(@review(number, part))))
}

// Reads the table on a screen, as a line for each row.
pub fn table_rows(tab: BrowserTab, column_count: Int) -> List<Text> {
  var rows = List<Text>()
  for cells in tab.texts(css("tbody td")).chunks(column_count) { rows.push(cells.join(" | ")) }
  rows
}

pub fn shows(tab: BrowserTab, text: Str) -> Bool { tab.has_text(css("body"), text) }

pub fn chores_of(person: TestClient) -> List<Text> { person.open_tab("/").texts(css(".chores a")) }
