// The one cast that the scenes share, and shortcuts for what they do on the server.
import calls { Edit, Seen }
import time
import server/scenarios { TestClient }
import ../../share/figures {
  Casting, Figures, Finding, Furnace, Kg, MeltWeight, Minutes, Weighing, Weight,
}
import ../../share/sharing { shares_in }
import ../account { signed_in }
import ../castings
import ../corrections { MissedCasting }
import ../crews { CrewDetails }
import ../inspections { Review }
import ../ledger
import ../melts
import ../people { id_of, invited }
import ../standings

pub data Foundry {
  tess: TestClient,  // the technician, who is on no crew
  olga: TestClient,  // a furnace lead, who is on no crew
  ann: TestClient,   // a student, who is on Ash
  lee: TestClient,   // a furnace lead, who is on Ash
  bo: TestClient,    // a student, who is on Birch
  ivy: TestClient,   // an inspector, who is on Birch
  cy: TestClient,    // a student, who is on Cedar
  ash: Text,         // the ids of the three crews
  birch: Text,
  cedar: Text,
}

pub fn open_foundry() -> Foundry {
  (tess, (olga, _)) = (signed_in("admin"), invited("olga", :furnace_lead))
  ((ann, ann_id), (lee, lee_id)) = (invited("ann"), invited("lee", :furnace_lead))
  ((bo, bo_id), (ivy, ivy_id)) = (invited("bo"), invited("ivy", :inspector))
  (cy, cy_id) = invited("cy")
  ash = add_crew(tess, "Ash", [ann_id, lee_id])
  birch = add_crew(tess, "Birch", [bo_id, ivy_id])
  cedar = add_crew(tess, "Cedar", [cy_id])
  Foundry { tess, olga, ann, lee, bo, ivy, cy, ash, birch, cedar }
}

// ## Crews

// Returns the new crew's id.
pub fn add_crew(tess: TestClient, name: Str, member_ids: List<Text>) -> Text {
  tess.send(Server.crews.add(CrewDetails { name, member_ids }))
}

pub fn Foundry.change_crew(self, id: Str, make_edit: fn(edit CrewDetails)) {
  listed = @tess.send(Server.crews.list()).crews.first_where(crew => crew.id == id) else never
  var edited = copy listed.details
  make_edit(edit edited)
  _ = @tess.send(Server.crews.update(id, Edit.of(listed.details, edited)))
}

// The technician's account is named "admin".
pub fn Foundry.put_on_crew(self, name: Str, crew_id: Str) {
  @change_crew(crew_id, crew => crew.member_ids.push(id_of(@tess, name)))
}

// ## The furnace

// A scene starts on March 1.
pub const today = "2027-03-01"
pub const seven_days_ago = "2027-02-22"
pub const eight_days_ago = "2027-02-21"

pub fn furnace(melted: MeltWeight, ingots: Weight?, day: Str = seven_days_ago) -> Furnace {
  Furnace { poured_on: time.Date.parse(day) else panic("that's not a date"), melted, ingots }
}

// Olga records a melt. This returns its number.
pub fn Foundry.melt(
  self,
  crew_ids: List<Text>,
  melted: MeltWeight,
  ingots: Weight?,
  day: Str = seven_days_ago,
) -> Int {
  @olga.send(Server.melts.record(crew_ids, furnace(melted, ingots, day)))
}

pub fn Foundry.set_furnace(self, lead: TestClient, number: Int, entered: Furnace) {
  _ = lead.send(Server.melts.update(number, Edit.of(@figures(number).furnace, entered), none))
}

pub fn add_to_melt(lead: TestClient, number: Int, crew_id: Str) {
  lead.send(Server.melts.add_crew(number, crew_id))
}

pub fn Foundry.discard(self, lead: TestClient, number: Int) {
  lead.send(Server.melts.discard(number, Seen.of(@figures(number)), "Recorded twice"))
}

// ## Weighing

// Returns the new casting's id.
pub fn weigh(
  member: TestClient,
  number: Int,
  piece: Str,
  weight: Weight,
  sprues: Weight,
  part: Int = 0,
) -> Text {
  member.send(Server.castings.weigh(number, part, Weighing { piece, weight, sprues }))
}

pub fn Foundry.reweigh(self, member: TestClient, number: Int, id: Str, weighing: Weighing) {
  change = Edit.of(@casting(number, id).weighing, weighing)
  _ = member.send(Server.castings.reweigh(number, id, change, none))
}

pub fn Foundry.remove(self, member: TestClient, number: Int, id: Str) {
  member.send(Server.castings.remove(number, id, Seen.of(@casting(number, id))))
}

pub fn Foundry.finish(self, person: TestClient, number: Int, part: Int) {
  person.send(Server.castings.finish(number, part, Seen.of(@figures(number).metal_of(part))))
}

// ## Inspecting

pub const sound = Finding { verdict: :passed }
pub const failed = Finding { verdict: :failed, flaws: [:misrun] }

pub fn repaired(repair_minutes: Minutes) -> Finding {
  Finding { verdict: :passed, flaws: [:shrinkage], repair_minutes }
}

pub fn Foundry.inspect(self, inspector: TestClient, number: Int, id: Str, finding: Finding) {
  inspector.send(Server.inspections.inspect(number, id, Seen.of(@casting(number, id)), finding))
}

pub fn Foundry.review(self, number: Int, part: Int = 0) -> Review {
  review_of(@tess.send(Server.ledger.sheet(number)), part)
}

pub fn review_of(sheet: ledger.Sheet, part: Int) -> Review {
  Review {
    figures: sheet.figures.bearing_on(part),
    entries_to_review: sheet.log.count(entry => entry.needs_review),
  }
}

pub fn Foundry.sign_off(self, inspector: TestClient, number: Int, part: Int = 0) {
  inspector.send(Server.inspections.sign_off(number, part, Seen.of(@review(number, part))))
}

// ## What has been saved

pub fn Foundry.figures(self, number: Int) -> Figures {
  @tess.send(Server.ledger.sheet(number)).figures
}

pub fn Foundry.casting(self, number: Int, id: Str) -> Casting {
  entered = @figures(number)
  entered.castings.get(id) else panic("there's no such casting")
}

pub fn Foundry.shares(self, number: Int) -> List<Kg> { shares_in(@figures(number)) }

// Has a line for each crew on the board, by name.
pub fn Foundry.scores(self) -> List<Text> {
  lines = @cy.send(Server.standings.board()).places.map(place => {
    status = if place.total.is_provisional { "" } else { " settled" }
    "{place.name} {place.score.points()}{status}"
  })

  lines.sorted()
}

// ## Melts to start from

// Settles melt 1, in which Ash's heron failed, and returns that casting's id.
pub fn Foundry.settle_heron(self, finding: Finding = failed) -> Text {
  id = weigh(@ann, @melt([@ash], 30, 6), "Heron", 10, 4)
  @inspect(@ivy, 1, id, finding)
  @sign_off(@ivy, 1)
  id
}

pub const missed_hare = MissedCasting {
  weighing: Weighing { piece: "Hare", weight: 3, sprues: 1 },
  finding: sound,
}

// Lee records melt 1. All three crews weigh a casting, and finish. This returns the castings' ids.
//
//     Crew   Casting     Metal  Share of the 4 kg lost  Score
//     Ash    Mask 16 kg  20 kg  2.0 kg                  72.7
//     Birch  Bell  9 kg  12 kg  1.2 kg                  68.2
//     Cedar  Hare  7 kg   8 kg  0.8 kg                  79.5
pub fn Foundry.pour_together(self) -> (Text, Text, Text) {
  _ = @lee.send(Server.melts.record([@ash, @birch, @cedar], furnace(50, 6)))
  mask = weigh(@ann, 1, "Mask", 16, 4)
  bell = weigh(@bo, 1, "Bell", 9, 3, part: 1)
  hare = weigh(@cy, 1, "Hare", 7, 1, part: 2)
  for part, member in [copy @ann, copy @bo, copy @cy] { @finish(member, 1, part) }
  (mask, bell, hare)
}

// After `pour_together`, Ivy settles Ash, and finds repairs that take Cedar down to 52.3.
pub fn Foundry.settle_ash(self, mask: Str, hare: Str) {
  @inspect(@ivy, 1, mask, sound)
  @sign_off(@ivy, 1)
  @inspect(@ivy, 1, hare, repaired(240))
}
