// The people that the scenes share, and shortcuts for what they do.
import calls { Edit }
import time
import server/scenarios { TestClient }
import ../share/figures { Figures, Furnace, MeltWeight, Weight }
import ./account { signed_in }
import ./crews { CrewDetails }
import ./ledger
import ./melts
import ./people { invited }

pub data Foundry {
  tess: TestClient,  // the technician
  lee: TestClient,   // a furnace lead, who is on Embers
  ivy: TestClient,   // an inspector, who is on Embers
  ann: TestClient,   // a student, who is on Tongs
  tongs: Text,       // the ids of the two crews
  embers: Text,
}

pub fn open_foundry() -> Foundry {
  tess = signed_in("admin")
  (lee, lee_id) = invited("lee", :furnace_lead)
  (ivy, ivy_id) = invited("ivy", :inspector)
  (ann, ann_id) = invited("ann")
  tongs = tess.send(Server.crews.add(CrewDetails { name: "Tongs", member_ids: [ann_id] }))
  embers = tess.send(Server.crews.add(CrewDetails { name: "Embers", member_ids: [lee_id, ivy_id] }))
  Foundry { tess, lee, ivy, ann, tongs, embers }
}

pub fn furnace(melted: MeltWeight, ingots: Weight?, day: Str = "2027-02-22") -> Furnace {
  Furnace { poured_on: time.Date.parse(day) else panic("that's not a date"), melted, ingots }
}

// Records a melt, and returns its number.
pub fn Foundry.melt(self, crew_id: Str, melted: MeltWeight, ingots: Weight?) -> Int {
  @lee.send(Server.melts.record(crew_id, furnace(melted, ingots)))
}

pub fn Foundry.figures(self, number: Int) -> Figures {
  @tess.send(Server.ledger.sheet(number)).figures
}

pub fn Foundry.change_crew(self, id: Str, make_edit: fn(edit CrewDetails)) {
  listed = @tess.send(Server.crews.list()).crews.first_where(crew => crew.id == id) else never
  var edited = copy listed.details
  make_edit(edit edited)
  _ = @tess.send(Server.crews.update(id, Edit.of(listed.details, edited)))
}
