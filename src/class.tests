// The class that shares a crucible in the scenes.
import server/scenarios { TestClient }
import ../share/figures { Kg, MeltWeight, Weight }
import ../share/sharing { shares_in }
import ./account { signed_in }
import ./crews { CrewDetails }
import ./foundry { Foundry, furnace, repaired, sound, weigh }
import ./melts
import ./people { invited }
import ./standings

// `shop` has the technician, Ann and Lee, who are on Ash, and Ivy, who is on Birch.
pub data Class {
  shop: Foundry,
  bo: TestClient,    // a student, who is on Birch
  cy: TestClient,    // a student, who is on Cedar
  olga: TestClient,  // a furnace lead, who is on no crew
  ash: Text,         // the ids of the three crews
  birch: Text,
  cedar: Text,
}

pub fn open_class() -> Class {
  tess = signed_in("admin")
  ((lee, lee_id), (ivy, ivy_id)) = (invited("lee", :furnace_lead), invited("ivy", :inspector))
  ((ann, ann_id), (bo, bo_id), (cy, cy_id)) = (invited("ann"), invited("bo"), invited("cy"))
  ash = add_crew(tess, "Ash", [ann_id, lee_id])
  birch = add_crew(tess, "Birch", [bo_id, ivy_id])
  cedar = add_crew(tess, "Cedar", [cy_id])
  shop = Foundry { tess, lee, ivy, ann, tongs: ash, embers: birch }
  Class { shop, bo, cy, olga: invited("olga", :furnace_lead).0, ash, birch, cedar }
}

pub fn add_crew(tess: TestClient, name: Str, member_ids: List<Text>) -> Text {
  tess.send(Server.crews.add(CrewDetails { name, member_ids }))
}

// Olga records a melt that was poured a week ago. This returns its number.
pub fn Class.melt(self, crew_ids: List<Text>, melted: MeltWeight, ingots: Weight?) -> Int {
  @olga.send(Server.melts.record(crew_ids, furnace(melted, ingots)))
}

pub fn add_to_melt(lead: TestClient, number: Int, crew_id: Str) {
  lead.send(Server.melts.add_crew(number, crew_id))
}

// Has a line for each crew on the board, by name.
pub fn Class.scores(self) -> List<Text> {
  lines = @cy.send(Server.standings.board()).places.map(place => {
    status = if place.total.is_provisional { "" } else { " settled" }
    "{place.name} {place.score.points()}{status}"
  })

  lines.sorted()
}

pub fn Class.shares(self, number: Int) -> List<Kg> { shares_in(@shop.figures(number)) }

// All three crews weigh a casting from melt 1, and finish. This returns the castings' ids.
//
//     Crew   Casting     Metal  Share of the 4 kg lost  Score
//     Ash    Mask 16 kg  20 kg  2.0 kg                  72.7
//     Birch  Bell  9 kg  12 kg  1.2 kg                  68.2
//     Cedar  Hare  7 kg   8 kg  0.8 kg                  79.5
pub fn Class.pour_together(self) -> (Text, Text, Text) {
  _ = @shop.lee.send(Server.melts.record([@ash, @birch, @cedar], furnace(50, 6)))
  mask = weigh(@shop.ann, 1, "Mask", 16, 4)
  bell = weigh(@bo, 1, "Bell", 9, 3, part: 1)
  hare = weigh(@cy, 1, "Hare", 7, 1, part: 2)
  for part, member in [copy @shop.ann, copy @bo, copy @cy] { @shop.finish(member, 1, part) }
  (mask, bell, hare)
}

// After `pour_together`, Ivy settles Ash, and finds repairs that take Cedar down to 52.3.
pub fn Class.settle_ash(self, mask: Str, hare: Str) {
  @shop.inspect(@shop.ivy, 1, mask, sound)
  @shop.sign_off(@shop.ivy, 1)
  @shop.inspect(@shop.ivy, 1, hare, repaired(240))
}
