// A few weeks at a foundry, for the scenes that read the board. Its scores, worked out by hand:
//
//     Crew             Poured  Sculpture  Repairs   Share  Penalty  Score  Pour day
//     Lost Wax Legion  25 kg   16 kg      none      64.0    0.0     64.0   64.0
//     Slag Queens      20 kg   13.4 kg    60 min    67.0    3.0     64.0   67.0
//     Patina Club      16 kg   9.2 kg     none      57.5    0.0     57.5   57.5
//     Thin Gates       28 kg   16 kg      500 min   57.1   17.8     39.3   75.0
//     Night Shift      nothing
import server/scenarios { TestClient }
import ../share/figures { Finding }
import ./crews { CrewDetails }
import ./foundry { Foundry, failed, repaired, sound, weigh }
import ./people { invited }

// Returns the id of a new crew, and its one student.
fn start_crew(tess: TestClient, name: Str, student: Str) -> (Text, TestClient) {
  (member, id) = invited(student)
  (tess.send(Server.crews.add(CrewDetails { name, member_ids: [id] })), member)
}

// Ann's crew is renamed Thin Gates, and Lee and Ivy's is Patina Club.
pub fn play_term() -> Foundry {
  shop = foundry.open_foundry()
  shop.change_crew(shop.tongs, crew => { crew.name = "Thin Gates" })
  shop.change_crew(shop.embers, crew => { crew.name = "Patina Club" })
  (legion, mateo) = start_crew(shop.tess, "Lost Wax Legion", "mateo")
  (queens, priya) = start_crew(shop.tess, "Slag Queens", "priya")
  _ = start_crew(shop.tess, "Night Shift", "noor")

  _ = shop.melt(legion, 32, 7)
  shop.inspect(shop.ivy, 1, weigh(mateo, 1, "Heron", 10, 4.5), sound)
  shop.inspect(shop.ivy, 1, weigh(mateo, 1, "Seated hare", 6, 3.5), sound)

  _ = shop.melt(shop.tongs, 26, 6)
  welded = Finding {
    ..repaired(480),
    flaws: [:shrinkage, :porosity],
    note: "The shoulders needed a riser.",
  }

  shop.inspect(shop.ivy, 2, weigh(shop.ann, 2, "Torso", 11, 1.8), welded)
  shop.inspect(shop.ivy, 2, weigh(shop.ann, 2, "Mask", 5, 1.2), Finding {
    ..failed,
    repair_minutes: 20,
  })

  _ = shop.melt(queens, 24, 4)
  shop.inspect(shop.ivy, 3, weigh(priya, 3, "Bell", 9, 3), sound)
  shop.inspect(shop.ivy, 3, weigh(priya, 3, "Open hand", 4.4, 2.6), repaired(60))
  for number in 1..=3 { shop.sign_off(shop.ivy, number) }

  // Melt 4 awaits inspection, 5 its weights and ingots, and 6 its sign-off.
  _ = weigh(shop.ann, shop.melt(shop.tongs, 12, 4), "Mask", 5, 2.5)
  _ = shop.melt(queens, 20, none)
  kelp = weigh(shop.lee, shop.melt(shop.embers, 18, 2), "Kelp", 9.2, 6)
  shop.inspect(shop.tess, 6, kelp, sound)
  shop
}
