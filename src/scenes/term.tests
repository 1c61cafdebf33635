// A few weeks at the foundry, for the scenes that read the board. Its scores, worked out by hand:
//
//     Crew   Poured  Sculpture  Repairs   Share  Penalty  Score  Pour day
//     Cedar  25 kg   16 kg      none      64.0    0.0     64.0   64.0
//     Dune   20 kg   13.4 kg    60 min    67.0    3.0     64.0   67.0
//     Birch  16 kg   9.2 kg     none      57.5    0.0     57.5   57.5
//     Ash    28 kg   16 kg      500 min   57.1   17.8     39.3   75.0
//     Elm    nothing
import ../../share/figures { Finding }
import ../people { invited }
import ./foundry { Foundry, add_crew, failed, open_foundry, repaired, sound, weigh }

// Two more crews join the cast's three: Dune, which Di is on, and Elm, which Ed is on.
pub fn play_term() -> Foundry {
  shop = open_foundry()
  (di, di_id) = invited("di")
  dune = add_crew(shop.tess, "Dune", [di_id])
  _ = add_crew(shop.tess, "Elm", [invited("ed").1])

  _ = shop.melt([shop.cedar], 32, 7)
  shop.inspect(shop.ivy, 1, weigh(shop.cy, 1, "Heron", 10, 4.5), sound)
  shop.inspect(shop.ivy, 1, weigh(shop.cy, 1, "Seated hare", 6, 3.5), sound)

  _ = shop.melt([shop.ash], 26, 6)
  welded = Finding {
    ..repaired(480),
    flaws: [:shrinkage, :porosity],
    note: "The shoulders needed a riser.",
  }

  shop.inspect(shop.ivy, 2, weigh(shop.ann, 2, "Torso", 11, 1.8), welded)
  shop.inspect(shop.ivy, 2, weigh(shop.ann, 2, "Mask", 5, 1.2), Finding {
    ..failed,
    repair_minutes: 20,
  })

  _ = shop.melt([dune], 24, 4)
  shop.inspect(shop.ivy, 3, weigh(di, 3, "Bell", 9, 3), sound)
  shop.inspect(shop.ivy, 3, weigh(di, 3, "Open hand", 4.4, 2.6), repaired(60))
  for number in 1..=3 { shop.sign_off(shop.ivy, number) }

  // Melt 4 awaits inspection, 5 its weights and ingots, and 6 its sign-off.
  _ = weigh(shop.ann, shop.melt([shop.ash], 12, 4), "Mask", 5, 2.5)
  _ = shop.melt([dune], 20, none)
  kelp = weigh(shop.bo, shop.melt([shop.birch], 18, 2), "Kelp", 9.2, 6)
  shop.inspect(shop.tess, 6, kelp, sound)
  shop
}
