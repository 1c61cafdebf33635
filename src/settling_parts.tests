// Scenes in which the parts of a shared melt are inspected, signed off and corrected.
import calls { Edit, Seen }
import sim
import tasks
import server/scenarios { kill, start }
import ../share/figures { Furnace, Weighing }
import ./castings
import ./class { open_class }
import ./corrections { MissedCasting }
import ./foundry { failed, furnace, sound, weigh }
import ./main { play }
import ./people { id_of }

with scenarios

const light_bell = Weighing { piece: "Bell", weight: 9, sprues: 3 }
const heavy_bell = Weighing { ..light_bell, weight: 11 }

test "the technician's correction of an uninspected casting shares the loss afresh" {
  play(() => {
    lab = open_class()
    shop = lab.shop
    (mask, bell, hare) = lab.pour_together()
    lab.settle_ash(mask, hare)
    expect shop.reweigh(shop.tess, 1, bell, heavy_bell) fails e and e.message.contains("Say why")
    _ = shop.tess.send(Server.castings.reweigh(1, bell, Edit.of(light_bell, heavy_bell), "Misread"))
    kill()
    start([])
    expect lab.shares(1) == [0.95, 0.67, 0.38]
    expect lab.scores() == ["Ash 76.4 settled", "Birch 75.0", "Cedar 54.9"]
  })
}

test "a technician adds a missed casting to any part but her own crew's" {
  play(() => {
    lab = open_class()
    shop = lab.shop
    shop.change_crew(lab.ash, crew => crew.member_ids.push(id_of(shop.tess, "admin")))
    _ = weigh(shop.ann, lab.melt([lab.ash, lab.birch], 30, 4), "Mask", 8, 2)
    missed = MissedCasting { weighing: light_bell, finding: sound }
    expect shop.tess.send(Server.corrections.add_missed(1, 0, missed, "Found")) fails e
      and e.message.contains("outside your crew")
    shop.tess.send(Server.corrections.add_missed(1, 1, missed, "Found"))
    expect lab.scores() == ["Ash 80.0", "Birch 75.0"]
  })
}
