// A crew weighing its castings, and changing or removing them.
import calls { Edit, Seen }
import sim
import tasks
import test_tabs { css }
import server/scenarios { becomes_true }
import ../../share/figures { Casting, Weighing }
import ../castings
import ../main { play }
import ../melts
import ./foundry { failed, furnace, open_foundry, sound, weigh }
import ./screens { fill_in_weights, shows }

with scenarios, test_tabs

const heron = Weighing { piece: "Heron", weight: 10, sprues: 4 }

test "a crew weighs, reweighs and removes its own castings, and nobody else can" {
  play(() => {
    shop = open_foundry()
    number = shop.melt([shop.ash], 30, 6)
    id = shop.ann.send(Server.castings.weigh(number, 0, heron))
    lighter = Weighing { ..heron, weight: 9 }
    reweighing = Server.castings.reweigh(number, id, Edit.of(heron, lighter), "A reason")
    removing = Server.castings.remove(number, id, Seen.of(Casting { weighing: lighter }))
    for other in [copy shop.olga, copy shop.ivy, copy shop.tess] {
      expect other.send(Server.castings.weigh(number, 0, heron)) fails e
        and e.message == "Only this crew can enter its weights."
      expect other.send(reweighing) fails e and e.kind is :forbidden
      expect other.send(removing) fails e and e.kind is :forbidden
    }

    expect shop.ann.send(removing) fails e and e.code == "changed_elsewhere"
    _ = shop.ann.send(reweighing)
    expect shop.figures(number).castings.get(id)?.weighing == lighter
    shop.ann.send(removing)
    expect shop.figures(number).castings.size == 0
    expect shop.ann.send(reweighing) fails e and e.message == "That casting has been removed."
  })
}

test "no crew weighs for another" {
  play(() => {
    shop = open_foundry()
    mask = weigh(shop.bo, shop.melt([shop.birch, shop.ash], 50, none), "Mask", 9, 3)
    lighter = Weighing { piece: "Mask", weight: 1, sprues: 3 }
    expect shop.reweigh(shop.ann, 1, mask, lighter) fails e and e.kind is :forbidden
    expect shop.remove(shop.ann, 1, mask) fails e and e.kind is :forbidden
    expect weigh(shop.ann, 1, "Hare", 1, 1, part: 0) fails e and e.kind is :forbidden
    for part in 0..2 {
      expect weigh(shop.cy, 1, "Hare", 1, 1, part) fails e and e.kind is :forbidden
    }

    for part in [-1, 2] {
      expect weigh(shop.cy, 1, "Hare", 1, 1, part) fails e and e.kind is :not_found
    }

    expect shop.scores() == ["Birch 75.0"]
  })
}

test "a crew can't remove or shrink a casting that has failed" {
  play(() => {
    shop = open_foundry()
    number = shop.melt([shop.ash], 30, 6)
    id = weigh(shop.ann, number, "Heron", 10, 4)
    shop.inspect(shop.ivy, number, id, failed)
    casting = shop.casting(number, id)
    expect shop.ann.send(Server.castings.remove(number, id, Seen.of(casting))) fails e
      and e.message.contains("stays on the record")
    lighter = Edit.of(casting.weighing, Weighing { ..casting.weighing, weight: 1 })
    expect shop.ann.send(Server.castings.reweigh(number, id, lighter, "Please")) fails e
      and e.message.contains("only the technician")
  })
}

test "nothing outweighs the melt, whichever figure comes last" {
  play(() => {
    shop = open_foundry()
    number = shop.melt([shop.ash], 20, none)
    id = shop.ann.send(Server.castings.weigh(number, 0, heron))
    for wrong in [furnace(20, 6.01), furnace(13.99, none)] {
      expect shop.olga.send(
        Server.melts.update(number, Edit.of(furnace(20, none), wrong), none)
      ) fails e and e.message.contains("0.01 kg more")
    }

    _ = shop.olga.send(
      Server.melts.update(number, Edit.of(furnace(20, none), furnace(20, 6)), none)
    )
    crumb = Weighing { piece: "Crumb", weight: 0.01, sprues: 0 }
    expect shop.ann.send(Server.castings.weigh(number, 0, crumb)) fails e
      and e.message.contains("0.01 kg more")
    heavier = Edit.of(heron, Weighing { ..heron, sprues: 4.01 })
    expect shop.ann.send(Server.castings.reweigh(number, id, heavier, none)) fails e
      and e.message.contains("0.01 kg more")
  })
}

// A scene is long, so `simulate` alone tries few orders. Each seed gets another.
test "when castings and ingots race for the same metal, only those that fit are saved" (
  _seed: sim.Seed,
) {
  play(() => {
    shop = open_foundry()
    number = shop.melt([shop.ash], 30, none)
    adding_ingots = Server.melts.update(number, Edit.of(furnace(30, none), furnace(30, 14)), none)
    simulate(only: [], () => {
      replies = tasks.map_index(4, i => {
        if i == 0 {
          shop.olga.post_call(adding_ingots)
        } else {
          shop.ann.post_call(Server.castings.weigh(number, 0, heron))
        }
      })

      expect replies.count(reply => reply.status() == 200) == 2
      expect shop.figures(number).accounted_for() == 28
    })
  })
}

test "a casting is saved once, even if the server crashes or its disk fails" {
  play(() => {
    shop = open_foundry()
    number = shop.melt([shop.ash], 30, none)
    same_call = shop.ann.with_header("idempotency-key", "heron")
    _ = simulate(() => same_call.post_call(Server.castings.weigh(number, 0, heron)))
    _ = same_call.send(Server.castings.weigh(number, 0, heron))
    expect shop.figures(number).castings.size == 1
  })
}

// ## On the page

test "a crew weighs a casting, is told when it can't fit, edits it and removes it" {
  play(() => {
    shop = open_foundry()
    tab = shop.ann.open_tab("/melts/{shop.melt([shop.ash], 30, 6)}")
    tab.click("Weigh a casting")
    expect shows(tab, "24.00 kg of this melt is unaccounted for.")
    fill_in_weights(tab, "Heron", "21", "4.25")
    tab.click("Save")
    expect shows(tab, "would come to 31.25 kg") and tab.value("Name of the piece") == "Heron"
    tab.type("Casting (kg)", "12")
    tab.click("Save")
    expect tab.texts(css(".casting dd")) == ["12.00 kg", "4.25 kg"]

    outsider = shop.olga.open_tab("/melts/1")
    expect not outsider.is_visible("Weigh a casting")
      and outsider.count(css(".casting button")) == 0

    tab.click("Edit weights for Heron")
    tab.type("Casting (kg)", "11.5")
    tab.click("Save")
    expect tab.texts(css(".casting dd")) == ["11.50 kg", "4.25 kg"]
    tab.click("Remove Heron")
    tab.click("Remove it")
    expect tab.is_visible("Nothing has been weighed from this melt.")
    expect not shop.olga.open_tab("/melts/1").is_visible("Discard melt")
    expect shop.tess.open_tab("/melts/1").is_visible("Discard melt")
  })
}

test "a casting is weighed once, whatever the network does" {
  play(() => {
    shop = open_foundry()
    tab = shop.ann.open_tab("/melts/{shop.melt([shop.ash], 30, 6)}")
    tab.click("Weigh a casting")
    fill_in_weights(tab, "Heron", "5", "2")
    tab.set_network(each(:lost_request(1), :lost_reply(1), :repeat(5s)))
    tab.click("Save")
    scenarios.wait(45s)
    expect tab.texts(css(".casting h3")) == ["Heron"] and not tab.is_visible("Save")
  })
}

test "a crew whose form was open during the inspection is told that it's too late" {
  play(() => {
    shop = open_foundry()
    id = weigh(shop.ann, shop.melt([shop.ash], 30, 6), "Heron", 10, 4)
    tab = shop.ann.open_tab("/melts/1")
    tab.click("Edit weights for Heron")
    tab.type("Casting (kg)", "19")
    shop.inspect(shop.ivy, 1, id, sound)
    tab.click("Save")
    expect shows(tab, "That casting has been inspected, so only the technician can correct it.")
    expect shop.casting(1, id).weighing.weight == 10
  })
}

test "only someone who is on several of the crews is asked whose casting it is" {
  play(() => {
    shop = open_foundry()
    shop.put_on_crew("ann", shop.birch)
    single = shop.bo.open_tab("/melts/{shop.melt([shop.ash, shop.birch], 50, 6)}")
    single.click("Weigh a casting")
    expect shows(single, "This casting is for Birch.") and not shows(single, "Whose casting")
    fill_in_weights(single, "Bell", "9", "3")
    single.click("Save")

    tab = shop.ann.open_tab("/melts/1")
    tab.click("Weigh a casting")
    fill_in_weights(tab, "Mask", "16", "4")
    tab.click("Save")
    expect shop.figures(1).castings.size == 1
    tab.type("Whose casting is it?", "Birch")
    tab.click("Save")
    expect tab.texts(css("#part-1 h3")) == ["Bell", "Mask"]
      and tab.texts(css(".share")) == ["None yet"]
  })
}

test "a casting doesn't go to someone's other crew if the chosen one finishes meanwhile" {
  play(() => {
    shop = open_foundry()
    shop.put_on_crew("ann", shop.birch)
    tab = shop.ann.open_tab("/melts/{shop.melt([shop.ash, shop.birch], 50, 6)}")
    tab.click("Weigh a casting")
    tab.type("Whose casting is it?", "Birch")
    fill_in_weights(tab, "Mask", "16", "4")
    shop.finish(shop.bo, 1, 1)
    expect becomes_true(15s, () => shows(tab, "Waiting for Ash to finish weighing."))
    tab.click("Save")
    expect shows(tab, "Your crew has finished weighing.") and shop.figures(1).castings.size == 0
  })
}
