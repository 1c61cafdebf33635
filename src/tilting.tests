// Scenes in which a crew tries to tilt its score out of sight.
import calls { Edit, Seen }
import test_tabs { css }
import server/scenarios { TestClient, kill, start }
import ../share/figures { Furnace, Weighing }
import ./corrections { MissedCasting }
import ./foundry { Foundry, furnace, repaired, shows, sound, table_rows, weigh }
import ./main { play }
import ./people { id_of, invited }

with scenarios, test_tabs

// Lee is alone on Embers here, so Ivy is on no crew. Nor is Olga, a second lead, who is returned.
fn open_with_olga() -> (Foundry, TestClient) {
  shop = foundry.open_foundry()
  shop.change_crew(shop.embers, crew => { crew.member_ids = [id_of(shop.tess, "lee")] })
  (shop, invited("olga", :furnace_lead).0)
}

// Reads the score and the status of the one crew that's on the board.
fn standing(shop: Foundry) -> Text {
  tab = shop.ann.open_tab("/")
  (tab.texts(css(".points")) + tab.texts(css("tbody .badge"))).join(" ")
}

test "the inspector sees that a casting was left out, and the technician puts it back" {
  play(() => {
    (shop, _) = open_with_olga()
    bell = weigh(shop.ann, shop.melt(shop.tongs, 20, 0), "Bell", 10, 2)
    shop.remove(shop.ann, 1, weigh(shop.ann, 1, "Hare", 2, 1))
    expect standing(shop) == "50.0 Provisional"
    shop.inspect(shop.ivy, 1, bell, sound)

    tab = shop.ivy.open_tab("/melts/1")
    tab.click("Sign off")
    expect tab.texts(css("dialog li span")) == ["ann removed Hare"]
    expect tab.texts(css("dialog .weights")) == ["Casting was 2.00 kg · Sprues were 1.00 kg"]
    tab.click("Cancel")
    expect not tab.is_visible("Add a missed casting")

    hare = MissedCasting {
      weighing: Weighing { piece: "Hare", weight: 2, sprues: 1 },
      finding: repaired(480),
    }

    expect shop.ivy.send(Server.corrections.add_missed(1, 0, hare, "Left out")) fails e
      and e.message == "Only the technician can add a missed casting."

    office = shop.tess.open_tab("/melts/1")
    office.click("Add a missed casting")
    office.type("Name of the piece", "Hare")
    office.type("Casting (kg)", "8")
    office.type("Cut-off sprues (kg)", "1")
    office.click("Shrinkage")
    office.type("Minutes of repair", "480")
    office.type("Reason for the correction", " ")
    office.click("Save")
    expect shows(office, "Say why")
    office.type("Reason for the correction", "Left out")
    office.click("Save")
    expect shows(office, "1.00 kg more than the 20.00 kg")
    office.type("Casting (kg)", "2")
    office.click("Save")
    expect standing(shop) == "36.0 Provisional" and office.count(css(".correction")) == 1
    expect shop.remove(shop.ann, 1, shop.figures(1).castings.keys()[1]) fails e
      and e.message.contains("stays on the record")

    shop.sign_off(shop.ivy, 1)
    expect standing(shop) == "36.0 Settled"
  })
}
