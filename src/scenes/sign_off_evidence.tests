// What an inspector is shown before a sign-off, and when they have to confirm it again.
import calls { Seen }
import test_tabs { BrowserTab, css }
import server/scenarios { becomes_true }
import ../../share/figures { Furnace, Weighing }
import ../castings
import ../inspections
import ../main { play }
import ./foundry { Foundry, eight_days_ago, furnace, open_foundry, sound, weigh }
import ./screens { shows, standing }

with scenarios, test_tabs

test "the inspector is shown who entered the ingots, and what a removed casting had weighed" {
  play(() => {
    shop = open_foundry()
    mask = weigh(shop.ann, shop.melt([shop.ash], 28, none), "Mask", 9, 1)
    hare = weigh(shop.ann, 1, "Hare", 2, 1)
    shop.reweigh(shop.ann, 1, hare, Weighing { piece: "Hare", weight: 0, sprues: 0 })
    shop.remove(shop.ann, 1, hare)
    shop.set_furnace(shop.lee, 1, furnace(28, 18))
    shop.inspect(shop.ivy, 1, mask, sound)

    tab = shop.ivy.open_tab("/melts/1")
    tab.click("Sign off")
    expect tab.texts(css("dialog dt")) == ["Melted, entered by olga", "Ingots, entered by lee"]
    expect tab.texts(css("dialog dd")) == ["28.00 kg", "18.00 kg"]
    expect tab.texts(css("dialog li span"))
      == ["ann changed the entry for Hare", "ann removed Hare"]
    expect tab.texts(css(".earlier")) == ["It had been 2.00 kg with 1.00 kg of sprues"]
    tab.click("Settle it")
    expect standing(shop.ann) == "90.0 Settled"
  })
}

test "a sign-off names whoever last changed each weight, and takes no renaming for a reweighing" {
  play(() => {
    shop = open_foundry()
    shop.set_furnace(shop.lee, shop.melt([shop.ash], 28, 3), furnace(28, 4))
    shop.set_furnace(shop.tess, 1, Furnace { ..furnace(28, 4), note: "Hot" })
    (kept, id) = (weigh(shop.ann, 1, "Hare", 7, 1), weigh(shop.ann, 1, "Hare", 2, 1))
    shop.reweigh(shop.ann, 1, kept, Weighing { piece: "Hare", weight: 6, sprues: 1 })
    shop.reweigh(shop.ann, 1, id, Weighing { piece: "Scrap", weight: 2, sprues: 1 })
    shop.reweigh(shop.ann, 1, id, Weighing { piece: "Scrap", weight: 2, sprues: 0 })
    shop.reweigh(shop.ann, 1, id, Weighing { piece: "Scrap", weight: 0, sprues: 0 })
    shop.remove(shop.ann, 1, id)
    shop.inspect(shop.ivy, 1, kept, sound)

    tab = shop.ivy.open_tab("/melts/1")
    tab.click("Sign off")
    expect tab.texts(css("dialog dt")) == ["Melted, entered by olga", "Ingots, entered by lee"]
    expect tab.texts(css(".earlier"))
      == ["It had been 2.00 kg with 1.00 kg of sprues, then 2.00 kg with 0.00 kg of sprues"]
  })
}

test "a part's sign-off shows every crew's metal, share and removals" {
  play(() => {
    shop = open_foundry()
    shop.inspect(shop.ivy, 1, shop.pour_together().0, sound)
    shop.cy.open_tab("/melts/1").click("Reopen weighing for Cedar")
    shop.remove(shop.cy, 1, weigh(shop.cy, 1, "Ear", 2, 1, part: 2))
    tab = shop.ivy.open_tab("/melts/1")
    expect tab.texts(css("#part-0 .status")) == ["Awaiting other crews"]
    expect not tab.is_visible("Sign off Ash") and not tab.is_visible("Inspect Bell")

    shop.finish(shop.cy, 1, 2)
    tab.reload()
    tab.click("Sign off Ash")
    expect shows(tab, "It has 1 casting, and 2.00 kg will stand as loss.")
    expect tab.texts(css("dialog dt"))
      == ["Melted, entered by lee", "Ingots, entered by lee", "Ash", "Birch", "Cedar"]
    expect tab.texts(css(".shares dd")) == [
      "20.00 kg of metal, 2.00 kg of loss",
      "12.00 kg of metal, 1.20 kg of loss",
      "8.00 kg of metal, 0.80 kg of loss",
    ]
    expect tab.texts(css("dialog li span")) == ["cy removed Ear for Cedar"]
    tab.click("Settle it")
    expect shows(tab, "Melt 1 is settled for Ash.")
    expect tab.texts(css(".stats .badge")) == ["Settled", "Provisional", "Provisional"]
    expect tab.texts(css(".next-step strong")) == ["Awaiting inspection: Birch, Cedar."]
  })
}

// Ann hides Ash's bad Bust, and renames Mask to Face. This returns Face's id, and Ivy's tab, in
// which she has begun to sign off Cedar.
fn hide_bust(shop: Foundry) -> (Text, BrowserTab) {
  _ = shop.melt([shop.ash, shop.cedar], 40, 0)
  (mask, bust) = (weigh(shop.ann, 1, "Mask", 8, 2), weigh(shop.ann, 1, "Bust", 16, 4))
  hare = weigh(shop.cy, 1, "Hare", 8, 2, part: 1)
  shop.reweigh(shop.ann, 1, bust, Weighing { piece: "Bust", weight: 0, sprues: 0 })
  shop.reweigh(shop.ann, 1, mask, Weighing { piece: "Face", weight: 8, sprues: 2 })
  shop.finish(shop.ann, 1, 0)
  shop.finish(shop.cy, 1, 1)
  shop.inspect(shop.ivy, 1, hare, sound)
  tab = shop.ivy.open_tab("/melts/1")
  tab.click("Sign off Cedar")
  (mask, tab)
}

test "a sign-off lists another crew's casting that was changed to nothing, but not a new name" {
  play(() => {
    shop = open_foundry()
    (_, tab) = hide_bust(shop)
    expect shop.scores() == ["Ash 40.0", "Cedar 40.0"]
    expect tab.texts(css("dialog li span")) == ["ann changed the entry for Bust for Ash"]
    expect tab.texts(css("dialog .weights"))
      == ["Casting 16.00 kg to 0.00 kg · Sprues 4.00 kg to 0.00 kg"]
  })
}

// ## Confirming again

test "an inspector confirms again if a weight is changed and put back while they're signing off" {
  play(() => {
    shop = open_foundry()
    (face, tab) = hide_bust(shop)
    unaware = Server.inspections.sign_off(1, 1, Seen.of(shop.review(1, 1)))
    shop.ann.send(Server.castings.reopen(1, 0))
    shop.reweigh(shop.ann, 1, face, Weighing { piece: "Face", weight: 9, sprues: 2 })
    shop.reweigh(shop.ann, 1, face, Weighing { piece: "Face", weight: 8, sprues: 2 })
    shop.finish(shop.ann, 1, 0)
    expect shop.ivy.send(unaware) fails e and e.code == "changed_elsewhere"

    scenarios.wait(15s)
    tab.click("Settle it")
    expect shows(tab, "has changed since") and shop.scores() == ["Ash 40.0", "Cedar 40.0"]
    expect tab.texts(css("dialog .weights")) == [
      "Casting 16.00 kg to 0.00 kg · Sprues 4.00 kg to 0.00 kg",
      "Casting 8.00 kg to 9.00 kg",
      "Casting 9.00 kg to 8.00 kg",
    ]
    tab.click("Settle it")
    expect shop.scores() == ["Ash 40.0", "Cedar 40.0 settled"]
  })
}

test "an inspector is stopped once if a casting comes and goes while they're signing off" {
  play(() => {
    shop = open_foundry()
    tab = shop.ivy.open_tab("/melts/{shop.melt([shop.ash], 30, 6, eight_days_ago)}")
    tab.click("Sign off as all loss")
    expect not shows(tab, "Check these changes first")
    unaware = Server.inspections.sign_off(1, 0, Seen.of(shop.review(1)))

    shop.remove(shop.ann, 1, weigh(shop.ann, 1, "Hare", 2, 1))
    expect shop.ivy.send(unaware) fails e and e.code == "changed_elsewhere"
    expect becomes_true(15s, () => tab.texts(css("dialog li span")) == ["ann removed Hare"])
    tab.click("Settle it")
    expect shows(tab, "has changed since") and not shows(tab, "signed it off")
    tab.click("Settle it")
    expect shows(tab, "ivy signed it off") and not tab.is_visible("Settle it")
  })
}

test "a sign-off is confirmed again if another crew's metal has changed" {
  play(() => {
    shop = open_foundry()
    (mask, bell, _) = shop.pour_together()
    shop.inspect(shop.ivy, 1, mask, sound)
    signing = Server.inspections.sign_off(1, 0, Seen.of(shop.review(1)))
    shop.bo.send(Server.castings.reopen(1, 1))
    shop.reweigh(shop.bo, 1, bell, Weighing { piece: "Bell", weight: 11, sprues: 3 })
    shop.finish(shop.bo, 1, 1)
    expect shop.ivy.send(signing) fails e and e.code == "changed_elsewhere"
  })
}
