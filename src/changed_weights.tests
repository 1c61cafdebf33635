// Scenes in which a casting's weights change before a sign-off.
import calls { Seen }
import test_tabs { BrowserTab, css }
import server/scenarios
import ../share/figures { Weighing }
import ./castings
import ./class { Class, open_class }
import ./foundry { shows, sound, weigh }
import ./inspections
import ./main { play }

with scenarios, test_tabs

// Ann hides Ash's bad Bust, and renames Mask to Face. This returns Face's id, and Ivy's tab, in
// which she has begun to sign off Cedar.
fn hide_bust(lab: Class) -> (Text, BrowserTab) {
  shop = lab.shop
  _ = lab.melt([lab.ash, lab.cedar], 40, 0)
  (mask, bust) = (weigh(shop.ann, 1, "Mask", 8, 2), weigh(shop.ann, 1, "Bust", 16, 4))
  hare = weigh(lab.cy, 1, "Hare", 8, 2, part: 1)
  shop.reweigh(shop.ann, 1, bust, Weighing { piece: "Bust", weight: 0, sprues: 0 })
  shop.reweigh(shop.ann, 1, mask, Weighing { piece: "Face", weight: 8, sprues: 2 })
  shop.finish(shop.ann, 1, 0)
  shop.finish(lab.cy, 1, 1)
  shop.inspect(shop.ivy, 1, hare, sound)
  tab = shop.ivy.open_tab("/melts/1")
  tab.click("Sign off Cedar")
  (mask, tab)
}

test "a sign-off lists another crew's casting that was changed to nothing, but not a new name" {
  play(() => {
    lab = open_class()
    (_, tab) = hide_bust(lab)
    expect lab.scores() == ["Ash 40.0", "Cedar 40.0"]
    expect tab.texts(css("dialog li span")) == ["ann changed the entry for Bust for Ash"]
    expect tab.texts(css("dialog .weights"))
      == ["Casting 16.00 kg to 0.00 kg · Sprues 4.00 kg to 0.00 kg"]
  })
}

test "an inspector confirms again if a weight is changed and put back while they're signing off" {
  play(() => {
    lab = open_class()
    shop = lab.shop
    (face, tab) = hide_bust(lab)
    unaware = Server.inspections.sign_off(1, 1, Seen.of(shop.review(1, 1)))
    shop.ann.send(Server.castings.reopen(1, 0))
    shop.reweigh(shop.ann, 1, face, Weighing { piece: "Face", weight: 9, sprues: 2 })
    shop.reweigh(shop.ann, 1, face, Weighing { piece: "Face", weight: 8, sprues: 2 })
    shop.finish(shop.ann, 1, 0)
    expect shop.ivy.send(unaware) fails e and e.code == "changed_elsewhere"

    scenarios.wait(15s)
    tab.click("Settle it")
    expect shows(tab, "has changed since") and lab.scores() == ["Ash 40.0", "Cedar 40.0"]
    expect tab.texts(css("dialog .weights")) == [
      "Casting 16.00 kg to 0.00 kg · Sprues 4.00 kg to 0.00 kg",
      "Casting 8.00 kg to 9.00 kg",
      "Casting 9.00 kg to 8.00 kg",
    ]
    tab.click("Settle it")
    expect lab.scores() == ["Ash 40.0", "Cedar 40.0 settled"]
  })
}
