// Scenes in which an inspector works through the page.
import calls { Edit, Seen }
import test_tabs { css }
import server/scenarios { becomes_true }
import ../share/figures { Weighing }
import ./castings
import ./foundry { open_foundry, shows, sound, weigh }
import ./inspections
import ./main { play }

with scenarios, test_tabs

test "an inspector marks flaws and repairs, changes their mind, and signs off" {
  play(() => {
    shop = open_foundry()
    _ = weigh(shop.ann, shop.melt(shop.tongs, 30, 6), "Heron", 15, 7)
    (tab, crew) = (shop.ivy.open_tab("/melts/1"), shop.ann.open_tab("/melts/1"))
    expect shows(tab, "Awaiting inspection.") and not shows(tab, "Sign off")
    tab.click("Inspect Heron")
    tab.type("Minutes of repair", "95")
    tab.click("Save")
    expect shows(tab, "Tick at least one flaw")
    tab.click("Shrinkage")
    tab.click("Cold shut")
    tab.click("Save")
    expect tab.texts(css(".casting .badge")) == ["Sound after repair"]
    expect tab.texts(css(".casting dd"))
      == ["15.00 kg", "7.00 kg", "Shrinkage, Cold shut", "1 h 35 min"]

    tab.click("Edit finding for Heron")
    tab.click("Beyond repair")
    tab.click("Save")
    tab.click("Sign off")
    expect shows(tab, "It has 1 casting, and 2.00 kg will stand as loss.")
    tab.click("Settle it")
    expect shows(tab, "Melt 1 is settled.")
    expect becomes_true(15s, () => shows(crew, "ivy signed it off"))
    expect crew.texts(css(".casting .badge")) == ["Failed"]
    expect tab.count(css("main button")) == 0 and crew.count(css("main button")) == 0
  })
}

test "an inspector isn't offered their own crew's castings" {
  play(() => {
    shop = open_foundry()
    id = weigh(shop.lee, shop.melt(shop.embers, 30, 6), "Bell", 15, 7)
    expect not shop.ivy.open_tab("/melts/1").is_visible("Inspect Bell")
    shop.inspect(shop.tess, 1, id, sound)
    expect shop.ivy.open_tab("/melts/1").texts(css("main button")) == ["Weigh a casting"]
    expect shop.tess.open_tab("/melts/1").is_visible("Sign off")
  })
}

test "an inspector is stopped once if the weights change under their form" {
  play(() => {
    shop = open_foundry()
    id = weigh(shop.ann, shop.melt(shop.tongs, 30, 6), "Heron", 10, 4)
    tab = shop.ivy.open_tab("/melts/1")
    tab.click("Inspect Heron")
    was = shop.casting(1, id).weighing
    _ = shop.ann.send(
      Server.castings.reweigh(1, id, Edit.of(was, Weighing { ..was, weight: 19 }), none)
    )
    expect becomes_true(15s, () => shows(tab, "The crew weighed it at 19.00 kg"))
    tab.click("Save")
    expect shows(tab, "has changed since") and shop.casting(1, id).finding is none
    tab.click("Save")
    expect shop.casting(1, id).finding == sound
  })
}

test "an inspector is stopped once if a casting comes and goes while they're signing off" {
  play(() => {
    shop = open_foundry()
    tab = shop.ivy.open_tab("/melts/{shop.overdue_melt(shop.tongs, 30, 6)}")
    tab.click("Sign off as all loss")
    expect not shows(tab, "Check these changes first")
    unaware = Server.inspections.sign_off(1, 0, Seen.of(shop.review(1)))

    shop.remove(shop.ann, 1, weigh(shop.ann, 1, "Hare", 2, 1))
    expect shop.ivy.send(unaware) fails e and e.code == "changed_elsewhere"
    expect becomes_true(15s, () => tab.texts(css("dialog li span")) == ["ann removed Hare"])
    tab.click("Settle it")
    expect shows(tab, "has changed since") and not shows(tab, "signed it off")
    tab.click("Settle it")
    expect shows(tab, "ivy signed it off") and not tab.is_visible("Settle it")
  })
}
