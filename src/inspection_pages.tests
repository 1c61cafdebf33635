// Scenes in which an inspector works through the page.
import calls { Edit, Seen }
import test_tabs { css }
import server/scenarios { becomes_true }
import ./foundry { open_foundry, shows, sound, weigh }
import ./inspections
import ./main { play }

with scenarios, test_tabs

test "an inspector is stopped once if a casting comes and goes while they're signing off" {
  play(() => {
    shop = open_foundry()
    tab = shop.ivy.open_tab("/melts/{shop.overdue_melt(shop.tongs, 30, 6)}")
    tab.click("Sign off as all loss")
    expect not shows(tab, "Check these changes first")
    unaware = Server.inspections.sign_off(1, 0, Seen.of(shop.review(1)))

    shop.remove(shop.ann, 1, weigh(shop.ann, 1, "Hare", 2, 1))
    expect shop.ivy.send(unaware) fails e and e.code == "changed_elsewhere"
    expect becomes_true(15s, () => tab.texts(css("dialog li span")) == ["ann removed Hare"])
    tab.click("Settle it")
    expect shows(tab, "has changed since") and not shows(tab, "signed it off")
    tab.click("Settle it")
    expect shows(tab, "ivy signed it off") and not tab.is_visible("Settle it")
  })
}
