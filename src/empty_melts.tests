// Scenes in which a crew pours alone, and has no casting.
import test_tabs { css }
import time
import server/scenarios
import ./class { Class, open_class }
import ./foundry { furnace, shows, sound, weigh }
import ./main { play }
import ./melts

with scenarios, test_tabs

// A scene starts on March 1.
fn pour_today(lab: Class) -> Int {
  lab.olga.send(Server.melts.record([lab.cedar], furnace(30, 4, "2027-03-01")))
}

fn wait_until(moment: Str) {
  scenarios.wait((time.parse(moment) else never) - Clock.now())
}

const first_day = "It can be signed off as all loss from March 9, 2027, by the date in UTC."

test "a melt with no casting is signed off only from the eighth day after the pour" {
  play(() => {
    lab = open_class()
    shop = lab.shop
    _ = pour_today(lab)
    for moment in ["2027-03-01T10:00:00Z", "2027-03-08T23:59:00Z"] {
      wait_until(moment)
      for inspector in [copy shop.ivy, copy shop.tess] {
        expect shop.sign_off(inspector, 1) fails e and e.message.contains("over seven days old")
        tab = inspector.open_tab("/melts/1")
        expect shows(tab, first_day) and tab.count(css(".next-step button")) == 0
        tab.close()
      }
    }

    wait_until("2027-03-09T00:00:00Z")
    tab = shop.ivy.open_tab("/melts/1")
    expect not shows(tab, first_day)
    tab.click("Sign off as all loss")
    tab.click("Settle it")
    expect lab.scores() == ["Cedar 0.0 settled"]
  })
}

test "a removed casting doesn't let a melt be signed off early, but one that's there does" {
  play(() => {
    lab = open_class()
    shop = lab.shop
    shop.remove(lab.cy, 1, weigh(lab.cy, pour_today(lab), "Hare", 12, 3))
    expect shop.sign_off(shop.ivy, 1) fails e and e.message.contains("over seven days old")
    shop.inspect(shop.ivy, 1, weigh(lab.cy, 1, "Hare", 12, 3), sound)
    expect not shows(shop.ivy.open_tab("/melts/1"), first_day)
    shop.sign_off(shop.ivy, 1)
    expect lab.scores() == ["Cedar 46.2 settled"]
  })
}
