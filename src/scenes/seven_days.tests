// A crew's seven days in which to weigh, and what an outside inspector can do once they're over.
import test_tabs { css }
import time
import server/scenarios
import ../main { play }
import ./foundry { add_to_melt, open_foundry, sound, today, weigh }
import ./screens { chores_of, shows }

with scenarios, test_tabs

test "from the eighth day an outside inspector is reminded, and can finish for a crew" {
  play(() => {
    shop = open_foundry()
    _ = weigh(shop.ann, shop.melt([shop.ash, shop.birch], 30, 4), "Mask", 12, 3)
    shop.finish(shop.ann, 1, 0)
    expect shop.finish(shop.tess, 1, 1) fails e and e.message.contains("over seven days old")
    expect chores_of(shop.tess) == ["Inspect melt 1 (Ash)"]

    scenarios.wait(24h)
    expect chores_of(shop.tess)
      == ["Inspect melt 1 (Ash)", "Finish the overdue weighing of melt 1 (Birch)"]
    expect chores_of(shop.ivy) == ["Inspect melt 1 (Ash)", "Weigh the castings from melt 1 (Birch)"]
    for other in [copy shop.ann, copy shop.olga] {
      expect shop.finish(other, 1, 1) fails e and e.kind is :forbidden
    }

    shop.finish(shop.tess, 1, 1)
    expect shop.shares(1) == [0, 11] and shop.scores() == ["Ash 80.0", "Birch 0.0"]
  })
}

test "an added crew's seven days run from the pour" {
  play(() => {
    shop = open_foundry()
    _ = shop.melt([shop.ash], 30, 4)
    scenarios.wait(24h)
    add_to_melt(shop.olga, 1, shop.birch)
    expect chores_of(shop.tess).has("Finish the overdue weighing of melt 1 (Birch)")
    shop.finish(shop.tess, 1, 1)
  })
}

test "a crew that's joined by another can finish with nothing, and be signed off on pour day" {
  play(() => {
    shop = open_foundry()
    add_to_melt(shop.olga, shop.melt([shop.ash], 30, 4, today), shop.cedar)
    shop.finish(shop.ann, 1, 0)
    shop.finish(shop.cy, 1, 1)
    expect shop.shares(1) == [13, 13]
    shop.sign_off(shop.ivy, 1)
    expect shop.scores() == ["Ash 0.0 settled", "Cedar 0.0"]
  })
}

// ## A crew that pours alone

test "an inspector is told of a melt that's still unweighed after a week" {
  play(() => {
    shop = open_foundry()
    _ = shop.melt([shop.ash], 20, 2)  // It was poured exactly a week ago.
    expect chores_of(shop.ivy).is_empty()
    scenarios.wait(24h)
    expect chores_of(shop.ivy) == ["Chase the weights for melt 1 (Ash)"]
  })
}

fn wait_until(moment: Str) {
  scenarios.wait((time.parse(moment) else never) - Clock.now())
}

const first_day = "It can be signed off as all loss from March 9, 2027, by the date in UTC."

test "a melt with no casting is signed off only from the eighth day after the pour" {
  play(() => {
    shop = open_foundry()
    _ = shop.melt([shop.cedar], 30, 4, today)
    for moment in ["2027-03-01T10:00:00Z", "2027-03-08T23:59:00Z"] {
      wait_until(moment)
      for inspector in [copy shop.ivy, copy shop.tess] {
        expect shop.sign_off(inspector, 1) fails e and e.message.contains("over seven days old")
        tab = inspector.open_tab("/melts/1")
        expect shows(tab, first_day) and tab.count(css(".next-step button")) == 0
        tab.close()
      }
    }

    wait_until("2027-03-09T00:00:00Z")
    tab = shop.ivy.open_tab("/melts/1")
    expect not shows(tab, first_day)
    tab.click("Sign off as all loss")
    tab.click("Settle it")
    expect shop.scores() == ["Cedar 0.0 settled"]
  })
}

test "a removed casting doesn't let a melt be signed off early, but one that's there does" {
  play(() => {
    shop = open_foundry()
    shop.remove(shop.cy, 1, weigh(shop.cy, shop.melt([shop.cedar], 30, 4, today), "Hare", 12, 3))
    expect shop.sign_off(shop.ivy, 1) fails e and e.message.contains("over seven days old")
    shop.inspect(shop.ivy, 1, weigh(shop.cy, 1, "Hare", 12, 3), sound)
    expect not shows(shop.ivy.open_tab("/melts/1"), first_day)
    shop.sign_off(shop.ivy, 1)
    expect shop.scores() == ["Cedar 46.2 settled"]
  })
}

test "a casting that weighs nothing lets a melt be signed off on pour day" {
  play(() => {
    shop = open_foundry()
    hare = weigh(shop.cy, shop.melt([shop.cedar], 30, 4, today), "Hare", 0, 0)
    shop.inspect(shop.ivy, 1, hare, sound)
    shop.sign_off(shop.ivy, 1)
    expect shop.scores() == ["Cedar 0.0 settled"]
  })
}

test "every inspector is given the day, but someone who can never sign off is told that instead" {
  play(() => {
    shop = open_foundry()
    _ = shop.melt([shop.birch], 30, 4, today)
    people = [copy shop.ivy, copy shop.tess, copy shop.bo, copy shop.olga]
    expect people.map(it => shows(it.open_tab("/melts/1"), first_day)) == [true, true, false, false]
    expect shop.sign_off(shop.ivy, 1) fails e
      and e.message == "That has to be done by someone from outside your crew."
    expect shop.sign_off(shop.olga, 1) fails e
      and e.message == "Only an inspector or the technician can inspect."
  })
}
