import test_tabs { css }
import server/scenarios
import ./foundry { failed, furnace, open_foundry, sound, weigh }
import ./main { play }
import ./melts

test "a failed casting links to its own crew's next try at the piece" with scenarios, test_tabs {
  play(() => {
    shop = open_foundry()
    shop.inspect(shop.ivy, 1, weigh(shop.ann, shop.melt(shop.tongs, 30, 6), "Mask", 5, 1), failed)
    shop.inspect(shop.ivy, 1, weigh(shop.ann, 1, "Bell", 5, 1), sound)
    _ = weigh(shop.lee, shop.melt(shop.embers, 30, 6), "Mask", 5, 1)
    recorded_late = shop.lee.send(Server.melts.record([shop.tongs], furnace(30, 6, "2027-01-11")))
    _ = weigh(shop.ann, recorded_late, "Mask", 5, 1)
    _ = weigh(shop.ann, shop.melt(shop.tongs, 30, 6), "mask ", 5, 2)
    _ = weigh(shop.ann, 4, "Bell", 5, 1)

    tab = shop.ivy.open_tab("/melts/1")
    expect tab.texts(css(".repour")) == ["Poured again in melt 4. This failure still counts."]
  })
}
