// Who is reminded of what. A reminder that depends on the date is in seven_days.tests.
import test_tabs
import server/scenarios
import ../main { play }
import ./screens { chores_of }
import ./term { play_term }

with scenarios, test_tabs

test "each person is shown just what's waiting for them" {
  play(() => {
    shop = play_term()
    ingots: Text = "Weigh the ingots from melt 5 (Dune)"
    inspection: Text = "Inspect melt 4 (Ash)"
    expect chores_of(shop.lee) == [ingots]
    expect chores_of(shop.ivy) == [inspection]  // Melt 6 is her own crew's.
    expect chores_of(shop.tess) == [inspection, ingots, "Sign off melt 6 (Birch)"]
    expect chores_of(shop.ann).is_empty()

    _ = shop.melt([shop.ash], 20, 2)
    expect chores_of(shop.ann) == ["Weigh the castings from melt 7 (Ash)"]
  })
}
