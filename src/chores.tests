import test_tabs { css }
import server/scenarios { TestClient }
import ./main { play }
import ./term { play_term }

fn chores_of(person: TestClient) -> List<Text> { person.open_tab("/").texts(css(".chores a")) }

test "each person is shown just what's waiting for them" with scenarios, test_tabs {
  play(() => {
    shop = play_term()
    ingots: Text = "Weigh the ingots from melt 5 (Slag Queens)"
    inspection: Text = "Inspect melt 4 (Thin Gates)"
    expect chores_of(shop.lee) == [ingots]
    expect chores_of(shop.ivy) == [inspection]  // Melt 6 is her own crew's.
    expect chores_of(shop.tess) == [inspection, ingots, "Sign off melt 6 (Patina Club)"]
    expect chores_of(shop.ann).is_empty()

    _ = shop.melt(shop.tongs, 20, 2)
    expect chores_of(shop.ann) == ["Weigh the castings from melt 7 (Thin Gates)"]
  })
}
