// Every screen at a phone's width. These need layout, so they run in Chromium.
import calls { Edit }
import test_tabs { BrowserTab, css }
import server/scenarios { TestClient }
import ../../share/figures { Finding, Flaw, Furnace, Weighing }
import ../inspections
import ../main { play }
import ../melts
import ../people { id_of }
import ./foundry { Foundry, add_crew, furnace, open_foundry, sound, weigh }

with scenarios, test_tabs

fn open_phone(person: TestClient, address: Str) -> BrowserTab {
  tab = person.open_tab(address)
  tab.resize(390, 800)
  tab
}

test "the advice on each flaw is shown to its last word" {
  set_time_limit(120s)
  play(() => {
    shop = open_foundry()
    mask = weigh(shop.ann, shop.melt([shop.ash], 30, 4), "Mask", 16, 4)
    shop.inspect(shop.ivy, 1, mask, Finding { verdict: :passed, flaws: Flaw.all })
    tab = open_phone(shop.cy, "/")
    for address in ["/", "/crews/{shop.ash}"] {
      tab.visit(address)
      expect tab.texts(css(".flaws small")).map(advice => Text(advice.cut_last(' ').1 else ""))
        == ["does.", "clean.", "tips.", "pause.", "pour.", "shrinks.", "saw."]
      expect not tab.overflows_horizontally(css(".flaws *"))
      expect not tab.overflows_horizontally(css("html"))
    }
  })
}

// Fills the foundry with the longest text that it takes, made by repeating `word`. Melt 1 is
// shared, with a settled and corrected part. Melt 2 awaits its sign-off. This returns a crew's id.
fn fill_with(shop: Foundry, word: Str) -> Text {
  long = word.repeat(100)
  cy_id = id_of(shop.tess, "cy")
  _ = shop.tess.send(Server.people.rename(cy_id, Edit.of("cy", long[..100])))
  crew_ids = List.filled_by(2, i => add_crew(shop.tess, "{long[..39]}{i}", [cy_id]))
  poured = Furnace { ..furnace(50, 6), note: long[..500] }
  finding = Finding { verdict: :passed, flaws: Flaw.all, repair_minutes: 95, note: long[..500] }
  for crews in [copy crew_ids, [copy crew_ids[0]]] {
    number = shop.olga.send(Server.melts.record(crews, poured))
    id = weigh(shop.cy, number, "Mask", 16, 4)
    shop.inspect(shop.ivy, number, id, finding)
    id_2 = weigh(shop.cy, number, long[..60], 8, 2, part: crews.size - 1)
    shop.reweigh(shop.cy, number, id_2, Weighing { piece: long[..60], weight: 7, sprues: 1 })
    shop.inspect(shop.ivy, number, id_2, sound)
  }

  for part in 0..2 { shop.finish(shop.cy, 1, part) }
  shop.sign_off(shop.ivy, 1)
  change = Edit.of(finding, Finding { ..finding, note: long[..499] })
  _ = shop.tess.send(
    Server.inspections.revise(1, shop.figures(1).castings.keys()[0], change, long[..300])
  )
  crew_ids[0]
}

// A menu's button is meant to stick out of its cell, and a screen reader's text to be hidden.
const text_holders = "html, dialog, article, h1, h2, h3, p, small, dt, dd, td:not(:has(button)), :is(main, dialog) :is(li, a, button, span:not(.sr-only))"

fn check_text_is_whole(tab: BrowserTab) {
  expect not tab.overflows_horizontally(css(text_holders))

  // A label that's broken into scraps is taller than it's wide.
  if not tab.texts(css("dt")).is_empty() {
    expect tab.bounding_boxes(css("dt")).all(box => box.width > box.height)
  }
}

test "every screen shows its text whole, however long that is" {
  set_time_limit(120s)
  word = each("Wednesday Evening ", "Unbroken")
  play(() => {
    shop = open_foundry()
    crew_id = fill_with(shop, word)
    tab = open_phone(shop.tess, "/")
    check_text_is_whole(tab)

    // Each name in the chart has room for 40 letters of 6 by 16 px, and its line is level with it.
    expect tab.bounding_boxes(css(".plate li span")).all(box => box.width * box.height > 3_840.0)
    (lines, names) = (tab.bounding_box(css(".plate svg")), tab.bounding_box(css("ol.after")))
    expect (lines.y, lines.height) == (names.y, names.height)

    for address in ["/melts/1/crews/{crew_id}", "/crews/{crew_id}", "/scoring", "/people"] {
      tab.visit(address)
      check_text_is_whole(tab)
    }

    for (address, button) in [
      ("/melts/1", "#part-1 header button"),
      ("/melts/2", ".next-step button"),
      ("/crews", ".crew:last-child button"),
      ("/melts", "main header button"),
    ] {
      tab.visit(address)
      check_text_is_whole(tab)
      tab.click(css(button))
      check_text_is_whole(tab)
    }
  })
}
