// Scenes on a phone. They need layout, so they run in Chromium.
import test_tabs { BrowserTab, css }
import server/scenarios { TestClient }
import ../share/figures { Finding, Flaw }
import ./class { open_class }
import ./foundry { weigh }
import ./main { play }

with scenarios, test_tabs

fn open_phone(person: TestClient, address: Str) -> BrowserTab {
  tab = person.open_tab(address)
  tab.resize(390, 800)
  tab
}

test "the advice on each flaw is shown to its last word" {
  set_time_limit(120s)
  play(() => {
    lab = open_class()
    mask = weigh(lab.shop.ann, lab.melt([lab.ash], 30, 4), "Mask", 16, 4)
    lab.shop.inspect(lab.shop.ivy, 1, mask, Finding { verdict: :passed, flaws: Flaw.all })
    tab = open_phone(lab.cy, "/")
    for address in ["/", "/crews/{lab.ash}"] {
      tab.visit(address)
      expect tab.texts(css(".flaws small")).map(advice => Text(advice.cut_last(' ').1 else ""))
        == ["does.", "clean.", "tips.", "pause.", "pour.", "shrinks.", "saw."]
      expect not tab.overflows_horizontally(css(".flaws *"))
      expect not tab.overflows_horizontally(css("html"))
    }
  })
}
