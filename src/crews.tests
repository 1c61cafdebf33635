import test_tabs { css }
import server/scenarios { anonymous }
import ./account { joined, signed_in }
import ./main { play }

test "the technician adds crews, which can't share a name" with scenarios, test_tabs {
  play(() => {
    tab = signed_in("admin").open_tab("/")
    expect tab.is_visible("There are no crews yet.")
    for name in ["Tongs", "Embers", " tongs"] {
      tab.type("Crew name", name)
      tab.click("Add crew")
    }

    expect tab.is_visible("Another crew has that name.")
    expect tab.texts(css(".crew h2")) == ["Embers", "Tongs"]
  })
}

test "a student can't add a crew, and a visitor can't see them" with scenarios {
  play(() => {
    expect joined("ann").send(Server.crews.add("Tongs")) fails e and e.kind is :forbidden
    expect anonymous().send(Server.crews.list()) fails e and e.kind is :signed_out
  })
}
