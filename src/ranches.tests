import test_tabs { css }
import server/scenarios
import ./account { joined }
import ./main { play }
import ./people { invited }

test "a repairer adds ranches, but not the same name twice" with scenarios, test_tabs {
  play(() => {
    tab = invited("ray", :repairer).0.open_tab("/")
    for name in ["Lazy J", "Bar K", " bar k"] {
      tab.click("New ranch")
      tab.type("Name", name)
      tab.click("Add ranch")
    }

    expect tab.is_visible("There's already a ranch with that name.")
    tab.click("Cancel")
    expect tab.texts(css("article h2")) == ["Bar K", "Lazy J"]
    expect joined("ann").send(Server.ranches.list()).is_empty()
  })
}
