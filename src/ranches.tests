// These scenes add ranches and edit them.
import test_tabs { css }
import server/scenarios
import ./account { joined }
import ./helpers { add_ranch, owner_of, repairer }
import ./main { play }

test "a repairer adds ranches, but not the same name twice" with scenarios, test_tabs {
  play(() => {
    tab = repairer("ray").open_tab("/ranches")
    for name in ["Lazy J", "Bar K", " bar k"] {
      tab.click("New ranch")
      tab.type("Name", name)
      tab.click("Add ranch")
    }

    expect tab.is_visible("There's already a ranch with that name.")
    tab.click("Cancel")
    expect tab.texts(css("article h2")) == ["Bar K", "Lazy J"]
    expect joined("ann").send(Server.ranches.list()).is_empty()
  })
}

test "a repairer renames a ranch, and its owner stays" with scenarios, test_tabs {
  play(() => {
    ray = repairer("ray")
    _ = owner_of(add_ranch(ray, "Bar K"), "ann")
    tab = ray.open_tab("/ranches")
    tab.click("Edit Bar K")
    tab.type("Name", "Bar KT")
    tab.click("Save")
    expect tab.texts(css("article h2")) == ["Bar KT"]
    expect tab.texts(css(".owners li")) == ["ann@example.com (ann)"]
  })
}
