// These scenes add wells, edit them and move them to another ranch.
import calls { Seen }
import test_tabs { css }
import server/scenarios { anonymous }
import ./account { joined }
import ./helpers { add_ranch, add_well, manager, owner_of, repairer }
import ./main { play }

with scenarios

test "an owner sees only their own wells, and another's is as if it didn't exist" {
  play(() => {
    ray = repairer("ray")
    (bar_k, lazy_j) = (add_ranch(ray, "Bar K"), add_ranch(ray, "Lazy J"))
    (house, barn) = (add_well(ray, bar_k, "House"), add_well(ray, lazy_j, "Barn"))
    ann = owner_of(bar_k, "ann")
    expect ray.send(Server.wells.list()).map(well => well.name) == ["House", "Barn"]
    expect ann.send(Server.wells.list()).map(well => well.name) == ["House"]
    expect ann.send(Server.wells.one(house)).ranch.name == "Bar K"
    for id in [barn, "no-such-well"] {
      expect ann.send(Server.wells.one(id)) fails e and e.kind is :not_found
    }

    expect joined("mal").send(Server.wells.list()).is_empty()
    expect anonymous().send(Server.wells.one(house)) fails e and e.kind is :signed_out
  })
}

test "only a manager moves a well, and then only the new ranch's owner sees it" {
  play(() => {
    ray = repairer("ray")
    (bar_k, lazy_j) = (add_ranch(ray, "Bar K"), add_ranch(ray, "Lazy J"))
    (ann, bo, house) =
      (owner_of(bar_k, "ann"), owner_of(lazy_j, "bo"), add_well(ray, bar_k, "House"))
    moving = Server.wells.move(house, Seen.of(bar_k), lazy_j)
    expect ray.send(moving) fails e and e.kind is :forbidden
    manager().send(moving)
    expect ann.send(Server.wells.one(house)) fails e and e.kind is :not_found
    expect bo.send(Server.wells.one(house)).details.name == "House"
    expect manager().send(moving) fails e and e.code == "changed_elsewhere"
  })
}

test "a well needs a ranch, and a name that's free on it" {
  play(() => {
    ray = repairer("ray")
    (bar_k, lazy_j) = (add_ranch(ray, "Bar K"), add_ranch(ray, "Lazy J"))
    _ = (add_well(ray, bar_k, "House"), add_well(ray, lazy_j, "House"))
    expect add_well(ray, bar_k, "house ") fails e and e.message.contains("already has a well")
    expect add_well(ray, "nowhere", "Barn") fails e and e.message == "There's no such ranch."
  })
}

test "a manager adds a well, renames it and moves it" with test_tabs {
  play(() => {
    office = manager()
    _ = (add_ranch(office, "Bar K"), add_ranch(office, "Lazy J"))
    tab = office.open_tab("/")
    tab.click("New well")
    expect tab.value("Ranch") == ""
    tab.type("Ranch", "Lazy J")
    tab.type("Name", "Hose")
    tab.click("Add well")
    expect tab.texts(css(".stats dd")) == ["Not known", "Never", "Not known"]
    tab.click("Edit well")
    tab.type("Name", "House")
    tab.type("Where it is", "By the barn")
    tab.click("Save")
    expect tab.texts(css("h1")) == ["House"] and tab.is_visible("Lazy J · By the barn")
    tab.click("Move")
    expect tab.texts(css("dialog option")) == ["Choose a ranch", "Bar K"]
    tab.type("Ranch", "Bar K")
    tab.click("Move well")
    expect tab.is_visible("Bar K · By the barn")
  })
}
