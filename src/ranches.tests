import calls { Edit }
import test_tabs { css }
import server/scenarios { becomes_true }
import ./account { joined }
import ./helpers { add_ranch, house_well, manager, owner_of, repairer }
import ./main { play }
import ./people { invited }
import ./wells

test "a repairer adds ranches, but not the same name twice" with scenarios, test_tabs {
  play(() => {
    tab = repairer("ray").open_tab("/ranches")
    for name in ["Lazy J", "Bar K", " bar k"] {
      tab.click("New ranch")
      tab.type("Name", name)
      tab.click("Add ranch")
    }

    expect tab.is_visible("There's already a ranch with that name.")
    tab.click("Cancel")
    expect tab.texts(css("article h2")) == ["Bar K", "Lazy J"]
    expect joined("ann").send(Server.ranches.list()).is_empty()
  })
}

test "an extra space doesn't make a second Bar K" with scenarios {
  play(() => {
    ray = repairer("ray")
    _ = add_ranch(ray, "Bar K")
    expect add_ranch(ray, "Bar  K") fails e
      and e.message == "There's already a ranch with that name."
  })
}

test "a repairer renames a ranch, and its owner stays" with scenarios, test_tabs {
  play(() => {
    ray = repairer("ray")
    _ = owner_of(add_ranch(ray, "Bar K"), "ann")
    tab = ray.open_tab("/ranches")
    tab.click("Edit Bar K")
    tab.type("Name", "Bar KT")
    tab.click("Save")
    expect tab.texts(css("article h2")) == ["Bar KT"]
    expect tab.texts(css(".owners li")) == ["ann@example.com (ann)"]
  })
}

test "a manager says who owns a ranch, and a repairer can't" with scenarios, test_tabs {
  play(() => {
    (ray, (ann, ann_id)) = (repairer("ray"), invited("ann"))
    ranch_id = add_ranch(ray, "Bar K")
    expect not ray.open_tab("/ranches").is_visible("Choose owners of Bar K")
    expect ray.send(Server.ranches.change_owners(ranch_id, [ann_id], [])) fails e
      and e.message == "Only a manager can change who sees a well."

    tab = manager().open_tab("/ranches")
    tab.click("Choose owners of Bar K")
    tab.type("Owners", "ann@")
    tab.click("ann@example.com (ann)")
    tab.click("Save")
    expect tab.texts(css(".owners li")) == ["ann@example.com (ann)"]
    expect ann.send(Server.ranches.list()).map(ranch => ranch.id) == [ranch_id]
  })
}

test "a dialog that's out of date doesn't let a former owner back in" with scenarios, test_tabs {
  play(() => {
    (office, (ann, ann_id), _) = (manager(), invited("ann"), invited("bo"))
    ranch_id = add_ranch(office, "Bar K")
    office.send(Server.ranches.change_owners(ranch_id, [ann_id], []))
    tab = office.open_tab("/ranches")
    tab.click("Choose owners of Bar K")
    office.send(Server.ranches.change_owners(ranch_id, [], [ann_id]))
    tab.type("Owners", "bo@")
    tab.click("bo@example.com (bo)")
    tab.click("Save")
    expect tab.texts(css(".owners li")) == ["bo@example.com (bo)"]
    expect ann.send(Server.ranches.list()).is_empty()
  })
}

test "an owner whom a manager removes loses the well, even on an open screen"
    with scenarios, test_tabs {
  play(() => {
    (ray, _, well) = house_well()
    bo = owner_of(ray.send(Server.wells.one(well)).ranch_id, "bo")
    (home, tab) = (bo.open_tab("/wells/{well}"), manager().open_tab("/ranches"))
    expect tab.texts(css(".owners li")) == ["ann@example.com (ann)", "bo@example.com (bo)"]
    expect home.is_visible("House")
    tab.click("Choose owners of Bar K")
    tab.press_in("Owners", "backspace")
    tab.click("Save")
    expect tab.texts(css(".owners li")) == ["ann@example.com (ann)"]
    expect becomes_true(15s, () => home.is_visible("There's no such well, or it isn't yours."))
    expect not home.screen().contains("House")
  })
}

test "a stranger who puts Bo's address in his name isn't offered as Bo" with scenarios, test_tabs {
  play(() => {
    (office, mal, _) = (manager(), joined("mal"), invited("bo"))
    _ = mal.send(Server.account.rename(Edit.of("mal", "Bo (bo@example.com)")))
    _ = add_ranch(office, "Bar K")
    tab = office.open_tab("/ranches")
    tab.click("Choose owners of Bar K")
    tab.type("Owners", "bo@example.com")
    expect tab.count(css("[role=option]")) == 1
    tab.click(css("[role=option]"))
    tab.click("Save")
    expect office.send(Server.ranches.list())[0].owners.map(it => it.name) == ["bo"]
  })
}

test "a manager can tell apart two owners who have one name" with scenarios, test_tabs {
  play(() => {
    (ray, ann, well) = house_well()
    mal = owner_of(ray.send(Server.wells.one(well)).ranch_id, "mal")
    _ = mal.send(Server.account.rename(Edit.of("mal", "ann")))
    tab = manager().open_tab("/ranches")
    tab.click("Choose owners of Bar K")
    expect tab.texts(css(".chip")).map(chip => chip.contains("mal@example.com")) == [false, true]
    tab.press_in("Owners", "backspace")
    tab.click("Save")
    expect ann.send(Server.wells.list()).size == 1 and mal.send(Server.wells.list()).is_empty()
  })
}
