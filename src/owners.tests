// These scenes choose a ranch's owners, among accounts whose addresses are alike.
import test_tabs { BrowserTab, css }
import server/scenarios { TestClient }
import ./account { joined }
import ./helpers { add_ranch, add_well, manager }
import ./main { play }
import ./wells

with scenarios, test_tabs

// Adds the Bar K and its house well, and opens "Choose owners" for it.
fn choosing_owners(office: TestClient) -> BrowserTab {
  _ = add_well(office, add_ranch(office, "Bar K"), "House")
  tab = office.open_tab("/ranches")
  tab.click("Choose owners of Bar K")
  tab
}

fn sees_house(reader: TestClient) -> Bool {
  reader.send(Server.wells.list()).any(well => well.name == "House")
}

test "Enter picks Ann by her whole address, though Joann's has it too and came first" {
  typed = each("ann@example.com", "Ann@Example.com ")
  play(() => {
    (joann, ann) = (joined("joann"), joined("ann"))
    tab = choosing_owners(manager())
    tab.type("Owners", typed)
    offered = tab.texts(css("[role=option]"))
    tab.press("enter")
    tab.click("Save")
    expect sees_house(ann) and not sees_house(joann)
    expect offered == ["ann@example.com (ann)", "joann@example.com (joann)"]
  })
}

test "Enter picks nobody by part of an address, but a click or the arrow keys do" {
  uses_arrows = each(false, true)
  play(() => {
    (joann, ann_mx) = (joined("joann"), joined("ann", domain: "example.com.mx"))
    tab = choosing_owners(manager())
    tab.type("Owners", "ann@example.com")
    tab.press("enter")
    tab.press("enter")
    expect not sees_house(joann) and not sees_house(ann_mx)
    expect tab.is_visible("Who owns Bar K?") and tab.count(css(".chip")) == 0

    if uses_arrows {
      tab.press("down")
      tab.press("enter")
    } else {
      tab.click("joann@example.com (joann)")
    }

    tab.click("Save")
    expect sees_house(joann) and not sees_house(ann_mx)
  })
}
