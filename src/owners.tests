// These scenes choose and show a ranch's owners.
import calls { Edit }
import test_tabs { BrowserTab, css }
import server/scenarios { becomes_true, TestClient, wait }
import ./account { joined, UserName }
import ./helpers { add_ranch, add_well, house_well, manager, owner_of, repairer }
import ./main { play }
import ./people { invited }
import ./ranches
import ./wells

with scenarios, test_tabs

test "a manager says who owns a ranch, and a repairer can't" {
  play(() => {
    (ray, (ann, ann_id)) = (repairer("ray"), invited("ann"))
    ranch_id = add_ranch(ray, "Bar K")
    expect not ray.open_tab("/ranches").is_visible("Choose owners of Bar K")
    expect ray.send(Server.ranches.change_owners(ranch_id, [ann_id], [])) fails e
      and e.message == "Only a manager can change who sees a well."

    tab = manager().open_tab("/ranches")
    tab.click("Choose owners of Bar K")
    tab.type("Owners", "ann@")
    tab.click("ann@example.com (ann)")
    tab.click("Save")
    expect tab.texts(css(".owners li")) == ["ann@example.com (ann)"]
    expect ann.send(Server.ranches.list()).map(ranch => ranch.id) == [ranch_id]
  })
}

test "a dialog that's out of date doesn't let a former owner back in" {
  play(() => {
    (office, (ann, ann_id), _) = (manager(), invited("ann"), invited("bo"))
    ranch_id = add_ranch(office, "Bar K")
    office.send(Server.ranches.change_owners(ranch_id, [ann_id], []))
    tab = office.open_tab("/ranches")
    tab.click("Choose owners of Bar K")
    office.send(Server.ranches.change_owners(ranch_id, [], [ann_id]))
    tab.type("Owners", "bo@")
    tab.click("bo@example.com (bo)")
    tab.click("Save")
    expect tab.texts(css(".owners li")) == ["bo@example.com (bo)"]
    expect ann.send(Server.ranches.list()).is_empty()
  })
}

test "an owner whom a manager removes loses the well, even on an open screen" {
  play(() => {
    (ray, _, well) = house_well()
    bo = owner_of(ray.send(Server.wells.one(well)).ranch_id, "bo")
    (home, tab) = (bo.open_tab("/wells/{well}"), manager().open_tab("/ranches"))
    expect tab.texts(css(".owners li")) == ["ann@example.com (ann)", "bo@example.com (bo)"]
    expect home.is_visible("House")
    tab.click("Choose owners of Bar K")
    tab.press_in("Owners", "backspace")
    tab.click("Save")
    expect tab.texts(css(".owners li")) == ["ann@example.com (ann)"]
    expect becomes_true(15s, () => home.is_visible("There's no such well, or it isn't yours."))
    expect not home.screen().contains("House")
  })
}

test "a new ranch has no owner, and gets none whose invitation is withdrawn before Save" {
  play(() => {
    office = manager()
    office.send(Server.people.invite("Lee", "lee@example.com", :owner))
    _ = add_ranch(office, "Bar K")
    tab = office.open_tab("/ranches")
    expect tab.is_visible("No owner can see it yet") and tab.is_visible("No wells yet")
    tab.click("Choose owners of Bar K")
    tab.type("Owners", "zed")
    expect tab.is_visible("Nobody matches. You can invite them under People.")

    tab.type("Owners", "lee@example.com")
    tab.press("enter")
    office.send(Server.people.withdraw(people.id_of(office, "lee")))
    tab.click("Save")
    expect tab.has_text(css("dialog"), "One of those people has no account now.")
    expect office.send(Server.ranches.list())[0].owners.is_empty()
    expect tab.texts(css(".owners")) == ["No owner can see it yet"]
  })
}

// ## Among accounts whose addresses or names are alike

// Adds the Bar K and its house well, and opens "Choose owners" for it.
fn choosing_owners(office: TestClient) -> BrowserTab {
  _ = add_well(office, add_ranch(office, "Bar K"), "House")
  tab = office.open_tab("/ranches")
  tab.click("Choose owners of Bar K")
  tab
}

fn sees_house(reader: TestClient) -> Bool {
  reader.send(Server.wells.list()).any(well => well.name == "House")
}

test "Enter picks Ann by her whole address, though Joann's has it too and came first" {
  typed = each("ann@example.com", "Ann@Example.com ")
  play(() => {
    (joann, ann) = (joined("joann"), joined("ann"))
    tab = choosing_owners(manager())
    tab.type("Owners", typed)
    offered = tab.texts(css("[role=option]"))
    tab.press("enter")
    tab.click("Save")
    expect sees_house(ann) and not sees_house(joann)
    expect offered == ["ann@example.com (ann)", "joann@example.com (joann)"]
  })
}

test "Enter picks nobody by part of an address, but a click or the arrow keys do" {
  uses_arrows = each(false, true)
  play(() => {
    (joann, ann_mx) = (joined("joann"), joined("ann", domain: "example.com.mx"))
    tab = choosing_owners(manager())
    tab.type("Owners", "ann@example.com")
    tab.press("enter")
    tab.press("enter")
    expect not sees_house(joann) and not sees_house(ann_mx)
    expect tab.is_visible("Who owns Bar K?") and tab.count(css(".chip")) == 0

    if uses_arrows {
      tab.press("down")
      tab.press("enter")
    } else {
      tab.click("joann@example.com (joann)")
    }

    tab.click("Save")
    expect sees_house(joann) and not sees_house(ann_mx)
  })
}

// Some have Ann's address inside theirs, or one that only an accent sets apart. The last begins
// with the sign for kelvins, whose lower case is k.
const addresses: List<Text> = [
  "joann@example.com",
  "ann@example.com.mx",
  "\u{e4}nn@example.com",
  "ann@example.com",
  "Bo@Example.com",
  "\u{212a}im@example.com",
]

// Each address, as it is and in capitals between spaces, and then some that are nobody's.
fn things_to_type() -> List<Text> {
  addresses.flat_map(it => [copy it, " {it.upper_ascii()}  "].list())
    + ["", "  ", "ann", "ann@", "nn@example.com", "ann@example.co", "kim@example.com", "Ann Smith"]
}

// Returns their addresses, and leaves the ranch with just the owners in `kept_ids`.
fn remove_new_owners(office: TestClient, kept_ids: [Text]) -> List<Text> {
  ranch = copy office.send(Server.ranches.list())[0]
  new_ids = ranch.owners.map(owner => owner.id).filter(id => not kept_ids.has(id))
  office.send(Server.ranches.change_owners(ranch.id, kept_ids.list(), new_ids))
  office.send(Server.people.list()).filter(it => new_ids.has(it.id)).map(it => it.email)
}

test "whatever is typed, Enter gives the ranch to the account with that whole address, and no other" {
  set_time_limit(3m)
  (is_anns, leaves_field) = (each(false, true), each(false, true))
  play(() => {
    office = manager()
    for address in addresses {
      office.send(Server.people.invite("Ann Smith", address, :owner))
    }

    kept_ids = if is_anns { [people.id_of(office, "ann")].list() } else { [] }
    tab = choosing_owners(office)
    tab.click("Cancel")
    _ = remove_new_owners(office, kept_ids)
    var mistakes = List<Text>()
    for typed in things_to_type() {
      wait(3s)
      tab.click("Choose owners of Bar K")
      tab.type("Owners", typed)
      if leaves_field { tab.press("tab") }
      tab.press_in("Owners", "enter")
      if tab.is_visible("Owners") { tab.press("enter") }
      if tab.is_visible("Owners") { tab.press_in("Cancel", "enter") }

      meant = addresses
        .filter(it => it.lower_ascii() == typed.trim().lower_ascii())
        .filter(it => not (is_anns and it == "ann@example.com"))
      given = remove_new_owners(office, kept_ids)
      if given != meant { mistakes.push("'{typed}' gave it to [{given.join(", ")}]") }
    }

    expect mistakes == []
  })
}

const pick_or_clear = "Pick someone from the list, or clear the field."

test "Save stops at an address that was typed but not picked, and works once it's picked" {
  play(() => {
    ((_, ann, _), bo) = (house_well(), joined("bo"))
    tab = manager().open_tab("/ranches")
    tab.click("Choose owners of Bar K")
    tab.click("Remove: ann@example.com (ann)")
    tab.type("Owners", "bo@example.com")
    tab.click("Save")
    expect tab.is_visible("Who owns Bar K?") and tab.is_visible(pick_or_clear)
    expect sees_house(ann) and not sees_house(bo)

    tab.click("Owners")
    tab.click("bo@example.com (bo)")
    tab.click("Save")
    expect sees_house(bo) and not sees_house(ann)
  })
}

test "Save closes the dialog only if it saved all that the dialog showed, and else saves nothing" {
  set_time_limit(3m)
  play(() => {
    office = manager()
    for address in addresses {
      office.send(Server.people.invite("Ann Smith", address, :owner))
    }

    tab = choosing_owners(office)
    var mistakes = List<Text>()
    for typed in things_to_type() {
      tab.type("Owners", "bo@example.com")
      tab.press("enter")
      tab.type("Owners", typed)
      tab.press_in("Save", "enter")
      is_stopped = tab.is_visible(pick_or_clear) and tab.value("Owners") == typed
      is_closed = not tab.is_visible("Who owns Bar K?")
      given = remove_new_owners(office, [])
      is_right = if typed.is_blank() {
        is_closed and given == ["Bo@Example.com"]
      } else {
        is_stopped and given.is_empty()
      }

      if not is_right { mistakes.push("'{typed}' gave it to [{given.join(", ")}]") }
      if not is_closed { tab.press_in("Cancel", "enter") }
      wait(3s)
      tab.click("Choose owners of Bar K")
    }

    expect mistakes == []
  })
}

test "a ranch's card gives the crew each owner's address, and gives an owner nobody else's" {
  play(() => {
    (ray, ann, well) = house_well()
    bo = owner_of(ray.send(Server.wells.one(well)).ranch_id, "bo")
    _ = ann.send(Server.account.rename(Edit.of("ann", "Bo Smith")))
    for crew in [manager(), ray] {
      tab = crew.open_tab("/ranches")
      expect tab.has_text(css("article"), "ann@example.com (Bo Smith)")
      expect tab.has_text(css("article"), "bo@example.com (bo)")
      tab.resize(390, 800)
      expect not tab.overflows_horizontally(css("html, article"))
    }

    home = bo.open_tab("/")
    for path in ["/wells/{well}", "/people", "/ranches"] { home.visit(path) }
    expect home.is_visible("Owned by Bo Smith and bo")
    expect not home.received_text().contains("ann@")
  })
}

// One of these names turns what follows it backward, and one reads as a second owner.
test "on any screen, the crew sees an owner's name only after their address, and last on its line" {
  name: UserName = each("Zed", "Zed \u{202e}", "Zed) and bo@example.com (Bo")
  address: Text = each("mal@example.com", "m\u{430}l@example.com")
  play(() => {
    ((_, _, well), office) = (house_well(), manager())
    office.send(Server.people.invite(name, address, :owner))
    ranch = copy office.send(Server.ranches.list())[0]
    ann_id = copy ranch.owners[0].id
    mal_id =
      copy office.send(Server.people.list()).first_where(it => it.email == address)?.id else ""
    office.send(Server.ranches.change_owners(ranch.id, [mal_id, ann_id], [ann_id]))

    tab = office.open_tab("/")
    var lines = List<Text>()
    for path in ["/", "/wells/{well}", "/people", "/ranches"] {
      tab.visit(path)
      lines += tab.texts(css("p, li, td, dd"))
    }

    // The dialog's own list of accounts never comes.
    tab.set_network(:offline)
    tab.click("Choose owners of Bar K")
    lines += tab.texts(css(".chip"))

    naming_him = lines.filter(line => line.contains("Zed"))
    expect naming_him.filter(line => not line.starts_with(address) or line.contains("ann")) == []
    expect naming_him.size == 3
    for line in naming_him {
      expect line.contains("other than a to z") == not address.is_ascii()
    }
  })
}

test "a stranger who puts Bo's address in his name isn't offered as Bo" {
  play(() => {
    (office, mal, _) = (manager(), joined("mal"), invited("bo"))
    _ = mal.send(Server.account.rename(Edit.of("mal", "Bo (bo@example.com)")))
    _ = add_ranch(office, "Bar K")
    tab = office.open_tab("/ranches")
    tab.click("Choose owners of Bar K")
    tab.type("Owners", "bo@example.com")
    expect tab.count(css("[role=option]")) == 1
    tab.click(css("[role=option]"))
    tab.click("Save")
    expect office.send(Server.ranches.list())[0].owners.map(it => it.name) == ["bo"]
  })
}

test "a manager can tell apart two owners who have one name" {
  play(() => {
    (ray, ann, well) = house_well()
    mal = owner_of(ray.send(Server.wells.one(well)).ranch_id, "mal")
    _ = mal.send(Server.account.rename(Edit.of("mal", "ann")))
    tab = manager().open_tab("/ranches")
    tab.click("Choose owners of Bar K")
    expect tab.texts(css(".chip")).map(chip => chip.contains("mal@example.com")) == [false, true]
    tab.press_in("Owners", "backspace")
    tab.click("Save")
    expect ann.send(Server.wells.list()).size == 1 and mal.send(Server.wells.list()).is_empty()
  })
}

// A stranger chooses his name, but has to show that his address is his. One of those here has a
// Cyrillic o.
test "wherever a manager picks an account, its address comes first, and a disguised one is marked" {
  (name, address): (UserName, Text) = each(
    ("Bo (bo@example.com)", "mal@example.com"),
    ("Bo \u{202e}(moc.elpmaxe@ob)", "mal@example.com"),
    ("Bo", "b\u{43e}@example.com"),
  )
  play(() => {
    office = manager()
    office.send(Server.people.invite(name, address, :owner))
    _ = add_ranch(office, "Bar K")
    tab = office.open_tab("/people")
    var shown = [copy tab.texts(css("main li > div"))[1]].list()
    tab.click("Ranches")
    tab.click("Choose owners of Bar K")
    tab.type("Owners", "Bo")
    shown += tab.texts(css("[role=option]"))
    tab.click(css("[role=option]"))
    tab.click("Save")
    tab.click("Choose owners of Bar K")
    shown += tab.texts(css(".chip"))

    expect shown.size == 3
    for text in shown {
      expect text.starts_with(address)
      expect text.contains("letters other than a to z") == (address != "mal@example.com")
    }
  })
}
