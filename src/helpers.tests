// What the scenes share. Only those for getting an account are elsewhere, in account.tests and
// people.tests.
import calls { Edit, Seen }
import test_tabs { BrowserTab, css }
import server/scenarios { TestClient }
import ../share/pipe { steel }
import ../share/places { PlaceName, RanchDetails, WellDetails }
import ../share/report { added, changed, Depth, pulled, Report }
import ./account { signed_in }
import ./notes
import ./people { invited }
import ./ranches
import ./wells

// ## Setting up, by the calls that the page would send

pub fn manager() -> TestClient { signed_in("admin") }
pub fn repairer(name: Str) -> TestClient { invited(name, :repairer).0 }

pub fn add_ranch(crew: TestClient, name: PlaceName) -> Text {
  crew.send(Server.ranches.add(RanchDetails { name }))
}

pub fn owner_of(ranch_id: Str, name: Str) -> TestClient {
  (owner, id) = invited(name)
  manager().send(Server.ranches.change_owners(ranch_id, [id], []))
  owner
}

pub fn add_well(crew: TestClient, ranch_id: Str, name: PlaceName) -> Text {
  crew.send(Server.wells.add(ranch_id, WellDetails { name }))
}

pub fn add_note(crew: TestClient, well_id: Str, note: Report) {
  _ = crew.send(Server.notes.add(well_id, note))
}

pub fn set_drilled_depth(crew: TestClient, well: Str, drilled_depth: Depth?) {
  details = crew.send(Server.wells.one(well)).details
  change = Edit.of(details, WellDetails { ..details, drilled_depth })
  _ = crew.send(Server.wells.update(well, change))
}

// Moves a note that has never been amended, and returns its new number.
pub fn move_note(crew: TestClient, well_id: Str, number: Int, to_id: Str) -> Int {
  crew.send(Server.notes.move(well_id, number, Seen.of(1), to_id, "Wrong well"))
}

// ## Wells to start from

// Returns Ray the repairer, Ann who owns the Bar K, and the id of its house well.
pub fn house_well() -> (TestClient, TestClient, Text) {
  ray = repairer("ray")
  ranch_id = add_ranch(ray, "Bar K")
  (copy ray, owner_of(ranch_id, "ann"), add_well(ray, ranch_id, "House"))
}

pub fn lowering(joints: Int = 2) -> Report {
  work = changed("2020-01-01", [added(joints, steel)])
  Report { ..work, water_level: 180.0, remarks: "Lowered for the drought" }
}

pub data House { ray: TestClient, tom: TestClient, ann: TestClient, house: Text }

// As `house_well`, with Tom on the crew too. Note 1 is Ray's pull of 2010, and note 2 `lowering()`.
pub fn house_of_357_ft(is_lowered_by_tom: Bool = false) -> House {
  ((ray, ann, house), tom) = (house_well(), repairer("tom"))
  add_note(ray, house, pulled("2010-01-01", [(15, steel, :new)]))
  add_note(if is_lowered_by_tom { tom } else { ray }, house, lowering())
  House { ray, tom, ann, house }
}

pub data BarK { ray: TestClient, tom: TestClient, ann: TestClient, house: Text, barn: Text }

// That House, drilled to 400 ft, and beside it Barn, which is 210 ft and drilled to 250.
pub fn bar_k(is_lowered_by_tom: Bool = false) -> BarK {
  House { ray, tom, ann, house } = house_of_357_ft(is_lowered_by_tom: is_lowered_by_tom)
  barn = add_well(ray, ray.send(Server.wells.one(house)).ranch_id, "Barn")
  add_note(ray, barn, pulled("2010-01-01", [(10, steel, :new)]))
  set_drilled_depth(ray, house, 400.0)
  set_drilled_depth(ray, barn, 250.0)
  BarK { ray, tom, ann, house, barn }
}

pub fn second_pull() -> Report {
  pulled("2020-01-01", [
    (8, steel, :put_back),
    (1, steel, :left_out),
    (2, steel, :new),
    (6, steel, :put_back),
  ])
}

// As `house_well`, with a string that was set in 2010 and mended in 2020.
pub fn twice_pulled_well() -> (TestClient, TestClient, Text) {
  (ray, ann, well) = house_well()
  add_note(ray, well, pulled("2010-01-01", [(15, steel, :new)]))
  add_note(ray, well, second_pull())
  (ray, ann, well)
}

// What `ages` reads of that well.
pub const twice_pulled_ages: List<Text> = ["8 since 2010", "2 since 2020", "6 since 2010"]

// ## Filling in and reading the page

pub fn type_line(tab: BrowserTab, line: Int, joints: Str, feet: Str, material: Str) {
  tab.type("Joints, line {line}", joints)
  tab.type("Feet each, line {line}", feet)
  tab.type("Material, line {line}", material)
}

// Types lines of the usual pipe over a new form's one blank line.
pub fn type_pull(tab: BrowserTab, date: Str, lines: [(Int, Str)]) {
  tab.type("Date of the work", date)
  tab.click("Pulled the whole string")
  for at, (joints, fate) in lines {
    if at > 0 { tab.click("Add a line") }
    tab.type("It was, line {at + 1}", fate)
    tab.type("Joints, line {at + 1}", "{joints}")
  }
}

// The rows of "Pipe by age", without the words that nearly all of them have.
pub fn ages(tab: BrowserTab) -> List<Text> {
  tab.texts(css(".ages tbody td")).chunks(2).map(cells => {
    cells.join(" ").replace(" × 21 ft of 1¼ in galvanized", "").replace("Jan 1, ", "")
  })
}

// A well's depth, last full count and water level.
pub fn figures(tab: BrowserTab) -> List<Text> { tab.texts(css(".stats dt + dd")) }

// What the list of wells has under that heading, from the top down.
pub fn list_column(tab: BrowserTab, heading: Str) -> List<Text> {
  // A heading that's sorted by ends in its place among the sorts.
  at = tab.texts(css("thead th")).find_where(it => it.starts_with(heading))
    else panic("the list has no such column")
  tab.texts(css("tbody td:nth-child({at + 1})"))
}

// What the reader's list of wells says of that well, under each of those headings.
pub fn list_row(reader: TestClient, well: Str, headings: [Str]) -> List<Text> {
  tab = reader.open_tab("/")
  at = list_column(tab, "Well").find(Text(well)) else panic("that well isn't listed")
  headings.map(heading => copy list_column(tab, heading)[at])
}

pub fn depth_and_verdict(reader: TestClient, well: Str = "House") -> List<Text> {
  list_row(reader, well, ["Pump depth", "Record"])
}
