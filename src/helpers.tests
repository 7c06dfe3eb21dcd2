// Sets up what a scene needs, by the calls that the page would send.
import server/scenarios { TestClient }
import ../share/places { PlaceName, RanchDetails, WellDetails }
import ../share/report { Report }
import ./account { signed_in }
import ./notes
import ./people { invited }
import ./ranches
import ./wells

pub fn manager() -> TestClient { signed_in("admin") }
pub fn repairer(name: Str) -> TestClient { invited(name, :repairer).0 }

pub fn add_ranch(crew: TestClient, name: PlaceName) -> Text {
  crew.send(Server.ranches.add(RanchDetails { name }))
}

pub fn owner_of(ranch_id: Str, name: Str) -> TestClient {
  (owner, id) = invited(name)
  manager().send(Server.ranches.change_owners(ranch_id, [id], []))
  owner
}

pub fn add_well(crew: TestClient, ranch_id: Str, name: PlaceName) -> Text {
  crew.send(Server.wells.add(ranch_id, WellDetails { name }))
}

pub fn add_note(crew: TestClient, well_id: Str, note: Report) {
  _ = crew.send(Server.notes.add(well_id, note))
}

// Returns Ray the repairer, Ann who owns the Bar K, and the id of its house well.
pub fn house_well() -> (TestClient, TestClient, Text) {
  ray = repairer("ray")
  ranch_id = add_ranch(ray, "Bar K")
  (copy ray, owner_of(ranch_id, "ann"), add_well(ray, ranch_id, "House"))
}
