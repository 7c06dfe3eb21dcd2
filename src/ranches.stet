// The ranches that the crew works on.
import calls
import unicode
import server/backend { Tx, User }
import ../share/places { RanchDetails }
import ./access
import ./state { Ranch, State }

pub data ListedRanch { key id: Text, details: RanchDetails }

export query list(user: User, db: State) -> List<ListedRanch> {
  listed = access.ranches(db, user).map(((id, ranch)) => ListedRanch { id, details: ranch.details })
  listed.sorted_by(ranch => unicode.name_key(ranch.details.name))
}

export mutation add(user: User, edit db: State, edit tx: Tx, details: RanchDetails) -> Text {
  access.check_crew(tx)
  id = tx.new_id()
  check_name_is_free(db, user, id, details.name)
  db.ranches.insert(id, Ranch { details })
  id
}

// The crew picks a ranch by its name, so a second one could put a well in a stranger's list.
fn check_name_is_free(db: State, user: User, id: Str, name: Str) {
  for (other_id, other) in access.ranches(db, user) {
    if other_id != id and unicode.name_key(other.details.name) == unicode.name_key(name) {
      fail calls.invalid("There's already a ranch with that name.", field: "name")
    }
  }
}
