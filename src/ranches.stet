// The ranches that the crew works on, and who owns each.
import calls { Edit }
import server/backend { Tx, User }
import server/members { Members }
import server/saved_state
import ../share/places { RanchDetails }
import ./access
import ./names { place_key }
import ./roles
import ./state { database, Ranch, State }

// Only the crew is sent `email`.
pub data Owner { key id: Text, name: Text, email: Text? }
pub data ListedRanch { key id: Text, details: RanchDetails, owners: List<Owner> }

// A query that takes `db` can't read the accounts, which have the addresses.
export query list(user: User) -> List<ListedRanch> {
  // So what `listed` claims is true of the reply too.
  claim succeeds
    and last saved_state.Database<State>.state returned db
    and last saved_state.Database<State>.members returned accounts
    and result == listed(db, accounts, user)

  listed(database.state(), database.members(), user)
}

fn listed(db: State, accounts: Members, user: User) -> List<ListedRanch> {
  claim every ranch in result { access.is_let_in(db, user, ranch.id) }
  claim result.size == access.ranches(db, user).size
  claim every ranch in result {
    every owner in ranch.owners { (owner.email is not none) == roles.is_crew(user.role) }
  }

  found = access.ranches(db, user).map(((id, ranch)) => ListedRanch {
    id,
    details: ranch.details,
    owners: ranch.owner_ids.filter_map(owner_id => as_owner(db, accounts, user, owner_id)),
  })

  found.sorted_by(ranch => place_key(ranch.details.name))
}

// Someone whose invitation was withdrawn has no name or account any more, and is left out.
fn as_owner(db: State, accounts: Members, user: User, id: Str) -> Owner? {
  (name, account) = (try db.names.get(id), try accounts.get(id))
  Owner { id, name, email: access.address_of(user, account) }
}

export mutation add(user: User, edit db: State, edit tx: Tx, details: RanchDetails) -> Text {
  access.check_crew(tx)
  id = tx.new_id()
  check_name_is_free(db, user, id, details.name)
  db.ranches.insert(id, Ranch { details })
  id
}

export mutation update(
  user: User,
  edit db: State,
  edit tx: Tx,
  id: Text,
  change: Edit<RanchDetails>,
) -> RanchDetails {
  access.check_crew(tx)
  ranch = access.ranch(db, user, id)
  details = change.over(ranch.details)
  check_name_is_free(db, user, id, details.name)
  db.ranches.put(id, Ranch { ..ranch, details })
  details
}

// This takes just who was added and removed. A whole list from a screen that's out of date could
// let back in someone whom another manager has removed.
export mutation change_owners(
  user: User,
  edit db: State,
  edit tx: Tx,
  id: Text,
  added: List<Text>,
  removed: List<Text>,
) {
  access.check_manager(tx)
  var ranch = access.ranch(db, user, id)
  ranch.owner_ids.retain(owner_id => not removed.has(owner_id))
  for owner_id in added {
    if not db.names.has(owner_id) {
      fail calls.invalid("One of those people has no account now.")
    }

    if not ranch.owner_ids.has(owner_id) { ranch.owner_ids.push(owner_id) }
  }

  db.ranches.put(id, ranch)
}

// The crew picks a ranch by its name, so a second one could put a well in a stranger's list.
fn check_name_is_free(db: State, user: User, id: Str, name: Str) {
  for (other_id, other) in access.ranches(db, user) {
    if other_id != id and place_key(other.details.name) == place_key(name) {
      fail calls.invalid("There's already a ranch with that name.", field: "name")
    }
  }
}
