// Who may see and do what. Queries and mutations get their rows from these functions, and don't
// test the user themselves.
import calls
import server/backend { Tx, User }
import server/members { Member }
import server/private_rows { Reader }
import ../share/places { RanchDetails, WellDetails }
import ./roles
import ./state { Explanation, Ranch, Retraction, State, Version }

// What the page may offer someone.
pub data Rights { is_crew: Bool, is_manager: Bool }

pub fn rights(user: User) -> Rights {
  Rights { is_crew: roles.is_crew(user.role), is_manager: roles.is_manager(user.role) }
}

// Someone may have been promoted since their request began, which `user.role` wouldn't show.
pub fn is_on_crew(tx: Tx, user_id: Str) -> Bool {
  roles.is_crew(tx.members.get(user_id)?.role else 0)
}

pub fn check_crew(tx: Tx) {
  if not roles.is_crew(tx.role) {
    fail calls.forbidden("Only the repair crew can change these records.")
  }
}

pub fn check_manager(tx: Tx) {
  if not roles.is_manager(tx.role) {
    fail calls.forbidden("Only a manager can change who sees a well.")
  }
}

// Inviting someone again ends the link that they have, which could keep them from their wells.
pub fn check_may_invite(db: State, tx: Tx, user_id: Str) {
  claim succeeds == (roles.is_manager(tx.role) or not owns_a_ranch(db, user_id))

  if roles.is_manager(tx.role) { return }
  if db.ranches.all().to_list().any(((_, saved)) => saved.owner_ids.has(user_id)) {
    fail calls.forbidden("They already own a ranch here, so only a manager can send a new link.")
  }
}

// An owner isn't told the address of a fellow owner.
pub fn address_of(user: User, account: Member) -> Text? {
  if roles.is_crew(user.role) { account.name } else { none }
}

fn may_see(user: User, ranch: Ranch) -> Bool {
  roles.is_crew(user.role) or ranch.owner_ids.has(user.id)
}

// The claims ask this and not `may_see`, so that a slip there can't change the rule too.
pub spec fn is_let_in(db: State, user: User, ranch_id: Str) -> Bool {
  db.ranches.row(ranch_id) is some(saved)
    and (roles.is_crew(user.role) or saved.owner_ids.has(user.id))
}

pub spec fn may_open(db: State, user: User, well_id: Str) -> Bool {
  db.wells.row(well_id) is some(stored) and is_let_in(db, user, stored.owner)
}

pub spec fn owns_a_ranch(db: State, user_id: Str) -> Bool {
  any id: Text {
    db.ranches.row(id) is some(saved) and saved.owner_ids.has(user_id)
  }
}

// The ranches that the user may see, with their ids.
pub fn ranches(db: State, user: User) -> List<(Text, Ranch)> {
  claim every (id, saved) in result { is_let_in(db, user, id) and db.ranches.row(id) == saved }
  claim every id: Text {
    if is_let_in(db, user, id) {
      any listed in result { listed.0 == id }
    }
  }

  db.ranches.all().to_list().filter(((_, saved)) => may_see(user, saved))
}

pub fn ranch(db: State, user: User, id: Str) -> Ranch {
  claim succeeds == is_let_in(db, user, id)

  if db.ranches.get(id) is some(saved) and may_see(user, saved) { return saved }
  fail calls.not_found("There's no such ranch.")
}

// A well that the user may see. Only this module can make one, so a query can't skip the check.
pub check OpenWell {
  pub readonly id: Text,
  pub readonly ranch_id: Text,
  pub readonly ranch: RanchDetails,
  pub readonly details: WellDetails,
  reader: Reader,
}

pub fn open_well(db: State, user: User, id: Str) -> OpenWell? {
  claim (result is not none) == may_open(db, user, id)

  // It's that well as it's saved, and its reader opens no other well's notes.
  claim if result is some(opened) {
    saved_row = private_rows.Private(opened.ranch_id, state.Well { details: opened.details })
    opened.id == id
      and opened.reader.owner == id
      and db.wells.row(id) is some(row)
      and identical(row, saved_row)
  }

  stored = try db.wells.get(id)
  its_ranch = try db.ranches.get(stored.owner)
  if not may_see(user, its_ranch) { return none }
  saved = try stored.read(private_rows.read_as(stored.owner))
  OpenWell {
    id,
    ranch_id: stored.owner,
    ranch: its_ranch.details,
    details: saved.details,
    reader: private_rows.read_as(id),
  }
}

// Someone else's well gets the same answer as one that doesn't exist.
pub fn well(db: State, user: User, id: Str) -> OpenWell {
  claim succeeds == may_open(db, user, id)
  claim if succeeds { result.id == id }

  open_well(db, user, id) else fail calls.not_found("There's no such well, or it isn't yours.")
}

pub fn wells(db: State, user: User) -> List<OpenWell> {
  claim every opened in result { may_open(db, user, opened.id) }
  claim every id: Text {
    if may_open(db, user, id) {
      any opened in result { opened.id == id }
    }
  }

  db.wells.all().keys().filter_map(id => open_well(db, user, id))
}

pub data FiledVersion { number: Int, revision: Int, version: Version }

// What the store has for that revision of that note.
pub spec fn OpenWell.saved(self, db: State, number: Int, revision: Int) -> Version? {
  stored = try db.versions.row((@id, number, revision))
  copy try stored.read(@reader)
}

// Notes and their versions are numbered from 1 with no gaps, so these two count to the first gap.
pub fn OpenWell.next_number(self, db: State) -> Int {
  var number = 1
  while db.versions.has((@id, number, 1)) { number += 1 }
  number
}

pub fn OpenWell.newest_version(self, db: State, number: Int) -> FiledVersion? {
  claim if result is some(filed) {
    filed.revision >= 1
      and db.versions.row((@id, number, filed.revision)) is some(row)
      and identical(row, private_rows.Private(@reader.owner, filed.version))
  }

  var revision = 1
  while db.versions.has((@id, number, revision + 1)) { revision += 1 }
  stored = try db.versions.get((@id, number, revision))
  FiledVersion { number, revision, version: @contents(stored) }
}

// Every version of the well's notes and no others, by number and then by revision.
pub fn OpenWell.versions(self, db: State) -> List<FiledVersion> {
  claim every filed in result { @saved(db, filed.number, filed.revision) == filed.version }
  claim every number: Int, revision: Int {
    if db.versions.row((@id, number, revision)) is not none {
      any filed in result { filed.number == number and filed.revision == revision }
    }
  }

  claim every j in 0..result.size {
    every i in 0..j {
      (result[i].number, result[i].revision) < (result[j].number, result[j].revision)
    }
  }

  db.versions.all().under(@id).to_list().map((((_, number, revision), stored)) => FiledVersion {
    number,
    revision,
    version: @contents(stored),
  })
}

pub data FiledExplanation { id: Text, explanation: Explanation, retraction: Retraction? }

pub spec fn OpenWell.is_taken_back(self, db: State, explanation_id: Text) -> Bool {
  db.retractions.row((@id, explanation_id)) is not none
}

pub fn OpenWell.explanations(self, db: State) -> List<FiledExplanation> {
  claim every filed in result {
    (filed.retraction is not none) == @is_taken_back(db, filed.id)
  }

  db.explanations.all().under(@id).to_list().map(((key, stored)) => FiledExplanation {
    id: key.1,
    explanation: @contents(stored),
    retraction: db.retractions.get((@id, key.1)).map(row => @contents(row)),
  })
}

fn OpenWell.contents<T: Copy>(self, stored: private_rows.Private<T>) -> T {
  stored.read(@reader) else panic("a row under a well's id belongs to that well")
}
