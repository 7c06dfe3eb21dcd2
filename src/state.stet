// What the server saves, and the rules that it follows. Rows are held in memory, and each change is
// synced to a log on disk before the reply is sent.
import time { Date }
import server/members
import server/private_rows { Private }
import server/saved_state
import server/store
import ../share/flags { Flag }
import ../share/logbook { Direction }
import ../share/places { RanchDetails, WellDetails }
import ../share/report { Report }
import ./names { is_plain, key_of }
import ./roles { Role }

// A form shows the message that follows each `where`.
pub type UserName = Text
  where not it.is_blank() and it.char_count() <= 100, "Enter a name of up to 100 characters."

// `owner_ids` are the accounts that may read its wells.
pub data Ranch { details: RanchDetails, owner_ids: List<Text> = [] }

pub data Well { details: WellDetails }

// Who wrote something, and when. `name` is what they were called then.
pub data Signature { user_id: Text, name: Text, at: Moment }

// A move saves two versions: the one that strikes out the old note, and the new note's first. Each
// has the key of the `other`.
pub data Move { direction: Direction, other: (Text, Int, Int) }

// A note as it was first entered, or as it was corrected or struck out for that `reason`.
pub data Version {
  report: Report,
  is_struck: Bool,
  reason: Text,
  signed: Signature,
  move: Move? = none,
}

// Why the note with that number had that flag.
pub data Explanation { number: Int, flag: Flag, reason: Text, signed: Signature }

// Why an explanation was taken back.
pub data Retraction { reason: Text, signed: Signature }

// A version, an explanation or a retraction: whatever the crew writes about a well.
pub trait Signed: Copy + Owned + Equal { signature(self) -> Signature uses nothing }

pub Version is Signed {
  fn signature(self) -> Signature { @signed }
}

pub Explanation is Signed {
  fn signature(self) -> Signature { @signed }
}

pub Retraction is Signed {
  fn signature(self) -> Signature { @signed }
}

// Finds what has been signed, by the key of the name and then by the account. It has K and T only
// so that its one line can serve all three tables.
pub data Signers<K, T> { signer: store.Index<(Text, Text)> }

pub Signers<K: store.SavedKey, T: Signed> is store.Indexes<K, Private<T>> {
  fn add_keys(edit self, _key: K, row: Private<T>) {
    signed = row.read_for_index(@signer).signature()
    @signer.add((key_of(signed.name), signed.user_id))
  }
}

// A table whose rows can be found by who signed them.
pub type SignedTable<K: store.SavedKey, T: Signed> =
  store.Table<K, Private<T>, store.InMemory, Signers<K, T>>

pub type State {
  // By user id. Show these to others, and not email addresses.
  pub names: store.Table<Text, UserName> = store.Table(),
  pub ranches: store.Table<Text, Ranch> = store.Table(),  // by id

  // By id. A row's `owner` is the id of its ranch.
  pub wells: store.Table<Text, Private<Well>> = store.Table(),

  // By the well's id, the note's number and the revision. A row's `owner` is the id of its well.
  pub versions: SignedTable<(Text, Int, Int), Version> = store.Table(),

  // By the well's id and then its own. These are owned by their well too.
  pub explanations: SignedTable<(Text, Text), Explanation> = store.Table(),

  // Each has the key and the owner of the explanation that it takes back.
  pub retractions: SignedTable<(Text, Text), Retraction> = store.Table(),
}

pub State is store.Tables

// Whether some other account has signed anything with that name, or one like it.
pub fn State.has_another_signer(self, name: Str, user_id: Str) -> Bool {
  key = key_of(name)
  is_signed_by_another(@versions, key, user_id)
    or is_signed_by_another(@explanations, key, user_id)
    or is_signed_by_another(@retractions, key, user_id)
}

fn is_signed_by_another<K: store.SavedKey, T: Signed>(
  rows: SignedTable<K, T>,
  name_key: Text,
  user_id: Text,
) -> Bool {
  signers = rows.all_by(it => it.signer).under(name_key)
  own = (name_key, user_id)

  // Looking on each side of the account's own rows saves going through them.
  signers.before(own).limit(1).count() > 0 or signers.after(own).limit(1).count() > 0
}

pub fn State.may_sign_as(self, name: Str, user_id: Str) -> Bool {
  is_plain(name) and not @has_another_signer(name, user_id)
}

// Whether some other account has that name or one like it, or has signed with it.
pub fn State.is_anothers_name(self, name: Str, user_id: Str) -> Bool {
  key = key_of(name)
  @names.all().to_list().any(((id, other)) => id != user_id and key_of(other) == key)
    or @has_another_signer(name, user_id)
}

pub const database = saved_state.Database<State>.new()

// Users sign in with an email address that they've shown is theirs. Their session is in a cookie.
pub const store_options: saved_state.Options = saved_state.Options {
  members: members.Options {
    token_transport: :cookie,
    names: :confirmed_emails,
    // This lets a manager who leaves be removed by another.
    top_role: Role.manager.rank(),
  },
}

pub State is saved_state.Stored {
  keeps_members = true
  keeps_jobs = true
  staff_role = Role.repairer.rank()  // The lowest rank for an export that takes `Staff`.

  // This runs after every change, whichever mutation, job or sign-up made it. If a rule is broken,
  // nothing is saved, and `stet prove` shows that no mutation can break one.
  fn rules(before: State, after: State, edit tx: saved_state.Tx) {
    State { names, ranches, wells, versions, explanations, retractions } = after
    (is_crew, is_manager) = (roles.is_crew(tx.role), roles.is_manager(tx.role))

    only_own_name = names.all_changes(before.names, (member_id, _, _) => member_id == tx.user_id)
    tx.guard_rule("only the crew can set someone else's name", only_own_name or is_crew)

    // This goes by the account's role now. `tx.role` is from when the request began.
    takes_own_name = names.all_changes(before.names, (member_id, old_name, new_name) => {
      chosen = new_name else return true
      old_name is none
        or not roles.is_crew(tx.members.get(member_id)?.role else 0)
        or (is_plain(chosen) and not before.is_anothers_name(chosen, member_id))
    })

    kept_own_name = tx.keeps_rule("nobody on the crew changes to another's name", takes_own_name)
    proved require kept_own_name

    is_untouched = ranches.all_changes(before.ranches, (_, _, _) => false)
      and wells.all_changes(before.wells, (_, _, _) => false)
      and versions.all_changes(before.versions, (_, _, _) => false)
      and explanations.all_changes(before.explanations, (_, _, _) => false)
      and retractions.all_changes(before.retractions, (_, _, _) => false)
    kept_crew = tx.keeps_rule("only the crew changes the records", is_crew or is_untouched)
    proved require kept_crew

    same_owners = ranches.all_changes(before.ranches, (_, old_ranch, new_ranch) => {
      (old_ranch?.owner_ids else []) == (new_ranch?.owner_ids else [])
    })

    none_moved = wells.all_changes(before.wells, (_, old_well, new_well) => {
      old_well is none or old_well?.owner == new_well?.owner
    })

    kept_readers = tx.keeps_rule(
      "only a manager decides who sees a well",
      is_manager or (same_owners and none_moved),
    )
    proved require kept_readers

    only_added = versions.all_old_rows(before.versions, _ => false)
      and explanations.all_old_rows(before.explanations, _ => false)
      and retractions.all_old_rows(before.retractions, _ => false)
    kept_originals = tx.keeps_rule("what a note said is never changed or lost", only_added)
    proved require kept_originals

    // A note is read by way of its well, and a well by way of its ranch.
    none_removed = ranches.all_changes(before.ranches, (_, _, ranch) => ranch is not none)
      and wells.all_changes(
        before.wells,
        (_, _, well) => well is some(kept) and ranches.has(kept.owner),
      )
    kept_reachable = tx.keeps_rule("a well never goes, or loses its ranch", none_removed)
    proved require kept_reachable

    none_ahead = versions.all_changes(before.versions, (_, _, added) => {
      stored = added else return true
      stored.read(private_rows.read_as(stored.owner)) is some(version)
        and not is_future(version.report.date, tx.now)
    })

    kept_dates = tx.keeps_rule("no note is dated in the future", none_ahead)
    proved require kept_dates

    // A reader sees just the name, so that has to be the writer's as well as the account.
    name = before.names.get(tx.user_id) else ""
    writer = Signature { user_id: tx.user_id, name, at: tx.now }
    is_signed = versions.all_changes(before.versions, (_, _, added) => {
      stored = added else return true
      stored.read(private_rows.read_as(stored.owner))?.signed == writer
    })
      and explanations.all_changes(before.explanations, (_, _, added) => {
        stored = added else return true
        stored.read(private_rows.read_as(stored.owner))?.signed == writer
      })
      and retractions.all_changes(before.retractions, (_, _, added) => {
        stored = added else return true
        stored.read(private_rows.read_as(stored.owner))?.signed == writer
      })

    kept_signed = tx.keeps_rule("what's written is signed by its writer", is_signed)
    proved require kept_signed

    signs_nothing = versions.all_changes(before.versions, (_, _, _) => false)
      and explanations.all_changes(before.explanations, (_, _, _) => false)
      and retractions.all_changes(before.retractions, (_, _, _) => false)
    kept_names_apart = tx.keeps_rule(
      "nobody signs with another's name",
      signs_nothing or before.may_sign_as(name, tx.user_id),
    )
    proved require kept_names_apart

    is_whole =
      versions.all_changes(before.versions, (key, _, _) => is_whole_move(before, after, key))
    kept_whole = tx.keeps_rule("a note leaves one well just as it arrives at another", is_whole)
    proved require kept_whole

    stays_moved = versions.all_changes(before.versions, (key, _, _) => {
      previous_version(after, key)?.move?.direction != :to
    })

    kept_moved = tx.keeps_rule("a note that was moved away is never amended", stays_moved)
    proved require kept_moved
  }

  // These hold of all the rows, even those from another release or a backup.
  fn invariants(before: State, after: State, edit checks: saved_state.Checks) {
    State { wells, versions, explanations, retractions, .. } = after

    // Otherwise a note would be lost to its readers, or would stop them from opening another well.
    is_filed = versions.all_changes(before.versions, (key, _, version) => {
      version is none or (version?.owner == key.0 and wells.has(key.0))
    })
      and explanations.all_changes(before.explanations, (key, _, explanation) => {
        explanation is none or (explanation?.owner == key.0 and wells.has(key.0))
      })
      and retractions.all_changes(before.retractions, (key, _, retraction) => {
        retraction is none or (retraction?.owner == key.0 and wells.has(key.0))
      })

    kept_filed = checks.keeps_rule("a note is filed under the well that owns it", is_filed)
    proved require kept_filed

    // A version that was slipped in below the others would be shown as the original.
    is_in_turn = versions.all_changes(before.versions, (key, _, version) => {
      (well_id, number, revision) = key
      if revision == 1 {
        version is none or number == 1 or versions.has((well_id, number - 1, 1))
      } else {
        version is none or versions.has((well_id, number, revision - 1))
      }
    })

    checks.guard_rule("notes and their versions are numbered from 1, with no gaps", is_in_turn)
  }
}

// If the version with that key is one end of a move, this change also saved the other end, on
// another well. The note that left was standing and is struck out, and the new one says the same.
fn is_whole_move(before: State, after: State, key: (Text, Int, Int)) -> Bool {
  Move { direction, other } = version_at(after, key)?.move else return true
  (from, to) = if direction is :to { (key, other) } else { (other, key) }
  from.0 != to.0
    and to.2 == 1
    and not before.versions.has(other)
    and previous_version(before, from) is some(was)
    and version_at(after, from) is some(left)
    and version_at(after, to) is some(arrived)
    and left.move == Move { direction: :to, other: to }
    and arrived.move == Move { direction: :from, other: from }
    and (was.is_struck, left.is_struck, arrived.is_struck) == (false, true, false)
    and left.report == was.report
    and arrived.report == was.report
}

// This opens any well's notes, so src/main.stet lets only the rules call it.
fn version_at(db: State, key: (Text, Int, Int)) -> Version? {
  stored = try db.versions.get(key)
  copy try stored.read(private_rows.read_as(stored.owner))
}

fn previous_version(db: State, key: (Text, Int, Int)) -> Version? {
  (well_id, number, revision) = key
  if revision > 1 { version_at(db, (well_id, number, revision - 1)) } else { none }
}

// The server doesn't know the crew's time zone, so a day counts once it has begun anywhere.
pub fn is_future(day: Date, now: Moment) -> Bool { day.start_of_day() > now + 14h }
