// What the server saves. Rows are held in memory, and each change is synced to a log on disk before
// the reply is sent. The rules that a change has to pass are listed at the end.
part rules

import time { Date }
import server/members
import server/private_rows { Private }
import server/saved_state { Checks, Tx }
import server/store
import ../share/flags { Flag }
import ../share/logbook { Direction }
import ../share/places { RanchDetails, WellDetails }
import ../share/report { Report }
import ./names { is_plain, key_of }
import ./roles { Role }

// A form shows the message that follows each `where`.
pub type UserName = Text
  where not it.is_blank() and it.char_count() <= 100, "Enter a name of up to 100 characters."

// `owner_ids` are the accounts that may read its wells.
pub data Ranch { details: RanchDetails, owner_ids: List<Text> = [] }

pub data Well { details: WellDetails }

// Who wrote something, and when. `name` is what they were called then.
pub data Signature { user_id: Text, name: Text, at: Moment }

// The well's id, the note's number and the revision. This is a tuple and not a record, since that's
// how moves have been saved.
pub type VersionKey = (Text, Int, Int)

// A move saves two versions: the one that strikes out the old note, and the new note's first. Each
// has the key of the `other`.
pub data Move { direction: Direction, other: VersionKey }

// A note as it was first entered, or as it was corrected or struck out for that `reason`.
pub data Version {
  report: Report,
  is_struck: Bool,
  reason: Text,
  signed: Signature,
  move: Move? = none,
}

pub fn Version.was_moved_away(self) -> Bool { @move?.direction == :to }

// A note that was moved away is always struck out too, but a proof can't assume that of saved rows.
pub fn Version.is_standing(self) -> Bool { not @is_struck and not @was_moved_away() }

// Why the note with that number had that flag.
pub data Explanation { number: Int, flag: Flag, reason: Text, signed: Signature }

// Why an explanation was taken back.
pub data Retraction { reason: Text, signed: Signature }

// A version, an explanation or a retraction: whatever the crew writes about a well.
pub trait Signed: Copy + Owned + Equal { signature(self) -> Signature uses nothing }

pub Version is Signed {
  fn signature(self) -> Signature { @signed }
}

pub Explanation is Signed {
  fn signature(self) -> Signature { @signed }
}

pub Retraction is Signed {
  fn signature(self) -> Signature { @signed }
}

// Finds what has been signed, by the key of the name and then by the account. It has K and T only
// so that its one line can serve all three tables.
pub data Signers<K, T> { signer: store.Index<(Text, Text)> }

pub Signers<K: store.SavedKey, T: Signed> is store.Indexes<K, Private<T>> {
  fn add_keys(edit self, _key: K, row: Private<T>) {
    signed = row.read_for_index(@signer).signature()
    @signer.add((key_of(signed.name), signed.user_id))
  }
}

// A table whose rows can be found by who signed them.
pub type SignedTable<K: store.SavedKey, T: Signed> =
  store.Table<K, Private<T>, store.InMemory, Signers<K, T>>

pub type State {
  // By user id. Show these to others, and not email addresses.
  pub names: store.Table<Text, UserName> = store.Table(),
  pub ranches: store.Table<Text, Ranch> = store.Table(),  // by id

  // By id. A row's `owner` is the id of its ranch.
  pub wells: store.Table<Text, Private<Well>> = store.Table(),

  // A row's `owner` is the id of its well.
  pub versions: SignedTable<VersionKey, Version> = store.Table(),

  // By the well's id and then its own. These are owned by their well too.
  pub explanations: SignedTable<(Text, Text), Explanation> = store.Table(),

  // Each has the key and the owner of the explanation that it takes back.
  pub retractions: SignedTable<(Text, Text), Retraction> = store.Table(),
}

pub State is store.Tables

// Whether some other account has signed anything with that name, or one like it.
pub fn State.has_another_signer(self, name: Str, user_id: Str) -> Bool {
  key = key_of(name)
  is_signed_by_another(@versions, key, user_id)
    or is_signed_by_another(@explanations, key, user_id)
    or is_signed_by_another(@retractions, key, user_id)
}

fn is_signed_by_another<K: store.SavedKey, T: Signed>(
  rows: SignedTable<K, T>,
  name_key: Text,
  user_id: Text,
) -> Bool {
  with_that_name = rows.all_by(it => it.signer).under(name_key).count()
  with_that_name > rows.count_by(it => it.signer, (name_key, user_id))
}

pub fn State.may_sign_as(self, name: Str, user_id: Str) -> Bool {
  is_plain(name) and not @has_another_signer(name, user_id)
}

// Whether some other account has that name or one like it, or has signed with it.
pub fn State.is_anothers_name(self, name: Str, user_id: Str) -> Bool {
  key = key_of(name)
  @names.all().to_list().any(((id, other)) => id != user_id and key_of(other) == key)
    or @has_another_signer(name, user_id)
}

pub const database = saved_state.Database<State>.new()

// Users sign in with an email address that they've shown is theirs. Their session is in a cookie.
pub const store_options: saved_state.Options = saved_state.Options {
  members: members.Options {
    token_transport: :cookie,
    names: :confirmed_emails,
    // This lets a manager who leaves be removed by another.
    top_role: Role.manager.rank(),
  },
}

pub State is saved_state.Stored {
  keeps_members = true
  keeps_jobs = true
  staff_role = Role.repairer.rank()  // The lowest rank for an export that takes `Staff`.

  // This runs after every change, whichever mutation, job or sign-up made it. If a rule is broken,
  // nothing is saved. Each is a function in rules.stet.
  fn rules(before: State, after: State, edit tx: Tx) {
    only_the_crew_sets_anothers_name(before, after, edit tx)
    the_crew_takes_nobody_elses_name(before, after, edit tx)
    only_the_crew_changes_the_records(before, after, edit tx)
    only_a_manager_decides_who_sees_a_well(before, after, edit tx)
    nothing_written_is_changed_or_lost(before, after, edit tx)
    a_well_stays_and_has_a_ranch(before, after, edit tx)
    the_writer_signs_what_is_written(before, after, edit tx)
    nobody_signs_with_anothers_name(before, after, edit tx)
    a_move_is_saved_on_both_wells(before, after, edit tx)
    a_note_that_moved_away_is_never_amended(before, after, edit tx)
    no_note_is_dated_in_the_future(before, after, edit tx)  // Its step slows any proof after it.

    // Stet only passes their `proved require` lines on to the mutations if this has one too.
    proved require true
  }

  // These hold of all the rows, even those from another release or a backup.
  fn invariants(before: State, after: State, edit checks: Checks) {
    notes_are_filed_under_their_wells(before, after, edit checks)
    notes_are_numbered_with_no_gaps(before, after, edit checks)
    proved require true  // as above
  }
}
