// Turns a well's saved rows into the notes that a reader is sent.
import server/backend { User }
import ../share/logbook { Entry, Link }
import ./access { FiledExplanation, OpenWell }
import ./state { Move, State, Version }

// Each entry's versions from the original to the newest, with its number.
spec fn all_versions(listed: [Entry]) -> [(Int, logbook.Version)] {
  last = listed.last() else return []
  all_versions(listed[..listed.size - 1])
    + last.earlier.map(version => (last.number, version))
    + [(last.number, last.current)]
}

spec fn marks_what_was_taken_back(db: State, well: OpenWell, entry: Entry) -> Bool {
  every it in entry.explanations { (it.taken_back is not none) == well.is_taken_back(db, it.id) }
}

pub fn entries(db: State, user: User, well: OpenWell) -> List<Entry> {
  claim all_versions(result)
    == well.versions(db).map(filed => (filed.number, shown(db, user, filed.version)))
  claim logbook.are_in_number_order(result)
  claim every entry in result { marks_what_was_taken_back(db, well, entry) }

  (versions, explanations) = (well.versions(db), well.explanations(db))
  var found = List<Entry>()
  for at, filed in versions {
    invariant all_versions(found)
      == versions[..at].map(it => (it.number, shown(db, user, it.version)))
    invariant logbook.are_in_number_order(found)
    invariant every entry in found { marks_what_was_taken_back(db, well, entry) }
    invariant found.last()?.number == versions[..at].last()?.number

    (number, current) = (filed.number, shown(db, user, filed.version))
    if found.last()?.number == number {
      edit entry = found[found.size - 1]
      entry.earlier.push(entry.current)
      entry.current = current
    } else {
      found.push(Entry { number, current, explanations: explanations_of(number, explanations) })
    }
  }

  found
}

fn shown(db: State, user: User, saved: Version) -> logbook.Version {
  claim result.report == saved.report and result.is_struck == saved.is_struck
  claim result.reason == saved.reason
  claim result.author == saved.signed.name and result.entered == saved.signed.at
  claim (result.link is not none)
    == (saved.move is some(Move { other: (well_id, _, _), .. })
      and access.may_open(db, user, well_id))
  claim if result.link is some(sent) {
    saved.move is some(Move { direction, other: (well_id, number, _) })
      and (sent.direction, sent.well_id, sent.number) == (direction, well_id, number)
  }

  Version { report, is_struck, reason, signed, move } = saved
  link = link_for(db, user, move)
  logbook.Version { report, is_struck, reason, author: signed.name, entered: signed.at, link }
}

// An owner mustn't learn that someone else's well exists, so they aren't told of the move at all.
fn link_for(db: State, user: User, move: Move?) -> Link? {
  Move { direction, other: (well_id, number, _) } = try move
  well = try access.open_well(db, user, well_id)
  Link { direction, well_id, well: well.details.name, ranch: well.ranch.name, number }
}

fn explanations_of(number: Int, saved: [FiledExplanation]) -> List<logbook.Explanation> {
  saved.filter(filed => filed.explanation.number == number).map(filed => logbook.Explanation {
    id: filed.id,
    flag: filed.explanation.flag,
    reason: filed.explanation.reason,
    author: filed.explanation.signed.name,
    entered: filed.explanation.signed.at,
    taken_back: filed.retraction.map(it => logbook.Retraction {
      reason: it.reason,
      author: it.signed.name,
      entered: it.signed.at,
    }),
  })
}
