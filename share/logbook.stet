// A well's notes as a reader gets them, each with all of its versions.
part logbook_proofs

import ./flags { Flag }
import ./replay { Note, Step }
import ./report { Report }

pub type Reason = Text
  where not it.is_blank() and it.char_count() <= 300, "Say why, in up to 300 characters."

// Whether a note was moved to another well, or from one.
pub type Direction = to | from

// The note at the other end of a move, with its well's and its ranch's present names.
pub data Link { direction: Direction, well_id: Text, well: Text, ranch: Text, number: Int }

// `reason` is blank for the original. `link` is there if a move saved this version, and the reader
// may see the other well.
pub data Version {
  report: Report,
  is_struck: Bool,
  reason: Text,
  author: Text,
  entered: Moment,
  link: Link? = none,
}

// Why an explanation was taken back.
pub data Retraction { reason: Text, author: Text, entered: Moment }

// What a repairer found on looking into a flag.
pub data Explanation {
  key id: Text,
  flag: Flag,
  reason: Text,
  author: Text,
  entered: Moment,
  taken_back: Retraction? = none,
}

// `earlier` begins with the original, if the note has been corrected.
pub data Entry {
  key number: Int,
  current: Version,
  earlier: List<Version> = [],
  explanations: List<Explanation> = [],
}

// The original is revision 1.
pub fn Entry.revision(self) -> Int { @earlier.size + 1 }

// Where the note came from, and then where it went.
pub fn Entry.links(self) -> List<Link> { (@earlier + [@current]).filter_map(it => copy it.link) }

pub fn Entry.was_moved_away(self) -> Bool { @current.link?.direction == :to }

pub fn Entry.note(self) -> Note { Note { number: @number, report: @current.report } }

pub spec fn are_in_number_order(entries: [Entry]) -> Bool {
  every j in 0..entries.size {
    every i in 0..j { entries[i].number < entries[j].number }
  }
}

spec fn stands_as(entry: Entry, note: Note) -> Bool {
  not entry.current.is_struck
    and note.number == entry.number
    and note.report == entry.current.report
}

// The notes to replay: the newest version of each one that isn't struck out.
pub fn standing_notes(entries: [Entry]) -> List<Note> {
  claim result.size == entries.count(entry => not entry.current.is_struck)
  claim every entry in entries {
    entry.current.is_struck or any note in result { stands_as(entry, note) }
  }

  claim every note in result {
    any entry in entries { stands_as(entry, note) }
  }

  entries.filter(entry => not entry.current.is_struck).map(entry => entry.note())
}

// An explanation covers just the flag that it was written for, until it's taken back. If a late
// note or a correction changes what's amiss, the flag is open again.
pub fn Entry.explanation_of(self, flag: Flag) -> Explanation? {
  claim match result {
    some(found) => found.flag == flag and found.taken_back is none and @explanations.has(found)
    none => every other in @explanations { other.flag != flag or other.taken_back is not none }
  }

  @explanations.first_where(it => it.flag == flag and it.taken_back is none)
}

pub fn count_open_flags(entries: [Entry], steps: [Step]) -> Int {
  // A well only looks in order if each of its flags has been explained, just as it now stands,
  // in words that haven't been taken back.
  claim (result == 0) == every step in steps {
    every entry in entries {
      if entry.number == step.number and step.flag is some(flag) {
        any explanation in entry.explanations {
          explanation.flag == flag and explanation.taken_back is none
        }
      }
    }
  }

  steps.count(step => {
    flag = step.flag else return false
    entries.any(entry => entry.number == step.number and entry.explanation_of(flag) is none)
  })
}
