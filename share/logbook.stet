// A well's notes as a reader gets them, each with all of its versions.
import ./replay { Note }
import ./report { Report }

pub type Reason = Text
  where not it.is_blank() and it.char_count() <= 300, "Say why, in up to 300 characters."

// `reason` is blank for the original.
pub data Version { report: Report, is_struck: Bool, reason: Text, author: Text, entered: Moment }

// `earlier` begins with the original, if the note has been corrected.
pub data Entry { key number: Int, current: Version, earlier: List<Version> = [] }

// The original is revision 1.
pub fn Entry.revision(self) -> Int { @earlier.size + 1 }

pub fn Entry.note(self) -> Note { Note { number: @number, report: @current.report } }

// The notes to replay: the newest version of each one that isn't struck out.
pub fn standing_notes(entries: [Entry]) -> List<Note> {
  entries.filter(entry => not entry.current.is_struck).map(entry => entry.note())
}
