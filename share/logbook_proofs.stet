// Proves rules 1, 2 and 11 in NOTES.md of what the list of wells and a well's screen show.
part of logbook

import time { Date }
import ./condition { Condition }
import ./pipe { Pipe, Joint, Since, undated }
import ./replay { in_work_order }

spec fn stands_since(day: Date, entry: Entry) -> Bool {
  not entry.current.is_struck and entry.current.report.date >= day
}

// If two logbooks agree from the day of a pull or a count onward, they show the same pipe and
// depth. So only its ages depend on how earlier notes are added, corrected or struck out. The
// server's `reading.entries` claims the order of numbers that this needs.
pub proof fn earlier_entries_never_change_todays_depth(
  ours: List<Entry>,
  theirs: List<Entry>,
  count: Entry,
) {
  day = count.current.report.date

  require ours.has(count),
    count.current.report.work is :count(_) | :pull(_),
    not count.current.is_struck
  require ours.filter(it => stands_since(day, it)) == theirs.filter(it => stands_since(day, it))
  require are_in_number_order(theirs)

  claim undated(Condition.after(standing_notes(ours)).joints)
    == undated(Condition.after(standing_notes(theirs)).joints)
  claim Condition.after(standing_notes(ours)).depth == Condition.after(standing_notes(theirs)).depth

  later_entries_give_the_later_notes(ours, day)
  later_entries_give_the_later_notes(theirs, day)
  prove standing_notes(ours).has(count.note())
  prove theirs.filter(it => stands_since(day, it)).has(count)
  prove theirs.has(count)
  prove replay.speaks_of_pipe(standing_notes(ours))
    and replay.speaks_of_pipe(standing_notes(theirs))
  replay.earlier_notes_never_change_the_depth(standing_notes(ours), standing_notes(theirs), day)
  replay.the_same_pipe_is_as_long(
    replay.string_after(in_work_order(standing_notes(ours))),
    replay.string_after(in_work_order(standing_notes(theirs))),
  )
}

proof fn later_entries_give_the_later_notes(entries: [Entry], day: Date) {
  claim entries
      .filter(it => not it.current.is_struck)
      .map(it => it.note())
      .filter(it => it.report.date >= day)
    == entries.filter(it => stands_since(day, it)).map(it => it.note())

  if entries.size > 0 {
    later_entries_give_the_later_notes(entries[..entries.size - 1], day)
  }
}

// Notes of different dates give the same string and depth, whatever order they were entered in, and
// so whatever numbers they got.
pub proof fn the_order_of_entry_makes_no_difference(ours: List<Note>, theirs: List<Note>) {
  require is_permutation(ours.map(note => note.report), theirs.map(note => note.report))
  require every a in theirs {
    every b in theirs { a.report.date != b.report.date or a.report == b.report }
  }

  claim Condition.after(ours).joints == Condition.after(theirs).joints
  claim Condition.after(ours).depth == Condition.after(theirs).depth

  (a, b) = (in_work_order(ours), in_work_order(theirs))
  permutation_map(a, ours, note => note.report)  // Sorting keeps each list's reports.
  permutation_map(b, theirs, note => note.report)
  permutation_sorted(
    a.map(note => note.report),
    b.map(note => note.report),
    (x, y) => x.date < y.date,
  )
  numbers_do_not_count(a, b)
  the_same_reports_have_a_count(ours, theirs)
  the_same_reports_have_a_count(theirs, ours)
}

proof fn the_same_reports_have_a_count(ours: [Note], theirs: [Note]) {
  require is_permutation(ours.map(note => note.report), theirs.map(note => note.report))
  claim if replay.has_full_count(ours) { replay.has_full_count(theirs) }

  prove every note in ours { theirs.map(it => it.report).has(note.report) }
}

proof fn numbers_do_not_count(a: [Note], b: [Note]) {
  require a.size == b.size, every i in 0..a.size { a[i].report == b[i].report }
  claim replay.string_after(a) == replay.string_after(b)

  if a.size > 0 { numbers_do_not_count(a[..a.size - 1], b[..b.size - 1]) }
}

// A well never shows more joints of a kind as "since" a day, with no "or earlier", than the notes
// of that day put in. So it shows none unless one of them did.
pub proof fn pipe_is_never_newer_than_its_notes(notes: List<Note>, kind: Pipe, day: Date) {
  sure = Joint { pipe: kind, since: Since { date: day, or_earlier: false } }

  claim Condition.after(notes).joints.count_of(sure)
    <= notes.sum(note => report.put_in_by(note.report, kind, day))

  replay.notes_invent_no_date(in_work_order(notes), sure)
}
