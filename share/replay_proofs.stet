// Proves that a note dated before a pull or a full count never changes today's depth, and that
// no joint is given a date that the notes don't bear out.
part of replay

spec fn since(day: Date, notes: [Note]) -> [Note] { notes.filter(note => note.report.date >= day) }

spec fn has_count_on(day: Date, notes: [Note]) -> Bool {
  any note in notes {
    note.report.date == day and note.report.work is :count(_) | :pull(_)
  }
}

spec fn are_numbered_apart(notes: [Note]) -> Bool {
  every a in notes {
    every b in notes { a.number != b.number or a == b }
  }
}

// If two histories agree from the day of a full count onward, they end with the same pipe and
// depth. So only its ages depend on how earlier notes are added, corrected or struck out.
pub proof fn earlier_notes_never_change_the_depth(ours: List<Note>, theirs: List<Note>, day: Date) {
  require has_count_on(day, ours),
    since(day, ours) == since(day, theirs),
    are_numbered_apart(theirs)
  claim undated(string_after(in_work_order(ours))) == undated(string_after(in_work_order(theirs)))
  claim undated(replay(ours).joints) == undated(replay(theirs).joints)
  claim replay(ours).depth() == replay(theirs).depth()

  (a, b) = (in_work_order(ours), in_work_order(theirs))
  permutation_filter(a, ours, note => note.report.date >= day)
  permutation_filter(b, theirs, note => note.report.date >= day)
  later_notes_stay_in_order(a, day)
  later_notes_stay_in_order(b, day)  // So both have the same later notes, sorted the same way.
  prove every note in since(day, b) { theirs.has(note) }
  there_is_one_order(since(day, a), since(day, b))
  a_count_wipes_the_slate(a, day)
  a_count_wipes_the_slate(b, day)
  the_same_pipe_is_as_long(replay(ours).joints, replay(theirs).joints)
}

pub proof fn the_same_pipe_is_as_long(ours: [Joint], theirs: [Joint]) {
  require undated(ours) == undated(theirs)
  claim ours.sum(it => it.pipe.length.units) == theirs.sum(it => it.pipe.length.units)

  if ours.size > 0 { the_same_pipe_is_as_long(ours[1..], theirs[1..]) }
}

proof fn a_count_wipes_the_slate(ordered: [Note], day: Date) {
  require ordered.sorted(applies_before), has_count_on(day, ordered)
  claim undated(string_after(ordered)) == undated(string_after(since(day, ordered)))

  (earlier, last) = (ordered[..ordered.size - 1], ordered[ordered.size - 1])
  prove since(day, ordered) == since(day, earlier) + [last]
  if last.report.work is not (:count(_) | :pull(_)) {
    a_count_wipes_the_slate(earlier, day)
    report.dates_never_move_pipe(
      string_after(earlier),
      string_after(since(day, earlier)),
      last.report,
    )
  }
}

proof fn later_notes_stay_in_order(ordered: [Note], day: Date) {
  require ordered.sorted(applies_before)
  claim since(day, ordered).sorted(applies_before)

  if ordered.first() is some(first) and first.report.date < day {
    later_notes_stay_in_order(ordered[1..], day)
  }
}

proof fn there_is_one_order(a: [Note], b: [Note]) {
  require is_permutation(a, b), a.sorted(applies_before), b.sorted(applies_before)
  require are_numbered_apart(b)
  claim identical(a, b)
}

pub proof fn notes_invent_no_date(ordered: [Note], sure: Joint) {
  require not sure.since.or_earlier
  claim string_after(ordered).count_of(sure)
    <= ordered.sum(note => report.put_in_by(note.report, sure.pipe, sure.since.date))

  if ordered.last() is some(last) {
    earlier = ordered[..ordered.size - 1]
    notes_invent_no_date(earlier, sure)
    report.work_invents_no_date(string_after(earlier), last.report, sure)
  }
}
