// Lemmas about the dates in a string.
part of report

// Two strings of the same pipe are still that after any work, whatever their joints' dates.
pub proof fn dates_never_move_pipe(ours: [Joint], theirs: [Joint], report: Report) {
  require undated(ours) == undated(theirs)
  claim undated(after_work(ours, report)) == undated(after_work(theirs, report))

  if report.work is :changes(changes) { nor_in_changes(ours, theirs, changes, report.date) }
}

proof fn nor_in_changes(ours: [Joint], theirs: [Joint], changes: [Change], date: Date) {
  require undated(ours) == undated(theirs)
  claim undated(after_changes(ours, changes, date)) == undated(after_changes(theirs, changes, date))

  if changes.last() is some(last) {
    earlier = changes[..changes.size - 1]
    nor_in_changes(ours, theirs, earlier, date)
    (a, b) = (after_changes(ours, earlier, date), after_changes(theirs, earlier, date))
    nor_at_the_top(a, b, last.line.pipe, last.line.count)
    nor_at_the_bottom(a, b, last.line.pipe, last.line.count)
  }
}

proof fn nor_at_the_top(ours: [Joint], theirs: [Joint], kind: Pipe, count: Int) {
  require undated(ours) == undated(theirs)
  claim undated(without_top(ours, kind, count)) == undated(without_top(theirs, kind, count))

  if ours.first() is some(top) {
    nor_at_the_top(ours[1..], theirs[1..], kind, if top.pipe == kind { count - 1 } else { count })
  }
}

proof fn nor_at_the_bottom(ours: [Joint], theirs: [Joint], kind: Pipe, count: Int) {
  require undated(ours) == undated(theirs)
  claim undated(without_bottom(ours, kind, count)) == undated(without_bottom(theirs, kind, count))

  if ours.last() is some(bottom) {
    (above, left) = (ours.size - 1, if bottom.pipe == kind { count - 1 } else { count })
    nor_at_the_bottom(ours[..above], theirs[..above], kind, left)
  }
}
