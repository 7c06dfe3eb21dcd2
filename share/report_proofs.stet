// Proves that a pull accounts for every joint, and what one note can do to the dates in a string.
part of report

// Every joint that came out is put back or left out, and what went in is those put back and the
// new.
pub proof fn a_pull_accounts_for_every_joint(pull: Pull) {
  (put_back, left_out, new) = (
    listed_as(pull.lines, :put_back, :put_back),
    listed_as(pull.lines, :left_out, :left_out),
    listed_as(pull.lines, :new, :new),
  )

  claim is_permutation(pull.came_out(), put_back + left_out)
  claim is_permutation(pull.went_in(), put_back + new)

  prove every kind: Pipe {
    listed_as(pull.lines, :put_back, :left_out).count_of(kind)
      == put_back.count_of(kind) + left_out.count_of(kind)
  } by {
    each_line_has_one_fate(pull.lines, :put_back, :left_out, kind)
  }

  prove every kind: Pipe {
    listed_as(pull.lines, :put_back, :new).count_of(kind)
      == put_back.count_of(kind) + new.count_of(kind)
  } by {
    each_line_has_one_fate(pull.lines, :put_back, :new, kind)
  }
}

proof fn each_line_has_one_fate(lines: [PullLine], one: Fate, other: Fate, kind: Pipe) {
  require one != other
  claim listed_as(lines, one, other).count_of(kind)
    == listed_as(lines, one, one).count_of(kind) + listed_as(lines, other, other).count_of(kind)

  if lines.size > 0 {
    each_line_has_one_fate(lines[..lines.size - 1], one, other, kind)
  }
}

// ## Dates don't change the pipe

// Two strings of the same pipe are still that after any work, whatever their joints' dates.
pub proof fn dates_never_move_pipe(ours: [Joint], theirs: [Joint], report: Report) {
  require undated(ours) == undated(theirs)
  claim undated(after_work(ours, report)) == undated(after_work(theirs, report))

  if report.work is :changes(changes) { nor_in_changes(ours, theirs, changes, report.date) }
}

proof fn nor_in_changes(ours: [Joint], theirs: [Joint], changes: [Change], date: Date) {
  require undated(ours) == undated(theirs)
  claim undated(after_changes(ours, changes, date)) == undated(after_changes(theirs, changes, date))

  if changes.last() is some(last) {
    earlier = changes[..changes.size - 1]
    nor_in_changes(ours, theirs, earlier, date)
    (a, b) = (after_changes(ours, earlier, date), after_changes(theirs, earlier, date))
    nor_at_the_top(a, b, last.line.pipe, last.line.count)
    nor_at_the_bottom(a, b, last.line.pipe, last.line.count)
  }
}

proof fn nor_at_the_top(ours: [Joint], theirs: [Joint], kind: Pipe, count: Int) {
  require undated(ours) == undated(theirs)
  claim undated(without_top(ours, kind, count)) == undated(without_top(theirs, kind, count))

  if ours.first() is some(top) {
    nor_at_the_top(ours[1..], theirs[1..], kind, if top.pipe == kind { count - 1 } else { count })
  }
}

proof fn nor_at_the_bottom(ours: [Joint], theirs: [Joint], kind: Pipe, count: Int) {
  require undated(ours) == undated(theirs)
  claim undated(without_bottom(ours, kind, count)) == undated(without_bottom(theirs, kind, count))

  if ours.last() is some(bottom) {
    (above, left) = (ours.size - 1, if bottom.pipe == kind { count - 1 } else { count })
    nor_at_the_bottom(ours[..above], theirs[..above], kind, left)
  }
}

// ## Only putting a joint in gives it a sure date

// How many joints of that kind a note says that it put into the well on that day.
pub spec fn put_in_by(report: Report, kind: Pipe, day: Date) -> Int {
  if report.date != day { return 0 }
  match report.work {
    :changes(changes) => added_by(changes, kind)
    :pull(pull) => listed_as(pull.lines, :new, :new).count_of(kind)
    :count(_) | :visit => 0
  }
}

spec fn added_by(changes: [Change], kind: Pipe) -> Int {
  changes.sum(it => if it.action is :added and it.line.pipe == kind { it.line.count } else { 0 })
}

pub proof fn work_invents_no_date(joints: [Joint], report: Report, sure: Joint) {
  require not sure.since.or_earlier
  claim after_work(joints, report).count_of(sure)
    <= joints.count_of(sure) + put_in_by(report, sure.pipe, sure.since.date)

  date = report.date
  match report.work {
    :changes(changes) => changes_invent_no_date(joints, changes, date, sure)
    :count(count) => ages.a_count_invents_no_date(listed_in(count), joints, date, sure)
    :pull(pull) => {
      found = listed_as(pull.lines, :put_back, :left_out)
      ages.a_count_invents_no_date(found, joints, date, sure)
      setting_invents_no_date(as_found(found, joints, date), pull.lines, date, sure)
    }
    :visit => {}
  }
}

proof fn changes_invent_no_date(joints: [Joint], changes: [Change], date: Date, sure: Joint) {
  claim after_changes(joints, changes, date).count_of(sure)
    <= joints.count_of(sure)
      + if date == sure.since.date { added_by(changes, sure.pipe) } else { 0 }

  if changes.last() is some(last) {
    earlier = changes[..changes.size - 1]
    changes_invent_no_date(joints, earlier, date, sure)
    removing_adds_nothing(
      after_changes(joints, earlier, date),
      last.line.pipe,
      last.line.count,
      sure,
    )
  }
}

proof fn removing_adds_nothing(joints: [Joint], kind: Pipe, count: Int, joint: Joint) {
  claim without_top(joints, kind, count).count_of(joint) <= joints.count_of(joint)
  claim without_bottom(joints, kind, count).count_of(joint) <= joints.count_of(joint)

  if joints.size > 0 {
    (top, bottom) = (joints[0], joints[joints.size - 1])
    removing_adds_nothing(
      joints[1..],
      kind,
      if top.pipe == kind { count - 1 } else { count },
      joint,
    )
    removing_adds_nothing(
      joints[..joints.size - 1],
      kind,
      if bottom.pipe == kind { count - 1 } else { count },
      joint,
    )
  }
}

proof fn setting_invents_no_date(came_out: [Joint], lines: [PullLine], date: Date, sure: Joint) {
  out = listed_as(lines, :put_back, :left_out).size
  new = listed_as(lines, :new, :new).count_of(sure.pipe)

  require out <= came_out.size

  claim after_setting(came_out, lines, date).count_of(sure)
    <= came_out[..out].count_of(sure) + if date == sure.since.date { new } else { 0 }

  if lines.size > 0 {
    setting_invents_no_date(came_out, lines[..lines.size - 1], date, sure)
  }
}
