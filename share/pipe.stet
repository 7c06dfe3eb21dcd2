// Pipe, and strings of it. A joint is one length of pipe, and a string is a list of joints, from
// the wellhead down to the pump.
import time { Date }

pub type Feet = Decimal(2)

// Poly pipe comes on a coil, so one length of it may reach all the way down.
pub type Length = Feet where 0.01 <= it <= 2000.0, "Enter a length in feet, up to 2,000."
pub type JointCount = Int where 1 <= it <= 200, "Enter from 1 to 200 joints."

pub table Material | label: Str {
  galvanized       | "galvanized"
  pvc              | "PVC"
  poly             | "poly"
  stainless        | "stainless"
}

pub table Diameter  | label: Str | quarter_inches: u8 {
  three_quarters    | "¾ in"     | 3
  one               | "1 in"     | 4
  one_and_a_quarter | "1¼ in"    | 5
  one_and_a_half    | "1½ in"    | 6
  two               | "2 in"     | 8
  two_and_a_half    | "2½ in"    | 10
  three             | "3 in"     | 12
  four              | "4 in"     | 16
}

// A kind of joint. Notes can't tell two joints of one kind apart.
pub data Pipe { length: Length, diameter: Diameter, material: Material }

// A joint went into the well on that date, or with `or_earlier`, was already there by then.
pub data Since { date: Date, or_earlier: Bool = false }

pub data Joint { pipe: Pipe, since: Since }

pub fn pipe_of(joints: [Joint]) -> List<Pipe> { joints.map(joint => joint.pipe) }

// The same, for a string that a claim has worked out.
pub spec fn undated(joints: [Joint]) -> [Pipe] { joints.map(joint => joint.pipe) }

// Joints of one kind, one after another.
pub data Run { count: Int, pipe: Pipe }

pub fn length_of(joints: [Pipe]) -> Feet {
  claim result.units == joints.sum(joint => joint.length.units)

  Feet.units(joints.sum(joint => joint.length.units))
}

// Gathers neighbors that are of one kind.
pub fn runs_of(joints: [Pipe]) -> List<Run> {
  var runs = List<Run>()
  for pipe in joints {
    if runs.last()?.pipe == pipe {
      runs[runs.size - 1].count += 1
    } else {
      runs.push(Run { count: 1, pipe })
    }
  }

  runs
}

// What's left once the `count` joints of that kind that are nearest the top have been taken out.
pub spec fn without_top(joints: [Joint], kind: Pipe, count: Int) -> [Joint] {
  claim result.size == joints.size - max(0, min(count, undated(joints).count_of(kind)))
  claim every other: Pipe {
    undated(result).count_of(other)
      == max(0, undated(joints).count_of(other) - if other == kind { max(0, count) } else { 0 })
  }

  top = joints.first() else return []
  if count <= 0 { return joints }
  if top.pipe == kind { return without_top(joints[1..], kind, count - 1) }
  [top] + without_top(joints[1..], kind, count)
}

pub spec fn without_bottom(joints: [Joint], kind: Pipe, count: Int) -> [Joint] {
  claim result.size == joints.size - max(0, min(count, undated(joints).count_of(kind)))
  claim every other: Pipe {
    undated(result).count_of(other)
      == max(0, undated(joints).count_of(other) - if other == kind { max(0, count) } else { 0 })
  }

  bottom = joints.last() else return []
  if count <= 0 { return joints }
  above = joints[..joints.size - 1]
  if bottom.pipe == kind { return without_bottom(above, kind, count - 1) }
  without_bottom(above, kind, count) + [bottom]
}

// These work in place, and look no further into the string than the last joint that they take.
pub fn take_from_bottom(edit joints: List<Joint>, kind: Pipe, count: JointCount) {
  claim joints == without_bottom(old joints, kind, count)

  var passed = List<Joint>(), wanted: Int = count
  while wanted > 0 and joints.pop() is some(bottom) {
    invariant without_bottom(joints, kind, wanted) + passed.reversed()
      == without_bottom(old joints, kind, count)

    if bottom.pipe == kind { wanted -= 1 } else { passed.push(bottom) }
  }

  passed.reverse()
  joints += passed
}

pub fn take_from_top(edit joints: List<Joint>, kind: Pipe, count: JointCount) {
  claim joints == without_top(old joints, kind, count)

  var kept = 0, at = 0
  while at - kept < count and at < joints.size {
    invariant 0 <= kept <= at <= joints.size and joints.size == (old joints).size
    invariant joints[at..] == (old joints)[at..]
    invariant joints[..kept] + without_top((old joints)[at..], kind, count - (at - kept))
      == without_top(old joints, kind, count)

    if joints[at].pipe != kind {
      joints[kept] = joints[at]
      kept += 1
    }

    at += 1
  }

  joints.remove_range(kept, at)
}

pub fn put_on_top(edit joints: List<Joint>, joint: Joint, count: JointCount) {
  claim joints == List.filled(count, joint) + old joints

  size = joints.size
  joints.grow_by(count, joint)
  joints.copy_items(0, count, size)
  joints[..count].fill(joint)
}

// The joints that are left once each of `others` has taken away the first of its kind.
pub fn left_over(joints: [Pipe], others: [Pipe]) -> List<Pipe> {
  claim every kind: Pipe {
    result.count_of(kind) == max(0, joints.count_of(kind) - others.count_of(kind))
  }

  var left = joints.list()
  for other in others {
    if left.find(other) is some(at) { _ = left.remove(at) }
  }

  left
}
