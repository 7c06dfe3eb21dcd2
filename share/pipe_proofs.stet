// Lemmas about taking joints out of a string.
part of pipe

proof fn the_first_is_nearest_the_top(joints: [Pipe], kind: Pipe) {
  claim without_top(joints, kind, 1)
    == if joints.find(kind) is some(at) { joints[..at] + joints[at + 1..] } else { joints }

  if joints.size > 0 { the_first_is_nearest_the_top(joints[1..], kind) }
}

proof fn one_more_from_the_top(joints: [Pipe], kind: Pipe, count: Int) {
  require count >= 0
  claim without_top(without_top(joints, kind, count), kind, 1)
    == without_top(joints, kind, count + 1)

  if joints.size > 0 and count > 0 {
    one_more_from_the_top(joints[1..], kind, if joints[0] == kind { count - 1 } else { count })
  }
}

pub proof fn the_bottom_is_the_top_upside_down(joints: [Pipe], kind: Pipe, count: Int) {
  claim without_top(joints.reversed(), kind, count).reversed()
    == without_bottom(joints, kind, count)

  if joints.last() is some(bottom) {
    above = joints[..joints.size - 1]
    the_bottom_is_the_top_upside_down(above, kind, if bottom == kind { count - 1 } else { count })
  }
}
