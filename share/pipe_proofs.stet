// Lemmas about taking joints out of a string.
part of pipe

pub proof fn the_bottom_is_the_top_upside_down(joints: [Joint], kind: Pipe, count: Int) {
  claim without_top(joints.reversed(), kind, count).reversed()
    == without_bottom(joints, kind, count)

  if joints.last() is some(bottom) {
    above = joints[..joints.size - 1]
    the_bottom_is_the_top_upside_down(
      above,
      kind,
      if bottom.pipe == kind { count - 1 } else { count },
    )
  }
}
