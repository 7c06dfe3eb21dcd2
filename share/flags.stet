// Finds where a note disagrees with the history before it.
import ./pipe { Feet, left_over, length_of, Pipe, Run, runs_of }

// `expected` is the depth that the history gave. `missing` is in the history but wasn't counted,
// and `extra` was counted but isn't in the history.
pub data Difference { expected: Feet, missing: List<Run>, extra: List<Run> }

pub type Flag = count_differs(Difference) | not_found(List<Run>)

// The order of the joints isn't compared, since a change only says roughly where it was made.
pub fn for_count(expected: [Pipe], counted: [Pipe]) -> Flag? {
  // So a count never moves the pump without anyone being told.
  claim (result is none) == is_permutation(expected, counted)

  (missing, extra) = (left_over(expected, counted), left_over(counted, expected))
  proof nothing_left_over(expected, counted)
  proof nothing_left_over(counted, expected)
  if missing.is_empty() and extra.is_empty() { return none }
  :count_differs(Difference {
    expected: length_of(expected),
    missing: tally(missing),
    extra: tally(extra),
  })
}

pub fn for_removal(not_found: [Pipe]) -> Flag? {
  claim (result is none) == not_found.is_empty()

  if not_found.is_empty() { none } else { :not_found(tally(not_found)) }
}

// One run for each kind, always in the same order, so that two flags can be compared.
fn tally(joints: [Pipe]) -> List<Run> {
  runs_of(joints.sorted_by(it => (it.material.name, it.diameter.quarter_inches, it.length.units)))
}

proof fn nothing_left_over(joints: [Pipe], others: [Pipe]) {
  claim left_over(joints, others).is_empty()
    == every kind: Pipe { joints.count_of(kind) <= others.count_of(kind) }

  left = left_over(joints, others)
  if not left.is_empty() { prove left.count_of(left[0]) > 0 }
}
