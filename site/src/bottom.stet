// The warning that a pump is deeper than its well. It isn't a flag, so it can't be explained.
import ../../share/pipe { Feet }
import ../../share/replay { PumpDepth }
import ./wording { feet }

// A depth that's only "at least" counts too, since more pipe could only make it deeper.
pub fn is_below_bottom(depth: PumpDepth?, drilled: Feet?) -> Bool {
  depth is some(pump) and drilled is some(bottom) and pump.sum > bottom
}

pub view BottomWarning(depth: PumpDepth?, drilled: Feet?) {
  if drilled is some(bottom) and is_below_bottom(depth, drilled) {
    <p class="alert danger">
      "The notes put the pump below the bottom of the well, which was drilled to {feet(bottom)}."
    </p>
  }
}
