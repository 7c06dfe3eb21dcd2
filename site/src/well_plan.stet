// Works out where each part of a well's drawing goes, in the picture's own units.
import ../../share/pipe { Feet, Pipe, Run, runs_of }

pub const ground = 44.0
const hole_height = 430.0
const label_height = 36.0
const room_for_pump = 62.0

// `deepest` is the depth that's drawn at the foot of the hole.
pub type Scale { deepest: Feet }

pub fn Scale.to_fit(depths: [Feet]) -> Scale { Scale { deepest: max(depths.max() else 0.0, 20.0) } }

pub fn Scale.y(self, depth: Feet) -> F64 {
  ground + hole_height * F64(depth.units) / F64(@deepest.units)
}

// Round depths, of which there are at most nine.
pub fn Scale.ticks(self) -> List<Feet> {
  var step: Feet = 5.0
  while step * 40 < @deepest { step = step * 10 }
  if step * 8 < @deepest { step = step * 2 }
  if step * 8 < @deepest { step = step * 5 }
  List.filled_by(@deepest.units / step.units + 1, i => step * i)
}

pub data PlacedJoint { pipe: Pipe, top: F64, bottom: F64 }

pub fn Scale.joints(self, joints: [Pipe]) -> List<PlacedJoint> {
  var placed = List<PlacedJoint>(), depth: Feet = 0.0
  for pipe in joints {
    placed.push(PlacedJoint { pipe, top: @y(depth), bottom: @y(depth + pipe.length) })
    depth += pipe.length
  }

  placed
}

// `middle` is the point on the pipe that the label at `y` refers to.
pub data Label { run: Run, to: Feet, middle: F64, y: F64 }

// A label sits beside the middle of its run, unless the one above has pushed it down.
pub fn Scale.labels(self, joints: [Pipe]) -> List<Label> {
  var labels = List<Label>()
  for run in runs_of(joints) {
    from: Feet = labels.last()?.to else 0.0
    to = from + run.pipe.length * run.count
    middle = (@y(from) + @y(to)) / 2.0
    highest = (labels.last()?.y else (ground - 14.0)) + label_height
    labels.push(Label { run, to, middle, y: max(middle, highest) })
  }

  labels
}

pub fn pump_label_y(labels: [Label], pump_top: F64) -> F64 {
  max(pump_top + 16.0, (labels.last()?.y else 0.0) + label_height)
}

pub fn height_for(labels: [Label]) -> F64 {
  max(ground + hole_height, labels.last()?.y else 0.0) + room_for_pump
}
