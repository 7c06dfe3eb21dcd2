// A cross-section of a well, with its depths to scale.
import ../../share/condition { Condition }
import ../../share/pipe { Feet, pipe_of }
import ./well_plan { ground, Label, PlacedJoint, Scale }
import ./wording { depth_in_words, feet, kind_of }

// The pipe hangs along this line.
const center = 104.0

pub view WellDrawing(condition: Condition, drilled: Feet?) {
  live depth: Feet = condition.depth?.sum else 0.0
  live is_exact = condition.has_exact_depth()

  // Until there's a count, the picture leaves room under the pump for pipe that isn't on record.
  live reach: Feet = if @is_exact { @depth } else { Feet.units(@depth.units * 3 / 2) }
  live scale = Scale.to_fit([drilled else @reach, @depth, condition.water?.depth else 0.0])
  live string = pipe_of(condition.joints)
  live labels = @scale.labels(@string)
  live height = well_plan.height_for(@labels)
  live floor = drilled.map(bottom => @scale.y(bottom)) else @height

  <svg class="drawing" viewBox="0 0 340 {@height}" role="group" aria-label="The string of pipe">
    <rect class="sky" width="340" height={ground}/>
    <rect class="earth" y={ground} width="340" height={@height - ground}/>
    <path class="grass" d="M0 {ground}H340"/>
    <rect class="hole" x="80" y={ground - 8.0} width="48" height={@floor - ground + 8.0}/>
    if condition.water is some(water) {
      surface = @scale.y(water.depth)
      <rect class="water" x="81" y={surface} width="46" height={max(@floor - surface - 1.0, 0.0)}/>
    }
    if drilled is some(bottom) and @scale.y(@depth) + 34.0 < @floor {
      <text class="faint" x={center} y={@floor + 17.0} text-anchor="middle">
        "Drilled to {feet(bottom)}"
      </text>
    }
    for i, tick in @scale.ticks() key i {
      <path class="leader" d="M66 {@scale.y(tick)}h13"/>
      if i > 0 {
        <text class="faint" x="62" y={@scale.y(tick) + 4.0} text-anchor="end">{feet(tick)}</text>
      }
    }
    if depth_in_words(condition.depth) is not some(words) {
      <text x="150" y="90">"Pump depth not known"</text>
      <text class="faint" x="150" y="107">"No pipe is on record"</text>
    } else if condition.joints.is_empty() {
      <text x="150" y="90">"Nothing is in the well"</text>
    } else {
      <path class="outlet" d="M{center} {ground}V24q0 -6 6 -6h44"/>
      for i, joint in @scale.joints(@string) key i { <Joint joint={joint}/> }
      for i, label in @labels key i { <RunLabel label={label} is_exact={@is_exact}/> }
      if not @is_exact {
        <MorePipe top={@scale.y(@depth) + 32.0} bottom={@floor - 8.0}/>
      }
      <Pump
        depth={words}
        is_exact={@is_exact}
        top={@scale.y(@depth)}
        label_y={well_plan.pump_label_y(@labels, @scale.y(@depth))}
      />
    }
    <rect class="metal" x="75" y={ground - 13.0} width="58" height="7" rx="2"/>
  </svg>
}

view Joint(joint: PlacedJoint) {
  width = 6.0 + 1.5 * F64(joint.pipe.diameter.quarter_inches)
  left = center - width / 2.0

  <rect
    class="joint {joint.pipe.material.name}"
    x={left}
    y={joint.top}
    width={width}
    height={joint.bottom - joint.top}
  />
  <rect
    class="metal"
    x={left - 2.0}
    y={joint.bottom - 1.25}
    width={width + 4.0}
    height="2.5"
    rx="1"
  />
}

// Pipe that isn't on record could be above a run, so only a count says where one ends.
view RunLabel(label: Label, is_exact: Bool) {
  <path class="leader" d="M118 {label.middle}H134L146 {label.y}"/>
  <g class="run">
    <text x="150" y={label.y - 2.0}>"{label.run.count} × {feet(label.run.pipe.length)}"</text>
    <text class="faint" x="150" y={label.y + 13.0}>
      {kind_of(label.run.pipe)}
      if is_exact { ", to {feet(label.to)}" }
    </text>
  </g>
}

// The string may go on below where the notes leave the pump, as far as the foot of the hole.
view MorePipe(top: F64, bottom: F64) {
  if bottom - top > 16.0 {
    <path class="more-pipe" d="M97 {top}V{bottom - 9.0}M111 {top}V{bottom - 9.0}"/>
    <path class="more-pipe arrow" d="M94 {bottom - 10.0}l10 10l10 -10"/>
  }
}

view Pump(depth: Str, is_exact: Bool, top: F64, label_y: F64) {
  <rect class="pump" class.unsure={not is_exact} x="90" y={top} width="28" height="32" rx="6"/>
  <path class="intake" d="M95 {top + 13.0}h18m0 4h-18m0 4h18"/>
  <path class="leader" d="M119 {top + 16.0}H134L146 {label_y}"/>
  <text class="pump-depth" class.exact={is_exact} x="150" y={label_y + 5.0}>
    if is_exact { "Pump at {depth}" } else { "Pump {depth}" }
  </text>
  if not is_exact {
    <text class="faint" x="150" y={label_y + 21.0}>"There may be more pipe"</text>
  }
}
