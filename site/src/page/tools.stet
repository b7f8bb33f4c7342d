// The tools that work on the map, and the stroke that's being drawn with one.
import icons { Icon }
import shading { Vec2, srgb, vec2 }
import ../picture/overlay { Mark }
import ../picture/section { Trench }
import ../rules/geometry { bearing_of, nearest_on_map }
import ../rules/hedges
import ./choice
import ./edits

pub table Tool | label: Str | hint: Str {
  plow         | "Plow"     | "Drag across a field to set the way that it's plowed."
  hedge        | "Hedge"    | "Draw a hedge. Soil banks up against one that runs across the slope."
  grub         | "Grub up"  | "Rub out a hedge, and the fields on either side become one."
  trench       | "Section"  | "Drag a line, and see a section through the soil along it."
  move         | "Move"     | "Drag the map, and scroll or pinch to zoom."
}

pub const keys_hint = "The arrows move the cross, faster with Shift. Enter begins and ends a line."

// A shorter drag than this many cells doesn't say which way it means.
const shortest_drag: F32 = 3

const sapling = srgb(0x9fd463)
const blaze = srgb(0xe8663c)

pub var tool = Tool.plow
var dug = Trench { from: vec2(108, 70), to: vec2(134, 120) }
var stroke: List<Vec2> = []

// The section follows a stroke as it's drawn, and goes back if that's broken off.
pub live trench = if @tool == :trench { trench_along(@stroke) else @dug } else { @dug }

pub fn pick(tool: Tool) { (@tool, @stroke) = (tool, []) }

pub fn is_drawing() -> Bool { not @stroke.is_empty() }

pub fn begin(at: Vec2) {
  @stroke = if @tool == :move { [] } else { [at] }
}

pub fn extend(at: Vec2) {
  if @tool is :plow | :trench { return stretch_to(at) }
  if @stroke.last() is some(last) and (at - last).length() > 0.7 { @stroke.push(at) }
}

// Makes the stroke a straight line from where it began.
pub fn stretch_to(at: Vec2) {
  if @stroke.first() is some(from) { @stroke = [from, at] }
}

// This is none if the stroke is too short.
fn trench_along(points: [Vec2]) -> Trench? {
  (from, to) = (nearest_on_map(try points.first()), nearest_on_map(try points.last()))
  if (to - from).length() >= shortest_drag { Trench { from, to } } else { none }
}

pub fn cancel() { @stroke = [] }

pub fn tap(at: Vec2) {
  cancel()
  if @tool == :grub { edits.grub_up([at]) } else { choice.choose_at(at) }
}

pub fn finish() {
  points = replace(edit @stroke, [])
  (some(from), some(to)) = (points.first(), points.last()) else return
  match @tool {
    :hedge => edits.plant_hedge(points)
    :grub => edits.grub_up(points)
    :plow if (to - from).length() >= shortest_drag =>
      edits.steer_along(points, bearing_of(to - from))
    :trench => @dug = trench_along(points) else return
    :plow | :move => {}
  }
}

// The keyboard has no button to hold down, so one press begins a line and the next ends it.
pub fn begin_or_end(at: Vec2) {
  if not is_drawing() { return begin(at) }
  if @stroke.first() == at { return tap(at) }
  stretch_to(at)
  finish()
}

pub fn marks() -> List<Mark> { @trench.marks() + stroke_marks() }

fn stroke_marks() -> List<Mark> {
  (some(from), some(to)) = (@stroke.first(), @stroke.last()) else return []
  match @tool {
    :plow => overlay.plowing_arrow(from, to)
    :hedge => overlay.path(@stroke, sapling, 0.7)
    :grub => overlay.path(@stroke, blaze, F32(hedges.grubbing_reach) - 1)
    :trench | :move => []
  }
}

pub view Toolbar(is_by_keys: Bool) {
  <div class="toolbar">
    <div class="segmented" role="group" aria-label="Tools">
      for choice in Tool.all {
        <button aria-label={choice.label} aria-pressed={choice == @tool} on.click={pick(choice)}>
          match choice {
            :plow => <Icon name={icons.move_up_right}/>
            :hedge => <Icon name={icons.shrub}/>
            :grub => <Icon name={icons.axe}/>
            :trench => <Icon name={icons.shovel}/>
            :move => <Icon name={icons.hand}/>
          }
          <span>{choice.label}</span>
        </button>
      }
    </div>
    <p class="hint">
      {if is_by_keys { keys_hint } else { @tool.hint }}
    </p>
  </div>
}
