// What the pointer does to a root ball. Places are measured from the foot of the stem.
import ../paint/camera { Flat }
import ../paint/picking
import ../rules/point { Point }
import ../rules/roots { Id }
import ./bench
import ./home
import ./undoing

pub table Tool | label: Str | hint: Str {
  tease        | "Tease"    | "Comb through the roots to draw them loose."
  snip         | "Snip"     | "Click a root, or draw across several. Everything red comes off."
  turn         | "Turn"     | "Drag to turn the root ball."
}

// `cuts` are the roots that a snip has crossed, and `has_teased` is whether any root has been
// moved.
data Stroke {
  tool: Tool,
  begun_at: Int,
  path: List<Flat>,
  cuts: Set<Id> = Set(),
  has_teased: Bool = false,
}

var chosen_tool = Tool.tease
var last_stroke: Stroke? = none
pub var place: Flat? = none

pub live tool = if bench.step == :groom { @chosen_tool } else { Tool.turn }
pub live reach = home.plant.bed.pot.widest() * 0.17
live turn = bench.degrees.to_radians()
live is_stroking = @last_stroke is some(stroke) and stroke.begun_at == bench.interruptions

pub live blade_path: List<Flat> = if @is_stroking
    and @last_stroke is some(stroke)
    and stroke.tool == :snip {
  stroke.path
} else {
  []
}

// What would be cut if the pointer were let go now, or clicked where it is.
pub live cuts = if @tool == :snip { aimed_at() } else { Set<Id>() }

fn aimed_at() -> Set<Id> {
  if @is_stroking and @last_stroke is some(stroke) and is_a_drag(stroke.path) { return stroke.cuts }
  picking.nearest(bench.ball, @turn, @place else return Set(), @reach / 2.5)
}

// A hand shakes a little even in a click.
fn is_a_drag(path: [Flat]) -> Bool { path.any(at => (at - path[0]).length() > @reach / 6.0) }

pub fn pick_up(chosen: Tool) {
  cancel()
  @chosen_tool = chosen
}

pub fn press(at: Flat) {
  @place = at
  @last_stroke = Stroke { tool: @tool, begun_at: bench.interruptions, path: [at] }
}

pub fn move_to(at: Flat) {
  from = @place else at
  @place = at
  if not @is_stroking { return }
  edit stroke = @last_stroke else return
  match stroke.tool {
    :turn =>
      bench.turn_to(bench.degrees - ((at.x - from.x) / home.plant.bed.pot.widest()).to_degrees())
    :tease => comb(edit stroke, from, at)
    :snip => {
      stroke.path.push(at)
      for id in picking.crossed(bench.ball, @turn, from, at) { stroke.cuts.add(id) }
    }
  }
}

// The fingers slip, so a root follows only part of the way, and a jerk does no more than a tug.
fn comb(edit stroke: Stroke, from: Flat, to: Flat) {
  held = picking.within(bench.ball, @turn, from, @reach)
  if held.is_empty() or from == to { return }
  if not stroke.has_teased { undoing.checkpoint() }
  stroke.has_teased = true
  drag = Point { x: to.x - from.x, y: to.y - from.y }.turned(-@turn)
  bench.tease(held, drag.with_length(0.8 * min(drag.length(), @reach)))
}

pub fn release() {
  if @is_stroking { bench.trim(copy @cuts) }
  cancel()
}

// A snip that's canceled cuts nothing.
pub fn cancel() {
  @last_stroke = none
  @place = none
}

pub fn leave() {
  if not @is_stroking { @place = none }
}
