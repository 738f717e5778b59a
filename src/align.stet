// Moves a rig's dials and its frames' poses together, so that the outlines meet the silhouettes'
// edges. Searching them in turn gets stuck: a wing's angles make up for much of a wrong hinge, and
// then neither can be mended alone.
import parallel
import ./dials { Readings, dials_of }
import ./edges
import ./least_squares { Equations }
import ./leeway { Leeway, Travel }
import ./mask { Mask }
import ./pose { Part, Pose, Range, Value, axis_count }
import ./raster { Outline }
import ./rig { Rig }

// A frame, and the pose that the insect seems to have in it.
pub data Sighting { silhouettes: [Mask], pose: Pose }

// The smallest move that a number can make. It's upward if there's room, and 0 if it's pinned.
data Nudge { size: F64, is_at_end: Bool }

fn Nudge.of(up: F64, down: F64) -> Nudge {
  Nudge { size: if up != 0.0 { up } else { down }, is_at_end: up == 0.0 or down == 0.0 }
}

fn nudge_dial(travel: Travel, value: F64) -> Nudge {
  step = 1.0 / travel.steps_per_unit
  Nudge.of(travel.nearest(value + step) - value, travel.nearest(value - step) - value)
}

fn nudge_axis(range: Range, value: Value) -> Nudge {
  (up, down) = (range.confine(value + 1), range.confine(value - 1))
  Nudge.of(F64(range.way(value, up)), F64(range.way(value, down)))
}

// Returns a pose with each axis moved by some number of its nudges.
fn nudged(rig: Rig, pose: Pose, count_at: fn(Size) -> F64) -> Pose {
  var moved = copy pose
  for i, range in rig.limits.ranges {
    way = (count_at(i) * nudge_axis(range, pose.values[i]).size).round()
    moved.values[i] =
      range.confine(pose.values[i] + way.to_int_clamped(-longest_range, longest_range))
  }

  moved
}

// No range is longer than this.
const longest_range = 2_000_000_000

// An edge that's farther off than this many pixels pulls no harder, since it may be a leg's.
const rough_edge = 0.5

// Takes one Gauss-Newton step, in which each unknown is a number of nudges. It stays where it is if
// that would make a rig that `fit` would refuse.
pub fn align(leeway: Leeway, edit readings: Readings, edit sightings: [Sighting]) {
  require sightings.size > 0

  rig = leeway.rig_with(readings) else panic("only a valid rig is aligned")
  dials = dials_of(leeway.file)
  nudges = dials.map(dial => nudge_dial(leeway.travel(dial), readings.at(dial)))
  nudged_rigs = List.filled_by(dials.size, i => {
    var turned = copy readings
    turned.at(dials[i]) += nudges[i].size
    leeway.rig_with(turned) else rig
  })

  groups = parallel.map(sightings, seen => equations_of(seen, rig, nudged_rigs, nudges))
  found = least_squares.solve(groups, axis_count)
  var turned = copy readings
  for i, dial in dials {
    leeway.turn(edit turned, dial, readings.at(dial) + found.shared[i] * nudges[i].size)
  }

  if leeway.rig_with(turned) is none { return }
  readings = turned
  for k, edit seen in sightings { seen.pose = nudged(rig, seen.pose, i => found.own[k][i]) }
}

// Asks for each of a frame's gaps to be closed. The pose's axes come first, and then the dials.
fn equations_of(seen: Sighting, rig: Rig, nudged_rigs: [Rig], nudges: [Nudge]) -> Equations {
  pose = seen.pose
  views = rig.outlines(pose, Part.all)
  nudged_views: List<List<List<Outline>>> = List.filled_by(
    axis_count,
    axis => rig.outlines(nudged(rig, pose, i => if i == axis { 1.0 } else { 0.0 }), Part.all),
  ) + nudged_rigs.map(other => other.outlines(pose, Part.all))

  all = List.filled_by(axis_count, i => nudge_axis(rig.limits.ranges[i], pose.values[i])) + nudges
  var equations = Equations(all.map(nudge => nudge.is_at_end))
  for edge in edges.find(rig, seen.silhouettes, pose) {
    gap = edge.gap(views)
    slopes = nudged_views.map(other => gap - edge.gap(other))
    equations.add(slopes, gap, 1.0 / max(gap.abs(), rough_edge))
  }

  equations
}
