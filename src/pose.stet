// A pose is twelve numbers: where the body is, how it's turned, and three angles for each wing.

pub type Part = body | left_wing | right_wing

// The names are the columns of a table of poses.
pub table Axis    | part: Part  | is_angle: Bool {
  x               | :body       | false
  y               | :body       | false
  z               | :body       | false
  yaw             | :body       | true
  pitch           | :body       | true
  roll            | :body       | true
  left_stroke     | :left_wing  | true
  left_elevation  | :left_wing  | true
  left_pitch      | :left_wing  | true
  right_stroke    | :right_wing | true
  right_elevation | :right_wing | true
  right_pitch     | :right_wing | true
}

pub const axis_count = 12

pub fn Part.axes(self) -> List<Axis> { Axis.all.filter(axis => axis.part == self) }

// Values are whole thousandths of a millimeter or a degree. So a pose can be printed exactly, and
// the pose that's printed is the very one that was scored.
pub const steps_per_unit = 1000
pub type Value = Int where -1_000_000_000 <= it <= 1_000_000_000

// How many decimal places a value is rounded to.
pub type DecimalPlaces = Int where 0 <= it <= 3
pub const all_places = 3

// A number as it's written with each count of places.
pub type Whole = Decimal(0)
pub type Tenths = Decimal(1)
pub type Hundredths = Decimal(2)
pub type Thousandths = Decimal(3)

// Returns what 1 in the last place is worth, in thousandths.
pub table last_place(places: DecimalPlaces) -> Int {
  0    => 1000
  1    => 100
  2    => 10
  else => 1
}

// A part that isn't known isn't drawn, and its values mean nothing.
pub data Pose { values: [Value; axis_count], is_known: [Bool; 3] }

pub fn Pose.value(self, axis: Axis) -> Value { @values[Int(axis)] }

// Returns a value in millimeters or degrees.
pub fn Pose.units(self, axis: Axis) -> F64 { F64(@value(axis)) / F64(steps_per_unit) }

// A wing can't be placed without the body that it's hinged on.
pub fn Pose.has(self, part: Part) -> Bool { @is_known[Int(Part.body)] and @is_known[Int(part)] }

pub fn Pose.without(self, part: Part) -> Pose {
  var rest = self
  rest.is_known[Int(part)] = false
  rest
}

pub fn Pose.including(self, part: Part) -> Pose {
  var more = self
  more.is_known[Int(part)] = true
  more
}

pub const full_turn = 360 * steps_per_unit

// The values that an axis may take. If it's a circle, its two ends are the same angle.
pub data Range { low: Value, high: Value, is_circle: Bool }
  where low <= high and (not is_circle or high - low == full_turn)

pub fn Range.has(self, value: Int) -> Bool { @low <= value <= @high }

// Brings a value into the range, by going around a circle or else by stopping at an end.
pub fn Range.confine(self, value: Int) -> Value {
  claim @low <= result <= @high
  claim if @low <= value <= @high { result == value }

  if @has(value) { return value }
  if @is_circle and @low < @high { return @low + (value - @low).floor_mod(@high - @low) }
  value.clamp(@low, @high)
}

// Returns the step from one value to another. On a circle, that's the shorter way around.
pub fn Range.way(self, from: Value, to: Value) -> Int {
  if not @is_circle { return to - from }
  (to - from + full_turn / 2).floor_mod(full_turn) - full_turn / 2
}

// Says whether any value in the range can be written with so few places.
pub fn Range.can_round_to(self, places: DecimalPlaces) -> Bool {
  claim every value: Value {
    if @has(value) and value % last_place(places) == 0 { result }
  }

  @high - @high.floor_mod(last_place(places)) >= @low
}

// The nearest value with so few places, where halves go away from zero.
pub spec fn nearest_value(value: Value, places: DecimalPlaces) -> Int {
  step = last_place(places)
  size = (2 * value.abs() + step) / (2 * step) * step
  if value < 0 { -size } else { size }
}

// Rounds a value, with halves going away from zero. If that passes an end, it goes around a circle,
// or else rounds the other way.
pub fn Range.round(self, value: Value, places: DecimalPlaces) -> Value {
  require @has(value), @can_round_to(places)
  claim @has(result) and result % last_place(places) == 0
  claim if @has(nearest_value(value, places)) { result == nearest_value(value, places) }

  // Even at a limit, it moves by less than 1 in the last place.
  claim -last_place(places) < @way(value, result) < last_place(places)

  step = last_place(places)
  nearest = value.mul_div(1, step, :half_up) else panic("a value is small")
  rounded = nearest * step
  if @has(rounded) { return rounded }
  way_back = if @is_circle { full_turn } else { step }
  if rounded < @low { rounded + way_back } else { rounded - way_back }
}

pub data Limits { ranges: [Range; axis_count] }

pub fn Limits.range(self, axis: Axis) -> Range { @ranges[Int(axis)] }

pub spec fn Limits.allow(self, pose: Pose) -> Bool {
  every i in 0..axis_count { @ranges[i].low <= pose.values[i] <= @ranges[i].high }
}

// Returns the pose that's halfway along every range, with no part known.
pub fn Limits.middle(self) -> Pose {
  claim @allow(result)

  var middle = Pose { values: [0; axis_count], is_known: [false; 3] }
  for i, range in @ranges { middle.values[i] = (range.low + range.high) / 2 }
  middle
}

// Rounds a pose's angles, and leaves its position as it is.
pub fn Limits.round_angles(self, pose: Pose, places: DecimalPlaces) -> Pose {
  claim result.is_known == pose.is_known
  claim every axis: Axis {
    result.value(axis)
      == if axis.is_angle { @range(axis).round(pose.value(axis), places) } else { pose.value(axis) }
  }

  claim if @allow(pose) { @allow(result) }
  claim if places == all_places { result == pose }

  var rounded = pose
  for axis in Axis.all {
    if axis.is_angle {
      rounded.values[Int(axis)] = @range(axis).round(pose.value(axis), places)
    }
  }

  rounded
}
