// Solves groups of linear equations as nearly as they can be. Each group has some unknowns of its
// own, which come first, and shares the rest. The time and memory go with the number of groups.

// The normal equations, with a row for each unknown and its right side in a last column.
pub type Equations { rows: List<List<F64>>, only_rises: List<Bool> }

// An unknown that only rises stays at 0 if it would be negative.
pub fn Equations.new(only_rises: [Bool]) -> Equations {
  size = only_rises.size
  Equations { rows: List.filled(size, List.filled(size + 1, 0.0)), only_rises }
}

// This keeps the unknowns near 0 along any direction that the equations leave open.
const damping = 1e-3

// Asks for the unknowns, each times its slope, to add up to `gap`.
pub fn Equations.add(edit self, slopes: [F64], gap: F64, weight: F64) {
  require slopes.size == @rows.size

  for i, edit row in @rows {
    pull = weight * slopes[i]
    if pull == 0.0 { continue }
    for j, slope in slopes { row[j] += pull * slope }
    row[i] += damping * pull * slopes[i]
    row[slopes.size] += pull * gap
  }
}

// Takes the first unknowns out of the later rows. One that has to stay at 0 gets a row of zeros.
fn Equations.eliminate(edit self, count: Size) {
  size = @rows.size
  for k in 0..count {
    pivot = @rows[k][k]
    is_free = pivot > 0.0 and not (@only_rises[k] and @rows[k][size] < 0.0)
    solved = @rows[k].map(entry => if is_free { entry / pivot } else { 0.0 })
    for edit row in @rows[k + 1..] {
      factor = row[k]
      for j in k..=size { row[j] -= factor * solved[j] }
    }

    @rows[k] = solved
  }
}

// Returns the unknowns that were eliminated, given the rest.
fn Equations.substitute(self, rest: [F64]) -> List<F64> {
  size = @rows.size
  count = size - rest.size
  var values = List.filled(count, 0.0) + rest
  for k in reverse 0..count {
    values[k] = @rows[k][size]
    for j in k + 1..size { values[k] -= @rows[k][j] * values[j] }
  }

  values.truncate(count)
  values
}

pub data Solution { own: List<List<F64>>, shared: List<F64> }

pub fn solve(take groups: List<Equations>, own_count: Size) -> Solution {
  require groups.size > 0

  var joint = Equations(groups[0].only_rises[own_count..])
  for edit group in groups {
    group.eliminate(own_count)
    for i, edit row in joint.rows {
      for j, edit entry in row { entry += group.rows[own_count + i][own_count + j] }
    }
  }

  joint.eliminate(joint.rows.size)
  shared = joint.substitute([])
  Solution { own: groups.map(group => group.substitute(shared)), shared }
}
