import random

type Sight = Int where 1 <= it <= 40

// Returns level stretches of up to `longest` cells, with a few odd cells between some of them.
pub fn terraces(edit rng: random.Rng, cells: Size, longest: Size) -> List<F64> {
  var values = List<F64>()
  while values.size < cells {
    values.grow_by(1 + rng.below(longest), [0.0, 0.0, 1.0, -0.3, 1e-200][rng.below(5)])
    for _ in 0..rng.below(3) { values.push(rng.float()) }
  }

  values.truncate(cells)
  values
}

test "the pieces cover the ring, and each has what it can see" (sight: Sight, seed: u32) {
  var rng = random.new(seed)
  values = terraces(edit rng, 300, 200)
  Plan { bounds, pieces } = plan(values, sight)
  expect bounds.size == pieces.size + 1 and bounds[0] == 0 and bounds.last() == values.size
  twice = values + values
  for at, piece in pieces {
    (start, end) = (bounds[at], bounds[at + 1])
    expect start < end
    expect match piece {
      :level => twice[start..end + sight].all(value => value == values[start])
      :busy(beyond) => beyond == twice[end..end + (if pieces.size == 1 { 0 } else { sight })]
    }
  }
}

test "only the cells that can see a spike are busy" {
  var values = List.filled(1000, 0.0)
  values[500] = 1.0
  expect plan(values, 2)
    == Plan { bounds: [0, 498, 532, 1000], pieces: [:level, :busy([0.0, 0.0]), :level] }
}

test "a large ring is shared evenly" {
  cells = largest_piece + 2
  half = cells / 2
  expect plan(List.filled_by(cells, cell => F64(cell + 1)), 1)
    == Plan { bounds: [0, half, cells], pieces: [:busy([F64(half + 1)]), :busy([1.0])] }
}

test "faint tails get pieces of their own" {
  values = List.filled_by(2000, cell => F64(cell) * (if 500 <= cell < 1500 { 1.0 } else { 1e-150 }))
  expect plan(values, 100).bounds == [0, 512, 1308, 2000]
}
