// The starting shapes, and the exact answer: the same shape, further round the ring.
import math { tau }
import ./ring { blow_up_limit, negligible }
import ./textbook { is_ordinary }

pub type Cells = Size where 8 <= it

// Exactness and leaps both rely on this. The prover can't follow `exp` and `cos`, so it's checked
// for each value that a shape gives.
type Height = F64 where it.bits() == 0 or negligible <= it.abs() <= blow_up_limit

// Every shape is 1 high, and starts with its peak in the middle cell.
pub table Shape | description: Str {
  square        | "a flat top between two cliffs"
  bell          | "a smooth bump"
  triangle      | "straight sides, with three corners"
  sine          | "one wave as long as the ring, the easiest shape to move"
  spike         | "a single cell, which holds every wavelength equally"
  packet        | "a burst of short waves"
}

// Returns the shape's lowest level, even between cells. A small ring's packet has shallow troughs.
pub fn Shape.floor(self, cells: Cells) -> F64 {
  if self is not :packet { return 0.0 }

  // The deepest trough is the first. Each round drops a third of the stretch that holds it.
  var near = 0.0, far = packet_wavelength(cells) / 2.0
  for _ in 0..60 {
    third = (far - near) / 3.0
    if @height(cells, near + third) < @height(cells, far - third) {
      far -= third
    } else {
      near += third
    }
  }

  @height(cells, near)
}

// Beyond this many cells, a float can't tell one cell from the next.
pub const max_distance = 9e15

// Returns the height at `gap` cells from the peak, on either side. A cliff slopes across one cell,
// so that a cliff inside a cell fills a part of it, and rounding in the distance can't flip a cell.
fn Shape.height(self, cells: Cells, gap: F64) -> F64 {
  ring = F64(cells)
  match self {
    :square => (F64(cells / 8 + 1) - gap).clamp(0.0, 1.0)
    :bell => bump(gap / (ring / 12.0))
    :triangle => max(1.0 - gap / (ring / 4.0), 0.0)
    :sine => (1.0 + (tau * gap / ring).cos()) / 2.0
    :spike => max(1.0 - gap, 0.0)
    :packet => bump(gap / (ring / 8.0)) * (tau * gap / packet_wavelength(cells)).cos()
  }
}

fn packet_wavelength(cells: Cells) -> F64 { max(F64(cells) / 8.0, 4.0) }

fn bump(x: F64) -> F64 { (-x * x).exp() }

// Returns each cell's value once the shape has moved `distance` cells to the right, or to the left
// if that's negative.
pub fn Shape.shifted(self, cells: Cells, distance: F64) -> List<F64> {
  require distance.abs() <= max_distance
  claim result.size == cells and is_ordinary(result)
  claim if distance.to_int() is some(moved) and F64(moved) == distance {
    every cell in 0..cells {
      identical(result[cell], @value_at(cells, (cell - moved).floor_mod(cells), 0.0))
    }
  }

  // Whole cells are counted in integers, so a whole distance gives the starting values bit for bit.
  whole = distance.to_int() else panic("a distance fits in an Int")
  fraction = if distance == F64(whole) { 0.0 } else { distance - F64(whole) }
  List.filled_by(cells, cell => @value_at(cells, (cell - whole).floor_mod(cells), fraction))
}

// Returns a cell's value once the shape has moved by a `fraction` of a cell, from -1 to 1.
pub fn Shape.value_at(self, cells: Cells, cell: Size, fraction: F64) -> Height {
  gap = (F64(cell - cells / 2) - fraction).abs()
  @height(cells, min(gap, F64(cells) - gap))
}

pub fn Shape.start(self, cells: Cells) -> List<F64> { @shifted(cells, 0.0) }
