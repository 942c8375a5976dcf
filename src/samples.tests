// The ranges to draw inputs from, and the helpers, that several modules' tests share.
import ./shapes { Cells, Shape }

pub type SmallRing = Int where 8 <= it <= 80
pub type AnyRing = Int where 8 <= it <= 200

// These are time steps, in hundredths of a cell. Most classic schemes are only stable up to 100.
pub type HundredthsTo100 = Int where 1 <= it <= 100
pub type HundredthsTo150 = Int where 1 <= it <= 150
pub type HundredthsTo300 = Int where 1 <= it <= 300

// Returns the true shape's values at a hundred places between each cell and the next.
pub fn true_values(shape: Shape, cells: Cells) -> List<F64> {
  List.filled_by(100, part => shape.shifted(cells, F64(part) / 100.0)).flat_map(row => row)
}
