// Draws a scheme's values over the exact ones, in plain ASCII so that any terminal can show it.
import ./wording

const max_columns = 64
const max_rows = 17
const label_width = 6

// The heights that one row may stand for. The last is enough for anything within `tallest`.
const row_heights = [0.1, 0.2, 0.5, 1.0, 2.0, 5.0]

// A value that's further from zero than this is drawn as an arrow, at the edge.
const tallest = 20.0

// Rows are numbered upward, and row 0 is at zero.
data Scale { row_height: F64, bottom: Int, top: Int }

fn Scale.new(row_height: F64, low: F64, high: F64) -> Scale {
  Scale { row_height, bottom: nearest_row(low, row_height), top: nearest_row(high, row_height) }
}

// A NaN has no height, so it's drawn at the top, with the values that are too large.
fn nearest_row(value: F64, row_height: F64) -> Int {
  shown = if value.is_nan() { tallest } else { value.clamp(-tallest, tallest) }
  (shown / row_height).round().to_int() else panic("a row's number is small")
}

fn Scale.row(self, value: F64) -> Int { nearest_row(value, @row_height) }

// Returns the finest scale that has room for the values, and for the starting height of 1.
fn scale_for(values: [F64], exact: [F64]) -> Scale {
  var low = 0.0, high = 1.0
  for cell, value in values {
    low = low.min_ignoring_nan(value).min_ignoring_nan(exact[cell])
    high = if value.is_nan() { tallest } else { max(high, max(value, exact[cell])) }
  }

  scales = row_heights.map(height => Scale(height, low, high))
  scales.first_where(scale => scale.top - scale.bottom < max_rows) else panic("the last one fits")
}

// Returns the cells that a column shows. A large ring has several in each column, and a small one
// has empty columns between its cells.
fn cells_in(values: [F64], column: Size) -> [F64] {
  if values.size > max_columns {
    return values[column * values.size / max_columns..(column + 1) * values.size / max_columns]
  }

  spacing = max_columns / values.size
  if column % spacing == 0 { values[column / spacing..column / spacing + 1] } else { values[..0] }
}

fn column_count(cells: Size) -> Size {
  if cells > max_columns { max_columns } else { (cells - 1) * (max_columns / cells) + 1 }
}

fn mark_for(value: F64) -> u8 {
  if value.abs() <= tallest { '*' } else if value < 0.0 { 'v' } else { '^' }
}

// Draws `values` as * and `exact` as dots. Every cell is drawn, so a large ring can't hide a
// ripple.
pub fn draw(values: [F64], exact: [F64]) -> Text {
  require values.size == exact.size, values.size >= 2

  scale = scale_for(values, exact)
  columns = column_count(values.size)
  var grid = List.filled(scale.top - scale.bottom + 1, List.filled(columns, u8(' ')))
  for column in 0..columns {
    for value in cells_in(exact, column) { grid[scale.top - scale.row(value)][column] = '.' }
    for value in cells_in(values, column) {
      grid[scale.top - scale.row(value)][column] = mark_for(value)
    }
  }

  var picture = ""
  for depth, marks in grid {
    row = scale.top - depth
    has_label = row % 5 == 0 or row == scale.top or row == scale.bottom
    label = if has_label { wording.number(F64(row) * scale.row_height) } else { "" }
    line = "{label.pad_start(label_width)} |{marks.utf8_lossy()}"
    picture.add("{line.trim_end()}\n")
  }

  indent = " ".repeat(label_width)
  last = "{values.size - 1}".pad_start(columns - "cell 0".size)
  picture + "{indent} +{"-".repeat(columns)}\n{indent}  cell 0{last}\n"
}
