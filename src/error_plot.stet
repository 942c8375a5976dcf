// Draws error against cells, both on log scales, so that a line's steepness is its order.
import unicode
import ./wording { page_width }

const label_width = 6
const margin = label_width + " |".size
const columns = 66

// Each power of ten gets a whole number of rows, so a plot can be taller than this.
const fewest_rows = 14

// One scheme's error on each ring, or none where it has no point.
pub data Series { name: Text, errors: List<F64?> }

// `bottom` and `top` are powers of ten. Rows are numbered upward, and row 0 is an error of 100%.
data Scale { bottom: Int, top: Int } where bottom < top

fn Scale.new(least: F64, most: F64) -> Scale {
  Scale { bottom: nearest_int(least.log10().floor()), top: nearest_int(most.log10().floor()) + 1 }
}

fn Scale.rows_per_power(self) -> Int { fewest_rows.ceil_div(@top - @bottom) }
fn Scale.row(self, error: F64) -> Int { nearest_int(error.log10() * F64(@rows_per_power())) }

fn Scale.label(self, row: Int) -> Text {
  if row % @rows_per_power() != 0 { return "" }
  "{wording.number(F64.from_decimal(100, row / @rows_per_power()), 3)}%"
}

fn nearest_int(x: F64) -> Int { x.round().to_int() else panic("a point's error is above 0") }

// Each ring has twice the `cells` of the one before, so they're evenly spaced. Returns none if
// there's no point to draw.
pub fn draw(cells: [Int], all: [Series]) -> Text? {
  require 1 <= cells.size <= columns / 2

  errors = all.flat_map(series => series.errors.filter_map(error => error))
  scale = Scale(try errors.min(), try errors.max())
  spacing = columns / cells.size
  var picture = "Error against cells, both on log scales:\n"
  for row in reverse scale.bottom * scale.rows_per_power()..scale.top * scale.rows_per_power() + 1 {
    var line = "{scale.label(row).pad_start(label_width)} |"
    for ring in 0..cells.size {
      line.add(unicode.center(side_by_side(marks_at(all, scale, ring, row), spacing - 1), spacing))
    }

    picture.add("{line.trim_end()}\n")
  }

  picture + axis(cells, spacing) + legend(all)
}

// The marks are A to Z, then A2 to Z2, and so on.
fn mark(at: Size) -> Text {
  letter = Char('A' + u8(at % 26))
  if at < 26 { "{letter}" } else { "{letter}{at / 26 + 1}" }
}

fn marks_at(all: [Series], scale: Scale, ring: Size, row: Int) -> List<Text> {
  var marks = List<Text>()
  for at, series in all {
    if series.errors[ring] is some(error) and scale.row(error) == row { marks.push(mark(at)) }
  }

  marks
}

// A + stands for the marks that don't fit in `room`.
fn side_by_side(marks: [Text], room: Size) -> Text {
  if marks.sum(each => each.size) <= room { return marks.join("") }
  var shown = ""
  for next in marks {
    if shown.size + next.size >= room { break }
    shown.add(next)
  }

  shown + "+"
}

fn axis(cells: [Int], spacing: Size) -> Text {
  // The finest ring is labeled first, and a label is left out if it would touch the next.
  var labels = ""
  for ring, count in reverse cells {
    label = count.with_commas()
    tick = margin + ring * spacing + (spacing - 1) / 2
    start = min(tick - label.size / 2, page_width - 1 - label.size)
    room = page_width - labels.size - start
    if label.size < room { labels = label.pad_end(room) + labels }
  }

  ticks = unicode.center("|", spacing, '-').repeat(cells.size)
  "{"+".pad_start(margin)}{ticks}\n{labels.pad_start(page_width).trim_end()}\n"
}

fn legend(all: [Series]) -> Text {
  indent = " ".repeat(margin)
  var lines = ""
  for at, series in all {
    note = if series.errors.all(error => error is none) { " (not plotted)" } else { "" }
    entry = unicode.truncate("{indent}{mark(at)} = {series.name}", page_width - note.size, "...")
    lines.add("{entry}{note}\n")
  }

  lines + "{indent}Marks that touch are at one point, and a + after them means more.\n"
}
