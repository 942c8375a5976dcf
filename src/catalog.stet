// Writes what --list prints.
import unicode
import ./schemes { Classic }
import ./shapes { Shape }

// Lists the shapes and the classic schemes.
pub fn write() -> Text {
  var shape_rows: List<List<Text>> = [["shape", "what it is"]]
  for shape in Shape.all { shape_rows.push([shape.name, shape.description]) }

  var scheme_rows: List<List<Text>> = [
    ["scheme", "stable", "weights at time step c, left to right"],
  ]
  var leftward_rows = List<List<Text>>()
  for classic in Classic.all {
    stable = if classic.stable_up_to is some(limit) { "|c| <= {limit}" } else { "never" }
    scheme_rows.push([classic.title, stable, schemes.formulas(classic)])
    if schemes.leftward_formulas(classic) is some(formulas) {
      leftward_rows.push([classic.title, formulas])
    }
  }

  [
    unicode.format_table(shape_rows, []),
    unicode.format_table(scheme_rows, []),
    "When c is below 0, the wave moves left, and these schemes turn round with it:\n"
      + unicode.format_table(leftward_rows, []),
  ].join("\n")
}
