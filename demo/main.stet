// Protects a table of clinic visits, and prints the public table and the private audit.
import suppress { Blank, Cell, Published, Rules, protect }
import unicode { Align, format_table }

const districts: List<Text> = ["North", "East", "South", "West"]
const ages: List<Text> = ["0-17", "18-39", "40-64", "65+"]

const visits: List<List<Int>> = [[2, 41, 37, 12], [18, 64, 55, 9], [11, 29, 33, 3], [7, 52, 48, 26]]

fn table_text(table: Published) -> Text {
  var lines: List<List<Text>> = [[""] + ages + ["Total"]]
  for row, cells in table.cells {
    shown = cells.map(cell => if cell is some(count) { "{count}" } else { "x" })
    lines.push([districts[row]] + shown + ["{table.row_totals[row]}"])
  }

  lines.push(["Total"] + table.column_totals.map(total => "{total}") + ["{table.total}"])
  format_table(lines, [Align.left] + List.filled(ages.size + 1, Align.right))
}

fn audit_line(blank: Blank) -> Text {
  kind = if blank.is_sensitive { "sensitive" } else { "extra" }
  "{districts[blank.cell.row]}, {ages[blank.cell.column]} ({kind}): "
    + "is {blank.count}, could be {blank.range.low} to {blank.range.high}"
}

fn main() {
  // East's figure for over-65s was in a press release, so blanking it would hide nothing.
  rules = Rules { threshold: 5, margin: 5, mandatory: [Cell { row: 1, column: 3 }] }
  protected = protect(visits, rules)

  Console.print("To publish:\n{table_text(protected.table)}")
  Console.print("To keep private:")
  for blank in protected.private_audit { Console.print(audit_line(blank)) }
}
