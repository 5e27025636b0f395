import ./published { Cell, Range }

// Why a table can't be published. This is private, since it may point to a sensitive cell.
pub type Refusal =
  | uneven_row(Int)
  | negative_count(Cell)
  | total_too_large
  | threshold_below_one
  | margin_below_one
  | mandatory_outside_table(Cell)
  | mandatory_is_sensitive(Cell)
  | unprotectable(Shortfall)

// A sensitive cell, and its range when every cell but the mandatory ones is blank.
pub data Shortfall { cell: Cell, widest: Range }

Refusal is Shown {
  fn text(self) -> Text {
    match self {
      :uneven_row(row) => "row {row} isn't the same length as row 0"
      :negative_count(cell) => "the count at {place(cell)} is negative"
      :total_too_large => "the counts add up to more than {Int.max_value()}"
      :threshold_below_one => "the threshold has to be at least 1"
      :margin_below_one => "the margin has to be at least 1"
      :mandatory_outside_table(cell) => "the mandatory cell at {place(cell)} isn't in the table"
      :mandatory_is_sensitive(cell) => "the cell at {place(cell)} is both mandatory and sensitive"
      :unprotectable(shortfall) =>
        "no blanks can give the cell at {place(shortfall.cell)} its margin"
    }
  }
}

// A message depends only on the kind of refusal and the place that it names, so it gives no count.
pub proof fn message_gives_no_count(a: Refusal, b: Refusal) {
  require differ_only_in_counts(a, b)
  claim a.text() == b.text()
}

pub spec fn differ_only_in_counts(a: Refusal, b: Refusal) -> Bool {
  match a {
    :unprotectable(shortfall) => b is :unprotectable(other) and other.cell == shortfall.cell
    // These hold a position at most. They're listed so that a new case has to be considered.
    :uneven_row(_) | :negative_count(_) | :total_too_large | :threshold_below_one => b == a
    :margin_below_one | :mandatory_outside_table(_) | :mandatory_is_sensitive(_) => b == a
  }
}

pub fn place(cell: Cell) -> Text { "row {cell.row}, column {cell.column}" }
