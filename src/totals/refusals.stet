import ./tables { Place, Total }
import ../published { Range }
import ../refusal as plain

// Why a table can't be published, even with blank totals. This is private, since it may point to a
// sensitive cell or total.
pub type Refusal =
  // What `suppress.protect` refuses too. It's never :unprotectable.
  | bad_input(plain.Refusal)
  | mandatory_total_outside_table(Total)
  | mandatory_total_is_sensitive(Total)
  | small_grand_total
  | unprotectable(Shortfall)

// A sensitive cell or total, and its range when all but the mandatory ones are blank.
pub data Shortfall { place: Place, widest: Range }

Refusal is Shown {
  fn text(self) -> Text {
    match self {
      :bad_input(fault) => fault.text()
      :mandatory_total_outside_table(total) => "the mandatory {name(total)} isn't in the table"
      :mandatory_total_is_sensitive(total) => "the {name(total)} is both mandatory and sensitive"
      :small_grand_total => "the grand total is under the threshold, and can't be blank"
      :unprotectable(shortfall) => "no blanks can give the {describe(shortfall.place)} its margin"
    }
  }
}

// A message depends only on the kind of refusal and the place that it names, so it gives no count.
pub proof fn message_gives_no_count(a: Refusal, b: Refusal) {
  require differ_only_in_counts(a, b)
  claim a.text() == b.text()
}

spec fn differ_only_in_counts(a: Refusal, b: Refusal) -> Bool {
  match a {
    :bad_input(fault) => b is :bad_input(other) and plain.differ_only_in_counts(fault, other)
    :unprotectable(shortfall) => b is :unprotectable(other) and other.place == shortfall.place
    // These hold a position at most. They're listed so that a new case has to be considered.
    :mandatory_total_outside_table(_) | :mandatory_total_is_sensitive(_) => b == a
    :small_grand_total => b == a
  }
}

fn describe(place: Place) -> Text {
  match place {
    :cell(cell) => "cell at {plain.place(cell)}"
    :total(total) => name(total)
  }
}

fn name(total: Total) -> Text {
  match total {
    :row(row) => "total of row {row}"
    :column(column) => "total of column {column}"
  }
}
