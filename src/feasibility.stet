// Decides whether any choice of blanks would protect a table.
import ./audit
import ./counts { Counts }
import ./draft { Draft }
import ./refusal { Shortfall }
import ./rules { Role }

// Finds the first sensitive cell that can't be given its margin. Another blank never narrows a
// range, so it's enough to try blanking all that may be blanked.
pub fn shortfall(counts: Counts, roles: [List<Role>], margin: Int) -> Shortfall? {
  var draft = Draft(counts, roles, [:sensitive, :optional])
  for cell in draft.cells_with(:sensitive) {
    if draft.slack(cell, margin).width() >= margin { continue }
    widest = audit.range_of(counts.publish(draft.is_blank), counts.rows, cell)
    if widest.width() >= margin { panic("the draft and the audit disagree about a range") }
    return Shortfall { cell, widest }
  }

  none
}
