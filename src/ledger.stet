// The extra blanks and who relies on them, with a journal so that a trade can be undone.
import ./links { Links }
import ./published { Cell }
import ./rules { Role, has_role }

// A cell was blanked or shown, or a sensitive cell's supports replaced the ones given here.
pub type Change = blanked(Cell) | shown(Cell) | replaced(Cell, List<Cell>)

pub spec fn Change.led(self, before: Links, after: Links) -> Bool {
  match self {
    :blanked(extra) => after.adds(extra, before)
    :shown(extra) => before.adds(extra, after)
    :replaced(cell, supports) =>
      after.differs_only_at(cell, before) and before.supports_of(cell) == supports
  }
}

pub spec fn Change.suits(self, roles: [List<Role>]) -> Bool {
  match self {
    :blanked(extra) | :shown(extra) => has_role(roles, extra, :optional)
    :replaced(cell, _) => has_role(roles, cell, :sensitive)
  }
}

pub type Ledger {
  pub readonly links: Links,
  // What has changed since `begin`. It holds each list of supports that was replaced, so it would
  // outgrow the links if that weren't called at every step.
  pub readonly journal: List<Change>,
  // The links as they were then, and just before each change.
  pub readonly start: ProofOnly<Links>,
  history: ProofOnly<List<Links>>,
  pub readonly roles: ProofOnly<List<List<Role>>>,
}
  claim every cell: Cell {
    (not @links.has(cell) or has_role(@roles, cell, :optional))
      and (@links.supports_of(cell).size == 0 or has_role(@roles, cell, :sensitive))
  }

  claim every change in @journal { change.suits(@roles) }
  claim @history.size == @journal.size and @start.is_like(@history.first() else @links)
  claim @history.size == @journal.size
    and every i, change in @journal { change.led(@history[i], @history.get(i + 1) else @links) }

pub fn Ledger.new(roles: [List<Role>]) -> Ledger {
  claim result.roles == roles and every cell: Cell { not result.links.has(cell) }

  links = Links()
  Ledger {
    start: proof_only(links),
    links,
    journal: [],
    history: proof_only([]),
    roles: proof_only(roles),
  }
}

// Forgets the changes so far, so that they're never undone.
pub fn Ledger.begin(edit self) {
  claim identical(@start, @links)

  @journal.clear()
  (@start, @history) = (proof_only(@links), proof_only([]))
}

pub fn Ledger.add(edit self, extra: Cell) {
  proved require not @links.has(extra), has_role(@roles, extra, :optional)
  claim @links.adds(extra, old @links)

  @history = proof_only(@history + [@links])
  @links.add(extra)
  @journal.push(:blanked(extra))
}

pub fn Ledger.remove(edit self, extra: Cell) {
  proved require @links.has(extra), @links.is_unused(extra)
  claim (old @links).adds(extra, @links)

  @history = proof_only(@history + [@links])
  @links.remove(extra)
  @journal.push(:shown(extra))
}

pub fn Ledger.set_supports(edit self, cell: Cell, take supports: List<Cell>) {
  proved require has_role(@roles, cell, :sensitive), every extra in supports { @links.has(extra) }
  claim @links.differs_only_at(cell, old @links) and @links.supports_of(cell) == old supports

  @history = proof_only(@history + [@links])
  @journal.push(:replaced(cell, @links.set_supports(cell, supports)))
}

// Undoes the latest change, and returns it.
pub fn Ledger.undo(edit self) -> Change? {
  claim if result is some(change) {
    change.led(@links, old @links) and change.suits(@roles) and @journal.size < old @journal.size
  } else {
    identical(@links, old @links) and @links.is_like(@start)
  }

  change = try @journal.pop()
  spec before = @history[@journal.size]
  match change {
    :blanked(extra) => @links.remove(extra)
    :shown(extra) => @links.add(extra)
    :replaced(cell, supports) => _ = @links.set_supports(cell, supports)
  }

  prove @links.is_like(before)
  @history = proof_only(@history[..@journal.size])
  change
}
