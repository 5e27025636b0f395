// Which extra blanks each sensitive cell relies on, kept so that it can be looked up either way.
import ./published { Cell }

pub type Links {
  // For each sensitive cell, some extra blanks that are enough to give it its margin.
  supports: Map<Cell, List<Cell>> = Map(),
  // For each extra blank, the sensitive cells that it supports. Only those can miss it.
  dependents: Map<Cell, Set<Cell>> = Map(),
}
  claim every cell: Cell {
    every extra: Cell {
      (@supports.get(cell) is some(extras) and extras.has(extra)) == lists(@dependents, extra, cell)
    }
  }

pub fn Links.new() -> Links {
  claim every cell: Cell { not result.has(cell) and result.supports_of(cell) == [] }

  Links {}
}

// Whether the cell is an extra blank.
pub fn Links.has(self, extra: Cell) -> Bool { @dependents.has(extra) }

pub spec fn Links.extra_list(self) -> [Cell] {
  claim result.all_distinct(extra => extra) and result.size <= 1 << 48
  claim every extra: Cell { result.has(extra) == @has(extra) }

  @dependents.entry_list().map(entry => entry.key)
}

pub fn Links.extras(self) -> List<Cell> {
  claim result == @extra_list()

  @dependents.keys()
}

pub fn Links.supports_of(self, cell: Cell) -> [Cell] {
  claim every extra in result { @has(extra) }

  if @supports.get(cell) is some(extras) { extras } else { [] }
}

pub fn Links.dependents_of(self, extra: Cell) -> List<Cell> {
  proved require @has(extra)
  claim every cell: Cell { result.has(cell) == @supports_of(cell).has(extra) }

  @dependents[extra].keys()
}

// The other extra blanks that this one's dependents rely on.
pub fn Links.partners_of(self, extra: Cell) -> Set<Cell> {
  proved require @has(extra)
  claim every partner in result { @has(partner) and partner != extra }

  var partners = Set<Cell>()
  for cell in @dependents[extra] { partners.extend(@supports_of(cell)) }
  _ = partners.swap_remove(extra)
  partners
}

pub spec fn Links.is_unused(self, extra: Cell) -> Bool {
  every cell: Cell { not @supports_of(cell).has(extra) }
}

// Whether the two differ only in that this one has the extra blank.
pub spec fn Links.adds(self, extra: Cell, other: Links) -> Bool {
  @has(extra) and not other.has(extra) and every cell: Cell {
    (cell == extra or @has(cell) == other.has(cell))
      and @supports_of(cell) == other.supports_of(cell)
  }
}

// Whether the two differ at most in one cell's supports.
pub spec fn Links.differs_only_at(self, changed: Cell, other: Links) -> Bool {
  every cell: Cell {
    @has(cell) == other.has(cell)
      and (cell == changed or @supports_of(cell) == other.supports_of(cell))
  }
}

pub spec fn Links.is_like(self, other: Links) -> Bool {
  every cell: Cell {
    @has(cell) == other.has(cell) and @supports_of(cell) == other.supports_of(cell)
  }
}

pub fn Links.add(edit self, extra: Cell) {
  proved require not @has(extra)
  claim @adds(extra, old self)

  @dependents[extra] = Set()
}

pub fn Links.remove(edit self, extra: Cell) {
  proved require @has(extra), @is_unused(extra)
  claim (old self).adds(extra, self)

  _ = @dependents.swap_remove(extra)
}

// Returns the supports that these replace.
pub fn Links.set_supports(edit self, cell: Cell, take supports: List<Cell>) -> List<Cell> {
  proved require every extra in supports { @has(extra) }
  claim @differs_only_at(cell, old self) and @supports_of(cell) == old supports
  claim result == (old self).supports_of(cell)

  edit current = @supports.get_or_insert(cell, [])
  set_dependent(edit @dependents, current, cell, false)
  set_dependent(edit @dependents, supports, cell, true)
  replace(edit current, supports)
}

fn set_dependent(
  edit dependents: Map<Cell, Set<Cell>>,
  extras: [Cell],
  cell: Cell,
  is_dependent: Bool,
) {
  proved require every extra in extras { dependents.has(extra) }
  claim is_set_for(dependents, old dependents, extras, cell, is_dependent)

  for at, extra in extras {
    invariant is_set_for(dependents, old dependents, extras[..at], cell, is_dependent)

    if is_dependent { dependents[extra].add(cell) } else { _ = dependents[extra].swap_remove(cell) }
  }
}

spec fn is_set_for(
  now: Map<Cell, Set<Cell>>,
  before: Map<Cell, Set<Cell>>,
  extras: [Cell],
  cell: Cell,
  is_dependent: Bool,
) -> Bool {
  every extra: Cell {
    now.has(extra) == before.has(extra) and every other: Cell {
      lists(now, extra, other)
        == if other == cell and extras.has(extra) {
          is_dependent
        } else {
          lists(before, extra, other)
        }
    }
  }
}

spec fn lists(dependents: Map<Cell, Set<Cell>>, extra: Cell, cell: Cell) -> Bool {
  dependents.get(extra) is some(cells) and cells.has(cell)
}
