// The private record of what a reader could deduce, when totals may be blank.
import ./border { Bordered }
import ./proofs/mirror
import ./tables { Place, Table }
import ./twins { Kind }
import ../boards { Board }
import ../published { Range }
import ../reader { Reader }
import ../rules { Role, has_role }

pub data Blank {
  place: Place,
  // The true count, which for a total is the sum of its cells.
  count: Int,
  // This is false for a cell or a total that's only blank to protect others.
  is_sensitive: Bool,
  // The least and the most that a reader has to consider possible.
  range: Range,
}

// Audits each blank. The board is the same table, as the searches see it.
pub fn of(table: Table, board: Board, bordered: Bordered, roles: [List<Role>]) -> List<Blank> {
  proved require bordered.mirrors(table, board)
  proved require published.is_grid(roles, bordered.height() + 1, bordered.width() + 1)
  claim table.has_blanks(result.map(blank => blank.place))
  claim every blank in result {
    table.has_range(blank.place, blank.range)
      and blank.count == blank.place.count_in(bordered.counts.rows)
      and blank.is_sensitive == has_role(roles, bordered.cell_of(blank.place), :sensitive)
  }

  places = table.blank_places()
  ranges = ranges_at(quickest_order(table, places), table, board, bordered)
  var blanks = List<Blank>()
  for place in places {
    cell = bordered.cell_of(place)
    is_sensitive = roles[cell.row][cell.column] is :sensitive
    blanks.push(Blank {
      place,
      count: bordered.count_at(place),
      is_sensitive,
      range: ranges[place],
    })
  }

  blanks
}

fn ranges_at(places: [Place], table: Table, board: Board, bordered: Bordered) -> Map<Place, Range> {
  proved require bordered.mirrors(table, board), every place in places { table.is_blank(place) }
  claim every place in places {
    result.get(place) is some(range) and table.has_range(place, range)
  }

  var reader = Reader(board, bordered.grid.rows)
  var ranges = Map<Place, Range>(), firsts = Map<Kind, Place>()
  for at, place in places {
    invariant reader.table == board
    invariant every done in places[..at] { ranges.has(done) }
    invariant every done, range in ranges { table.has_range(done, range) }
    invariant every kind, first in firsts { kind.includes(first, table) and ranges.has(first) }

    if twins.kind_of(place, table) is some(kind) {
      if firsts.get(kind) is some(twin) {
        ranges[place] = twins.range_like(twin, ranges[twin], place, kind, table)
        continue
      }

      firsts[kind] = place
    }

    found = reader.range(bordered.cell_of(place))
    proof mirror.ranges_agree(bordered, table, board, place, found)
    ranges[place] = bordered.range_at(place, found)
  }

  ranges
}

// The rows whose totals are blank share their people, and raising a blank in one gathers them all
// in its column. So this groups the blanks by the columns that they're in, to move those people
// less often. If more column totals are blank, it groups by rows.
//
// The order changes no range, and it's twins and floods that keep such a table from taking minutes.
// This saves a further 15 to 25% of a call where there are thousands of extra totals: 2.8 s in
// place of 3.5 s for 10,000 villages by 10 groups, and 10 s in place of 13 s for 30,000.
fn quickest_order(table: Table, places: [Place]) -> List<Place> {
  proved require published.is_grid(table.cells, table.row_totals.size, table.column_totals.size)
  proved require every place in places { table.is_blank(place) }
  claim every place: Place { result.has(place) == places.has(place) }

  is_by_column = blanks_in(table.row_totals).size > blanks_in(table.column_totals).size
  keyed = places.map(place => {
    lines: List<Int> = match place {
      :cell(cell) => [if is_by_column { cell.column } else { cell.row }]
      :total(:row(row)) => if is_by_column { blanks_in(table.cells[row]) } else { [row] }
      :total(:column(column)) => if is_by_column {
        [column]
      } else {
        blanks_in(table.cells.map(cells => cells[column]))
      }
    }

    (lines, place)
  })

  keyed.sorted_by(((lines, _)) => lines).map(((_, place)) => place)
}

fn blanks_in(line: [Int?]) -> List<Int> {
  List.filled_by(line.size, at => at).filter(at => line[at] is none)
}
