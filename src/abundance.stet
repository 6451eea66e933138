// A sparse table of how much of each style each grave holds.
import ./sharing { Sharing }
import ./survey { Grave }

// An amount is a count of finds or, in a resample, their weight. It's always above 0.
pub data Cell { style: Size, amount: F64 }

// Every grave has a cell, and so does every style. A style may come twice in a row, and then its
// amounts add up.
pub type Table {
  pub readonly style_count: Size = 0,
  pub readonly cells: List<Cell> = [],

  // Grave g's cells are those from `starts[g]` up to `starts[g + 1]`.
  pub readonly starts: List<Size> = [0],
}

pub fn Table.new() -> Table { Table {} }

// The table of one cluster's shared styles. Any other would push its grave out to an end.
pub fn Table.of_cluster(graves: [Grave]) -> Table {
  sharing = Sharing.among(graves)
  var columns = Map<Size, Size>(), table = Table()
  for grave in graves {
    for find in grave.finds {
      if not sharing.is_shared(find) { continue }
      table.add(columns.get_or_insert(find.style, table.style_count), F64(find.count))
    }

    table.end_grave()
  }

  table
}

// Adds a cell to the grave that's being built.
pub fn Table.add(edit self, style: Size, amount: F64) {
  require amount > 0.0

  @style_count = max(@style_count, style + 1)
  @cells.push(Cell { style, amount })
}

pub fn Table.end_grave(edit self) { @starts.push(@cells.size) }

pub fn Table.grave_count(self) -> Size { @starts.size - 1 }

pub inline fn Table.row(self, grave: Size) -> edit [Cell] {
  @cells[@starts[grave]..@starts[grave + 1]]
}

// Makes each row longer than `other`'s by `extra_cells`. The caller has to set all of the cells.
pub fn Table.reshape_like(edit self, other: Table, extra_cells: Size) {
  @style_count = other.style_count
  @starts.clear()
  for grave, start in other.starts { @starts.push(start + grave * extra_cells) }
  size = @starts[other.grave_count()]
  @cells.truncate(size)
  @cells.grow_to(size, Cell { style: 0, amount: 1.0 })
}

pub fn Table.grave_totals(self) -> List<F64> {
  List.filled_by(@grave_count(), grave => @row(grave).sum(cell => cell.amount))
}

pub fn Table.style_totals(self) -> List<F64> {
  var totals = List.filled(@style_count, 0.0)
  for cell in @cells { totals[cell.style] += cell.amount }
  totals
}
