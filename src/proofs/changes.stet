// Why a move leaves the other cells in order.
part of changes

proof fn others_without(cells: [Cell], at: Size) {
  require at < cells.size
  claim identical(others(cells, cells[at].id), others(cells.without(at), cells[at].id))
}
