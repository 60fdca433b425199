// How large a notebook may be. Every request reads the whole of one, so these bound its work too.
import error
import ./cells { Cell }
import ./results { SavedResult }
import ./versions

const max_cells = 10_000
pub const max_bytes = 16 << 20

// What is counted beside the text, roughly as memory would.
const bytes_per_record = 256
const bytes_per_name = 128

// Claims go by the definitions from here on, which take their numbers from NOTES.md. If they used
// the constants above, a slip in one of those would change the claims too, and still be proved.
pub spec fn promised_bytes() -> Int { 16 << 20 }

pub spec fn notebook_size(cells: [Cell]) -> Int { cells.sum(cell => cell_size(cell)) }

pub spec fn cell_size(cell: Cell) -> Int {
  cell.versions.sum(version => version_size(version)) + results_size(cell.results)
}

pub spec fn results_size(results: [SavedResult]) -> Int { results.sum(saved => result_size(saved)) }

spec fn version_size(version: versions.Version) -> Int {
  source = version.source else return 256
  256
    + source.code.size
    + source.reads.sum(name => 128 + name.size)
    + source.defines.sum(name => 128 + name.size)
}

spec fn result_size(saved: SavedResult) -> Int {
  256
    + saved.stamp.size
    + saved.output.size
    + saved.inputs.entry_list().sum(input => 128 + input.key.size)
}

pub spec fn has_few_cells_and_versions(cells: [Cell]) -> Bool {
  cells.size <= 10_000 and every cell in cells { cell.versions.size <= 100 }
}

pub fn check(cells: [Cell], byte_limit: Int = max_bytes) {
  claim succeeds == (has_few_cells_and_versions(cells) and notebook_size(cells) <= byte_limit)

  if cells.size > max_cells {
    fail error.conflict(
      "a notebook has up to {max_cells} cells, counting deleted ones",
      code: "too_many_cells",
    )
  }

  if cells.any(cell => cell.versions.size > versions.max_competing) {
    fail error.conflict(
      "a cell has up to {versions.max_competing} competing versions",
      code: "too_many_versions",
    )
  }

  if notebook_bytes(cells) > byte_limit {
    fail error.conflict("a notebook holds up to {byte_limit} bytes", code: "notebook_full")
  }
}

pub fn notebook_bytes(cells: [Cell]) -> Int {
  claim result == notebook_size(cells)

  cells.sum(cell_bytes)
}

fn cell_bytes(cell: Cell) -> Int {
  claim result == cell_size(cell)

  var total = 0
  for version in cell.versions {
    total += bytes_per_record
    source = version.source else continue
    total += source.code.size + names_bytes(source.reads) + names_bytes(source.defines)
  }

  total + cell.results.sum(result_bytes)
}

pub fn result_bytes(saved: SavedResult) -> Int {
  claim result == result_size(saved) and result > 0

  var total = bytes_per_record + saved.stamp.size + saved.output.size
  for name, _ in saved.inputs { total += bytes_per_name + name.size }
  total
}

fn names_bytes(names: versions.Names) -> Int { names.sum(name => bytes_per_name + name.size) }
