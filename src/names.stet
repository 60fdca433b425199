// Finds where each name that a cell reads comes from.
import ./cells { Cell }

// Says which cell defines each name that one cell reads, by position. A name that no earlier cell
// defines is left out.
pub type Definers = Map<Text, Size>

// The nearest cell above position `at` that defines `name`.
pub spec fn nearest(cells: [Cell], at: Int, name: Text) -> Int? {
  claim if result is some(found) {
    0 <= found < at <= cells.size
      and cells[found].defines().has(name)
      and every between in found + 1..at { not cells[between].defines().has(name) }
  }

  claim if result is none and at <= cells.size {
    every above in 0..at { not cells[above].defines().has(name) }
  }

  if at <= 0 or at > cells.size { return none }
  if cells[at - 1].defines().has(name) { at - 1 } else { nearest(cells, at - 1, name) }
}

pub spec fn are_definers(cells: [Cell], at: Int, found: Definers) -> Bool {
  0 <= at < cells.size and every name: Text {
    found.get(name) == if cells[at].reads().has(name) { nearest(cells, at, name) } else { none }
  }
}

pub fn resolve(cells: [Cell]) -> List<Definers> {
  claim result.size == cells.size
  claim every at in 0..cells.size { are_definers(cells, at, result[at]) }

  var latest = Definers(), resolved = List<Definers>()
  for at, cell in cells {
    invariant resolved.size == at
    invariant every done in 0..at { are_definers(cells, done, resolved[done]) }
    invariant every name: Text { latest.get(name) == nearest(cells, at, name) }

    resolved.push(look_up(latest, cell.reads()))
    define(edit latest, cell.defines(), at)
  }

  resolved
}

fn look_up(latest: Definers, reads: [Text]) -> Definers {
  claim every name: Text {
    result.get(name) == if reads.has(name) { latest.get(name) } else { none }
  }

  var found = Definers()
  for name in reads { found[name] = latest.get(name) else continue }
  found
}

fn define(edit latest: Definers, defines: [Text], at: Size) {
  claim every name: Text {
    latest.get(name) == if defines.has(name) { some(at) } else { (old latest).get(name) }
  }

  for name in defines { latest[name] = at }
}
