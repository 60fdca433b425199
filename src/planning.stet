// Works out which cells to rerun, and which can't be run until someone mends the notebook.
import ./cells { Cell }
import ./freshness { Judgment }
import ./names { Definers }

// The cases that hold a text say which name is at fault.
pub type Obstacle = conflict | undefined_name(Text) | input_blocked(Text)

// Both lists hold positions. Every cell that's neither current nor deleted is in one of them.
pub data Plan { rerun: List<Size>, blocked: Map<Size, Obstacle> }

// A cell is due if it has no current result, and each of its inputs is current or is rerun first.
pub spec fn is_due(cells: [Cell], current: [Size?], rerun: [Size], at: Size) -> Bool {
  at < cells.size
    and at < current.size
    and current[at] is none
    and cells[at].versions.size == 1
    and cells[at].versions[0].source is not none
    and every name in cells[at].reads() {
      names.nearest(cells, at, name) is some(from)
        and (current[from] is not none or rerun.has(from))
    }
}

pub fn plan(cells: [Cell], judged: Judgment) -> Plan {
  proved require judged.is_of(cells)
  claim every at in 0..cells.size {
    result.rerun.has(at) == is_due(cells, judged.current, result.rerun, at)
  }

  // It's in the notebook's order, so each cell comes once, and after those that it reads from.
  claim every at in result.rerun { at < cells.size }
  claim every step in 1..result.rerun.size { result.rerun[step - 1] < result.rerun[step] }

  // No cell that needs attention goes unmentioned.
  claim every at in 0..cells.size {
    result.blocked.has(at)
      == (judged.current[at] is none and not cells[at].is_deleted() and not result.rerun.has(at))
  }

  var rerun = List<Size>(), blocked = Map<Size, Obstacle>()
  for at, cell in cells {
    invariant every listed in rerun { listed < at }
    invariant every listed, _ in blocked { listed < at }
    invariant every done in 0..at {
      rerun.has(done) == is_due(cells, judged.current, rerun, done)
    }

    invariant every done in 0..at {
      blocked.has(done)
        == (judged.current[done] is none and not cells[done].is_deleted() and not rerun.has(done))
    }

    if judged.current[at] is not none or cell.is_deleted() { continue }
    match obstacle(cell, judged.definers[at], blocked) {
      none => rerun.push(at)
      some(found) => blocked[at] = found
    }
  }

  Plan { rerun, blocked }
}

fn obstacle(cell: Cell, definers: Definers, blocked: Map<Size, Obstacle>) -> Obstacle? {
  claim (result is none)
    == (not cell.has_conflict()
      and every name in cell.reads() { definers.get(name) is some(from) and not blocked.has(from) })

  if cell.has_conflict() { return :conflict }
  for name in cell.reads() {
    from = definers.get(name) else return :undefined_name(name)
    if blocked.has(from) { return :input_blocked(name) }
  }

  none
}
