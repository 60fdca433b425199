// Proves that moves which change no name's source make nothing stale. Nothing calls this module.
import ../batches
import ../cells { Cell, have_distinct_ids }
import ../changes { Change }
import ../freshness { Judgment }
import ../names

// If a batch of moves changes no name's source, each cell has the same current result as before.
// Sources may change partway through the batch.
pub fn moves_that_keep_sources_invalidate_nothing(
  before: [Cell],
  moves: [Change],
  author: Str,
) -> ProofOnly<Bool> {
  proved require have_distinct_ids(before) and moves.all(change => change is :move(_))
  claim if succeeds { result }

  var after = copy before
  batches.merge(edit after, moves, author)
  (was, now) = (freshness.judge(before), freshness.judge(after))
  proof same_sources_give_same_results(before, after, was, now)
  proof_only(if have_same_sources(before, after) { have_same_results(before, after, was, now) })
}

// The id of the cell that a name comes from, as a reader sees it in `sources`.
spec fn source_id(cells: [Cell], at: Int, name: Text) -> Text? {
  if names.nearest(cells, at, name) is some(from) { cells[from].id } else { none }
}

// What makes a move harmless: each name comes from the same cell as it did, or from none in both.
spec fn have_same_sources(before: [Cell], after: [Cell]) -> Bool {
  opaque
  every from in 0..before.size {
    every to in 0..after.size {
      if before[from].id == after[to].id {
        every name in before[from].reads() {
          source_id(before, from, name) == source_id(after, to, name)
        }
      }
    }
  }
}

spec fn have_same_results(before: [Cell], after: [Cell], was: Judgment, now: Judgment) -> Bool {
  every from in 0..before.size {
    any to in 0..after.size {
      identical(after[to], before[from]) and now.current.get(to) == was.current.get(from)
    }
  }
}

proof fn same_sources_give_same_results(
  before: [Cell],
  after: [Cell],
  was: Judgment,
  now: Judgment,
) {
  require is_permutation(after, before), have_distinct_ids(after)
  require was.is_of(before), now.is_of(after)
  claim if have_same_sources(before, after) { have_same_results(before, after, was, now) }

  if have_same_sources(before, after) {
    place: [Size] = before.map(cell => after.find_where(moved => moved.id == cell.id) else 0)

    first_cells_agree(before, after, place, was.current, now.current, before.size)
  }
}

// `place` has the position in `after` of each cell of `before`.
proof fn first_cells_agree(
  before: [Cell],
  after: [Cell],
  place: [Size],
  was: [Size?],
  now: [Size?],
  count: Size,
) {
  require have_same_sources(before, after), have_distinct_ids(after)
  require place.size == before.size and every at in 0..before.size {
    place[at] < after.size and identical(after[place[at]], before[at])
  }

  require count <= before.size and was.size == before.size and now.size == after.size
  require every at in 0..before.size { freshness.is_judged(before, was, at) }
  require every at in 0..after.size { freshness.is_judged(after, now, at) }
  claim every at in 0..count { now[place[at]] == was[at] }

  if count > 0 {
    last = count - 1
    first_cells_agree(before, after, place, was, now, last)

    // This cell reads from the same ones as it did, and they agree, so the same results match.
    prove every name in before[last].reads() {
      source_id(before, last, name) == source_id(after, place[last], name)
    }

    prove every saved in before[last].results {
      freshness.matches(before, was, last, saved)
        == freshness.matches(after, now, place[last], saved)
    }
  }
}
