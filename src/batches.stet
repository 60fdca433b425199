// Merges a whole batch of changes, and says what that keeps.
part proofs/batches

import error
import ./cells { Cell, have_distinct_ids }
import ./changes { Change, UnknownCell, has_cell, has_result, has_version }
import ./batch_progress { BatchProgress }
import ./versions

pub fn merge(edit cells: List<Cell>, made: [Change], author: Str) {
  claim if succeeds { loses_no_edit(old cells, cells, made, author) }
  claim if succeeds and have_distinct_ids(old cells) {
    drops_what_it_went_past(old cells, cells, made, author)
  }

  claim if succeeds { has_uploads(cells, made, author) }
  claim if succeeds { changes.keeps_pins(old cells, cells) }
  claim if succeeds { keeps_unaltered_cells(old cells, cells, made) }
  claim if have_distinct_ids(old cells) { have_distinct_ids(cells) }
  claim if made.all(change => change is :move(_)) { is_permutation(cells, old cells) }
  claim if fails { names_unknown_cell(old cells, made) }

  // Each change is applied once, in its turn, so the claims on `apply` hold of every one.
  claim before changes.apply(_, change, _, _) {
    identical(made.get(changes.apply.calls.size), some(change))
  }

  claim if succeeds { changes.apply.calls.size == made.size }

  var progress = BatchProgress(cells, altered_ids(made))
  for at, change in made {
    invariant changes.apply.calls.size == at
    invariant loses_no_edit(old cells, cells, made[..at], author)
    invariant every done in 0..at { has_cell(cells, made[done].cell_id()) }
    invariant is_progress(progress, old cells, made, at, author)
    invariant if have_distinct_ids(old cells) {
      have_distinct_ids(cells) and drops_what_it_went_past(old cells, cells, made[..at], author)
    }

    spec (was, before) = (progress, cells)
    changes.apply(edit cells, change, author, edit progress) catch UnknownCell(_) {
      fail error.new(
        422,
        "change {at} names a cell that the notebook never had",
        code: "unknown_cell",
      )
    }

    proof progress_follows(was, progress, old cells, before, made, at, author)
    proof unseen_versions_stay(progress, old cells, before, cells, made, at, author)
    proof new_versions_stay(progress, before, cells, made, at, author)
    proof past_versions_go(was, progress, old cells, before, cells, made, at, author)
  }
}

// `merge`, in a form that a claim can call.
pub fn merged(cells: [Cell], made: [Change], author: Str) -> List<Cell> {
  var after = copy cells
  merge(edit after, made, author)
  after
}

// The cells whose code or results a batch may change. A move only changes the notebook's order.
pub fn altered_ids(made: [Change]) -> Set<Text> {
  claim every id: Text {
    result.has(id) == any change in made { change.alters(id) }
  }

  var ids = Set<Text>()
  for change in made {
    if change is not :move(_) { ids.add(change.cell_id()) }
  }

  ids
}

pub spec fn loses_no_edit(before: [Cell], after: [Cell], made: [Change], author: Str) -> Bool {
  keeps_unseen_versions(before, after, made, author) and has_new_versions(after, made, author)
}

// Every cell is still there, with each of its versions that the batch hadn't seen, and its author.
spec fn keeps_unseen_versions(before: [Cell], after: [Cell], made: [Change], author: Str) -> Bool {
  every earlier in before {
    any kept in after {
      kept.id == earlier.id and every version in earlier.versions {
        kept.versions.has(version)
          or has_seen(made, earlier.id, version.id, author)
          or (version.id == versions.deletion_id and may_start_again(made, earlier.id, author))
      }
    }
  }
}

// Listing a version shows nothing once the batch has written it, since the id may be its own
// draft's.
spec fn has_seen(made: [Change], cell_id: Text, version_id: Text, author: Str) -> Bool {
  any at in 0..made.size {
    made[at].lists(cell_id, version_id)
      and every earlier in 0..at { not made[earlier].writes(cell_id, version_id, author) }
  }
}

// An `add` that follows no deletion of its cell starts a deleted cell again, whoever deleted it.
// The claims on `apply` say that it does nothing to a deletion that code competes with.
spec fn may_start_again(made: [Change], cell_id: Text, author: Str) -> Bool {
  any at in 0..made.size {
    made[at] is :add(_) and made[at].cell_id() == cell_id and every earlier in 0..at {
      not made[earlier].writes(cell_id, versions.deletion_id, author)
    }
  }
}

// Each version that the batch made is there, unless one of its later changes was based on it.
spec fn has_new_versions(cells: [Cell], made: [Change], author: Str) -> Bool {
  every at, change in made {
    if change.new_version(author) is some(version) {
      has_version(cells, change.cell_id(), version.id)
        or any later in at + 1..made.size { made[later].is_based_on(change.cell_id(), version.id) }
    }
  }
}

// A version that a change went past is gone, unless a later change wrote it again, or it's one that
// the cell had and the batch hadn't seen.
spec fn drops_what_it_went_past(
  before: [Cell],
  after: [Cell],
  made: [Change],
  author: Str,
) -> Bool {
  every at, change in made {
    every id: Text {
      if goes_past(made, at, id, author) and has_version(after, change.cell_id(), id) {
        any later in at + 1..made.size { made[later].writes(change.cell_id(), id, author) }
          or (has_version(before, change.cell_id(), id)
            and not has_seen(made[..=at], change.cell_id(), id, author))
      }
    }
  }
}

// A change goes past its base, unless it's a choice made offline. An `add` goes past a deletion of
// its cell earlier in the batch.
spec fn goes_past(made: [Change], at: Int, id: Text, author: Str) -> Bool {
  change = made.get(at) else return false
  cell_id = change.cell_id()
  change.is_based_on(cell_id, id)
    and change.new_version(author) is some(version)
    and not change.is_based_on(cell_id, version.id)
    and (change is not :add(_)
      or any earlier in 0..at { made[earlier].writes(cell_id, id, author) })
}

spec fn has_uploads(cells: [Cell], made: [Change], author: Str) -> Bool {
  every change in made {
    if change.new_result(author) is some(saved) { has_result(cells, change.cell_id(), saved.id) }
  }
}

spec fn keeps_unaltered_cells(before: [Cell], after: [Cell], made: [Change]) -> Bool {
  every kept in after {
    any change in made { change.alters(kept.id) }
      or any earlier in before { identical(kept, earlier) }
  }
}

// Some change needs a cell that's neither in the notebook nor named by an earlier change.
spec fn names_unknown_cell(cells: [Cell], made: [Change]) -> Bool {
  any at in 0..made.size {
    any id: Text {
      made[at].needs(id)
        and not has_cell(cells, id)
        and every earlier in 0..at { made[earlier].cell_id() != id }
    }
  }
}
