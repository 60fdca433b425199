// What a batch has seen and written so far. A version's id is a hash of its content, so an id in a
// change's `base` may mean the batch's own draft, and not a teammate's version with the same code.
import ./cells { Cell }
import ./changes
import ./versions { Version }

// Each item is a cell's id and a version's. The versions in `unseen` were there before the batch.
pub data BatchProgress { unseen: Set<(Text, Text)>, written: Set<(Text, Text)> = Set() }

// The progress of a batch that's about to change the cells whose ids are in `altered`.
pub fn BatchProgress.new(cells: [Cell], altered: Set<Text>) -> BatchProgress {
  claim result.written.is_empty()
  claim every key: (Text, Text) {
    result.unseen.has(key) == (altered.has(key.0) and changes.has_version(cells, key.0, key.1))
  }

  var unseen = Set<(Text, Text)>()
  for at, cell in cells {
    invariant every key: (Text, Text) {
      unseen.has(key) == (altered.has(key.0) and changes.has_version(cells[..at], key.0, key.1))
    }

    if altered.has(cell.id) {
      unseen.extend(cell.versions.map(version => (cell.id, version.id)))
    }
  }

  BatchProgress { unseen }
}

// Merges the batch's next edit, which leaves alone any version that the batch hasn't seen.
pub fn BatchProgress.merge_edit(edit self, edit cell: Cell, base: [Text], take version: Version) {
  spec made = old version
  claim identical(cell, Cell { ..old cell, versions: cell.versions })
  claim every key: (Text, Text) {
    @written.has(key) == ((old @written).has(key) or key == (cell.id, made.id))
  }

  // Listing a version shows that it was seen, unless the batch had already written it.
  claim every key: (Text, Text) {
    @unseen.has(key)
      == ((old @unseen).has(key)
        and (key.0 != cell.id or not base.has(key.1) or (old @written).has(key)))
  }

  claim cell.has_version(made.id)
  claim every kept in cell.versions { (old cell).versions.has(kept) or kept == made }
  claim every earlier in (old cell).versions {
    cell.versions.has(earlier) or (base.has(earlier.id) and not @unseen.has((cell.id, earlier.id)))
  }

  claim if not base.has(made.id) or (old cell).has_version(made.id) {
    every kept in cell.versions {
      kept.id == made.id or not base.has(kept.id) or @unseen.has((cell.id, kept.id))
    }
  }

  var replaced = List<Text>()
  for at, id in base {
    invariant every key: (Text, Text) {
      @unseen.has(key)
        == ((old @unseen).has(key)
          and (key.0 != cell.id or not base[..at].has(key.1) or @written.has(key)))
    }

    invariant every listed: Text {
      replaced.has(listed) == (base[..at].has(listed) and not @unseen.has((cell.id, listed)))
    }

    key = (cell.id, id)
    if not @written.has(key) { @unseen.swap_remove(key) }
    if not @unseen.has(key) { replaced.push(id) }
  }

  @written.add((cell.id, version.id))
  cell.merge_edit(replaced, version)
}
