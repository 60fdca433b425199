// What a batch has seen and written so far. A version's id is a hash of its content, so an id in a
// change's `base` may mean the batch's own draft, and not a teammate's version with the same code.
import ./cells { Cell }
import ./versions { Version }

// Each item is a cell's id and a version's. The versions in `unseen` were there before the batch.
pub data History { unseen: Set<(Text, Text)>, written: Set<(Text, Text)> = Set() }

// The history of a batch that's about to change the cells whose ids are in `altered`.
pub fn History.new(cells: [Cell], altered: Set<Text>) -> History {
  var unseen = Set<(Text, Text)>()
  for cell in cells {
    if not altered.has(cell.id) { continue }
    for version in cell.versions { unseen.add((cell.id, version.id)) }
  }

  History { unseen }
}

// Merges the batch's next edit, which leaves alone any version that the batch hasn't seen.
pub fn History.revise(edit self, edit cell: Cell, base: [Text], take version: Version) {
  var replaced = List<Text>()
  for id in base {
    key = (cell.id, id)
    if not @written.has(key) { @unseen.swap_remove(key) }
    if not @unseen.has(key) { replaced.push(id) }
  }

  @written.add((cell.id, version.id))
  cell.revise(replaced, version)
}
