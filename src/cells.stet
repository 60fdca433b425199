// A cell, and how edits to it are merged.
import ./results { SavedResult }
import ./versions { Version }

pub type CellId = Text
  where 1 <= it.size <= 64 and it.bytes.all(is_id_byte), "must be 1 to 64 letters, digits, - or _"

fn is_id_byte(byte: u8) -> Bool { byte.is_letter() or byte.is_digit() or byte is '-' | '_' }

// A cell has one version, unless several compete. A deleted cell keeps its place, since an offline
// editor may yet edit it or put another after it. Its results are in the order they were uploaded.
// `pin` is the id of the one that an editor has pinned.
pub data Cell {
  id: Text,
  versions: List<Version>,
  results: List<SavedResult> = [],
  pin: Text? = none,
}

pub spec fn have_distinct_ids(cells: [Cell]) -> Bool {
  every at in 0..cells.size {
    every above in 0..at { cells[above].id != cells[at].id }
  }
}

pub fn Cell.has_conflict(self) -> Bool { @versions.size > 1 }

pub fn Cell.is_deleted(self) -> Bool { @versions.all(version => version.source is none) }

pub fn Cell.has_version(self, id: Str) -> Bool { @versions.any(version => version.id == id) }

// While versions compete, a cell reads and defines whatever any of them does.
pub fn Cell.reads(self) -> List<Text> {
  claim every name: Text {
    result.has(name) == any version in @versions {
      version.source is some(source) and source.reads.any(declared => declared == name)
    }
  }

  @versions.flat_map(version => version.reads())
}

pub fn Cell.defines(self) -> List<Text> {
  claim every name: Text {
    result.has(name) == any version in @versions {
      version.source is some(source) and source.defines.any(declared => declared == name)
    }
  }

  @versions.flat_map(version => version.defines())
}

// Merges an edit by someone who had the versions in `base` before them.
pub fn Cell.merge_edit(edit self, base: [Text], take version: Version) {
  // The edit is kept, and so is every version that its author hadn't seen.
  claim @has_version((old version).id)
  claim every earlier in old @versions { base.has(earlier.id) or @versions.has(earlier) }

  // Nothing is made up, and an edit replaces what it was based on. So does a choice made offline,
  // if the chosen version is still there.
  claim every kept in @versions { (old @versions).has(kept) or kept == old version }
  claim if not base.has((old version).id) or (old self).has_version((old version).id) {
    every kept in @versions { kept.id == (old version).id or not base.has(kept.id) }
  }

  is_new = not @has_version(version.id)

  // An editor who chose offline may have chosen a version that someone else has since dropped. Then
  // the two choices compete, and neither wins.
  is_contested_choice = is_new and base.has(version.id)
  if not is_contested_choice { @drop_all_but(version.id, base) }
  if is_new { @versions.push(version) }
}

// Keeps one version in place of those in `over`. Returns false if the cell doesn't have it.
pub fn Cell.choose(edit self, keep: Str, over: [Text]) -> Bool {
  claim result == (old self).has_version(keep)
  claim @versions
    == if result {
      (old @versions).filter(version => version.id == keep or not over.has(version.id))
    } else {
      old @versions
    }

  if not @has_version(keep) { return false }
  @drop_all_but(keep, over)
  true
}

// A result that's uploaded again becomes the latest.
pub fn Cell.record(edit self, take saved: SavedResult) {
  @results.retain(earlier => earlier.id != saved.id)
  @results.push(saved)
}

// A pin goes when its result does.
pub fn Cell.keep_results(edit self, take kept: List<SavedResult>) {
  @results = kept
  if not @results.any(saved => @is_pinned(saved)) { @pin = none }
}

pub fn Cell.can_pin(self, result_id: Str) -> Bool {
  not @is_deleted() and @results.any(saved => saved.id == result_id)
}

pub fn Cell.is_pinned(self, saved: SavedResult) -> Bool { @pin is some(id) and id == saved.id }

// The position of the result to show: the current one, or else the pinned one, or else the latest.
pub fn Cell.shown(self, current: Size?) -> Size? {
  current else @results.find_last_where(saved => @is_pinned(saved)) else Size.of(@results.size - 1)
}

fn Cell.drop_all_but(edit self, keep: Str, seen: [Text]) {
  @versions.retain(version => version.id == keep or not seen.has(version.id))
}
