// One version of a cell. Its id is a hash of its content, so a tablet can work it out offline, and
// two editors who make the same edit make the same version.
import codec
import json { Json }
import sha256

// A name is whatever the notebook's language calls one. It has no spaces, since those separate the
// names in a hash.
pub type Name = Text
  where 1 <= it.size <= 200 and it.bytes.all(byte => byte > ' '),
    "must be 1 to 200 bytes, with no spaces"

pub const max_names = 1000

pub type Names = List<Name> where it.size <= max_names
pub type Code = Text where it.size <= 256 << 10

pub data Source { code: Code, reads: Names, defines: Names }
pub Source is Json

// A deletion is a version with no source, so that it can compete with an edit.
pub data Version { id: Text, source: Source?, author: Text }

pub const deletion_id = "deleted"
pub const max_competing = 100

pub type VersionId = Text where is_digest(it) or it == deletion_id, "must be a version's id"
pub type VersionIds = List<VersionId> where 1 <= it.size <= max_competing

pub fn written(source: Source, author: Str) -> Version {
  // The claims about merging say that this version is kept, so it has to be what the editor wrote.
  claim result.source is some(kept) and kept.code == source.code and every name: Name {
    kept.reads.has(name) == source.reads.has(name)
      and kept.defines.has(name) == source.defines.has(name)
  }

  tidy = Source {
    code: source.code,
    reads: in_order(source.reads),
    defines: in_order(source.defines),
  }

  id = digest("{tidy.reads.join(" ")}\n{tidy.defines.join(" ")}\n{tidy.code}")
  Version { id, source: tidy, author }
}

pub fn deletion(author: Str) -> Version { Version { id: deletion_id, source: none, author } }

pub fn Version.reads(self) -> List<Text> { (@source else return []).reads.map(name => Text(name)) }

pub fn Version.defines(self) -> List<Text> {
  (@source else return []).defines.map(name => Text(name))
}

pub fn digest(text: Str) -> Text { codec.hex(sha256.sha256(text)) }

pub fn is_digest(text: Str) -> Bool {
  text.size == 64 and text.bytes.all(byte => byte is '0'..='9' | 'a'..='f')
}

fn in_order(names: Names) -> Names {
  var sorted = names.sorted()
  sorted.dedup()
  sorted
}
