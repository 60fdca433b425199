// How cells are shown to clients.
import json { Json }
import ./cells { Cell }
import ./versions { Source }

data VersionView { id: Text, author: Text, source: Source? }
VersionView is Json { writes_null = true }

pub data CellView { id: Text, versions: List<VersionView> }
pub CellView is Json

pub fn cell_views(cells: [Cell]) -> List<CellView> {
  var views = List<CellView>()
  for cell in cells {
    if cell.is_deleted() { continue }
    versions = cell.versions.map(version => VersionView {
      id: version.id,
      author: version.author,
      source: version.source,
    })

    views.push(CellView { id: cell.id, versions })
  }

  views
}
